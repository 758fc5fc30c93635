// The log of earlier mornings, which says who went short.
import json { Json }
import time { Date }

pub data Serving { group_id: Int, wanted: u16, got: u16 }
pub Serving is Json

pub data Day { date: Date, servings: List<Serving>, is_made_up: Bool = false }
pub Day is Json

// Extra bundles on one day don't make up for going short on another.
pub fn Serving.missed(self) -> Int { max(0, Int(@wanted) - @got) }

pub fn Day.serving(self, group_id: Int) -> Serving? {
  @servings.first_where(serving => serving.group_id == group_id)
}

pub fn Day.is_in_week_before(self, morning: Date) -> Bool {
  1 <= Int(morning.day_number()) - @date.day_number() <= 7
}

pub fn missed_by(group_id: Int, days: [Day]) -> u32 {
  u32(days.sum(day => day.serving(group_id)?.missed() else 0))
}

pub fn days_after(date: Date, count: Int) -> Date {
  date.plus_days(count) else panic("the calendar has run out")
}
