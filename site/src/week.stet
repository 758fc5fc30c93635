// The log of earlier mornings, which says who went short.
import json { Json }
import time { Date }
import ./store { Store }

pub data Serving { group_id: Int, wanted: u16, got: u16 }
pub Serving is Json

pub data Day {
  date: Date,
  servings: List<Serving>,
  is_made_up: Bool = false,
  store_before: Store = Store(),  // The cold store, just before this day was finished.
}

pub Day is Json

// Extra bundles on one day don't make up for going short on another.
pub fn Serving.missed(self) -> Int { max(0, Int(@wanted) - @got) }

pub fn Day.serving(self, group_id: Int) -> Serving? {
  claim match result {
    some(found) => found.group_id == group_id and @servings.has(found)
    none => every serving in @servings { serving.group_id != group_id }
  }

  @servings.first_where(serving => serving.group_id == group_id)
}

pub fn Day.is_in_week_before(self, morning: Date) -> Bool {
  1 <= Int(morning.day_number()) - @date.day_number() <= 7
}

pub fn is_in_order(days: [Day]) -> Bool {
  every later in 0..days.size {
    every earlier in 0..later {
      days[earlier].date.day_number() < days[later].date.day_number()
    }
  }
}

// This is why a week's shortfalls can't overflow.
pub proof fn has_seven_days_at_most(days: [Day], morning: Date) {
  require is_in_order(days) and every day in days { day.is_in_week_before(morning) }
  claim days.size <= 7

  end = Int(morning.day_number())
  pigeonhole_in_range(days, day => Int(day.date.day_number()), end - 7, end)
}

pub fn has_only_ids_below(limit: Int, days: [Day]) -> Bool {
  days.all(day => day.servings.all(serving => serving.group_id < limit))
}

// What a group went without, over the days on which it was short.
pub spec fn shortfall_of(group_id: Int, days: [Day]) -> Int {
  days.sum(day => match day.serving(group_id) {
    some(serving) if serving.got < serving.wanted => Int(serving.wanted - serving.got)
    else => 0
  })
}

pub fn missed_by(group_id: Int, days: [Day]) -> u32 {
  require days.size <= 7
  claim never panics
  claim result == shortfall_of(group_id, days)

  u32(days.sum(day => day.serving(group_id)?.missed() else 0))
}

pub fn days_after(date: Date, count: Int) -> Date {
  date.plus_days(count) else panic("the calendar has run out")
}
