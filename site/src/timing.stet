// Whether a morning is early or late. Nothing else compares a morning's date with today's, except
// the claims, which do so for themselves in order to check this.
import time { Date }
import ./week { Day }

// An early morning is dated after today, as each one is when the one before has just been finished.
// A late one is dated before today.
pub type Timing = early | on_time | late

pub fn of(morning: Date, today: Date) -> Timing {
  if morning > today { :early } else if morning < today { :late } else { :on_time }
}

// If it were finished today, the morning would already have dropped out of the log's week.
pub fn is_too_late_to_log(morning: Date, today: Date) -> Bool {
  as_logged = Day { date: morning, servings: [] }
  of(morning, today) == :late and not as_logged.is_in_week_before(today)
}
