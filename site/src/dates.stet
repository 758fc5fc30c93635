// What the page calls a date.
import locale
import time { Date }

// As in "March 1".
pub fn day_name(date: Date) -> Text { "{locale.date(date, style: :month)} {date.day}" }

// A bundle may be from any day, so this has the year too, unless that's the morning's.
pub fn store_day_name(date: Date, morning: Date) -> Text {
  if date.year == morning.year { day_name(date) } else { "{day_name(date)}, {date.year}" }
}
