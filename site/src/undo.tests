// Undo, while a crate shows a number that isn't saved.
import test_tabs { css, wait }
import ./made_up
import ./reading { deliver_all, logged_on, monday, open_on, tally }

with test_tabs

test "undoing a typo leaves yesterday finished, and only the next Undo takes that back" {
  set_time_limit(2m)
  tab = open_on(made_up.zoo_on(monday))
  deliver_all(tab, 30, 14, 12)
  tab.click("Finish the morning")
  wait(24h)

  tab.type("Willow delivered", "2o")
  tab.click("Undo")
  expect tab.value("Willow delivered") == "0" and tab.count(css(".remedy")) == 0
  expect tab.is_visible("Tuesday, March 2, 2027") and logged_on(monday, tab) is not none

  tab.click("Undo")
  expect tab.is_visible("Monday, March 1, 2027") and logged_on(monday, tab) is none
  tab.click("Redo")
  deliver_all(tab, 20, 3, 1)
  expect tally(tab) == ["24", "15", "39", "0"]
}
