// Mornings that are dated after today.
import test_tabs { css, open_tab }
import ./reading { deliver, logged_on, monday, saved_in }
import ./week

with test_tabs

test "finishing twice in a day asks before it logs tomorrow" {
  tab = open_tab("/")
  tab.click("Finish the morning")
  deliver(tab, "Willow", "6")
  before = saved_in(tab)

  tab.click("Finish the morning")
  expect saved_in(tab) == before
  expect tab.has_text(css("dialog"), "Tuesday") and tab.has_text(css("dialog"), "Monday")
  tab.click("Cancel")
  expect saved_in(tab) == before
  expect tab.is_visible("Tuesday, March 2, 2027") and tab.value("Willow delivered") == "6"

  tab.click("Finish the morning")
  tab.click("Finish it early")
  expect logged_on(week.days_after(monday, 1), tab) == [2, 1, 0, 1, 1, 1]
  expect tab.is_visible("Wednesday, March 3, 2027")
}
