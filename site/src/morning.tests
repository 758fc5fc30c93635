// Mornings that are dated after today.
import json
import test_tabs { BrowserTab, css, open_blank_tab, open_tab, wait }
import ./reading { deliver, logged_on, monday, saved_in }
import ./week

with test_tabs

test "finishing twice in a day asks before it logs tomorrow" {
  tab = open_tab("/")
  tab.click("Finish the morning")
  deliver(tab, "Willow", "6")
  before = saved_in(tab)

  tab.click("Finish the morning")
  expect saved_in(tab) == before
  expect tab.has_text(css("dialog"), "Tuesday") and tab.has_text(css("dialog"), "Monday")
  tab.click("Cancel")
  expect saved_in(tab) == before
  expect tab.is_visible("Tuesday, March 2, 2027") and tab.value("Willow delivered") == "6"

  tab.click("Finish the morning")
  tab.click("Finish it early")
  expect logged_on(week.days_after(monday, 1), tab) == [2, 1, 0, 1, 1, 1]
  expect tab.is_visible("Wednesday, March 3, 2027")
}

fn open_on(saved: Zoo) -> BrowserTab {
  tab = open_blank_tab()
  tab.set_reduced_motion(true)
  tab.store(:local, "zoo", json.encode(saved))
  tab.visit("/")
  tab
}

test "whatever the date and the van, no morning is logged before its day unless she agrees" {
  set_time_limit(3m)
  is_empty = each(false, true)
  (days_ahead, name) = each(
    (-1, "Sunday, February 28, 2027"),
    (0, "Monday, March 1, 2027"),
    (1, "Tuesday, March 2, 2027"),
    (366, "Wednesday, March 1, 2028"),
  )
  var before = made_up.zoo_on(week.days_after(monday, days_ahead))
  if is_empty { before.begin_morning(copy before.date) }
  tab = open_on(before)

  tab.click("Finish the morning")
  question = tab.texts(css("dialog")).join("")
  names_both = question.contains(name) and question.contains("Monday, March 1, 2027")
  expect names_both == (days_ahead > 0) and question.contains("Did nothing come?") == is_empty
  if days_ahead > 0 or is_empty {
    tab.press("escape")
    expect saved_in(tab) == before and tab.is_disabled("Undo")
    tab.click("Finish the morning")
    tab.click(if is_empty { "Nothing came" } else { "Finish it early" })
  }

  expect logged_on(before.date, tab) == before.split.totals()
}

// Finishes Monday and enters some willow, and then waits until a minute to midnight. The page's own
// timer won't notice the new day for some minutes.
fn open_before_midnight() -> BrowserTab {
  wait(10m)
  tab = open_on(made_up.zoo_on(monday))
  tab.click("Finish the morning")
  deliver(tab, "Willow", "6")
  wait(14h + 49m)
  tab
}

test "just after midnight, the new day's morning isn't early" {
  set_time_limit(2m)
  tab = open_before_midnight()
  wait(2m)
  tab.click("Finish the morning")
  expect tab.is_visible("Wednesday, March 3, 2027")
}
