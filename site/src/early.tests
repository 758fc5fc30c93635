// Mornings that are dated after today.
import test_tabs { css, open_tab, wait }
import ./fixtures { lot, monday }
import ./keeper { deliver, deliver_all, finish_monday, leave_open, open_on, pick }
import ./made_up
import ./reading { logged_on, question, saved_in, scores }
import ./week

with test_tabs

test "finishing twice in a day asks before it logs tomorrow" {
  tab = open_tab("/")
  tab.click("Finish the morning")
  deliver(tab, "Willow", "6")
  before = saved_in(tab)

  tab.click("Finish the morning")
  expect saved_in(tab) == before
  expect tab.has_text(css("dialog"), "Tuesday") and tab.has_text(css("dialog"), "Monday")
  tab.click("Cancel")
  expect saved_in(tab) == before
  expect tab.is_visible("Tuesday, March 2, 2027") and tab.value("Willow delivered") == "6"

  tab.click("Finish the morning")
  tab.click("Finish it early")
  expect logged_on(week.days_after(monday, 1), tab) == [2, 1, 0, 1, 1, 1]
  expect tab.is_visible("Wednesday, March 3, 2027")
}

test "just after midnight, the new day's morning isn't early" {
  set_time_limit(2m)
  tab = open_on(made_up.zoo_on(monday))
  tab.click("Finish the morning")
  deliver(tab, "Willow", "6")
  leave_open(tab, 1, minutes_past_midnight: -1)
  wait(2m)
  expect tab.count(css(".early")) == 1
  tab.click("Finish the morning")
  expect tab.is_visible("Wednesday, March 3, 2027")
}

test "Wednesday's delivery can be brought back to Monday, and Undo takes that back" {
  set_time_limit(2m)
  tab = open_on(made_up.zoo_on(monday))
  notice = "This morning is dated after today."
  expect not tab.is_visible(notice)
  tab.click("Finish the morning")
  expect tab.is_visible(notice)
  deliver(tab, "Willow", "6")
  tab.click("Finish the morning")
  tab.click("Finish it early")
  tab.reload()

  deliver(tab, "Willow", "20")
  deliver(tab, "Hazel", "9")
  deliver(tab, "Bamboo", "5")
  expect scores(tab) == ["9 of 12", "6 of 6", "5 of 5", "5 of 6", "6 of 8", "3 of 4"]
  pick(tab, "Willow 1 for Beavers", "Pin this willow here")
  wednesday = saved_in(tab)
  for answer in ["Cancel", "Make it today’s"] {
    tab.click("This is today’s delivery")
    expect tab.has_text(css("dialog"), "This takes March 1 and March 2 out of the log.")
    expect saved_in(tab) == wednesday
    tab.click(answer)
  }

  expect tab.is_visible("Monday, March 1, 2027") and not tab.is_visible(notice)
  expect tab.texts(css("thead th"))[1..]
    == ["Wed 24*", "Thu 25*", "Fri 26*", "Sat 27*", "Sun 28*", "Went short"]
  expect tab.texts(css(".missed")) == ["0", "6", "3", "1", "1", "1"]
  expect scores(tab) == ["8 of 12", "6 of 6", "5 of 5", "5 of 6", "6 of 8", "4 of 4"]
  expect tab.is_visible("Willow 1 for Beavers, pinned")

  tab.click("Undo")
  expect saved_in(tab) == wednesday and tab.is_visible("Mon 1*") and tab.is_visible("Tue 2")
}

test "however early a morning is, the question names just the days that leave the log" {
  set_time_limit(2m)
  (finished, named, kept) = each(
    (0, "nothing", 5),
    (1, "March 1", 6),
    (9, "March 3, March 4, March 5, March 6, March 7, March 8 and March 9", 0),
  )
  var early = made_up.zoo_on(monday)
  for _ in 0..finished { early.finish_morning(monday) }
  if finished == 0 { early.begin_morning(week.days_after(monday, 2)) }  // The clock was wrong.

  tab = open_on(early)
  tab.click("This is today’s delivery")
  expect tab.has_text(css("dialog"), "This takes {named} out of the log.")
  tab.click("Make it today’s")
  expect saved_in(tab).date == monday and saved_in(tab).log == early.log[..kept]
}

test "a morning isn't brought back to a day that has ended, even if the question was open" {
  set_time_limit(2m)
  tab = open_on(made_up.zoo_on(monday))
  tab.click("Finish the morning")
  deliver(tab, "Willow", "6")
  leave_open(tab, 1, minutes_past_midnight: -1)
  was_asked = each(false, true)
  if was_asked { tab.click("This is today’s delivery") }
  wait(2m)
  tab.click(if was_asked { "Make it today’s" } else { "This is today’s delivery" })
  expect tab.is_visible("Tuesday, March 2, 2027") and logged_on(monday, tab) is not none
  expect tab.count(css(".early, dialog")) == 0
}

test "a second van's question says that the first is dropped, and how to keep both" {
  set_time_limit(2m)
  tab = finish_monday(30, 14, 12)
  deliver(tab, "Willow", "5")
  tab.click("This is today’s delivery")
  expect question(tab).contains(
    "Today’s earlier delivery and its leftovers are dropped, and 5 bundles will be the whole "
      + "day’s. For a second van, cancel and enter the day’s totals."
  )
  tab.click("Cancel")

  deliver_all(tab, 35, 14, 12)
  for control in ["This is today’s delivery", "Make it today’s", "Finish the morning"] {
    tab.click(control)
  }

  expect logged_on(monday, tab) == [12, 6, 5, 6, 8, 4]
  expect saved_in(tab).store.lots == [lot(13, :hazel, 1), lot(7, :bamboo, 1)]
}

test "however early a morning is, its question says just what becomes of today's bundles" {
  set_time_limit(3m)
  (finished, willow, whole_day) = each(
    (0, 5, "5 bundles"),
    (1, 0, "0 bundles"),
    (1, 1, "1 bundle"),
    (2, 999, "999 bundles"),
    (7, 20, "20 bundles"),
    (8, 20, "20 bundles"),  // Today has dropped out of the week.
  )
  var early = made_up.zoo_on(monday)
  for _ in 0..finished {
    early.set_delivery(:bamboo, 20)
    early.finish_morning(monday)
  }

  if finished == 0 { early.begin_morning(week.days_after(monday, 2)) }  // The clock was wrong.
  early.set_delivery(:willow, willow)
  tab = open_on(early)
  was_logged = logged_on(monday, tab) is not none

  tab.click("This is today’s delivery")
  asked = question(tab)
  tab.click("Make it today’s")
  expect saved_in(tab).split.yard.supply.total() == willow and logged_on(monday, tab) is none
  expect asked.contains("keeps its delivery") == not was_logged
  for warning in [
    "leftovers are dropped",
    "and {whole_day} will be the whole day’s",
    "second van",
  ] {
    expect asked.contains(warning) == was_logged
  }
}
