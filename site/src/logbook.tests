import json
import test_tabs { BrowserTab, css, open_blank_tab }
import ./made_up
import ./reading { deliver, monday, pick, question, saved_in, tally }

with test_tabs

// The keeper comes back to an empty van that has waited for some days, and fills it in.
fn return_after(days: Int) -> BrowserTab {
  last_visit = week.days_after(monday, -days - 1)
  var left_behind = made_up.zoo_on(last_visit)
  left_behind.finish_morning(last_visit)

  tab = open_blank_tab()
  tab.store(:local, "zoo", json.encode(left_behind))
  tab.visit("/")
  deliver(tab, "Willow", "20")
  pick(tab, "Willow 1 for Beavers", "Pin this willow here")
  tab
}

test "Monday's delivery can be logged as Monday's, though it was entered on Saturday's van" {
  tab = return_after(2)
  tab.click("This is today’s delivery")
  expect tally(tab) == ["20", "20", "0"] and tab.count(css("#pen-5 .pin")) == 1
  tab.click("Finish the morning")
  expect tab.texts(css("thead th"))[5..] == ["Mon 1", "Went short"]
}

test "a morning that's too old for the log isn't said to be logged" {
  tab = return_after(10)
  tab.click("Finish the morning")
  tab.click("Finish it late")
  expect tab.is_visible("Nothing is logged yet. Finish a morning, and it will show here.")
  expect not tab.screen().contains("Friday is logged")
}

test "however late a morning is, it's said to be logged just when it is, and can be made today's" {
  set_time_limit(3m)
  days = each(1, 7, 8, 400)
  tab = return_after(days)
  entered = saved_in(tab)

  tab.click("Finish the morning")
  asked = question(tab)
  tab.click("Finish it late")
  is_logged = saved_in(tab).log.any(day => day.date == entered.date)
  expect asked.contains("will be logged under") == is_logged
  expect asked.contains("the log only holds a week") == not is_logged
  expect tab.screen().contains("day is logged") == is_logged
  expect tab.screen().contains("too long ago to log") == not is_logged
  tab.click("Undo")
  expect tab.is_visible("Log it and start today") == is_logged

  tab.click("This is today’s delivery")
  moved = saved_in(tab)
  expect moved.date == monday and moved.delivery() == entered.delivery()
  expect moved.split.pin_count() == 1 and moved.log.size == max(0, 7 - days)
}

test "filling a late morning's van doesn't move it from under her finger" {
  tab = return_after(2)
  tab.resize(360, 740)
  filled = tab.bounding_box(css(".overdue")).height
  for _ in 0..2 { tab.click("Undo") }
  expect tally(tab)[0] == "0" and tab.bounding_box(css(".overdue")).height == filled
}
