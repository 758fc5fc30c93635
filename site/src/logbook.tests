import test_tabs { BrowserTab, css, open_tab, wait }
import ./fixtures { march, monday }
import ./keeper { deliver, deliver_all, open_on, open_with, pick }
import ./made_up
import ./reading { piles, question, saved_in, tally }
import ./week

with test_tabs

// It's Monday, and the keeper fills in an empty van that has waited for some days.
fn fill_a_late_van(days: Int) -> BrowserTab {
  last_visit = week.days_after(monday, -days - 1)
  var left_behind = made_up.zoo_on(last_visit)
  left_behind.finish_morning(last_visit)

  tab = open_on(left_behind)
  deliver(tab, "Willow", "20")
  pick(tab, "Willow 1 for Beavers", "Pin this willow here")
  tab
}

test "Monday's delivery can be logged as Monday's, though it was entered on Saturday's van" {
  tab = fill_a_late_van(2)
  tab.click("This is today’s delivery")
  expect tally(tab) == ["20", "20", "0"] and tab.count(css("#pen-5 .pin")) == 1
  tab.click("Finish the morning")
  expect tab.texts(css("thead th"))[5..] == ["Mon 1", "Went short"]
}

test "a morning that's too old for the log isn't said to be logged" {
  tab = fill_a_late_van(10)
  tab.click("Finish the morning")
  tab.click("Finish it late")
  expect tab.is_visible("Nothing is logged yet. Finish a morning, and it will show here.")
  expect not tab.screen().contains("Friday is logged")
}

test "however late a morning is, it's said to be logged just when it is, and can be made today's" {
  set_time_limit(3m)
  days = each(1, 7, 8, 400)
  tab = fill_a_late_van(days)
  entered = saved_in(tab)

  tab.click("Finish the morning")
  asked = question(tab)
  tab.click("Finish it late")
  is_logged = saved_in(tab).log.any(day => day.date == entered.date)
  expect asked.contains("will be logged under") == is_logged
  expect asked.contains("the log only holds a week") == not is_logged
  expect tab.screen().contains("day is logged") == is_logged
  expect tab.screen().contains("too long ago to log") == not is_logged
  tab.click("Undo")
  expect tab.is_visible("Log it and start today") == is_logged

  tab.click("This is today’s delivery")
  moved = saved_in(tab)
  expect moved.date == monday and moved.delivery() == entered.delivery()
  expect moved.split.pin_count() == 1 and moved.log.size == max(0, 7 - days)
}

test "filling a late morning's van doesn't move it from under her finger" {
  tab = fill_a_late_van(2)
  tab.resize(360, 740)
  filled = tab.bounding_box(css(".late")).height
  for _ in 0..2 { tab.click("Undo") }
  expect tally(tab)[0] == "0" and tab.bounding_box(css(".late")).height == filled
}

test "a yes to erasing the log doesn't count if the date changed while the question was open" {
  set_time_limit(2m)
  tab = open_tab("/")
  tab.click("Erase the log")
  wait(24h)
  tab.click("Erase")
  expect tab.is_visible("The date has changed, so that wasn’t done.")
  expect tab.is_visible("7 days are made up (*)")
}

test "a yes to starting over counts on the next day too, and the made-up morning is that day's" {
  set_time_limit(2m)
  tab = open_with(30, 14, 12)
  tab.click("Start over")
  wait(24h)
  tab.click("Replace them")
  expect not tab.is_visible("The date has changed, so that wasn’t done.")
  expect tab.is_visible("Tuesday, March 2, 2027") and tally(tab) == ["32", "32", "0"]
  expect saved_in(tab) == made_up.zoo_on(march(2))
}

test "a new group has no past days in the log, and sorting that leaves the enclosures in order" {
  set_time_limit(2m)
  tab = open_on(made_up.zoo_on(monday))
  tab.click("Add a group")
  tab.type("Name", "Elephants")
  tab.type("Bundles wanted each day", "10")
  tab.click("Willow")
  tab.click("Save and reshare")
  deliver_all(tab, 20, 11, 4)
  expect piles(tab) == [7, 6, 4, 4, 5, 3, 6]

  tab.click("Finish the morning")
  expect tab.texts(css("tbody tr:has(.animal-elephant) .served"))
    == List<Text>.filled(6, "–") + ["6 of 10"]
  expect tab.texts(css(".missed")) == ["5", "8", "4", "3", "5", "2", "4"]

  tab.click("Went short")
  rows = tab.texts(css("tbody .name"))
  expect rows.first() == "Beavers" and rows.last() == "Okapis"
  expect tab.texts(css(".pen h2"))
    == ["Giraffes", "Okapis", "Red pandas", "Gorillas", "Black rhinos", "Beavers", "Elephants"]
}
