// Mornings that are dated before today.
import test_tabs { BrowserTab, css, open_tab, wait }
import ./fixtures { fullest_zoo, lot, march, monday }
import ./keeper {
  copy_notes, deliver, deliver_all, finish_monday, leave_open, open_on, pick, return_after,
}
import ./made_up
import ./plants { Plant }
import ./reading { logged_on, question, saved_in, shelf, tally }
import ./week

with test_tabs

test "a page that's left open overnight notices the new day" {
  set_time_limit(2m)
  tab = open_tab("/")
  tab.click("One more willow")
  tab.hide()
  wait(24h)
  tab.show()
  expect tab.is_visible("This is still the split for Mar 1.")
}

test "a morning that was left open can be logged or skipped" {
  first = open_tab("/")
  first.click("One more bamboo")
  expect not first.is_visible("Skip to today")

  tab = return_after(2, first)
  expect tab.is_visible("This is still the split for Mar 1.")
  (choice, giraffes_missed) = each(("Log it and start today", "4"), ("Skip to today", "0"))
  tab.click(choice)
  if choice != "Skip to today" { tab.click("Finish it late") }
  expect tab.is_visible("Wednesday, March 3, 2027") and tally(tab) == ["0", "0", "0"]
  expect tab.texts(css(".missed"))[0] == giraffes_missed
}

const notes_refusal = "Nothing was copied. Make this today’s delivery or skip to today first."

test "after days away, the notes aren't copied until the morning is today's" {
  set_time_limit(2m)
  tab = return_after(4, finish_monday(60, 0, 12))
  deliver_all(tab, 30, 14, 12)
  expect copy_notes(tab).is_empty() and tab.is_visible(notes_refusal)

  tab.click("This is today’s delivery")
  notes = copy_notes(tab)
  expect notes[notes.size - 2..]
    == ["Fetch from the store: 7 bamboo of March 1.", "Throw out: 24 willow of March 1."]
  tab.click("Finish the morning")
  expect question(tab) == ""
    and saved_in(tab).store.lots == [lot(10, :hazel, 5), lot(12, :bamboo, 5)]
}

test "after days away, a row that has since spoiled says so, and keeps its figures" {
  set_time_limit(2m)
  tab = return_after(4, finish_monday(60, 0, 12))
  deliver_all(tab, 30, 14, 12)
  expect shelf(tab, :willow)
    == ["24 of March 1: Good through March 3; 24 to fetch, 0 stay; Past its last day today"]
  expect shelf(tab, :bamboo) == ["7 of March 1: Good through March 6; 5 to fetch, 2 stay"]
}

test "however long the page is left open, its notes and rows go by the day that it is" {
  set_time_limit(3m)
  (days_ahead, nights) = each((-1, 0), (0, 0), (0, 1), (1, 0), (1, 1), (1, 2), (0, 3))

  // Each plant has a bundle for each of four days, which have from -1 to 2 days left.
  var zoo = made_up.zoo_on(march(1 + days_ahead))
  for plant in Plant.all {
    zoo.set_keeping(plant, 3)
    for age in 1..=4 { zoo.set_stored(lot(1, plant, 1 + days_ahead - age)) }
  }

  tab = open_on(zoo)
  leave_open(tab, nights)
  days_late = nights - days_ahead
  notes = copy_notes(tab)
  expect notes.is_empty() == (days_late > 0) and tab.is_visible(notes_refusal) == (days_late > 0)
  expect notes.any(line => line.starts_with("Fetch")) == (days_late <= 0)
  for plant in Plant.all {
    expect shelf(tab, plant).map(row => row.contains("Past its last day today"))
      == [-1, 0, 1, 2].map(days_left => 0 <= days_left < days_late)
  }
}

test "after days away, finishing by either button asks one question, with both dates" {
  set_time_limit(2m)
  tab = return_after(4, finish_monday(60, 0, 12))
  dates = "This morning is dated Tuesday, March 2, 2027, but today is Friday, March 5, 2027."
  tab.click("Finish the morning")
  expect question(tab).starts_with("Did nothing come?") and question(tab).contains(dates)
  tab.click("Cancel")

  deliver_all(tab, 30, 14, 12)
  before = saved_in(tab)
  tab.click("Log it and start today")
  expect question(tab).contains(dates)
  expect question(tab).contains(
    "The bundles will be logged under March 2. If they came today, cancel and press “This is "
      + "today’s delivery”."
  )
  tab.click("Cancel")
  expect saved_in(tab) == before and question(tab) == ""

  tab.click("Finish the morning")
  tab.click("Finish it late")
  expect logged_on(march(2), tab) == [12, 6, 5, 6, 8, 4] and question(tab) == ""
  expect tab.is_visible("Friday, March 5, 2027")
}

test "a morning that turns late while the page or a question is open isn't logged unasked" {
  set_time_limit(2m)
  var waiting = made_up.zoo_on(monday)
  waiting.begin_morning(monday)
  tab = open_on(waiting)
  if each(false, true) {
    tab.click("Finish the morning")
    expect not question(tab).contains("today is")
    wait(24h)
    tab.click("Nothing came")
    expect tab.is_visible("The date has changed, so that wasn’t done.")
  } else {
    deliver_all(tab, 30, 14, 12)
    leave_open(tab, 1)
  }

  tab.click("Finish the morning")
  expect question(tab).contains("Monday, March 1, 2027, but today is Tuesday, March 2, 2027.")
  expect logged_on(monday, tab) is none
}

test "a late morning with the fullest store is marked, handed back from and logged, on a phone" {
  set_time_limit(3m)
  tab = open_on(fullest_zoo(day: 0, on_the_van: 0))
  tab.resize(320, 740)
  expect tab.texts(css(".last-day")) == List<Text>.filled(3, "Past its last day today")
  expect not tab.overflows_horizontally(css("html, .store")) and copy_notes(tab).is_empty()
  pick(tab, "Willow 1 for Beavers", "Hand this one back")
  expect question(tab).contains("Beavers will want 98, and not 99")
  tab.click("Hand it back")

  deliver_all(tab, 999, 999, 999)
  tab.click("Log it and start today")
  tab.click("Finish it late")
  expect logged_on(march(0), tab) == [99, 99, 99, 99, 99, 98]
}

test "skipping to today takes a refused count away, and doesn't log the morning" {
  set_time_limit(2m)
  tab = return_after(2, finish_monday(30, 14, 12))
  expect tab.is_visible("This is still the split for Mar 2.")
  expect tab.is_disabled("This is today’s delivery")
  deliver(tab, "Willow", "2o")
  expect tab.count(css(".remedy")) == 1
  tab.click("Skip to today")
  expect tab.is_visible("Wednesday, March 3, 2027") and tally(tab) == ["0", "15", "15", "0"]
  expect tab.value("Willow delivered") == "0" and tab.count(css(".remedy")) == 0
  expect logged_on(march(2), tab) is none
}

// It's Monday, and the keeper fills in an empty van that has waited for some days.
fn fill_a_late_van(days: Int) -> BrowserTab {
  last_visit = week.days_after(monday, -days - 1)
  var left_behind = made_up.zoo_on(last_visit)
  left_behind.finish_morning(last_visit)

  tab = open_on(left_behind)
  deliver(tab, "Willow", "20")
  pick(tab, "Willow 1 for Beavers", "Pin this willow here")
  tab
}

test "Monday's delivery can be logged as Monday's, though it was entered on Saturday's van" {
  tab = fill_a_late_van(2)
  tab.click("This is today’s delivery")
  expect tally(tab) == ["20", "20", "0"] and tab.count(css("#pen-5 .pin")) == 1
  tab.click("Finish the morning")
  expect tab.texts(css("thead th"))[5..] == ["Mon 1", "Went short"]
}

test "a morning that's too old for the log isn't said to be logged" {
  tab = fill_a_late_van(10)
  tab.click("Finish the morning")
  tab.click("Finish it late")
  expect tab.is_visible("Nothing is logged yet. Finish a morning, and it will show here.")
  expect not tab.screen().contains("Friday is logged")
}

test "however late a morning is, it's said to be logged just when it is, and can be made today's" {
  set_time_limit(3m)
  days = each(1, 7, 8, 400)
  tab = fill_a_late_van(days)
  entered = saved_in(tab)

  tab.click("Finish the morning")
  asked = question(tab)
  tab.click("Finish it late")
  is_logged = saved_in(tab).log.any(day => day.date == entered.date)
  expect asked.contains("will be logged under") == is_logged
  expect asked.contains("the log only holds a week") == not is_logged
  expect tab.screen().contains("day is logged") == is_logged
  expect tab.screen().contains("too long ago to log") == not is_logged
  tab.click("Undo")
  expect tab.is_visible("Log it and start today") == is_logged

  tab.click("This is today’s delivery")
  moved = saved_in(tab)
  expect moved.date == monday and moved.delivery() == entered.delivery()
  expect moved.split.pin_count() == 1 and moved.log.size == max(0, 7 - days)
}

test "filling a late morning's van doesn't move it from under her finger" {
  tab = fill_a_late_van(2)
  tab.resize(360, 740)
  filled = tab.bounding_box(css(".late")).height
  for _ in 0..2 { tab.click("Undo") }
  expect tally(tab)[0] == "0" and tab.bounding_box(css(".late")).height == filled
}
