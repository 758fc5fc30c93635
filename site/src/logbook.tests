import json
import test_tabs { BrowserTab, css, open_blank_tab }
import time { Date }
import ./made_up
import ./reading { deliver, pick, tally }

with test_tabs

// The page's clock starts on this day.
const monday = Date { year: 2027, month: 3, day: 1 }

// The keeper comes back to an empty van that has waited for some days, and fills it in.
fn return_after(days: Int) -> BrowserTab {
  last_visit = week.days_after(monday, -days - 1)
  var left_behind = made_up.zoo_on(last_visit)
  left_behind.finish_morning(last_visit)

  tab = open_blank_tab()
  tab.store(:local, "zoo", json.encode(left_behind))
  tab.visit("/")
  deliver(tab, "Willow", "20")
  pick(tab, "Willow 1 for Beavers", "Pin this willow here")
  tab
}

test "Monday's delivery can be logged as Monday's, though it was entered on Saturday's van" {
  tab = return_after(2)
  tab.click("This is today’s delivery")
  expect tally(tab) == ["20", "20", "0"] and tab.count(css("#pen-5 .pin")) == 1
  tab.click("Finish the morning")
  expect tab.texts(css("thead th"))[5..] == ["Mon 1", "Went short"]
}

test "a morning that's too old for the log isn't said to be logged" {
  tab = return_after(10)
  tab.click("Finish the morning")
  expect tab.is_visible("Nothing is logged yet. Finish a morning, and it will show here.")
  expect not tab.screen().contains("Friday is logged")
}
