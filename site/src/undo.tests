// Undo and Redo, and what they do while a crate shows a number that isn't saved.
import test_tabs { BrowserTab, css, open_tab, wait }
import ./fixtures { lot, monday }
import ./keeper { deliver_all, finish_monday, open_on, pick }
import ./made_up
import ./reading { logged_on, saved_in, tally }

with test_tabs

test "Undo and Redo go a step at a time, but never over another tab's work" {
  tab = open_tab("/")
  pick(tab, "Hazel 1 for Okapis", "Pin this hazel here")
  tab.click("One more willow")
  tab.click("Undo")
  expect tally(tab)[0] == "32" and tab.count(css("#pen-1 .pin")) == 1
  tab.click("Redo")
  expect tally(tab)[0] == "33"
  tab.press("ctrl+z")
  expect tally(tab)[0] == "32"
  tab.press("ctrl+shift+z")
  expect tally(tab)[0] == "33"

  open_tab("/").click("One more hazel")
  expect tally(tab)[0] == "34" and tab.is_disabled("Undo")
}

test "undoing a typo leaves yesterday finished, and only the next Undo takes that back" {
  set_time_limit(2m)
  tab = finish_monday(30, 14, 12)
  wait(24h)

  tab.type("Willow delivered", "2o")
  tab.click("Undo")
  expect tab.value("Willow delivered") == "0" and tab.count(css(".remedy")) == 0
  expect tab.is_visible("Tuesday, March 2, 2027") and logged_on(monday, tab) is not none

  tab.click("Undo")
  expect tab.is_visible("Monday, March 1, 2027") and logged_on(monday, tab) is none
  tab.click("Redo")
  deliver_all(tab, 20, 3, 1)
  expect tally(tab) == ["24", "15", "39", "0"]
}

// How she gets from the field to Undo. Some browsers leave the focus in a field when a button is
// pressed.
type Undoing = at_once | never_leaving | by_keyboard

fn undo(tab: BrowserTab, how: Undoing) {
  match how {
    :at_once => tab.click("Undo")
    :never_leaving => tab.fire_event("Undo", "click")
    :by_keyboard => tab.press_in("Start over", "ctrl+z")
  }
}

test "whatever is typed in any crate, one Undo takes back just that" {
  set_time_limit(3m)
  (how, has_history) = (each(Undoing.all), each(true, false))
  var zoo = made_up.zoo_on(monday)
  zoo.set_stored(lot(10, :hazel, -2))
  zoo.pin_pile(2)
  tab = open_on(zoo)
  if has_history { tab.click("One more willow") }
  before = saved_in(tab)

  for (field, text) in [
    ("Willow delivered", "2o"),
    ("Bamboo delivered", "1"),  // This is below its pins.
    ("Hazel stored from February 26", "1000"),
    ("Days that hazel keeps", ""),
    ("Hazel delivered", "20"),  // This one is allowed.
  ] {
    number = tab.value(field)
    tab.type(field, text)
    undo(tab, how)
    expect saved_in(tab) == before and tab.value(field) == number
    expect tab.count(css(".remedy")) == 0 and tab.is_enabled("Undo") == has_history
  }
}
