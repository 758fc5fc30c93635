// What the keeper does, for the page tests: she opens the page, leaves it, types and presses.
import json
import test_tabs { BrowserTab, open_blank_tab, open_tab, wait }
import ./fixtures { monday }
import ./made_up
import ./zoo { Zoo }

pub fn open_on(saved: Zoo) -> BrowserTab {
  tab = open_blank_tab()
  tab.set_reduced_motion(true)
  tab.store(:local, "zoo", json.encode(saved))
  tab.visit("/")
  tab
}

// Opens the made-up Monday, and enters a delivery.
pub fn open_with(willow: Int, hazel: Int, bamboo: Int) -> BrowserTab {
  tab = open_on(made_up.zoo_on(monday))
  deliver_all(tab, willow, hazel, bamboo)
  tab
}

// The same, and then finishes it, so the page shows Tuesday.
pub fn finish_monday(willow: Int, hazel: Int, bamboo: Int) -> BrowserTab {
  tab = open_with(willow, hazel, bamboo)
  tab.click("Finish the morning")
  tab
}

// Closes the tab, and opens another some days later.
pub fn return_after(days: Int, tab: BrowserTab) -> BrowserTab {
  tab.close()
  wait(24h * days)
  open_tab("/")
}

// Leaves a page that was opened on Monday at 9:00 until around the last of some midnights. Its own
// timer won't notice the new day for some minutes.
pub fn leave_open(tab: BrowserTab, nights: Int, minutes_past_midnight: Int = 1) {
  if nights == 0 { return }
  wait(10m)
  tab.reload()
  wait(24h * (nights - 1) + 14h + 1m * (50 + minutes_past_midnight))
}

pub fn enter(tab: BrowserTab, field: Str, text: Str) {
  tab.type(field, text)
  tab.press("enter")
}

pub fn deliver(tab: BrowserTab, plant: Str, count: Str) { enter(tab, "{plant} delivered", count) }

pub fn deliver_all(tab: BrowserTab, willow: Int, hazel: Int, bamboo: Int) {
  deliver(tab, "Willow", "{willow}")
  deliver(tab, "Hazel", "{hazel}")
  deliver(tab, "Bamboo", "{bamboo}")
}

// Returns the lines that are then on the clipboard.
pub fn copy_notes(tab: BrowserTab) -> List<Text> {
  tab.click("Copy the notes")
  (tab.copied() else "").lines().filter(line => not line.is_empty()).map(line => "{line}")
}

// Chooses from a bundle's menu, which it opens by the keyboard.
pub fn pick(tab: BrowserTab, bundle: Str, choice: Str) {
  tab.press_in(bundle, "enter")
  tab.click(choice)
}
