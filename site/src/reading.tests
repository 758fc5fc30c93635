// Reads back what the page shows, for the page tests.
import test_tabs { BrowserTab, css }

pub const opening_scores: List<Text> = ["8 of 12", "6 of 6", "4 of 5", "5 of 6", "6 of 8", "3 of 4"]

pub fn scores(tab: BrowserTab) -> List<Text> { tab.texts(css(".score")) }

// Delivered, given out and left over.
pub fn tally(tab: BrowserTab) -> List<Text> { tab.texts(css(".tally dd")) }

// How many pictures of willow, hazel, bamboo and a missing bundle are drawn inside an element.
pub fn drawn(tab: BrowserTab, inside: Str) -> List<Int> {
  ["willow", "hazel", "bamboo", "missing"].map(name => tab.count(css("{inside} img[src*={name}]")))
}

pub fn deliver(tab: BrowserTab, plant: Str, count: Str) {
  tab.type("{plant} delivered", count)
  tab.press("enter")
}

// Chooses from a bundle's menu, which it opens by the keyboard.
pub fn pick(tab: BrowserTab, bundle: Str, choice: Str) {
  tab.press_in(bundle, "enter")
  tab.click(choice)
}
