import test_tabs { BrowserTab, css }
import ./fixtures { lot, monday }
import ./keeper { enter, open_on, open_with, pick }
import ./made_up
import ./reading { drawn, left_on_the_van, saved_in, tally }

with test_tabs

fn add(tab: BrowserTab, count: Str, plant: Str, came: Str) {
  tab.click("Add bundles")
  tab.type("Plant", plant)
  tab.type("Day they came", came)
  tab.type("Bundles to add", count)
  tab.click("Add and reshare")
}

test "added bundles are fed first, and one that a pin leaves behind is warned of on its last day" {
  set_time_limit(2m)
  tab = open_with(30, 0, 0)
  add(tab, "10", "Hazel", "2027-02-26")
  add(tab, "11", "Bamboo", "2027-02-25")
  expect tab.is_visible("The animals want 41 bundles, and nobody is short.")
  expect tab.texts(css(".fate b")) == ["10 to fetch", "11 to fetch"]
  expect drawn(tab, "#heap-3") == [0, 0, 6, 0] and tally(tab) == ["30", "21", "41", "10"]
  expect left_on_the_van(tab) == [10, 0, 0]

  pick(tab, "Leftover willow 1", "Pin to Gorillas")
  tab.click("Reshare the rest")
  expect left_on_the_van(tab) == [9, 0, 0]
  expect tab.is_visible("10 to fetch, 1 stays") and tab.count(css(".last-day")) == 0
  enter(tab, "Days that bamboo keeps", "4")
  expect tab.texts(css("#shelf-bamboo .last-day")) == ["1 won’t be good tomorrow"]
}

test "a bad day or count is refused, with what's allowed" {
  set_time_limit(2m)
  var zoo = made_up.zoo_on(monday)
  zoo.set_stored(lot(10, :hazel, -2))
  tab = open_on(zoo)
  for (count, came, problem) in [
    ("5", "2027-03-01", "Choose a day before March 1."),
    ("5", "", "Choose a day before March 1."),
    ("1000", "2027-02-28", "Enter a whole number from 0 to 999."),
    ("-1", "2027-02-28", "Enter a whole number from 0 to 999."),
    (
      "-1",
      "2027-02-26",
      "Enter a whole number from 0 to 989, since the store has 10 hazel of that day.",
    ),
    (
      "990",
      "2027-02-26",
      "Enter a whole number from 0 to 989, since the store has 10 hazel of that day.",
    ),
  ] {
    add(tab, count, "Hazel", came)
    expect tab.texts(css("dialog .alert")) == [problem] and saved_in(tab) == zoo
    tab.click("Cancel")
  }
}

test "added bundles join those of their day, may be from long ago, and can be undone" {
  set_time_limit(2m)
  tab = open_on(made_up.zoo_on(monday))
  add(tab, "10", "Hazel", "2027-02-26")
  add(tab, "989", "Hazel", "2027-02-26")
  add(tab, "0", "Willow", "2027-02-26")
  add(tab, "3", "Hazel", "2026-02-26")
  expect saved_in(tab).store.lots == [lot(3, :hazel, -367), lot(999, :hazel, -2)]
  expect tab.texts(css(".came")) == ["February 26, 2026", "February 26"]
  for _ in 0..2 { tab.click("Undo") }
  expect saved_in(tab).store.lots == [lot(10, :hazel, -2)]
}
