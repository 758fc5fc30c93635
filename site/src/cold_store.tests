// Mornings with a cold store, as the keeper sees them.
import json
import test_tabs { css, wait }
import ./fixtures { fullest_zoo, lot, march, monday }
import ./keeper {
  copy_notes, deliver, deliver_all, enter, finish_monday, open_on, open_with, pick, return_after,
}
import ./made_up
import ./plants { Plant }
import ./reading { drawn, is_tally_clear, left_on_the_van, piles, question, saved_in, shelf, tally }
import ./zoo { Zoo }

with test_tabs

test "Monday's leftovers feed Tuesday, and Tuesday's delivery is shared with them" {
  set_time_limit(2m)
  tab = open_with(30, 14, 12)
  expect tab.is_visible("The animals want 41 bundles, and nobody is short.")
  expect left_on_the_van(tab) == [0, 8, 7]
  tab.click("Finish the morning")
  expect piles(tab) == [3, 3, 4, 3, 2, 0] and tally(tab) == ["0", "15", "15", "0"]
  expect shelf(tab, :willow).is_empty()
  expect shelf(tab, :hazel) == ["8 of March 1: Good through March 4; 8 to fetch, 0 stay"]
  expect shelf(tab, :bamboo) == ["7 of March 1: Good through March 6; 7 to fetch, 0 stay"]
  expect tab.texts(css(".tally dt")) == ["delivered", "from the store", "given out", "left over"]
  expect tab.texts(css("#pen-5 .note"))
    == ["You get nothing, because neither the van nor the store has anything on your list."]

  tab.click("Finish the morning")
  expect question(tab).contains("Did nothing come?") and not question(tab).contains("gone without")
  expect question(tab).contains("15 bundles come from the store.")
  tab.click("Cancel")

  deliver_all(tab, 40, 10, 3)
  expect tally(tab) == ["53", "15", "41", "27"]
  expect left_on_the_van(tab) == [12, 10, 3]
  expect shelf(tab, :hazel) == ["8 of March 1: Good through March 4; 8 to fetch, 0 stay"]
  expect shelf(tab, :bamboo) == ["7 of March 1: Good through March 6; 5 to fetch, 2 stay"]
  expect copy_notes(tab).last()
    == "Fetch from the store: 8 hazel of March 1 and 5 bamboo of March 1."
  tab.click("Finish the morning")
  tab.click("Finish it early")
  expect saved_in(tab).store.lots
    == [lot(2, :bamboo, 1), lot(12, :willow, 2), lot(10, :hazel, 2), lot(3, :bamboo, 2)]
}

// The morning that the test above ends on.
fn wednesday() -> Zoo {
  var zoo = made_up.zoo_on(monday)
  for counts in [[30, 14, 12], [40, 10, 3]] {
    for plant in Plant.all { zoo.set_delivery(plant, counts[Int(plant)]) }
    zoo.finish_morning(monday)
  }

  zoo
}

test "willow that's past its last day is thrown out, unless it's set to keep longer" {
  set_time_limit(2m)
  tab = return_after(4, open_on(wednesday()))
  expect drawn(tab, ".bundle")[0] == 12
  tab.click("Skip to today")
  expect shelf(tab, :willow) == ["12 of March 2: Last day was March 4; 12 to throw out"]
  expect piles(tab) == [4, 3, 2, 3, 3, 0] and drawn(tab, ".bundle")[0] == 0
  notes = copy_notes(tab)
  expect notes[notes.size - 2..] == [
    "Fetch from the store: 10 hazel of March 2, 2 bamboo of March 1 and 3 bamboo of March 2.",
    "Throw out: 12 willow of March 2.",
  ]

  enter(tab, "Days that willow keeps", "3")
  expect shelf(tab, :willow) == ["12 of March 2: Good through March 5; 12 to fetch, 0 stay"]
  expect piles(tab) == [6, 5, 4, 4, 5, 3]
  tab.click("Undo")
  expect piles(tab) == [4, 3, 2, 3, 3, 0]
  tab.click("Finish the morning")
  tab.click("Nothing came")
  expect tab.is_visible("Saturday, March 6, 2027") and tab.is_visible("Nothing is stored yet.")
  expect tab.count(css(".lot")) == 0
}

test "no count, keeping time or date may leave fewer good bundles than pins" {
  set_time_limit(2m)
  tab = return_after(4, open_on(wednesday()))
  deliver(tab, "Hazel", "2")
  pick(tab, "Willow 1 for Beavers", "Pin this willow here")
  before = saved_in(tab)

  enter(tab, "Willow stored from March 2", "0")
  expect tab.is_visible("You have pinned 1 willow. Unpin some before you enter fewer.")
  expect saved_in(tab) == before and tab.value("Willow stored from March 2") == "12"
  enter(tab, "Days that willow keeps", "0")
  expect tab.is_visible(too_few_willow)
  expect saved_in(tab) == before and tab.value("Days that willow keeps") == "2"
  wait(10s)
  expect not tab.is_visible(too_few_willow)
  tab.click("This is today’s delivery")
  expect tab.is_visible(too_few_willow) and saved_in(tab) == before

  deliver(tab, "Willow", "1")
  tab.click("This is today’s delivery")
  expect tab.is_visible("Friday, March 5, 2027") and piles(tab) == [5, 3, 3, 3, 3, 1]
  expect tab.is_visible("Willow 1 for Beavers, pinned")
  expect shelf(tab, :willow) == ["12 of March 2: Last day was March 4; 12 to throw out"]
}

test "only a real count's leftovers are stored, and a tally of four figures clears its signs" {
  set_time_limit(2m)
  tab = open_on(made_up.zoo_on(monday))
  deliver(tab, "Willow", "999")
  expect left_on_the_van(tab) == [963, 11, 0]
  tab.click("Finish the morning")
  expect saved_in(tab).store.lots == [lot(963, :willow, 1)]
  deliver(tab, "Willow", "999")
  expect tally(tab) == ["999", "963", "36", "1926"]
  tab.reload()
  expect tally(tab) == ["999", "963", "36", "1926"]
  for width in [360, 1280] {
    tab.resize(width, 740)
    expect is_tally_clear(tab)
  }
}

// Monday has 30 willow on the van, and hazel and bamboo in the store.
fn stocked_monday() -> Zoo {
  var zoo = made_up.zoo_on(monday)
  for plant in Plant.all {
    zoo.set_delivery(plant, if plant == :willow { 30 } else { 0 })
  }

  zoo.set_stored(lot(10, :hazel, -2))
  zoo.set_stored(lot(11, :bamboo, -3))
  zoo
}

test "bringing a morning back, or erasing the log, restores the store, and Undo takes that back" {
  set_time_limit(2m)
  tab = open_on(stocked_monday())
  tab.click("Finish the morning")
  tab.reload()
  expect saved_in(tab).store.lots == [lot(10, :willow, 1)]
  deliver(tab, "Willow", "36")
  tuesday = saved_in(tab)

  (button, answer) =
    each(("This is today’s delivery", "Make it today’s"), ("Erase the log", "Erase"))
  tab.click(button)
  expect question(tab).contains(
    "The store goes back to how it was just before March 1 was finished, and loses any bundles "
      + "dated today or later."
  )
  tab.click(answer)
  expect tab.is_visible("Monday, March 1, 2027") and tally(tab) == ["36", "21", "41", "16"]
  expect saved_in(tab).store.lots == [lot(11, :bamboo, -3), lot(10, :hazel, -2)]
  tab.click("Undo")
  expect tab.is_visible("Tuesday, March 2, 2027") and saved_in(tab) == tuesday
}

test "if no day leaves the log, bringing a morning back only drops what's dated today or later" {
  var early = stocked_monday()
  early.begin_morning(march(3))  // The clock was wrong.
  for day in 0..=2 { early.set_stored(lot(1, :willow, day)) }
  tab = open_on(early)
  tab.click("This is today’s delivery")
  expect question(tab).contains("The store loses any bundles dated today or later.")
  tab.click("Make it today’s")
  expect saved_in(tab).store.lots == [lot(11, :bamboo, -3), lot(10, :hazel, -2), lot(1, :willow, 0)]
}

test "erasing the log keeps the store of a morning that isn't early, and Start over empties it" {
  tab = open_on(stocked_monday())
  tab.click("Erase the log")
  expect question(tab).contains("The store is kept.")
  tab.click("Erase")
  expect tally(tab) == ["30", "21", "41", "10"]
  tab.click("Start over")
  expect question(tab).contains("the store is emptied")
  tab.click("Replace them")
  expect tally(tab) == ["32", "32", "0"] and saved_in(tab).store.lots.is_empty()
}

test "a morning isn't brought back, or its log erased, from under a pin on a stored bundle" {
  tab = open_on(stocked_monday())
  tab.click("Finish the morning")
  pick(tab, "Willow 1 for Beavers", "Pin this willow here")
  before = saved_in(tab)
  for control in each(["This is today’s delivery", "Make it today’s"], ["Erase the log", "Erase"]) {
    tab.click(control)
  }

  expect tab.is_visible(too_few_willow) and saved_in(tab) == before
}

const too_few_willow =
  "You have pinned 1 willow, and that would leave too few good ones. Unpin some first."

test "a stored leftover can be pinned, and whichever is picked up, the oldest goes" {
  set_time_limit(2m)
  var zoo = stocked_monday()
  zoo.set_stored(lot(13, :bamboo, -3))
  zoo.set_stored(lot(4, :bamboo, 0))
  tab = open_on(zoo)
  tab.resize(1280, 1200)
  pick(tab, "Stored bamboo 1 of February 28", "Pin to Red pandas")
  tab.drag("Stored bamboo 3 of February 28", css("#pen-3 .note"))
  expect piles(tab) == [12, 6, 6, 7, 8, 4]
    and shelf(tab, :bamboo) == [
      "13 of February 25: Good through March 2; 13 to fetch, 0 stay",
      "4 of February 28: Good through March 5; 0 to fetch, 4 stay",
    ]
}

test "the van's real leftovers are warned of if they keep 0 days, and are thrown out the next day" {
  tab = open_on(made_up.zoo_on(monday))
  deliver(tab, "Willow", "50")
  enter(tab, "Days that willow keeps", "0")
  expect tab.texts(css(".last-day")) == ["14 left on the van won’t be good tomorrow."]
  tab.click("Finish the morning")
  expect shelf(tab, :willow) == ["14 of March 1: Last day was March 1; 14 to throw out"]
}

test "a number that's refused in the store says what's allowed, and stops Finish" {
  set_time_limit(3m)
  var zoo = stocked_monday()
  zoo.pin_pile(2)  // These are 5 of the 11 bamboo, which are 4 days old.
  tab = open_on(zoo)
  for (field, text, remedy) in [
    ("Hazel stored from February 26", "1000", "Enter a whole number from 0 to 999 for hazel."),
    ("Bamboo stored from February 25", "4", "Enter a whole number from 5 to 999 for bamboo."),
    ("Days that hazel keeps", "15", "Enter a whole number of days from 0 to 14 for hazel."),
    ("Days that willow keeps", "", "Enter a whole number of days from 0 to 14 for willow."),
    ("Days that bamboo keeps", "3", "Enter a whole number of days from 4 to 14 for bamboo."),
  ] {
    tab.type(field, text)
    tab.click("Finish the morning")
    expect tab.texts(css(".remedy")) == [remedy] and tab.is_focused(field) and saved_in(tab) == zoo
    tab.press("escape")
    wait(10s)
  }

  tab.type("Hazel stored from February 26", "12")
  tab.fire_event("Finish the morning", "click")             // This leaves the focus in the field.
  expect saved_in(tab).store.lots == [lot(12, :willow, 1)]  // The 2 more hazel spare 2 more willow.
}

test "a refused count doesn't stop Finish once its day has gone from the store" {
  tab = open_on(stocked_monday())
  enter(tab, "Hazel stored from February 26", "lots")
  tab.store(:local, "zoo", json.encode(made_up.zoo_on(monday)))
  tab.click("Finish the morning")
  expect tab.is_visible("Tuesday, March 2, 2027")
}

test "a replay draws on the store a bundle at a time" {
  tab = open_on(stocked_monday())
  tab.click("Watch the deal")
  expect tally(tab) == ["30", "21", "0", "51"] and tab.is_visible("not dealt")
  expect shelf(tab, :hazel) == ["10 of February 26: Good through March 1; 0 to fetch, 10 stay"]
  wait(2300ms)
  expect tab.is_visible(
    "One bamboo from the store to Red pandas, who had 0 of 5 and went 3 short this week."
  )
  expect shelf(tab, :bamboo) == ["11 of February 25: Good through March 2; 1 to fetch, 10 stay"]
  tab.type("Bundles dealt", tab.attribute("Bundles dealt", "max") else "")
  expect shelf(tab, :hazel) == ["10 of February 26: Good through March 1; 10 to fetch, 0 stay"]
}

test "the fullest store and van are tallied, saved and logged" {
  set_time_limit(2m)
  tab = open_on(fullest_zoo(wants: none))
  tab.resize(320, 740)
  expect tally(tab) == ["2997", "41958", "41", "44914"] and is_tally_clear(tab)
  expect not tab.overflows_horizontally(css("html"))
  tab.click("Finish the morning")
  tab.reload()
  expect tally(tab) == ["0", "41958", "41", "41917"] and tab.count(css(".spoiled")) == 3
}

test "of two refused numbers, Finish names the keeping time first, and then the stored count" {
  set_time_limit(2m)
  tab = finish_monday(30, 14, 12)
  wait(24h)
  enter(tab, "Hazel stored from March 1", "x")
  enter(tab, "Days that bamboo keeps", "15")

  tab.click("Finish the morning")
  expect tab.is_visible("Nothing was logged, because the bamboo keeping time was refused.")
  expect tab.is_focused("Days that bamboo keeps")
  tab.press("escape")
  tab.click("Finish the morning")
  expect tab.is_visible("Nothing was logged, because the hazel count of March 1 was refused.")
  expect tab.is_focused("Hazel stored from March 1")
}
