// Mornings on which a group hands bundles back, as the keeper sees them.
import json
import test_tabs { BrowserTab, css, wait }
import ./fixtures { fullest_zoo, lot, march, monday }
import ./keeper {
  copy_notes, deliver_all, finish_monday, leave_open, open_on, open_with, pick, return_after,
}
import ./made_up
import ./reading {
  drawn, left_on_the_van, opening_scores, piles, question, saved_in, scores, tally,
}

with test_tabs

fn hand_back(tab: BrowserTab, bundle: Str) { pick(tab, bundle, "Hand this one back") }

fn note(tab: BrowserTab, position: Int) -> Text { tab.texts(css("#pen-{position} .note")).join("") }

fn red_pandas_last_logged(tab: BrowserTab) -> Text? {
  tab.texts(css("tbody tr:has(.animal-red_panda) .served")).last()
}

test "a bundle that's handed back is stored, and its group wants less until the next morning" {
  set_time_limit(2m)
  tab = open_with(30, 14, 12)
  hand_back(tab, "Bamboo 1 for Red pandas")
  expected = "You get the 4 bundles you want (4 bamboo). You handed some back, and usually want 5."
  for _ in 0..2 {
    expect scores(tab) == ["12 of 12", "6 of 6", "4 of 4", "6 of 6", "8 of 8", "4 of 4"]
    expect note(tab, 2) == expected and copy_notes(tab).has("Red pandas: {expected}")
    expect drawn(tab, "#heap-2") == [0, 0, 4, 0]
    expect tally(tab) == ["56", "40", "16"] and left_on_the_van(tab) == [0, 8, 8]
    expect tab.is_visible("The animals want 40 bundles, and nobody is short.")
    expect not tab.screen().contains("who were short")
    tab.reload()
  }

  tab.click("Finish the morning")
  expect red_pandas_last_logged(tab) == "4 of 4"
  expect saved_in(tab).store.lots == [lot(8, :hazel, 1), lot(8, :bamboo, 1)]
  expect scores(tab)[2].ends_with(" of 5") and not note(tab, 2).contains("handed")
}

test "a lower amount outlasts a reshare and its replay, and the last bundle can't be handed back" {
  set_time_limit(2m)
  tab = open_with(30, 14, 12)
  for _ in 0..2 { hand_back(tab, "Willow 1 for Beavers") }
  expect scores(tab)[5] == "2 of 2" and left_on_the_van(tab) == [2, 8, 7]
  tab.click("Reshare the rest")
  expect scores(tab)[5] == "2 of 2" and left_on_the_van(tab) == [0, 10, 7]

  tab.click("Watch the deal")
  tab.click("Pause")
  expect scores(tab)[5] == "0 of 2"
  tab.type("Bundles dealt", "3")
  expect tab.is_visible("One willow to Beavers, who had 0 of 2 and went 1 short this week.")
  tab.click("Stop watching")

  hand_back(tab, "Willow 2 for Beavers")
  expect scores(tab)[5] == "1 of 1"
  tab.press_in("Willow 1 for Beavers", "enter")
  expect tab.is_disabled("The last bundle can’t be handed back")
  expect not tab.is_visible("Hand this one back")
}

test "a short group that hands a bundle back isn't logged as going short" {
  set_time_limit(2m)
  tab = open_with(40, 0, 3)
  expect scores(tab)[2] == "3 of 5" and tab.texts(css(".missed"))[2] == "3"
  hand_back(tab, "Bamboo 3 for Red pandas")
  expect scores(tab)[2] == "2 of 2" and left_on_the_van(tab) == [4, 0, 1]
  tab.click("Finish the morning")
  expect red_pandas_last_logged(tab) == "2 of 2" and tab.texts(css(".missed"))[2] == "3"
}

test "handing back a pinned extra lowers nothing, and Undo brings it back with its pin" {
  set_time_limit(2m)
  tab = open_with(40, 14, 12)
  tab.press_in("Leftover willow 1", "enter")
  expect not tab.is_visible("Hand this one back")
  tab.click("Pin to Beavers")
  expect scores(tab)[5] == "5 of 4"

  hand_back(tab, "Willow 1 for Beavers, pinned")
  expect scores(tab)[5] == "4 of 4" and note(tab, 5) == "You get the 4 bundles you want (4 willow)."
  expect tab.count(css(".pin")) == 0 and tally(tab) == ["66", "41", "25"]
  tab.click("Undo")
  expect scores(tab)[5] == "5 of 4" and tab.is_visible("Willow 1 for Beavers, pinned")
}

test "a lower amount outlasts new counts, and ends when its group is saved, as the form warns" {
  set_time_limit(2m)
  tab = open_with(30, 14, 12)
  for _ in 0..2 { hand_back(tab, "Bamboo 1 for Red pandas") }
  deliver_all(tab, 14, 6, 8)
  expect piles(tab) == [6, 6, 3, 5, 5, 3]

  warning = "Saving ends this morning’s lower amount of 3."
  tab.click("Edit Gorillas")
  expect not tab.is_visible(warning)
  tab.click("Save and reshare")
  for answer in ["Cancel", "Save and reshare"] {
    expect scores(tab)[2] == "3 of 3"
    tab.click("Edit Red pandas")
    expect tab.value("Bundles wanted each day") == "5" and tab.is_visible(warning)
    tab.click(answer)
  }

  expect piles(tab) == [6, 6, 4, 4, 5, 3] and scores(tab)[2] == "4 of 5"
  tab.click("Edit Red pandas")
  expect not tab.screen().contains("lower amount")
}

test "a lower amount follows its morning to another date, and ends if that's skipped" {
  set_time_limit(2m)
  first = open_with(30, 14, 12)
  hand_back(first, "Bamboo 1 for Red pandas")

  tab = return_after(1, first)
  tab.click("This is today’s delivery")
  expect tab.is_visible("Tuesday, March 2, 2027") and scores(tab)[2] == "4 of 4"
  tab.click("Undo")
  tab.click("Skip to today")
  expect scores(tab)[2] == "0 of 5"
}

test "a bundle that a short group can eat isn't left over, and the keeper is told who got it" {
  tab = open_on(made_up.zoo_on(monday))
  hand_back(tab, "Hazel 1 for Giraffes")

  // The beavers would be next in a deal, but can't eat hazel.
  expect scores(tab) == ["7 of 7", "6 of 6", "4 of 5", "5 of 6", "7 of 8", "3 of 4"]
  expect tab.is_visible("That hazel went to Black rhinos, who were short.")
  expect tally(tab) == ["32", "32", "0"] and tab.count(css(".pin")) == 0
  tab.click("Undo")
  expect scores(tab) == opening_scores
}

test "a bundle is handed back from the largest pile, on a phone, with the van and the store full" {
  set_time_limit(2m)
  tab = open_on(fullest_zoo())
  tab.resize(360, 740)
  hand_back(tab, "Willow 1 for Beavers")
  expect scores(tab)[5] == "98 of 98" and tally(tab) == ["2997", "41958", "593", "44362"]
  expect not tab.overflows_horizontally(css("html"))
}

test "nothing is handed back from tomorrow's piles, until it's tomorrow" {
  set_time_limit(2m)
  tab = finish_monday(30, 14, 12)
  hand_back(tab, "Bamboo 1 for Red pandas")
  expect scores(tab)[2] == "4 of 5" and question(tab) == "" and tab.is_visible(too_early)

  leave_open(tab, 1)
  deliver_all(tab, 30, 14, 12)
  expect scores(tab)[2] == "5 of 5"
  hand_back(tab, "Bamboo 1 for Red pandas")
  expect scores(tab)[2] == "4 of 4" and question(tab) == ""
}

const too_early = "These piles are for March 2, so nothing can be handed back yet."

test "handing back before the van comes asks first, with the new amount and the usual one" {
  set_time_limit(2m)
  tab = finish_monday(30, 14, 12)
  leave_open(tab, 1)
  for answer in ["Cancel", "Hand it back"] {
    expect scores(tab)[0] == "3 of 12"
    hand_back(tab, "Hazel 1 for Giraffes")
    expect question(tab).contains(
      "Giraffes will want 2, and not 12 as usual. A later delivery won’t raise that this morning."
    )
    tab.click(answer)
  }

  expect scores(tab)[0] == "2 of 2"
}

// The red pandas' pile, which is 5 of 5, 6 of 5, or 4 of 4 after handing one back.
type Holding = enough | extra | lowered

test "whatever the date, the van and the pile, no amount is lowered before a delivery unasked" {
  set_time_limit(3m)
  (days_ahead, on_the_van) = (each(-1, 0, 1), each(0, 1))
  tab = open_on(made_up.zoo_on(monday))
  for (holding, amount) in [(Holding.enough, 4), (Holding.extra, 5), (Holding.lowered, 3)] {
    var before = made_up.zoo_on(march(1 + days_ahead))
    before.begin_morning(copy before.date)
    before.set_stored(lot(20, :bamboo, -1))
    before.set_delivery(:hazel, on_the_van)
    if holding == :extra { before.pin(:bamboo, :leftovers, 2) }
    if holding == :lowered { before.hand_back(:bamboo, :loose(2), copy before.date) }
    tab.store(:local, "zoo", json.encode(before))
    tab.reload()

    hand_back(tab, "Bamboo 2 for Red pandas")
    expect tab.is_visible(too_early) == (days_ahead > 0)
    if days_ahead <= 0 and on_the_van == 0 and holding != :extra {
      expect question(tab).contains("want {amount}, and not 5") and saved_in(tab) == before
      tab.click("Hand it back")
    }

    expect question(tab) == ""
    expect if days_ahead > 0 {
      saved_in(tab) == before
    } else {
      scores(tab)[2] == "{amount} of {amount}"
    }
  }
}

test "a yes to handing back doesn't count if the date changed while the question was open" {
  set_time_limit(2m)
  tab = finish_monday(30, 14, 12)
  wait(24h)
  hand_back(tab, "Hazel 1 for Giraffes")
  wait(24h)
  tab.click("Hand it back")
  expect tab.is_visible("The date has changed, so that wasn’t done.")
    and scores(tab)[0] == "3 of 12"
}
