// Entering the delivery on the van, counts that are refused, and the tally.
import json
import test_tabs { css, open_blank_tab, open_tab, wait }
import ./fixtures { monday }
import ./keeper { deliver, pick }
import ./made_up
import ./plants { Plant }
import ./reading {
  drawn, is_tally_clear, left_on_the_van, logged_on, opening_scores, question, saved_in, scores,
  tally,
}
import ./week
import ./zoo { Delivered }

with test_tabs

test "a delivery is shared as it's entered, and outlasts a reload" {
  tab = open_tab("/")
  expect tab.has_text(css(".tally"), "made up")
  deliver(tab, "Bamboo", "14")
  tab.click("One more bamboo")
  tab.click("One less hazel")
  tab.reload()

  // Only the red pandas and gorillas eat bamboo, so four are left while others are short.
  expect scores(tab) == ["10 of 12", "6 of 6", "5 of 5", "6 of 6", "7 of 8", "4 of 4"]
  expect tally(tab) == ["42", "38", "4"]
  expect tab.is_visible("The animals want 41 bundles, and are 3 short.")
  expect left_on_the_van(tab) == [0, 0, 4]
  expect drawn(tab, ".leftovers") == [0, 0, 4, 0]
  tab.click("One more willow")
  expect not tab.has_text(css(".tally"), "made up")
}

test "a count that isn't a whole number from 0 to 999 changes nothing" {
  set_time_limit(2m)
  tab = open_tab("/")
  deliver(tab, "Willow", each("-1", "2.5", "lots", "1000"))
  expect tally(tab) == ["32", "32", "0"]
}

test "a blank count means that none came" {
  tab = open_tab("/")
  deliver(tab, "Willow", "")
  expect tally(tab) == ["15", "15", "0"] and tab.is_disabled("One less willow")
}

test "a delivery that's too small for its pins is refused until they're taken out" {
  tab = open_tab("/")
  pick(tab, "Willow 1 for Beavers", "Pin the whole pile")
  deliver(tab, "Willow", "2")
  expect tab.is_visible("You have pinned 3 willow. Unpin some before you enter fewer.")
  expect tab.value("Willow delivered") == "17" and scores(tab) == opening_scores

  tab.click("Unpin all")
  deliver(tab, "Willow", "2")
  expect tally(tab) == ["17", "17", "0"]
}

test "a mistyped count stops the morning from being logged, until it's put right" {
  set_time_limit(2m)
  tab = open_tab("/")
  deliver(tab, "Willow", "0")
  deliver(tab, "Hazel", "9")
  deliver(tab, "Bamboo", "5")
  before = saved_in(tab)

  tab.type("Willow delivered", each("2o", "1000"))
  tab.click("Finish the morning")
  expect saved_in(tab) == before and tab.is_visible("Monday, March 1, 2027")
  expect tab.screen().contains("a whole number from 0 to 999")

  tab.type("Willow delivered", "20")
  tab.click("Finish the morning")
  expect logged_on(monday, tab) == [8, 6, 5, 5, 6, 4]
}

test "the press that gets a count refused for its pins logs nothing" {
  tab = open_tab("/")
  pick(tab, "Bamboo 1 for Red pandas", "Pin this bamboo here")
  before = saved_in(tab)

  tab.type("Bamboo delivered", "0")
  tab.click("Finish the morning")
  expect tab.is_visible("You have pinned 1 bamboo. Unpin some before you enter fewer.")
  expect saved_in(tab) == before and tab.is_visible("Monday, March 1, 2027")
}

test "finishing twice on a count that's below its pins shows each message once" {
  tab = open_tab("/")
  pick(tab, "Bamboo 1 for Red pandas", "Pin this bamboo here")
  tab.type("Bamboo delivered", "0")

  // The messages come back once they've gone, too.
  for pause in [3s, 3s, 20s, 3s] {
    tab.click("Finish the morning")
    wait(1s)
    expect tab.count(css(".toast")) == 2
    expect tab.is_visible("You have pinned 1 bamboo. Unpin some before you enter fewer.")
    expect tab.is_visible("Nothing was logged, because the bamboo count was refused.")
    wait(pause)
    expect tab.count(css(".toast")) == if pause < 5s { 2 } else { 0 }
  }
}

// What she does between typing a count and finishing. Some browsers leave the focus in a field when
// a button is pressed.
type Leaving = at_once | by_enter | by_tab | for_another_count | never_leaving

test "however a count is typed and left, a morning is logged with that count or not at all" {
  set_time_limit(5m)
  (plant, text, meant, days_late) = each<(Plant, Str, Delivered?, Int)>(
    (Plant.willow, "20", 20, 0),
    (Plant.hazel, "2o", none, 0),
    (Plant.willow, "-1", none, 1),
    (Plant.bamboo, "", none, 1),  // The bamboo is pinned.
  )
  var before = made_up.zoo_on(week.days_after(monday, -days_late))
  before.pin_pile(2)
  button = if days_late == 0 { "Finish the morning" } else { "Log it and start today" }
  other = if plant == :willow { Plant.hazel } else { Plant.willow }

  tab = open_blank_tab()
  tab.set_reduced_motion(true)
  for leaving in Leaving.all {
    tab.store(:local, "zoo", json.encode(before))
    tab.visit("/")
    var expected = copy before
    tab.type("{plant.title} delivered", text)
    match leaving {
      :at_once | :never_leaving => {}
      :by_enter => tab.press("enter")
      :by_tab => tab.press("tab")
      :for_another_count => {
        deliver(tab, other.title, "3")
        expected.set_delivery(other, 3)
      }
    }

    // If she has been shown the old count again, that's the one that she's finishing with.
    is_put_back = tab.value("{plant.title} delivered") == "{before.delivery().count(plant)}"
    if leaving == :never_leaving { tab.fire_event(button, "click") } else { tab.click(button) }
    if meant is some(count) { expected.set_delivery(plant, count) }
    if meant is not none or is_put_back {
      if days_late > 0 { tab.click("Finish it late") }
      expected.finish_morning(monday)
    }

    expect question(tab) == ""
    expect saved_in(tab) == expected
  }
}

test "a refused count stays in its crate, and stops every press of Finish" {
  tab = open_tab("/")
  deliver(tab, "Hazel", "lots")
  expect tab.is_visible("Enter a whole number from 0 to 999 for hazel.")
  for _ in 0..2 { tab.click("Finish the morning") }
  expect tab.screen().contains("Nothing was logged, because the hazel count was refused.")
  expect tab.is_visible("Monday, March 1, 2027") and tab.is_focused("Hazel delivered")
  expect tab.value(css("[aria-invalid=true]")) == "lots"
}

test "a count that was refused for its pins can be entered once they're taken out" {
  tab = open_tab("/")
  pick(tab, "Willow 1 for Beavers", "Pin the whole pile")
  tab.type("Willow delivered", "2")
  tab.press("tab")
  expect tab.texts(css(".remedy")) == ["Enter a whole number from 3 to 999 for willow."]
  tab.click("Unpin all")
  expect tab.texts(css(".remedy")) == ["Enter the willow count again."]
  tab.press_in("Willow delivered", "enter")
  expect tally(tab) == ["17", "17", "0"] and tab.count(css(".remedy")) == 0
}

test "Escape, a step, Undo, Redo and starting over each take a refused count away" {
  set_time_limit(2m)
  tab = open_tab("/")
  deliver(tab, "Willow", "2o")
  tab.press("escape")
  expect tab.value("Willow delivered") == "17"

  for (control, count) in [
    ("One more willow", 18), ("Undo", 18), ("Redo", 18), ("Start over", 17),
  ] {
    if control == "Redo" { tab.click("Undo") }
    deliver(tab, "Willow", "2o")
    tab.click(control)
    if control == "Start over" { tab.click("Replace them") }
    expect tab.value("Willow delivered") == "{count}" and tab.count(css(".remedy")) == 0
  }
}

test "a tally of four digits doesn't touch its signs" {
  set_time_limit(2m)
  tab = open_tab("/")
  deliver(tab, "Willow", "999")
  deliver(tab, "Bamboo", "999")
  expect tally(tab) == ["2009", "41", "1968"]
  for width in [360, 1280] {
    tab.resize(width, 740)
    expect is_tally_clear(tab)
  }
}

test "no tally touches its signs, whatever its size and the window's" {
  set_time_limit(3m)
  tab = open_blank_tab()
  tab.set_reduced_motion(true)
  tab.visit("/")
  for count in ["3", "33", "333", "999"] {
    for plant in Plant.all { deliver(tab, plant.title, count) }
    for width in [320, 360, 390, 700, 1060, 1280] {
      tab.resize(width, 740)
      expect is_tally_clear(tab)
    }
  }
}
