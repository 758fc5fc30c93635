// What is still labeled as made up.
import json
import test_tabs { css, open_tab }
import ./fixtures { lot, monday }
import ./keeper { copy_notes, deliver, enter, open_on, open_with, pick }
import ./made_up
import ./plants { Plant }
import ./reading { saved_in }

with test_tabs

const all_made_up = "This delivery is made up. Enter yours on the van."

test "a count that's typed is real, though it's the same as the made-up one" {
  set_time_limit(2m)
  tab = open_on(made_up.zoo_on(monday))
  key = each("enter", "tab")
  for (plant, count) in [("Willow", "40"), ("Hazel", "11"), ("Bamboo", "12")] {
    tab.type("{plant} delivered", count)
    tab.press(key)
  }

  expect not tab.has_text(css(".tally"), "made up")
  tab.click("Finish the morning")
  expect tab.is_visible("Mon 1")
  expect saved_in(tab).store.lots == [lot(4, :willow, 1), lot(11, :hazel, 1), lot(7, :bamboo, 1)]
  expect tab.is_visible("The animals want 41 bundles, and are 19 short.")
}

test "passing through the counts or pressing Escape leaves them made up, and typing a time doesn't" {
  tab = open_on(made_up.zoo_on(monday))
  tab.focus("Willow delivered")
  while not tab.is_focused("One more bamboo") { tab.press("tab") }
  tab.type("Hazel delivered", "11")
  tab.press("escape")
  enter(tab, "Days that willow keeps", "2")
  expect tab.is_visible(all_made_up)
  expect tab.texts(css(".remark p"))
    == ["The van’s is good through March 3.", "This time is made up.", "This time is made up."]
}

// What she does in a field, before she finishes the morning.
type Visit = enters | leaves | stays | passes_through | escapes | mistypes

test "a made-up number becomes real just when it's typed and entered, and no other does" {
  set_time_limit(3m)
  (plant, is_time) = (each(Plant.all), each(false, true))
  field = if is_time { "Days that {plant.name} keeps" } else { "{plant.title} delivered" }
  invented = made_up.zoo_on(monday)
  tab = open_on(invented)
  number = tab.value(field)

  for visit in Visit.all {
    tab.store(:local, "zoo", json.encode(invented))
    tab.reload()
    if visit == :passes_through { tab.focus(field) } else { tab.type(field, number) }
    match visit {
      :enters => tab.press("enter")
      :leaves | :passes_through => tab.press("tab")
      :stays => tab.fire_event("Finish the morning", "click")  // This leaves the focus there.
      :escapes => for key in ["escape", "enter", "tab"] { tab.press(key) }
      :mistypes => enter(tab, field, "{number}o")
    }

    var expected = copy invented
    if visit is :enters | :leaves | :stays {
      if is_time {
        expected.set_keeping(plant, invented.keeping.days(plant))
      } else {
        expected.set_delivery(plant, invented.delivery().count(plant))
      }
    }

    if visit == :stays { expected.finish_morning(monday) }
    expect saved_in(tab) == expected
  }
}

test "typing a real number again doesn't reshare what was moved by hand" {
  set_time_limit(2m)
  var zoo = made_up.zoo_on(monday)
  zoo.set_delivery(:willow, 17)
  zoo.set_keeping(:willow, 2)
  zoo.set_stored(lot(1, :hazel, 0))
  tab = open_on(zoo)
  pick(tab, "Bamboo 1 for Red pandas", "Pin to Gorillas")
  moved = saved_in(tab)
  for field in ["Willow delivered", "Days that willow keeps", "Hazel stored from February 28"] {
    enter(tab, field, tab.value(field))
    expect saved_in(tab) == moved and tab.is_enabled("Reshare the rest")
  }
}

test "the copied notes say that some figures are made up, until the last of them is confirmed" {
  set_time_limit(2m)
  tab = open_with(30, 14, 12)
  tab.click("Erase the log")
  tab.click("Erase")
  for member in saved_in(tab).groups() {
    tab.click("Edit {member.name}")
    tab.click("Label this diet as made up")
    tab.click("Save and reshare")
  }

  for plant in ["willow", "hazel"] { tab.click("Confirm how long {plant} keeps") }
  heading = "Branches for Monday, March 1, 2027"
  expect copy_notes(tab)[..2] == [heading, "Some of the figures behind these are made up."]
  tab.click("Confirm how long bamboo keeps")
  expect copy_notes(tab)[..2] == [heading, "Giraffes: You get the 12 bundles you want (12 willow)."]
}

test "a delivery that's still partly made up is labeled so, on the van and in the log" {
  tab = open_tab("/")
  tab.click("One more bamboo")
  expect tab.is_visible("The willow and hazel counts are still made up.")
  deliver(tab, "Willow", "9")
  tab.reload()
  expect tab.is_visible("The hazel count is still made up.")
  tab.click("Finish the morning")
  expect tab.is_visible("Mon 1*") and not tab.has_text(css(".tally"), "made up")
}

test "a keeping time is labeled as made up until it's confirmed or changed" {
  tab = open_on(made_up.zoo_on(monday))
  remarks = css(".remark p")
  expect tab.texts(remarks) == List<Text>.filled(3, "This time is made up.")
  expect Plant.all.map(plant => tab.value("Days that {plant.name} keeps")) == ["2", "3", "5"]
  tab.click("Confirm how long willow keeps")
  enter(tab, "Days that bamboo keeps", "14")
  tab.reload()
  expect tab.texts(remarks) == [
    "The van’s is good through March 3.",
    "This time is made up.",
    "The van’s is good through March 15.",
  ]
}
