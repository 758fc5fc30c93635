// Mornings with a cold store, as the keeper sees them.
import test_tabs { BrowserTab, css, wait }
import ./fixtures { lot, march }
import ./made_up
import ./plants { Plant }
import ./reading {
  copied_notes, deliver, deliver_all, is_tally_clear, monday, open_on, pick, piles, saved_in, tally,
}
import ./zoo { Zoo }

with test_tabs

fn left_on_the_van(tab: BrowserTab) -> List<Text> { tab.texts(css(".van .left")) }

fn question(tab: BrowserTab) -> Text { tab.texts(css("dialog")).join("") }

test "Monday's leftovers feed Tuesday, and Tuesday's delivery is shared with them" {
  set_time_limit(2m)
  tab = open_on(made_up.zoo_on(monday))
  deliver_all(tab, 30, 14, 12)
  expect tab.is_visible("The animals want 41 bundles, and nobody is short.")
  expect left_on_the_van(tab) == ["0 left over", "8 left over", "7 left over"]
  tab.click("Finish the morning")
  expect piles(tab) == [3, 3, 4, 3, 2, 0] and tally(tab) == ["0", "15", "15", "0"]
  expect tab.texts(css(".tally dt")) == ["delivered", "from the store", "given out", "left over"]
  expect tab.texts(css("#pen-5 .note"))
    == ["You get nothing, because neither the van nor the store has anything on your list."]

  tab.click("Finish the morning")
  expect question(tab).contains("Did nothing come?") and not question(tab).contains("gone without")
  expect question(tab).contains("15 bundles come from the store.")
  tab.click("Cancel")

  deliver_all(tab, 40, 10, 3)
  expect tally(tab) == ["53", "15", "41", "27"]
  expect left_on_the_van(tab) == ["12 left over", "10 left over", "3 left over"]
  expect copied_notes(tab).last()
    == "Fetch from the store: 8 hazel of March 1 and 5 bamboo of March 1."
  tab.click("Finish the morning")
  tab.click("Finish it early")
  expect saved_in(tab).store.lots
    == [lot(2, :bamboo, 1), lot(12, :willow, 2), lot(10, :hazel, 2), lot(3, :bamboo, 2)]
}

test "an empty van's question says that everyone went without, if the store feeds nobody" {
  var lean = made_up.zoo_on(monday)
  lean.begin_morning(monday)
  (stored, outcome) = each(
    (lot(5, :willow, -2), "Every group will be logged as having gone without."),
    (lot(1, :willow, -1), "1 bundle comes from the store."),
  )
  lean.set_stored(stored)
  tab = open_on(lean)
  expect tab.is_visible("The van is empty. Enter the bundles that came.")
  tab.click("Finish the morning")
  expect question(tab).contains(outcome)
}

test "only a real count's leftovers are stored, and a tally of four figures clears its signs" {
  set_time_limit(2m)
  tab = open_on(made_up.zoo_on(monday))
  deliver(tab, "Willow", "999")
  expect left_on_the_van(tab) == ["963 left over", "11 left over", "0 left over"]
  tab.click("Finish the morning")
  expect saved_in(tab).store.lots == [lot(963, :willow, 1)]
  deliver(tab, "Willow", "999")
  expect tally(tab) == ["999", "963", "36", "1926"]
  tab.reload()
  expect tally(tab) == ["999", "963", "36", "1926"]
  for width in [360, 1280] {
    tab.resize(width, 740)
    expect is_tally_clear(tab)
  }
}

// Monday has 30 willow on the van, and hazel and bamboo in the store.
fn stocked_monday() -> Zoo {
  var real = made_up.zoo_on(monday)
  for plant in Plant.all {
    real.set_delivery(plant, if plant == :willow { 30 } else { 0 })
  }

  real.set_stored(lot(10, :hazel, -2))
  real.set_stored(lot(11, :bamboo, -3))
  real
}

test "bringing a morning back, or erasing the log, restores the store, and Undo takes that back" {
  set_time_limit(2m)
  tab = open_on(stocked_monday())
  tab.click("Finish the morning")
  tab.reload()
  expect saved_in(tab).store.lots == [lot(10, :willow, 1)]
  deliver(tab, "Willow", "36")
  tuesday = saved_in(tab)

  (button, answer) =
    each(("This is today’s delivery", "Make it today’s"), ("Erase the log", "Erase"))
  tab.click(button)
  expect question(tab).contains(
    "The store goes back to how it was just before March 1 was finished, and loses any bundles "
      + "dated today or later."
  )
  tab.click(answer)
  expect tab.is_visible("Monday, March 1, 2027") and tally(tab) == ["36", "21", "41", "16"]
  expect saved_in(tab).store.lots == [lot(11, :bamboo, -3), lot(10, :hazel, -2)]
  tab.click("Undo")
  expect tab.is_visible("Tuesday, March 2, 2027") and saved_in(tab) == tuesday
}

test "if no day leaves the log, bringing a morning back only drops what's dated today or later" {
  var early = stocked_monday()
  early.begin_morning(march(3))  // The clock was wrong.
  for day in 0..=2 { early.set_stored(lot(1, :willow, day)) }
  tab = open_on(early)
  tab.click("This is today’s delivery")
  expect question(tab).contains("The store loses any bundles dated today or later.")
  tab.click("Make it today’s")
  expect saved_in(tab).store.lots == [lot(11, :bamboo, -3), lot(10, :hazel, -2), lot(1, :willow, 0)]
}

test "erasing the log keeps the store of a morning that isn't early, and Start over empties it" {
  tab = open_on(stocked_monday())
  tab.click("Erase the log")
  expect question(tab).contains("The store is kept.")
  tab.click("Erase")
  expect tally(tab) == ["30", "21", "41", "10"]
  tab.click("Start over")
  expect question(tab).contains("the store is emptied")
  tab.click("Replace them")
  expect tally(tab) == ["32", "32", "0"] and saved_in(tab).store.lots.is_empty()
}

test "a morning isn't brought back, or its log erased, from under a pin on a stored bundle" {
  tab = open_on(stocked_monday())
  tab.click("Finish the morning")
  pick(tab, "Willow 1 for Beavers", "Pin this willow here")
  before = saved_in(tab)
  for control in each(["This is today’s delivery", "Make it today’s"], ["Erase the log", "Erase"]) {
    tab.click(control)
  }

  expect tab.is_visible(too_few_willow) and saved_in(tab) == before
}

const too_few_willow =
  "You have pinned 1 willow, and that would leave too few good ones. Unpin some first."
