// What the toolbar says, and that no control moves from under a press. The toolbar stays at the top
// of the window, where it covers whatever has scrolled under it.
import test_tabs { BrowserTab, css, open_blank_tab, open_tab, wait }
import ./fixtures { lot, monday }
import ./keeper { deliver, enter, open_on, pick }
import ./made_up
import ./reading { is_tally_clear, logged_on, scores }

with test_tabs

test "the toolbar says when a reshare would leave each pile the same size" {
  tab = open_tab("/")
  deliver(tab, "Bamboo", "34")
  pick(tab, "Willow 1 for Giraffes", "Pin the whole pile")
  expect tab.is_visible("10 bundles pinned. A reshare would only change the mix of plants.")
  before = scores(tab)
  tab.click("Reshare the rest")
  expect scores(tab) == before
}

fn open_scrolled(width: Int, distance: F64) -> BrowserTab {
  tab = open_blank_tab()
  tab.set_reduced_motion(true)
  tab.resize(width, 700)
  tab.visit("/")
  tab.scroll_by(css("h1"), 0.0, distance)
  wait(1s)
  tab
}

fn is_under_the_toolbar(target: Str, tab: BrowserTab) -> Bool {
  tab.bounding_box(target).overlaps(tab.bounding_box(css(".toolbar")))
}

test "a bundle that's let go on the toolbar isn't pinned to the enclosure behind it" {
  tab = open_scrolled(1280, 755.0)
  tab.hover("Willow 1 for Beavers")
  tab.pointer_down()
  tab.point_at(css(".toolbar"), 100.0, 45.0)
  expect tab.count(css(".dragged")) == 1 and is_under_the_toolbar(css("#pen-0"), tab)
  tab.pointer_up()
  expect tab.count(css(".dragged, .pin")) == 0
}

test "Shift+Tab brings a button out from behind the toolbar" {
  tab = open_scrolled(1280, 795.0)
  tab.focus("Willow 1 for Gorillas")
  expect is_under_the_toolbar("Edit Red pandas", tab)
  tab.press("shift+tab")
  expect tab.is_focused("Edit Red pandas") and not is_under_the_toolbar("Edit Red pandas", tab)
}

test "at any width, each stop of the keyboard is in sight, and the toolbar's own don't scroll" {
  set_time_limit(3m)
  tab = open_scrolled(each(360, 700, 1280), 9000.0)
  tab.focus("Went short")
  while not tab.is_focused("Willow 1 for Giraffes") {
    tab.press("shift+tab")
    expect not is_under_the_toolbar(css(":focus"), tab)
  }

  tab.focus("Add a group")
  before = tab.bounding_box("Add a group")
  tab.press_in("Watch the deal", "tab")
  expect tab.is_focused("Finish the morning") and tab.bounding_box("Add a group") == before
}

test "on a phone, one tap finishes the morning straight after a count is typed" {
  set_time_limit(2m)
  tab = open_blank_tab()
  tab.add_touch_screen()
  tab.resize(each(360, 390), 740)
  tab.visit("/")
  deliver(tab, "Willow", "20")
  deliver(tab, "Hazel", "9")
  tab.type("Bamboo delivered", "5")
  tab.tap("Finish the morning")
  expect logged_on(monday, tab) == [8, 6, 5, 5, 6, 4]

  tab.type("Willow delivered", "20")
  expect not tab.bounding_box(css("[data-kind=success]"))
    .overlaps(tab.bounding_box(css(".toolbar")))
  tab.tap("Finish the morning")
  expect tab.is_visible("Finish this morning early?")
}

test "a press below the notes isn't lost, though the count that it enters changes their length" {
  set_time_limit(2m)
  tab = open_blank_tab()
  tab.set_reduced_motion(true)
  tab.add_touch_screen()
  tab.resize(360, 740)
  tab.visit("/")
  tab.type("Willow delivered", "0")
  if each(true, false) { tab.tap("Add a group") } else { tab.click("Add a group") }
  expect tab.is_visible("Save and reshare")
  expect tab.has_text(css("#pen-5 .note"), "You get nothing")
}

// Where the van's and the toolbar's controls and the first enclosure are, however far it's
// scrolled.
fn places(tab: BrowserTab) -> List<(F64, F64)> {
  top = tab.bounding_box(css("main")).y
  tab.bounding_boxes(css(".stepper > *, .toolbar button, #pen-0")).map(box => (box.x, box.y - top))
}

test "at any width, no count moves the control that she's about to press" {
  set_time_limit(5m)
  tab = open_scrolled(each(320, 360, 390, 700, 880, 1060, 1280), 0.0)

  expect not tab.overflows_horizontally(css(".store"))

  // These go through each thing that the tally and the toolbar can say.
  var before = places(tab)
  for (plant, count) in [
    ("Hazel", "2o"), ("Hazel", "0"), ("Willow", "0"), ("Bamboo", "0"),
    ("Willow", "999"), ("Bamboo", "999"), ("Willow", "20"), ("Bamboo", "4"),
  ] {
    deliver(tab, plant, count)
    expect places(tab) == before
  }

  pick(tab, "Bamboo 1 for Red pandas", "Pin to Gorillas")
  tab.click("Hazel delivered")  // This scrolls back up, which puts the toolbar in its place.
  before = places(tab)
  deliver(tab, "Hazel", "9")
  expect places(tab) == before
}

test "at any width, the store fits, and no number that's entered in it moves a control" {
  set_time_limit(5m)
  var zoo = made_up.zoo_on(monday)
  zoo.set_stored(lot(999, :hazel, -160))
  zoo.set_stored(lot(5, :bamboo, -1))
  tab = open_on(zoo)
  tab.resize(each(320, 360, 700, 1020, 1280), 700)
  controls = css(".store input, .toolbar button, #pen-0")

  // These go through each thing that the store can say, and both forms of the tally.
  var before: List<F64>? = none
  for (field, text) in [
    ("Bamboo stored from February 27", "2o"),
    ("Bamboo stored from February 27", "0"),
    ("Bamboo stored from February 27", "999"),
    ("Days that bamboo keeps", "2"),
    ("Bamboo delivered", "999"),
    ("Days that bamboo keeps", "15"),
    ("Days that bamboo keeps", "0"),
    ("Days that bamboo keeps", "14"),
  ] {
    enter(tab, field, text)
    tab.focus("Start over")  // This scrolls back up, which puts the toolbar in its place.
    top = tab.bounding_box(css("main")).y
    tops = tab.bounding_boxes(controls).map(box => box.y - top)
    expect tops == (before else tops) and is_tally_clear(tab)
    expect not tab.overflows_horizontally(css("html"))
      and not tab.overflows_horizontally(css(".store"))
    before = tops
  }
}
