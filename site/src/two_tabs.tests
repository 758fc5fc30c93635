// One tab never saves over what another has done, even if it was frozen and didn't hear of it.
import json
import test_tabs { BrowserTab, css, open_blank_tab, open_tab }
import ./fixtures { lot, monday }
import ./group { Group }
import ./keeper { deliver, open_on, pick }
import ./made_up
import ./reading { drawn, saved_in, scores, tally }

with test_tabs

// Another tab takes hazel off the giraffes' list, and this one doesn't hear. Returns the new save.
fn withdraw_hazel_unheard(tab: BrowserTab) -> Text {
  var theirs = saved_in(tab)
  giraffes = Group { ..theirs.groups()[0], approved: [:willow] }
  theirs.save_group(giraffes)
  tab.store(:local, "zoo", json.encode(theirs), is_heard: false)
  json.encode(theirs)
}

test "a tab that was frozen doesn't bring back a plant that was taken off a list" {
  tab = open_tab("/")
  tab.click("One more willow")
  _ = withdraw_hazel_unheard(tab)
  tab.click("One more bamboo")
  tab.reload()
  expect tab.texts(css("#pen-0 .diet")) == ["Made-up diet: willow"]
  expect drawn(tab, "#heap-0")[1] == 0
}

// Each way to change the zoo, as the controls that are pressed in turn.
const changes: List<List<Text>> = [
  ["One more hazel"],
  ["Willow 1 for Beavers", "Pin to Okapis"],
  ["Willow 1 for Beavers", "Pin the whole pile"],
  ["Bamboo 1 for Gorillas, pinned", "Unpin this bamboo"],
  ["Willow 1 for Beavers", "Hand this one back"],
  ["Unpin all"],
  ["Reshare the rest"],
  ["Edit Okapis", "Bamboo", "Save and reshare"],
  ["Edit Okapis", "Remove"],
  ["Confirm how long hazel keeps"],
  ["Add bundles", "Add and reshare"],
  ["Finish the morning"],
  ["Erase the log", "Erase"],
  ["Start over", "Replace them"],
  ["One more willow", "Undo"],
  ["One more willow", "Undo", "Redo"],
]

test "any change to a zoo that's out of date is refused, and the tab catches up" {
  set_time_limit(5m)
  tab = open_blank_tab()
  tab.set_reduced_motion(true)
  tab.visit("/")
  pick(tab, "Bamboo 1 for Red pandas", "Pin to Gorillas")
  with_a_pin = tab.stored(:local, "zoo")

  for presses in changes {
    tab.store(:local, "zoo", with_a_pin)
    tab.reload()
    for control in presses[..presses.size - 1] { tab.click(control) }
    theirs = withdraw_hazel_unheard(tab)
    tab.click(presses[presses.size - 1])

    expect tab.stored(:local, "zoo") == theirs
    expect drawn(tab, "#heap-0")[1] == 0 and tab.count(css(".tools button:disabled")) == 2
    shown = tab.screen()
    expect shown.contains("Another tab had changed the zoo, so that wasn’t done.")
    expect not shown.contains("is logged") and not shown.contains("is removed")
    expect not shown.contains("who were short")
  }
}

test "a tab catches up as soon as the keeper returns to it" {
  tab = open_tab("/")
  tab.click("One more willow")
  tab.hide()
  _ = withdraw_hazel_unheard(tab)
  tab.show()
  expect drawn(tab, "#heap-0")[1] == 0
}

test "saying that nothing came doesn't finish a delivery that another tab has since entered" {
  tab = open_tab("/")
  tab.click("Finish the morning")
  expect tab.screen().contains("is logged")
  tab.click("Finish the morning")
  deliver(open_tab("/"), "Willow", "20")
  tab.click("Nothing came")
  expect tab.is_visible("Tuesday, March 2, 2027") and tally(tab) == ["20", "20", "0"]
}

test "bringing a morning back doesn't take out a day that another tab has since logged" {
  tab = open_tab("/")
  tab.click("Finish the morning")
  tab.click("This is today’s delivery")
  other = open_tab("/")
  other.click("Finish the morning")
  other.click("Nothing came")
  tab.click("Make it today’s")
  expect tab.is_visible("Wednesday, March 3, 2027") and tab.is_visible("Tue 2")
}

test "erasing the log doesn't take back the store of a morning that another tab has since finished" {
  tab = open_tab("/")
  tab.click("Erase the log")
  other = open_tab("/")
  deliver(other, "Willow", "999")
  other.click("Finish the morning")
  tab.click("Erase")
  expect tab.is_visible("Tuesday, March 2, 2027") and tally(tab) == ["0", "963", "36", "927"]
}

test "the press that gets a count refused for being out of date logs nothing" {
  tab = open_tab("/")
  tab.click("One more willow")
  tab.type("Willow delivered", "20")
  theirs = withdraw_hazel_unheard(tab)
  tab.click("Finish the morning")
  expect tab.stored(:local, "zoo") == theirs
}

test "changes that couldn't be stored aren't taken for another tab's" {
  tab = open_tab("/")
  tab.click("One more willow")
  tab.set_storage_full(true)
  tab.click("One more willow")
  tab.hide()
  tab.show()
  tab.click("One more willow")
  expect tab.screen().contains("couldn't be saved")
  tab.set_storage_full(false)
  tab.click("One more willow")
  tab.reload()
  expect tally(tab)[0] == "36"
}

test "agreeing to hand one back doesn't touch a delivery that another tab has since entered" {
  var waiting = made_up.zoo_on(monday)
  waiting.begin_morning(monday)
  waiting.set_stored(lot(4, :bamboo, 0))
  tab = open_on(waiting)
  pick(tab, "Bamboo 1 for Red pandas", "Hand this one back")
  deliver(open_tab("/"), "Bamboo", "20")
  tab.click("Hand it back")
  expect scores(tab)[2] == "5 of 5" and tally(tab) == ["20", "4", "11", "13"]
}
