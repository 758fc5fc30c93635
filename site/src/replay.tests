// Watching the deal.
import test_tabs { css, open_tab, wait }
import ./reading { opening_scores, scores, tally }

with test_tabs

test "a replay deals a bundle at a time, and can be paused, wound on and left" {
  tab = open_tab("/")
  tab.click("Watch the deal")
  expect tally(tab) == ["32", "0", "32"]
  wait(2300ms)
  tab.click("Pause")
  wait(3s)
  expect scores(tab) == ["0 of 12", "1 of 6", "1 of 5", "0 of 6", "0 of 8", "0 of 4"]
  expect tab.is_visible("One bamboo to Red pandas, who had 0 of 5 and went 3 short this week.")
  expect tab.texts(css(".target h2")) == ["Red pandas"]

  tab.type("Bundles dealt", "32")
  expect scores(tab) == opening_scores
  tab.click("Play")
  expect tally(tab) == ["32", "0", "32"]
  tab.click("Stop watching")
  expect scores(tab) == opening_scores and tab.is_disabled("Undo")
}

test "a change ends a replay" {
  tab = open_tab("/")
  tab.click("Watch the deal")
  tab.click("One more willow")
  expect tally(tab) == ["33", "33", "0"] and tab.is_enabled("Watch the deal")
}

test "a group can be removed in the middle of a replay" {
  tab = open_tab("/")
  tab.click("Watch the deal")
  tab.click("Edit Beavers")
  tab.click("Remove")
  expect scores(tab).size == 5 and tab.count(css(".note")) == 5
}

test "a double click on Stop watching doesn't finish the morning" {
  tab = open_tab("/")
  tab.resize(1280, 900)
  tab.click("Watch the deal")
  tab.double_click("Stop watching")
  expect tab.is_visible("Monday, March 1, 2027")
}
