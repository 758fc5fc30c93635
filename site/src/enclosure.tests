// The note on each enclosure. notes.tests checks their figures and reasons.
import test_tabs { css, open_tab }
import ./keeper { deliver }
import ./reading { drawn, scores }

with test_tabs

test "each enclosure has its own note, which names the bundles that are drawn" {
  tab = open_tab("/")
  giraffes = "You get 8 of your 12 bundles (2 willow and 6 hazel), because the willow and hazel "
    + "ran out. You gave up 1 for groups that had a leaner week."
  expect tab.texts(css("#pen-0 .note")) == [giraffes] and drawn(tab, "#heap-0") == [2, 6, 0, 4]
  expect tab.has_text(css("#pen-1 .note"), "You went 8 short in the past week, which won you 1")
  expect tab.has_text(css("#pen-3 .note"), "All the bamboo was saved for Red pandas")

  tab.click("Copy the notes")
  lines = (tab.copied() else "").lines().filter(line => not line.is_empty())
  expect lines.size == 8 and lines[1].contains("made up") and lines[2] == "Giraffes: {giraffes}"
}

test "the red pandas' keeper is told why bamboo went to the gorillas" {
  tab = open_tab("/")
  expect tab.texts(css("#pen-2 .note")) == [
    "You get 4 of your 5 bundles (4 bamboo), because the bamboo ran out. "
      + "It was all saved for animals who can eat nothing else, like yours.",
  ]

  deliver(tab, "Willow", "8")
  deliver(tab, "Hazel", "4")
  deliver(tab, "Bamboo", "4")
  expect scores(tab) == ["4 of 12", "3 of 6", "2 of 5", "2 of 6", "3 of 8", "2 of 4"]
  reason = "2 bamboo went to Gorillas, as nothing else on their list was left."
  expect tab.has_text(css("#pen-2 .note"), reason)
}

test "until a delivery is entered, that's all that the notes say" {
  tab = open_tab("/")
  tab.click("Finish the morning")
  expect tab.texts(css(".note")) == List<Text>.filled(6, "No delivery is entered yet.")
  deliver(tab, "Willow", "6")
  expect tab.texts(css("#pen-2 .note"))
    == ["You get nothing, because the van has nothing on your list."]
}
