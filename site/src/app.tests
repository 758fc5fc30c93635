import test_tabs { css, open_tab, wait }
import ./keeper { deliver, pick }
import ./reading { drawn, left_on_the_van, opening_scores, scores, tally }

with test_tabs

test "the page opens on a made-up morning that's already shared" {
  tab = open_tab("/")
  expect scores(tab) == opening_scores and tally(tab) == ["32", "32", "0"]
  expect tab.is_visible("The animals want 41 bundles, and are 9 short.")
  expect drawn(tab, ".heap") == [17, 11, 4, 9]
  expect drawn(tab, "#heap-2") == [0, 0, 4, 1]
  expect tab.texts(css("#pen-1 .diet")) == ["Made-up diet: willow, hazel"]
}

test "a delivery is shared as it's entered, and outlasts a reload" {
  tab = open_tab("/")
  expect tab.has_text(css(".tally"), "made up")
  deliver(tab, "Bamboo", "14")
  tab.click("One more bamboo")
  tab.click("One less hazel")
  tab.reload()

  // Only the red pandas and gorillas eat bamboo, so four are left while others are short.
  expect scores(tab) == ["10 of 12", "6 of 6", "5 of 5", "6 of 6", "7 of 8", "4 of 4"]
  expect tally(tab) == ["42", "38", "4"]
  expect tab.is_visible("The animals want 41 bundles, and are 3 short.")
  expect left_on_the_van(tab) == [0, 0, 4]
  expect drawn(tab, ".leftovers") == [0, 0, 4, 0]
  tab.click("One more willow")
  expect not tab.has_text(css(".tally"), "made up")
}

test "a count that isn't a whole number from 0 to 999 changes nothing" {
  set_time_limit(2m)
  tab = open_tab("/")
  deliver(tab, "Willow", each("-1", "2.5", "lots", "1000"))
  expect tally(tab) == ["32", "32", "0"]
}

test "a blank count means that none came" {
  tab = open_tab("/")
  deliver(tab, "Willow", "")
  expect tally(tab) == ["15", "15", "0"] and tab.is_disabled("One less willow")
}

test "each enclosure has its own note, which names the bundles that are drawn" {
  tab = open_tab("/")
  giraffes = "You get 8 of your 12 bundles (2 willow and 6 hazel), because the willow and hazel "
    + "ran out. You gave up 1 for groups that had a leaner week."
  expect tab.texts(css("#pen-0 .note")) == [giraffes] and drawn(tab, "#heap-0") == [2, 6, 0, 4]
  expect tab.has_text(css("#pen-1 .note"), "You went 8 short in the past week, which won you 1")
  expect tab.has_text(css("#pen-3 .note"), "All the bamboo was saved for Red pandas")

  tab.click("Copy the notes")
  lines = (tab.copied() else "").lines().filter(line => not line.is_empty())
  expect lines.size == 8 and lines[1].contains("made up") and lines[2] == "Giraffes: {giraffes}"
}

test "a pinned bundle stays through a reshare, a new delivery and a reload" {
  tab = open_tab("/")
  expect tab.is_disabled("Reshare the rest")
  pick(tab, "Bamboo 1 for Red pandas", "Pin to Gorillas")
  expect scores(tab) == ["8 of 12", "6 of 6", "3 of 5", "6 of 6", "6 of 8", "3 of 4"]
  expect tab.is_visible("1 bundle pinned. A reshare would move some of the rest.")

  tab.click("Reshare the rest")
  expect scores(tab) == ["8 of 12", "6 of 6", "3 of 5", "5 of 6", "6 of 8", "4 of 4"]
  expect tab.is_visible("1 bundle pinned. The rest are shared fairly.")

  tab.click("One less bamboo")
  tab.reload()
  expect tab.count(css(".pin")) == 1 and scores(tab)[2] == "2 of 5"

  pick(tab, "Bamboo 1 for Gorillas, pinned", "Unpin this bamboo")
  tab.click("Reshare the rest")
  expect tab.count(css(".pin")) == 0 and scores(tab)[2] == "3 of 5"
}

test "a leftover can be pinned as an extra, but only where it's approved" {
  tab = open_tab("/")
  deliver(tab, "Bamboo", "12")
  tab.click("Leftover bamboo 1")
  expect tab.is_disabled("Not approved for Giraffes")
  tab.click("Pin to Red pandas")
  expect scores(tab)[2] == "6 of 5" and tally(tab) == ["40", "40", "0"]
  expect tab.is_visible("The animals want 41 bundles, and are 2 short.")
}

test "a delivery that's too small for its pins is refused until they're taken out" {
  tab = open_tab("/")
  pick(tab, "Willow 1 for Beavers", "Pin the whole pile")
  deliver(tab, "Willow", "2")
  expect tab.is_visible("You have pinned 3 willow. Unpin some before you enter fewer.")
  expect tab.value("Willow delivered") == "17" and scores(tab) == opening_scores

  tab.click("Unpin all")
  deliver(tab, "Willow", "2")
  expect tally(tab) == ["17", "17", "0"]
}

test "Undo and Redo go a step at a time, but never over another tab's work" {
  tab = open_tab("/")
  pick(tab, "Hazel 1 for Okapis", "Pin this hazel here")
  tab.click("One more willow")
  tab.click("Undo")
  expect tally(tab)[0] == "32" and tab.count(css("#pen-1 .pin")) == 1
  tab.click("Redo")
  expect tally(tab)[0] == "33"
  tab.press("ctrl+z")
  expect tally(tab)[0] == "32"
  tab.press("ctrl+shift+z")
  expect tally(tab)[0] == "33"

  open_tab("/").click("One more hazel")
  expect tally(tab)[0] == "34" and tab.is_disabled("Undo")
}

test "a bundle that's dragged to an enclosure is pinned there, if it's approved" {
  set_time_limit(2m)
  tab = open_tab("/")
  tab.resize(1280, 1200)
  tab.drag("Hazel 6 for Giraffes", css("#pen-5 .note"))
  expect tab.is_visible("Hazel isn’t approved for Beavers.") and scores(tab) == opening_scores

  tab.drag("Hazel 6 for Giraffes", css("#pen-4 .note"))
  expect tab.is_visible("Hazel 1 for Black rhinos, pinned")
  expect scores(tab) == ["7 of 12", "6 of 6", "4 of 5", "5 of 6", "7 of 8", "3 of 4"]
}

test "a drag changes nothing if it's canceled, ends nowhere or is overtaken by another tab" {
  set_time_limit(2m)
  tab = open_tab("/")
  tab.resize(1280, 1200)
  for ending in ["escape", "nowhere", "other tab"] {
    tab.hover("Hazel 6 for Giraffes")
    tab.pointer_down()
    tab.point_at(css("#pen-4"), 40.0, 40.0)
    expect tab.count(css(".dragged")) == 1
      and tab.texts(css(".refuses h2")) == ["Red pandas", "Beavers"]
    match ending {
      "escape" => tab.press("escape")
      "nowhere" => tab.point_at(css("h1"), 5.0, 5.0)
      else => open_tab("/").click("One more bamboo")
    }

    tab.pointer_up()
    expect tab.count(css(".dragged, .pin, .refuses")) == 0
  }
}

test "a half-filled form says what's missing, and a finished one adds a group" {
  tab = open_tab("/")
  tab.click("Add a group")
  tab.click("Save and reshare")
  expect tab.is_visible("Give the group a name.")
  tab.type("Name", " okapis ")
  expect tab.is_visible("Another group has that name.")
  tab.type("Name", "Giant pandas")
  expect tab.is_visible("Say how many bundles it wants, from 1 to 99.")
  tab.type("Bundles wanted each day", "6")
  tab.click("Save and reshare")
  expect tab.is_visible("Approve at least one plant.")

  tab.click("Bamboo")
  tab.click("Giant panda")
  tab.click("Save and reshare")
  expect scores(tab)[2] == "2 of 5" and scores(tab)[6] == "2 of 6"
  expect tab.texts(css(".animal-panda .diet")) == ["Approved: bamboo"]
}

test "taking a plant off a list warns of its pins, takes them back and keeps the others" {
  tab = open_tab("/")
  pick(tab, "Willow 1 for Giraffes", "Pin the whole pile")
  for answer in ["Cancel", "Save and reshare"] {
    expect tab.count(css(".pin")) == 8
    tab.click("Edit Giraffes")
    tab.click("Hazel")
    expect tab.is_visible("Saving takes back the hazel that you pinned here.")
    tab.click("Label this diet as made up")
    tab.click(answer)
  }

  expect tab.count(css(".pin")) == 2 and drawn(tab, "#heap-0") == [8, 0, 0, 4]
  expect tab.texts(css("#pen-0 .diet")) == ["Approved: willow"]
}

test "a removed group's bundles go to the others, pins and all" {
  tab = open_tab("/")
  pick(tab, "Willow 1 for Giraffes", "Pin the whole pile")
  tab.click("Edit Giraffes")
  tab.click("Remove")
  expect scores(tab) == ["6 of 6", "4 of 5", "6 of 6", "8 of 8", "4 of 4"]
  expect tally(tab) == ["32", "28", "4"]
  tab.click("Undo")
  expect scores(tab) == opening_scores
}

test "a replay deals a bundle at a time, and can be paused, wound on and left" {
  tab = open_tab("/")
  tab.click("Watch the deal")
  expect tally(tab) == ["32", "0", "32"]
  wait(2300ms)
  tab.click("Pause")
  wait(3s)
  expect scores(tab) == ["0 of 12", "1 of 6", "1 of 5", "0 of 6", "0 of 8", "0 of 4"]
  expect tab.is_visible("One bamboo to Red pandas, who had 0 of 5 and went 3 short this week.")
  expect tab.texts(css(".target h2")) == ["Red pandas"]

  tab.type("Bundles dealt", "32")
  expect scores(tab) == opening_scores
  tab.click("Play")
  expect tally(tab) == ["32", "0", "32"]
  tab.click("Stop watching")
  expect scores(tab) == opening_scores and tab.is_disabled("Undo")
}

test "a change ends a replay" {
  tab = open_tab("/")
  tab.click("Watch the deal")
  tab.click("One more willow")
  expect tally(tab) == ["33", "33", "0"] and tab.is_enabled("Watch the deal")
}

test "bundles land in their own enclosures after two changes in a row" {
  tab = open_tab("/")
  deliver(tab, "Willow", "40")
  deliver(tab, "Hazel", "0")
  wait(3s)
  for position, count in [12, 6, 4, 6, 8, 4] {
    scene = tab.bounding_box(css("#pen-{position} .scene"))
    leaves = tab.bounding_boxes(css("#pen-{position} .leaves"))
    expect leaves.count(box => box.width > 20.0 and box.overlaps(scene)) == count
  }
}

test "the page fits a phone, with a long name and the largest pile" {
  tab = open_tab("/")
  tab.resize(360, 740)
  tab.click("Edit Giraffes")
  tab.type("Name", "Giraffes".repeat(9))
  tab.type("Bundles wanted each day", "99")
  tab.click("Save and reshare")
  deliver(tab, "Willow", "999")
  pick(tab, "Willow 1 for Beavers", "Pin this willow here")
  wait(3s)
  expect scores(tab)[0] == "99 of 99" and tab.is_disabled("One more willow")
  expect not tab.overflows_horizontally(css("html"))
}

test "a group can be removed in the middle of a replay" {
  tab = open_tab("/")
  tab.click("Watch the deal")
  tab.click("Edit Beavers")
  tab.click("Remove")
  expect scores(tab).size == 5 and tab.count(css(".note")) == 5
}

test "a double click on Stop watching doesn't finish the morning" {
  tab = open_tab("/")
  tab.resize(1280, 900)
  tab.click("Watch the deal")
  tab.double_click("Stop watching")
  expect tab.is_visible("Monday, March 1, 2027")
}

test "a saved split that breaks a rule is never shown, and the keeper is told" {
  tab = open_tab("/")
  tab.click("One more willow")
  saved = tab.stored(:local, "zoo") else ""
  tab.store(:local, "zoo", saved.replace(`"approved":["bamboo"]`, `"approved":["hazel"]`))
  tab.reload()
  expect scores(tab) == opening_scores
  expect tab.is_visible("Your saved zoo couldn’t be read, so this is the made-up one.")
}

test "a saved split with a leftover that a short group can eat is never shown" {
  tab = open_tab("/")
  deliver(tab, "Bamboo", "15")
  saved = tab.stored(:local, "zoo") else ""
  tab.store(:local, "zoo", saved.replace(`"wants":5`, `"wants":6`))
  tab.reload()
  expect scores(tab) == opening_scores
  expect tab.is_visible("Your saved zoo couldn’t be read, so this is the made-up one.")
}

test "a finger can tap a bundle for its menu, or rest on it and drag" {
  tab = open_tab("/")
  tab.resize(1280, 1200)
  wait(3s)
  tab.tap("Willow 1 for Beavers")
  tab.tap("Pin this willow here")
  tab.finger_down("Hazel 6 for Giraffes", 20.0, 20.0)
  wait(1s)
  tab.finger_move(css("#pen-4"), 40.0, 40.0)
  tab.finger_up()
  expect tab.count(css("#pen-5 .pin")) == 1 and tab.count(css("#pen-4 .pin")) == 1
}

test "after any steps, the leaves that are drawn add up to the tally" {
  set_time_limit(3m)
  tab = open_tab("/")
  tab.run_random_steps(80)
  tab.reload()
  figures = tally(tab).filter_map(figure => figure.to_int())
  (given, left) = (figures[figures.size - 2], figures[figures.size - 1])
  expect figures[..figures.size - 2].sum() == given + left
    and drawn(tab, ".heap")[..3].sum() == given
}

test "holding a bundle at the window's edge scrolls to the enclosures below" {
  tab = open_tab("/")
  tab.resize(1280, 700)
  wait(3s)
  tab.hover("Hazel 6 for Giraffes")
  tab.pointer_down()
  pen = tab.bounding_box(css("#pen-0"))
  tab.point_at(css("#pen-0"), 100.0, 690.0 - pen.y)
  wait(1s)
  expect tab.bounding_box(css("#pen-0")).y < pen.y - 100.0
}

test "the toolbar says when a reshare would leave each pile the same size" {
  tab = open_tab("/")
  deliver(tab, "Bamboo", "34")
  pick(tab, "Willow 1 for Giraffes", "Pin the whole pile")
  expect tab.is_visible("10 bundles pinned. A reshare would only change the mix of plants.")
  before = scores(tab)
  tab.click("Reshare the rest")
  expect scores(tab) == before
}

test "a pile that was unpinned can be pinned again, though a reshare would swap its bundles" {
  tab = open_tab("/")
  deliver(tab, "Willow", "40")
  for _ in 0..2 { pick(tab, "Bamboo 1 for Red pandas", "Pin to Gorillas") }
  tab.click("Unpin all")
  before = drawn(tab, "#heap-3")
  pick(tab, "Bamboo 1 for Gorillas", "Pin the whole pile")
  expect tab.count(css("#pen-3 .pin")) == 8 and drawn(tab, "#heap-3") == before
}

test "a delivery that's still partly made up is labeled so, on the van and in the log" {
  tab = open_tab("/")
  tab.click("One more bamboo")
  expect tab.is_visible("The willow and hazel counts are still made up.")
  deliver(tab, "Willow", "9")
  tab.reload()
  expect tab.is_visible("The hazel count is still made up.")
  tab.click("Finish the morning")
  expect tab.is_visible("Mon 1*") and not tab.has_text(css(".tally"), "made up")
}

test "moving or unpinning one pin leaves the others where they are" {
  tab = open_tab("/")
  pick(tab, "Willow 1 for Giraffes", "Pin the whole pile")
  pick(tab, "Hazel 1 for Okapis", "Pin this hazel here")
  pick(tab, "Hazel 1 for Giraffes, pinned", "Pin to Gorillas")
  pick(tab, "Hazel 1 for Giraffes, pinned", "Unpin this hazel")
  tab.click("Reshare the rest")
  expect List.filled_by(6, i => tab.count(css("#pen-{i} .pin"))) == [6, 1, 0, 1, 0, 0]
  expect tab.is_visible("Willow 2 for Giraffes, pinned")
}

test "the red pandas' keeper is told why bamboo went to the gorillas" {
  tab = open_tab("/")
  expect tab.texts(css("#pen-2 .note")) == [
    "You get 4 of your 5 bundles (4 bamboo), because the bamboo ran out. "
      + "It was all saved for animals who can eat nothing else, like yours.",
  ]

  deliver(tab, "Willow", "8")
  deliver(tab, "Hazel", "4")
  deliver(tab, "Bamboo", "4")
  expect scores(tab) == ["4 of 12", "3 of 6", "2 of 5", "2 of 6", "3 of 8", "2 of 4"]
  reason = "2 bamboo went to Gorillas, as nothing else on their list was left."
  expect tab.has_text(css("#pen-2 .note"), reason)
}

test "until a delivery is entered, that's all that the notes say" {
  tab = open_tab("/")
  tab.click("Finish the morning")
  expect tab.texts(css(".note")) == List<Text>.filled(6, "No delivery is entered yet.")
  deliver(tab, "Willow", "6")
  expect tab.texts(css("#pen-2 .note"))
    == ["You get nothing, because the van has nothing on your list."]
}
