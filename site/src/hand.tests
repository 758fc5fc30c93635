// Dragging a bundle to an enclosure.
import test_tabs { css, open_tab, wait }
import ./reading { opening_scores, scores }

with test_tabs

test "a bundle that's dragged to an enclosure is pinned there, if it's approved" {
  set_time_limit(2m)
  tab = open_tab("/")
  tab.resize(1280, 1200)
  tab.drag("Hazel 6 for Giraffes", css("#pen-5 .note"))
  expect tab.is_visible("Hazel isn’t approved for Beavers.") and scores(tab) == opening_scores

  tab.drag("Hazel 6 for Giraffes", css("#pen-4 .note"))
  expect tab.is_visible("Hazel 1 for Black rhinos, pinned")
  expect scores(tab) == ["7 of 12", "6 of 6", "4 of 5", "5 of 6", "7 of 8", "3 of 4"]
}

test "a drag changes nothing if it's canceled, ends nowhere or is overtaken by another tab" {
  set_time_limit(2m)
  tab = open_tab("/")
  tab.resize(1280, 1200)
  for ending in ["escape", "nowhere", "other tab"] {
    tab.hover("Hazel 6 for Giraffes")
    tab.pointer_down()
    tab.point_at(css("#pen-4"), 40.0, 40.0)
    expect tab.count(css(".dragged")) == 1
      and tab.texts(css(".refuses h2")) == ["Red pandas", "Beavers"]
    match ending {
      "escape" => tab.press("escape")
      "nowhere" => tab.point_at(css("h1"), 5.0, 5.0)
      else => open_tab("/").click("One more bamboo")
    }

    tab.pointer_up()
    expect tab.count(css(".dragged, .pin, .refuses")) == 0
  }
}

test "a finger can tap a bundle for its menu, or rest on it and drag" {
  tab = open_tab("/")
  tab.resize(1280, 1200)
  wait(3s)
  tab.tap("Willow 1 for Beavers")
  tab.tap("Pin this willow here")
  tab.finger_down("Hazel 6 for Giraffes", 20.0, 20.0)
  wait(1s)
  tab.finger_move(css("#pen-4"), 40.0, 40.0)
  tab.finger_up()
  expect tab.count(css("#pen-5 .pin")) == 1 and tab.count(css("#pen-4 .pin")) == 1
}

test "holding a bundle at the window's edge scrolls to the enclosures below" {
  tab = open_tab("/")
  tab.resize(1280, 700)
  wait(3s)
  tab.hover("Hazel 6 for Giraffes")
  tab.pointer_down()
  pen = tab.bounding_box(css("#pen-0"))
  tab.point_at(css("#pen-0"), 100.0, 690.0 - pen.y)
  wait(1s)
  expect tab.bounding_box(css("#pen-0")).y < pen.y - 100.0
}
