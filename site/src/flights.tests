// Where the bundles land. No test sees them in flight.
import test_tabs { css, open_tab, wait }
import ./keeper { deliver }

with test_tabs

test "bundles land in their own enclosures after two changes in a row" {
  tab = open_tab("/")
  deliver(tab, "Willow", "40")
  deliver(tab, "Hazel", "0")
  wait(3s)
  for position, count in [12, 6, 4, 6, 8, 4] {
    scene = tab.bounding_box(css("#pen-{position} .scene"))
    leaves = tab.bounding_boxes(css("#pen-{position} .leaves"))
    expect leaves.count(box => box.width > 20.0 and box.overlaps(scene)) == count
  }
}
