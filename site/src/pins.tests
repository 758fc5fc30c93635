// Pinning and unpinning from a bundle's menu.
import test_tabs { css, open_tab }
import ./keeper { deliver, pick }
import ./reading { drawn, scores, tally }

with test_tabs

test "a pinned bundle stays through a reshare, a new delivery and a reload" {
  tab = open_tab("/")
  expect tab.is_disabled("Reshare the rest")
  pick(tab, "Bamboo 1 for Red pandas", "Pin to Gorillas")
  expect scores(tab) == ["8 of 12", "6 of 6", "3 of 5", "6 of 6", "6 of 8", "3 of 4"]
  expect tab.is_visible("1 bundle pinned. A reshare would move some of the rest.")

  tab.click("Reshare the rest")
  expect scores(tab) == ["8 of 12", "6 of 6", "3 of 5", "5 of 6", "6 of 8", "4 of 4"]
  expect tab.is_visible("1 bundle pinned. The rest are shared fairly.")

  tab.click("One less bamboo")
  tab.reload()
  expect tab.count(css(".pin")) == 1 and scores(tab)[2] == "2 of 5"

  pick(tab, "Bamboo 1 for Gorillas, pinned", "Unpin this bamboo")
  tab.click("Reshare the rest")
  expect tab.count(css(".pin")) == 0 and scores(tab)[2] == "3 of 5"
}

test "a leftover can be pinned as an extra, but only where it's approved" {
  tab = open_tab("/")
  deliver(tab, "Bamboo", "12")
  tab.click("Leftover bamboo 1")
  expect tab.is_disabled("Not approved for Giraffes")
  tab.click("Pin to Red pandas")
  expect scores(tab)[2] == "6 of 5" and tally(tab) == ["40", "40", "0"]
  expect tab.is_visible("The animals want 41 bundles, and are 2 short.")
}

test "a pile that was unpinned can be pinned again, though a reshare would swap its bundles" {
  tab = open_tab("/")
  deliver(tab, "Willow", "40")
  for _ in 0..2 { pick(tab, "Bamboo 1 for Red pandas", "Pin to Gorillas") }
  tab.click("Unpin all")
  before = drawn(tab, "#heap-3")
  pick(tab, "Bamboo 1 for Gorillas", "Pin the whole pile")
  expect tab.count(css("#pen-3 .pin")) == 8 and drawn(tab, "#heap-3") == before
}

test "moving or unpinning one pin leaves the others where they are" {
  tab = open_tab("/")
  pick(tab, "Willow 1 for Giraffes", "Pin the whole pile")
  pick(tab, "Hazel 1 for Okapis", "Pin this hazel here")
  pick(tab, "Hazel 1 for Giraffes, pinned", "Pin to Gorillas")
  pick(tab, "Hazel 1 for Giraffes, pinned", "Unpin this hazel")
  tab.click("Reshare the rest")
  expect List.filled_by(6, i => tab.count(css("#pen-{i} .pin"))) == [6, 1, 0, 1, 0, 0]
  expect tab.is_visible("Willow 2 for Giraffes, pinned")
}
