// The page as a whole. Each of its parts has its own tests.
import test_tabs { css, open_tab, wait }
import ./keeper { deliver, open_with, pick }
import ./reading { drawn, left_on_the_van, opening_scores, piles, scores, shelf, tally }

with test_tabs

test "the page opens on a made-up morning that's already shared" {
  tab = open_tab("/")
  expect scores(tab) == opening_scores and tally(tab) == ["32", "32", "0"]
  expect tab.is_visible("The animals want 41 bundles, and are 9 short.")
  expect drawn(tab, ".heap") == [17, 11, 4, 9]
  expect drawn(tab, "#heap-2") == [0, 0, 4, 1]
  expect tab.texts(css("#pen-1 .diet")) == ["Made-up diet: willow, hazel"]
}

test "the morning that README.md walks through goes as it says" {
  set_time_limit(2m)
  tab = open_with(20, 6, 14)
  dealt: List<Text> = ["9 of 12", "6 of 6", "5 of 5", "6 of 6", "7 of 8", "4 of 4"]
  expect scores(tab) == dealt and tally(tab) == ["40", "37", "3"]
  expect left_on_the_van(tab) == [0, 0, 3]
  expect tab.texts(css("#pen-1 .note")) == [
    "You get the 6 bundles you want (5 willow and 1 hazel). "
      + "You went 8 short in the past week, which won you 1 of these.",
  ]

  pick(tab, "Willow 1 for Black rhinos", "Pin to Giraffes")
  expect piles(tab) == [10, 6, 5, 6, 6, 4]
  tab.click("Reshare the rest")
  expect scores(tab) == dealt and tab.is_visible("Willow 1 for Giraffes, pinned")

  tab.click("Finish the morning")
  expect tab.texts(css(".missed"))[0] == "3" and piles(tab) == [0, 0, 2, 1, 0, 0]
  expect shelf(tab, :bamboo) == ["3 of March 1: Good through March 6; 3 to fetch, 0 stay"]
}

test "the page fits a phone, with a long name and the largest pile" {
  tab = open_tab("/")
  tab.resize(360, 740)
  tab.click("Edit Giraffes")
  tab.type("Name", "Giraffes".repeat(9))
  tab.type("Bundles wanted each day", "99")
  tab.click("Save and reshare")
  deliver(tab, "Willow", "999")
  pick(tab, "Willow 1 for Beavers", "Pin this willow here")
  wait(3s)
  expect scores(tab)[0] == "99 of 99" and tab.is_disabled("One more willow")
  expect not tab.overflows_horizontally(css("html"))
}

test "after any steps, the leaves that are drawn add up to the tally" {
  set_time_limit(3m)
  tab = open_tab("/")
  tab.run_random_steps(80)
  tab.reload()
  figures = tally(tab).filter_map(figure => figure.to_int())
  (given, left) = (figures[figures.size - 2], figures[figures.size - 1])
  expect figures[..figures.size - 2].sum() == given + left
    and drawn(tab, ".heap")[..3].sum() == given
}
