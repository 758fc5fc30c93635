// The page as a whole. Each of its parts has its own tests.
import test_tabs { css, open_tab, wait }
import ./keeper { deliver, pick }
import ./reading { drawn, opening_scores, scores, tally }

with test_tabs

test "the page opens on a made-up morning that's already shared" {
  tab = open_tab("/")
  expect scores(tab) == opening_scores and tally(tab) == ["32", "32", "0"]
  expect tab.is_visible("The animals want 41 bundles, and are 9 short.")
  expect drawn(tab, ".heap") == [17, 11, 4, 9]
  expect drawn(tab, "#heap-2") == [0, 0, 4, 1]
  expect tab.texts(css("#pen-1 .diet")) == ["Made-up diet: willow, hazel"]
}

test "the page fits a phone, with a long name and the largest pile" {
  tab = open_tab("/")
  tab.resize(360, 740)
  tab.click("Edit Giraffes")
  tab.type("Name", "Giraffes".repeat(9))
  tab.type("Bundles wanted each day", "99")
  tab.click("Save and reshare")
  deliver(tab, "Willow", "999")
  pick(tab, "Willow 1 for Beavers", "Pin this willow here")
  wait(3s)
  expect scores(tab)[0] == "99 of 99" and tab.is_disabled("One more willow")
  expect not tab.overflows_horizontally(css("html"))
}

test "after any steps, the leaves that are drawn add up to the tally" {
  set_time_limit(3m)
  tab = open_tab("/")
  tab.run_random_steps(80)
  tab.reload()
  figures = tally(tab).filter_map(figure => figure.to_int())
  (given, left) = (figures[figures.size - 2], figures[figures.size - 1])
  expect figures[..figures.size - 2].sum() == given + left
    and drawn(tab, ".heap")[..3].sum() == given
}
