// Which numbers on the crates are still labeled as made up.
import test_tabs { css }
import ./fixtures { lot }
import ./made_up
import ./reading { enter, monday, open_on, saved_in }

with test_tabs

const all_made_up = "This delivery is made up. Enter yours on the van."

test "a count that's typed is real, though it's the same as the made-up one" {
  set_time_limit(2m)
  tab = open_on(made_up.zoo_on(monday))
  key = each("enter", "tab")
  for (plant, count) in [("Willow", "40"), ("Hazel", "11"), ("Bamboo", "12")] {
    tab.type("{plant} delivered", count)
    tab.press(key)
  }

  expect not tab.has_text(css(".tally"), "made up")
  tab.click("Finish the morning")
  expect tab.is_visible("Mon 1")
  expect saved_in(tab).store.lots == [lot(4, :willow, 1), lot(11, :hazel, 1), lot(7, :bamboo, 1)]
  expect tab.is_visible("The animals want 41 bundles, and are 19 short.")
}

test "passing through the counts or pressing Escape leaves them made up, and typing a time doesn't" {
  tab = open_on(made_up.zoo_on(monday))
  tab.focus("Willow delivered")
  while not tab.is_focused("One more bamboo") { tab.press("tab") }
  tab.type("Hazel delivered", "11")
  tab.press("escape")
  enter(tab, "Days that willow keeps", "2")
  expect tab.is_visible(all_made_up)
  expect tab.texts(css(".remark p"))
    == ["The van’s is good through March 3.", "This time is made up.", "This time is made up."]
}
