// The log's table, erasing the log, and starting over.
import test_tabs { css, open_tab, wait }
import ./fixtures { march, monday }
import ./keeper { deliver, deliver_all, open_on, open_with, pick }
import ./made_up
import ./reading { opening_scores, piles, saved_in, scores, tally }

with test_tabs

test "the past week is labeled as made up, and a finished morning joins it" {
  tab = open_tab("/")
  okapis = css("tbody tr:has(.animal-okapi) .served")
  expect tab.is_visible("7 days are made up (*)") and tab.is_visible("Mon 22*")
  expect tab.texts(okapis) == [6, 4, 5, 6, 3, 6, 4].map(got => "{got} of 6")
  expect tab.texts(css(".missed")) == ["0", "8", "3", "1", "2", "1"]
  expect tab.count(css(".served.short")) == 10

  for plant in ["willow", "hazel"] {
    for step in ["more", "less"] { tab.click("One {step} {plant}") }
  }

  deliver(tab, "Bamboo", "1")
  pick(tab, "Willow 1 for Okapis", "Pin to Giraffes")
  tab.click("Finish the morning")
  expect tab.is_visible("6 days are made up (*)") and tab.is_visible("Mon 1")
  expect tab.texts(okapis) == [4, 5, 6, 3, 6, 4, 5].map(got => "{got} of 6")
  expect tab.texts(css(".missed")) == ["3", "9", "7", "2", "4", "2"]
  expect tab.is_visible("Tuesday, March 2, 2027") and tally(tab) == ["0", "0", "0"]
}

test "a new group has no past days in the log, and sorting that leaves the enclosures in order" {
  set_time_limit(2m)
  tab = open_on(made_up.zoo_on(monday))
  tab.click("Add a group")
  tab.type("Name", "Elephants")
  tab.type("Bundles wanted each day", "10")
  tab.click("Willow")
  tab.click("Save and reshare")
  deliver_all(tab, 20, 11, 4)
  expect piles(tab) == [7, 6, 4, 4, 5, 3, 6]

  tab.click("Finish the morning")
  expect tab.texts(css("tbody tr:has(.animal-elephant) .served"))
    == List<Text>.filled(6, "–") + ["6 of 10"]
  expect tab.texts(css(".missed")) == ["5", "8", "4", "3", "5", "2", "4"]

  tab.click("Went short")
  rows = tab.texts(css("tbody .name"))
  expect rows.first() == "Beavers" and rows.last() == "Okapis"
  expect tab.texts(css(".pen h2"))
    == ["Giraffes", "Okapis", "Red pandas", "Gorillas", "Black rhinos", "Beavers", "Elephants"]
}

test "erasing the log ends its favors, and starting over brings them back" {
  tab = open_tab("/")
  tab.click("Erase the log")
  tab.click("Erase")
  expect tab.is_visible("Nothing is logged yet. Finish a morning, and it will show here.")
  expect scores(tab) == ["9 of 12", "5 of 6", "4 of 5", "5 of 6", "6 of 8", "3 of 4"]
  tab.click("Start over")
  tab.click("Replace them")
  expect scores(tab) == opening_scores
}

test "a yes to erasing the log doesn't count if the date changed while the question was open" {
  set_time_limit(2m)
  tab = open_tab("/")
  tab.click("Erase the log")
  wait(24h)
  tab.click("Erase")
  expect tab.is_visible("The date has changed, so that wasn’t done.")
  expect tab.is_visible("7 days are made up (*)")
}

test "a yes to starting over counts on the next day too, and the made-up morning is that day's" {
  set_time_limit(2m)
  tab = open_with(30, 14, 12)
  tab.click("Start over")
  wait(24h)
  tab.click("Replace them")
  expect not tab.is_visible("The date has changed, so that wasn’t done.")
  expect tab.is_visible("Tuesday, March 2, 2027") and tally(tab) == ["32", "32", "0"]
  expect saved_in(tab) == made_up.zoo_on(march(2))
}
