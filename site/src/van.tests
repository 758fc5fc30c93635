import test_tabs { open_tab }
import ./reading { deliver, logged_on, monday, pick, saved_in }

with test_tabs

test "a mistyped count stops the morning from being logged, until it's put right" {
  set_time_limit(2m)
  tab = open_tab("/")
  deliver(tab, "Willow", "0")
  deliver(tab, "Hazel", "9")
  deliver(tab, "Bamboo", "5")
  before = saved_in(tab)

  tab.type("Willow delivered", each("2o", "1000"))
  tab.click("Finish the morning")
  expect saved_in(tab) == before and tab.is_visible("Monday, March 1, 2027")
  expect tab.screen().contains("a whole number from 0 to 999")

  tab.type("Willow delivered", "20")
  tab.click("Finish the morning")
  expect logged_on(monday, tab) == [8, 6, 5, 5, 6, 4]
}

test "the press that gets a count refused for its pins logs nothing" {
  tab = open_tab("/")
  pick(tab, "Bamboo 1 for Red pandas", "Pin this bamboo here")
  before = saved_in(tab)

  tab.type("Bamboo delivered", "0")
  tab.click("Finish the morning")
  expect tab.is_visible("You have pinned 1 bamboo. Unpin some before you enter fewer.")
  expect saved_in(tab) == before and tab.is_visible("Monday, March 1, 2027")
}
