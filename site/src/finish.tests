// When finishing a morning asks first, whatever its date. early.tests and late.tests have more.
import test_tabs { css, open_tab }
import ./fixtures { lot, monday }
import ./keeper { open_on }
import ./made_up
import ./reading { logged_on, question, saved_in }
import ./week

with test_tabs

test "finishing twice asks before it logs an empty van" {
  tab = open_tab("/")
  tab.click("Finish the morning")
  tab.click("Finish the morning")
  tab.click("Cancel")
  expect tab.texts(css(".missed"))[0] == "4"
  tab.click("Finish the morning")
  tab.click("Nothing came")
  expect tab.texts(css(".missed"))[0] == "16"
}

test "whatever the date and the van, no morning is logged under another day unless she agrees" {
  set_time_limit(3m)
  is_empty = each(false, true)
  (days_ahead, name) = each(
    (-7, "Monday, February 22, 2027"),
    (-1, "Sunday, February 28, 2027"),
    (0, "Monday, March 1, 2027"),
    (1, "Tuesday, March 2, 2027"),
    (366, "Wednesday, March 1, 2028"),
  )
  var before = made_up.zoo_on(week.days_after(monday, days_ahead))
  if is_empty { before.begin_morning(copy before.date) }
  tab = open_on(before)

  tab.click("Finish the morning")
  asked = question(tab)
  names_both = asked.contains(name) and asked.contains("Monday, March 1, 2027")
  expect names_both == (days_ahead != 0) and asked.contains("Did nothing come?") == is_empty
  if days_ahead != 0 or is_empty {
    tab.press("escape")
    expect saved_in(tab) == before and tab.is_disabled("Undo")
    tab.click("Finish the morning")
    timing = if days_ahead > 0 { "early" } else { "late" }
    tab.click(if is_empty { "Nothing came" } else { "Finish it {timing}" })
  }

  expect logged_on(before.date, tab) == before.split.totals()
}

test "an empty van's question says that everyone went without, if the store feeds nobody" {
  var lean = made_up.zoo_on(monday)
  lean.begin_morning(monday)
  (stored, outcome) = each(
    (lot(5, :willow, -2), "Every group will be logged as having gone without."),
    (lot(1, :willow, -1), "1 bundle comes from the store."),
  )
  lean.set_stored(stored)
  tab = open_on(lean)
  expect tab.is_visible("The van is empty. Enter the bundles that came.")
  tab.click("Finish the morning")
  expect question(tab).contains(outcome)
}
