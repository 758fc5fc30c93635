// Mornings that are dated before today.
import test_tabs { BrowserTab, open_tab, wait }
import ./fixtures { lot }
import ./made_up
import ./reading { copied_notes, deliver_all, monday, open_on, question, saved_in, shelf }

with test_tabs

const notes_refusal = "Nothing was copied. Make this today’s delivery or skip to today first."

// Finishes Monday with 24 willow and 7 bamboo left over, and comes back to Tuesday's empty van.
fn return_on_friday() -> BrowserTab {
  first = open_on(made_up.zoo_on(monday))
  deliver_all(first, 60, 0, 12)
  first.click("Finish the morning")
  first.close()
  wait(96h)
  open_tab("/")
}

test "after days away, the notes aren't copied until the morning is today's" {
  set_time_limit(2m)
  tab = return_on_friday()
  deliver_all(tab, 30, 14, 12)
  expect copied_notes(tab).is_empty() and tab.is_visible(notes_refusal)

  tab.click("This is today’s delivery")
  notes = copied_notes(tab)
  expect notes[notes.size - 2..]
    == ["Fetch from the store: 7 bamboo of March 1.", "Throw out: 24 willow of March 1."]
  tab.click("Finish the morning")
  expect question(tab) == ""
    and saved_in(tab).store.lots == [lot(10, :hazel, 5), lot(12, :bamboo, 5)]
}

test "after days away, a row that has since spoiled says so, and keeps its figures" {
  set_time_limit(2m)
  tab = return_on_friday()
  deliver_all(tab, 30, 14, 12)
  expect shelf(tab, :willow)
    == ["24 of March 1: Good through March 3; 24 to fetch, 0 stay; Past its last day today"]
  expect shelf(tab, :bamboo) == ["7 of March 1: Good through March 6; 5 to fetch, 2 stay"]
}
