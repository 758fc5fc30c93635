// Adding, editing and removing a group.
import test_tabs { BrowserTab, css, open_tab }
import ./fixtures { lot, monday }
import ./group { Group }
import ./keeper { deliver_all, open_on, pick }
import ./made_up
import ./reading { drawn, opening_scores, question, saved_in, scores, tally }

with test_tabs

test "a half-filled form says what's missing, and a finished one adds a group" {
  tab = open_tab("/")
  tab.click("Add a group")
  tab.click("Save and reshare")
  expect tab.is_visible("Give the group a name.")
  tab.type("Name", " okapis ")
  expect tab.is_visible("Another group has that name.")
  tab.type("Name", "Giant pandas")
  expect tab.is_visible("Say how many bundles it wants, from 1 to 99.")
  tab.type("Bundles wanted each day", "6")
  tab.click("Save and reshare")
  expect tab.is_visible("Approve at least one plant.")

  tab.click("Bamboo")
  tab.click("Giant panda")
  tab.click("Save and reshare")
  expect scores(tab)[2] == "2 of 5" and scores(tab)[6] == "2 of 6"
  expect tab.texts(css(".animal-panda .diet")) == ["Approved: bamboo"]
}

test "taking a plant off a list warns of its pins, takes them back and keeps the others" {
  tab = open_tab("/")
  pick(tab, "Willow 1 for Giraffes", "Pin the whole pile")
  for answer in ["Cancel", "Save and reshare"] {
    expect tab.count(css(".pin")) == 8
    tab.click("Edit Giraffes")
    tab.click("Hazel")
    expect tab.is_visible("Saving takes back the hazel that you pinned here.")
    tab.click("Label this diet as made up")
    tab.click(answer)
  }

  expect tab.count(css(".pin")) == 2 and drawn(tab, "#heap-0") == [8, 0, 0, 4]
  expect tab.texts(css("#pen-0 .diet")) == ["Approved: willow"]
}

test "a removed group's bundles go to the others, pins and all" {
  tab = open_tab("/")
  pick(tab, "Willow 1 for Giraffes", "Pin the whole pile")
  tab.click("Edit Giraffes")
  tab.click("Remove")
  expect scores(tab) == ["6 of 6", "4 of 5", "6 of 6", "8 of 8", "4 of 4"]
  expect tally(tab) == ["32", "28", "4"]
  tab.click("Undo")
  expect scores(tab) == opening_scores
}

test "a plant that's unticked stays so when another tab changes what the group wants" {
  tab = open_tab("/")
  tab.click("Edit Giraffes")
  tab.click("Hazel")

  other = open_tab("/")
  other.click("Edit Giraffes")
  other.type("Bundles wanted each day", "10")
  other.click("Save and reshare")

  tab.click("Save and reshare")
  expect tab.texts(css("#pen-0 .diet")) == ["Made-up diet: willow"]
}

test "a click beside a half-filled form doesn't throw it away" {
  tab = open_tab("/")
  tab.resize(1280, 900)
  tab.click("Add a group")
  tab.type("Name", "Giant pandas")
  tab.point_at(css("dialog[open]"), -100.0, 50.0)
  tab.pointer_down()
  tab.pointer_up()
  expect tab.is_visible("Save and reshare") and tab.value("Name") == "Giant pandas"

  tab.press("escape")
  expect not tab.is_visible("Save and reshare")
}

type Field = called | wants | hazel | bamboo | label | picture

fn alter(field: Field, tab: BrowserTab) {
  match field {
    :called => tab.type("Name", "Elephants")
    :wants => tab.type("Bundles wanted each day", "3")
    :hazel => tab.click("Hazel")
    :bamboo => tab.click("Bamboo")
    :label => tab.click("Label this diet as made up")
    :picture => tab.click("Elephant")
  }
}

test "whichever field she changes, it's saved along with another tab's changes to the rest" {
  set_time_limit(5m)
  (tab, other) = (open_tab("/"), open_tab("/"))
  for hers in Field.all {
    tab.click("Edit Giraffes")
    alter(hers, tab)
    other.click("Edit Giraffes")
    for field in Field.all.filter(it => it != hers) { alter(field, other) }
    other.click("Save and reshare")
    tab.click("Save and reshare")

    expect saved_in(tab).groups()[0] == Group {
      id: 0,
      name: "Elephants",
      animal: :elephant,
      wants: 3,
      approved: [:willow, :bamboo],
    }

    tab.click("Start over")
    tab.click("Replace them")
  }
}

test "a form whose save is refused stays open, and her entry stands where both tabs made one" {
  (tab, other) = (open_tab("/"), open_tab("/", browser: "unheard"))
  other.click("Edit Giraffes")
  for field in [Field.wants, :hazel] { alter(field, other) }
  other.click("Save and reshare")

  tab.click("Edit Giraffes")
  tab.type("Bundles wanted each day", "1")
  tab.store(:local, "zoo", other.stored(:local, "zoo"), is_heard: false)
  tab.click("Save and reshare")
  expect tab.value("Bundles wanted each day") == "1" and not tab.is_checked("Hazel")
  tab.click("Save and reshare")
  expect tab.texts(css("#pen-0 .score, #pen-0 .diet")) == ["1 of 1", "Made-up diet: willow"]
}

test "with every group removed, the page says so, and finishing stores the whole delivery" {
  set_time_limit(2m)
  tab = open_on(made_up.zoo_on(monday))
  for name in ["Giraffes", "Okapis", "Red pandas", "Gorillas", "Black rhinos", "Beavers"] {
    tab.click("Edit {name}")
    tab.click("Remove")
  }

  deliver_all(tab, 5, 0, 2)
  expect tab.has_text(css(".toolbar"), "There’s nobody to feed. Add a group to begin.")
  expect tab.is_visible("There are no groups.") and tally(tab) == ["7", "0", "7"]
  tab.click("Finish the morning")
  expect question(tab) == ""
    and saved_in(tab).store.lots == [lot(5, :willow, 1), lot(2, :bamboo, 1)]
}
