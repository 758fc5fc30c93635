import test_tabs { css, open_tab }

with test_tabs

test "a plant that's unticked stays so when another tab changes what the group wants" {
  tab = open_tab("/")
  tab.click("Edit Giraffes")
  tab.click("Hazel")

  other = open_tab("/")
  other.click("Edit Giraffes")
  other.type("Bundles wanted each day", "10")
  other.click("Save and reshare")

  tab.click("Save and reshare")
  expect tab.texts(css("#pen-0 .diet")) == ["Made-up diet: willow"]
}

test "a click beside a half-filled form doesn't throw it away" {
  tab = open_tab("/")
  tab.resize(1280, 900)
  tab.click("Add a group")
  tab.type("Name", "Giant pandas")
  tab.point_at(css("dialog[open]"), -100.0, 50.0)
  tab.pointer_down()
  tab.pointer_up()
  expect tab.is_visible("Save and reshare") and tab.value("Name") == "Giant pandas"

  tab.press("escape")
  expect not tab.is_visible("Save and reshare")
}
