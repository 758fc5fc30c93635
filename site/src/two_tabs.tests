// One tab never saves over what another has done, even if it was frozen and didn't hear of it.
import json
import test_tabs { BrowserTab, css, open_tab }
import ./group { Group }
import ./reading { drawn }
import ./zoo { Zoo }

with test_tabs

// Another tab takes hazel off the giraffes' list, and this one doesn't hear. Returns the new save.
fn withdraw_hazel_unheard(tab: BrowserTab) -> Text {
  var theirs = json.decode<Zoo>(tab.stored(:local, "zoo") else panic("the tab has saved"))
  giraffes = Group { ..theirs.groups()[0], approved: [:willow] }
  theirs.save_group(giraffes)
  tab.store(:local, "zoo", json.encode(theirs), is_heard: false)
  json.encode(theirs)
}

test "a tab that was frozen doesn't bring back a plant that was taken off a list" {
  tab = open_tab("/")
  tab.click("One more willow")
  _ = withdraw_hazel_unheard(tab)
  tab.click("One more bamboo")
  tab.reload()
  expect tab.texts(css("#pen-0 .diet")) == ["Made-up diet: willow"]
  expect drawn(tab, "#heap-0")[1] == 0
}
