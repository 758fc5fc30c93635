// Saves that were written by earlier versions of the page, or that break a rule.
import test_tabs { css, open_blank_tab, open_tab }
import ./keeper { deliver }
import ./reading { drawn, left_on_the_van, opening_scores, scores, tally }

with test_tabs

// It has 30 willow, 14 hazel and 12 bamboo, and one of the beavers' willow is pinned.
const old_save = [
  `{"date":"2027-03-01","split":{"yard":{"delivery":{"willow":30,"hazel":14,"bamboo":12},`,
  `"piles":[{"group":{"id":0,"name":"Giraffes","animal":"giraffe","wants":12,`,
  `"approved":["willow","hazel"],"is_made_up":true},"missed":0,"pinned":{"willow":0,"hazel":0,`,
  `"bamboo":0},"loose":{"willow":6,"hazel":6,"bamboo":0}},{"group":{"id":1,"name":"Okapis",`,
  `"animal":"okapi","wants":6,"approved":["willow","hazel"],"is_made_up":true},"missed":8,`,
  `"pinned":{"willow":0,"hazel":0,"bamboo":0},"loose":{"willow":6,"hazel":0,"bamboo":0}},`,
  `{"group":{"id":2,"name":"Red pandas","animal":"red_panda","wants":5,"approved":["bamboo"],`,
  `"is_made_up":true},"missed":3,"pinned":{"willow":0,"hazel":0,"bamboo":0},`,
  `"loose":{"willow":0,"hazel":0,"bamboo":5}},{"group":{"id":3,"name":"Gorillas",`,
  `"animal":"gorilla","wants":6,"approved":["willow","hazel","bamboo"],"is_made_up":true},`,
  `"missed":1,"pinned":{"willow":0,"hazel":0,"bamboo":0},"loose":{"willow":3,"hazel":2,`,
  `"bamboo":1}},{"group":{"id":4,"name":"Black rhinos","animal":"rhino","wants":8,`,
  `"approved":["willow","hazel"],"is_made_up":true},"missed":2,"pinned":{"willow":0,"hazel":0,`,
  `"bamboo":0},"loose":{"willow":7,"hazel":1,"bamboo":0}},{"group":{"id":5,"name":"Beavers",`,
  `"animal":"beaver","wants":4,"approved":["willow"],"is_made_up":true},"missed":1,`,
  `"pinned":{"willow":1,"hazel":0,"bamboo":0},"loose":{"willow":3,"hazel":0,"bamboo":0}}],`,
  `"left":{"willow":4,"hazel":5,"bamboo":6}}},"log":[{"date":"2027-02-22",`,
  `"servings":[{"group_id":0,"wanted":12,"got":12},{"group_id":1,"wanted":6,"got":6},`,
  `{"group_id":2,"wanted":5,"got":5},{"group_id":3,"wanted":6,"got":6},{"group_id":4,`,
  `"wanted":8,"got":8},{"group_id":5,"wanted":4,"got":4}],"is_made_up":true},`,
  `{"date":"2027-02-23","servings":[{"group_id":0,"wanted":12,"got":12},{"group_id":1,`,
  `"wanted":6,"got":4},{"group_id":2,"wanted":5,"got":5},{"group_id":3,"wanted":6,"got":6},`,
  `{"group_id":4,"wanted":8,"got":7},{"group_id":5,"wanted":4,"got":4}],"is_made_up":true},`,
  `{"date":"2027-02-24","servings":[{"group_id":0,"wanted":12,"got":12},{"group_id":1,`,
  `"wanted":6,"got":5},{"group_id":2,"wanted":5,"got":4},{"group_id":3,"wanted":6,"got":6},`,
  `{"group_id":4,"wanted":8,"got":8},{"group_id":5,"wanted":4,"got":4}],"is_made_up":true},`,
  `{"date":"2027-02-25","servings":[{"group_id":0,"wanted":12,"got":12},{"group_id":1,`,
  `"wanted":6,"got":6},{"group_id":2,"wanted":5,"got":5},{"group_id":3,"wanted":6,"got":6},`,
  `{"group_id":4,"wanted":8,"got":8},{"group_id":5,"wanted":4,"got":4}],"is_made_up":true},`,
  `{"date":"2027-02-26","servings":[{"group_id":0,"wanted":12,"got":12},{"group_id":1,`,
  `"wanted":6,"got":3},{"group_id":2,"wanted":5,"got":5},{"group_id":3,"wanted":6,"got":5},`,
  `{"group_id":4,"wanted":8,"got":7},{"group_id":5,"wanted":4,"got":3}],"is_made_up":true},`,
  `{"date":"2027-02-27","servings":[{"group_id":0,"wanted":12,"got":12},{"group_id":1,`,
  `"wanted":6,"got":6},{"group_id":2,"wanted":5,"got":3},{"group_id":3,"wanted":6,"got":6},`,
  `{"group_id":4,"wanted":8,"got":8},{"group_id":5,"wanted":4,"got":4}],"is_made_up":true},`,
  `{"date":"2027-02-28","servings":[{"group_id":0,"wanted":12,"got":12},{"group_id":1,`,
  `"wanted":6,"got":4},{"group_id":2,"wanted":5,"got":5},{"group_id":3,"wanted":6,"got":6},`,
  `{"group_id":4,"wanted":8,"got":8},{"group_id":5,"wanted":4,"got":4}],"is_made_up":true}],`,
  `"next_group_id":6,"is_delivery_made_up":true,"corrected":["willow","hazel","bamboo"]}`,
]

test "a save from before the store opens with the same piles and pin" {
  tab = open_blank_tab()
  tab.store(:local, "zoo", old_save.join(""))
  tab.visit("/")
  expect List.filled_by(6, i => drawn(tab, "#heap-{i}"))
    == [[6, 6, 0, 0], [6, 0, 0, 0], [0, 0, 5, 0], [3, 2, 1, 0], [7, 1, 0, 0], [4, 0, 0, 0]]
  expect tab.is_visible("Willow 1 for Beavers, pinned") and tally(tab) == ["56", "41", "15"]
  expect left_on_the_van(tab) == [4, 5, 6]
  expect tab.is_visible("Nothing is stored yet.")

  tab.click("Reshare the rest")
  expect left_on_the_van(tab) == [0, 8, 7]
  expect tab.is_visible("Willow 1 for Beavers, pinned")
}

// It has 7 bamboo on the van and 2 willow in the store, one of which is pinned.
const save_with_a_store = [
  `{"date":"2027-03-01","split":{"yard":{"delivery":{"willow":2,"hazel":0,"bamboo":7},`,
  `"piles":[{"group":{"id":2,"name":"Red pandas","animal":"red_panda","wants":5,`,
  `"approved":["bamboo"],"is_made_up":true},"missed":2,"pinned":{"willow":0,"hazel":0,`,
  `"bamboo":0},"loose":{"willow":0,"hazel":0,"bamboo":5}},{"group":{"id":5,"name":"Beavers",`,
  `"animal":"beaver","wants":4,"approved":["willow"],"is_made_up":true},"missed":0,`,
  `"pinned":{"willow":1,"hazel":0,"bamboo":0},"loose":{"willow":1,"hazel":0,"bamboo":0}}],`,
  `"left":{"willow":0,"hazel":0,"bamboo":2}}},"log":[{"date":"2027-02-28",`,
  `"servings":[{"group_id":2,"wanted":5,"got":3},{"group_id":5,"wanted":4,"got":4}],`,
  `"is_made_up":false,"store_before":{"lots":[]}}],"next_group_id":6,`,
  `"store":{"lots":[{"plant":"willow","came":"2027-02-28","count":2}]},"keeping":{},`,
  `"from_store":{"willow":2,"hazel":0,"bamboo":0},"is_delivery_made_up":false,"corrected":[]}`,
]

test "a save from before bundles could be handed back opens with the usual amounts" {
  tab = open_blank_tab()
  tab.store(:local, "zoo", save_with_a_store.join(""))
  tab.visit("/")
  expect scores(tab) == ["5 of 5", "2 of 4"] and tally(tab) == ["7", "2", "7", "2"]
  expect tab.is_visible("Willow 1 for Beavers, pinned") and tab.texts(css(".missed")) == ["2", "0"]
}

test "a saved split that breaks a rule is never shown, and the keeper is told" {
  tab = open_tab("/")
  tab.click("One more willow")
  saved = tab.stored(:local, "zoo") else ""
  tab.store(:local, "zoo", saved.replace(`"approved":["bamboo"]`, `"approved":["hazel"]`))
  tab.reload()
  expect scores(tab) == opening_scores
  expect tab.is_visible("Your saved zoo couldn’t be read, so this is the made-up one.")
}

test "a saved split with a leftover that a short group can eat is never shown" {
  tab = open_tab("/")
  deliver(tab, "Bamboo", "15")
  saved = tab.stored(:local, "zoo") else ""
  tab.store(:local, "zoo", saved.replace(`"wants":5`, `"wants":6`))
  tab.reload()
  expect scores(tab) == opening_scores
  expect tab.is_visible("Your saved zoo couldn’t be read, so this is the made-up one.")
}
