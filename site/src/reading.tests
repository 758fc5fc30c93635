// Reads back what the page shows and saves, for the page tests. Nothing here changes it.
import json
import test_tabs { BrowserTab, css }
import time { Date }
import ./plants { Plant }
import ./zoo { Zoo }

pub const opening_scores: List<Text> = ["8 of 12", "6 of 6", "4 of 5", "5 of 6", "6 of 8", "3 of 4"]

pub fn piles(tab: BrowserTab) -> List<Int> {
  tab.texts(css(".score b")).filter_map(it => it.to_int())
}

pub fn scores(tab: BrowserTab) -> List<Text> { tab.texts(css(".score")) }

// Delivered, from the store if it has any good bundles, given out and left over.
pub fn tally(tab: BrowserTab) -> List<Text> { tab.texts(css(".tally dd")) }

// The willow, hazel and bamboo that are left on the van.
pub fn left_on_the_van(tab: BrowserTab) -> List<Int> {
  tab.texts(css(".van .left")).filter_map(label => label.strip_suffix(" left over")?.to_int())
}

// How many pictures of willow, hazel, bamboo and a missing bundle are drawn inside an element.
pub fn drawn(tab: BrowserTab, inside: Str) -> List<Int> {
  ["willow", "hazel", "bamboo", "missing"].map(name => tab.count(css("{inside} img[src*={name}]")))
}

// Each of a plant's days in the store, with its count and what becomes of it.
pub fn shelf(tab: BrowserTab, plant: Plant) -> List<Text> {
  List.filled_by(tab.count(css("#shelf-{plant.name} .lot")), i => {
    row = "#shelf-{plant.name} .lot:nth-of-type({i + 1})"
    came = tab.texts(css("{row} .came")).join("")
    "{tab.value(css("{row} input"))} of {came}: {tab.texts(css("{row} .fate p")).join("; ")}"
  })
}

pub fn question(tab: BrowserTab) -> Text { tab.texts(css("dialog")).join("") }

pub fn saved_in(tab: BrowserTab) -> Zoo {
  json.decode<Zoo>(tab.stored(:local, "zoo") else panic("the tab has saved"))
}

// What each group got on a day, or none if that day isn't in the saved log.
pub fn logged_on(date: Date, tab: BrowserTab) -> List<Int>? {
  day = try saved_in(tab).log.first_where(it => it.date == date)
  day.servings.map(serving => Int(serving.got))
}

// Each sign is centered on the edge between two columns, and is under 22 pixels wide.
pub fn is_tally_clear(tab: BrowserTab) -> Bool {
  column = tab.bounding_box(css(".tally dl div:first-child"))
  tab.bounding_boxes(css(".tally dd")).all(figure => figure.width <= column.width - 22.0)
}
