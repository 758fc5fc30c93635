// Phrases that several parts of the page use.
import ./plants { Bundles, Plant }

pub fn and_list(items: [Text]) -> Text {
  if items.size <= 2 { return items.join(" and ") }
  "{items[..items.size - 1].join(", ")} and {items[items.size - 1]}"
}

pub fn plant_list(kinds: [Plant]) -> Text { and_list(kinds.map(plant => "{plant.name}")) }

// As in "2 willow and 1 bamboo".
pub fn contents(counts: Bundles) -> Text {
  present = Plant.all.filter(plant => counts.count(plant) > 0)
  and_list(present.map(plant => "{counts.count(plant)} {plant.name}"))
}

pub fn bundles(count: Int) -> Text { count.with_noun("bundle", "bundles") }

expect contents(Bundles { willow: 2, bamboo: 1 }) == "2 willow and 1 bamboo"
expect plant_list(Plant.all) == "willow, hazel and bamboo"
