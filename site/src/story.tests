import ./fixtures { lot, no_stock, stocked, wanting }
import ./model { Several, Shelves, Sketch }
import ./plants { Bundles }

test "the story tells of each turn and swap, and ends at the split" {
  piles = [
    wanting(1, [:willow, :bamboo], missed: 2, name: "Gorillas"),
    wanting(3, [:willow, :hazel], name: "Okapis"),
  ]
  shared = Split.ignoring_spoiling(Bundles { willow: 1, bamboo: 1 }, piles)
  scenes = scenes_of(shared, no_stock)
  expect scenes[1..].map(scene => scene.caption) == [
    "One willow to Gorillas, who had 0 of 1 and went 2 short this week.",
    "One willow to Okapis, who had 0 of 3. Gorillas swap willow for bamboo to free it.",
  ]
  expect scenes.last()?.yard == shared.yard
}

test "the story ends with the trades that feed what spoils soonest" {
  piles = [
    wanting(1, [:willow, :hazel], name: "Okapis"),
    wanting(1, [:hazel, :bamboo], name: "Gorillas"),
  ]
  stock = stocked([])
  shared = Split(Bundles { willow: 1, hazel: 2, bamboo: 3 }, piles, stock)
  scenes = scenes_of(shared, stock)
  expect scenes[3..].map(scene => (scene.caption, scene.served)) == [
    (
      "Okapis swap hazel for willow, and Gorillas swap bamboo for hazel, since the willow spoils sooner.",
      0,
    ),
  ]
  expect scenes.last()?.yard == shared.yard
}

test "the story says which bundles come from the store, and when a trade is only for age" {
  piles = [wanting(2, [:willow, :bamboo], name: "Gorillas")]
  stock = stocked([lot(1, :willow, 9), lot(1, :bamboo, 7)])
  shared = Split(Bundles { willow: 4, bamboo: 1 }, piles, stock)
  expect scenes_of(shared, stock).map(scene => scene.caption) == [
    "Every bundle that isn’t pinned starts on the van or in the store.",
    "One willow from the store to Gorillas, who had 0 of 2.",
    "One willow to Gorillas, who had 1 of 2.",
    "Gorillas swap willow for bamboo from the store, since the bamboo is older.",
  ]
}

test "any story with a store ends at the split, and names the store just when it's drawn on" (
  sketches: List<Sketch>,
  shelves: Shelves,
  willow: Several,
  hazel: Several,
  bamboo: Several,
) {
  (piles, stock) = (sketches.map(sketch => sketch.pile()), shelves.stock())
  var supply = Bundles { willow, hazel, bamboo }.plus(stock.good())
  for plant in sketches.filter_map(sketch => sketch.pin) { supply.add(plant) }

  shared = Split(supply, piles, stock)
  scenes = scenes_of(shared, stock)
  expect scenes.last()?.yard == shared.yard
  for i in 1..scenes.size {
    (before, after) = (stock.fates(scenes[i - 1].yard.given()), stock.fates(scenes[i].yard.given()))
    is_fetched = List.filled_by(after.size, at => after[at].fetched > before[at].fetched).has(true)
    expect scenes[i].caption.contains("from the store") == is_fetched
  }
}

test "any story deals one bundle in each scene, as its caption says, and ends at the split" (
  sketches: List<Sketch>,
  willow: Several,
  hazel: Several,
  bamboo: Several,
) {
  piles = sketches.map(sketch => sketch.pile())
  var supply = Bundles { willow, hazel, bamboo }
  for plant in sketches.filter_map(sketch => sketch.pin) { supply.add(plant) }

  shared = Split.ignoring_spoiling(supply, piles)
  scenes = scenes_of(shared, no_stock)
  expect scenes.size == 1 + shared.totals().sum() - shared.pin_count()
  expect scenes.last()?.yard == shared.yard
  for i in 1..scenes.size {
    served = scenes[i].served else panic("somebody is served")
    (before, after) = (scenes[i - 1].yard.piles[served], scenes[i].yard.piles[served])
    expect after.total() == before.total() + 1
    expect scenes[i].caption.contains("who had {before.total()} of {before.group.wants}")
    expect before.group.approved.any(
      plant => after.count(plant) > before.count(plant)
        and scenes[i].caption.starts_with("One {plant.name}")
    )
  }
}
