import ./fixtures { wanting }

test "pinned bundles start in their piles, and the rest on the van" {
  piles = [wanting(4, [:willow], pinned: Bundles { willow: 2 })]
  expect Yard(Bundles { willow: 5, hazel: 1 }, piles).left == Bundles { willow: 3, hazel: 1 }
  expect Yard(Bundles { willow: 1 }, piles) fails TooManyPins { plant: :willow, pins: 2 }
}

test "a group with a choice leaves alone the plant that another depends on" {
  var yard = Yard(Bundles { willow: 1, bamboo: 3 }, [
    wanting(1, [:willow, :bamboo], missed: 1),
    wanting(3, [:bamboo]),
  ])
  expect yard.take_turn() == Turn { position: 0, plant: :willow, swaps: [] }
}

test "a group hands back a bundle that another needs, and takes a different plant" {
  var yard = Yard(Bundles { willow: 1, bamboo: 1 }, [
    wanting(1, [:willow, :bamboo]),
    wanting(1, [:willow, :hazel]),
  ])
  expect yard.take_turn() == Turn { position: 0, plant: :willow, swaps: [] }
  swap = Swap { position: 0, gave: :willow, took: :bamboo }
  expect yard.take_turn() == Turn { position: 1, plant: :willow, swaps: [swap] }
  expect yard.take_turn() is none
}
