import ./fixtures { wanting }

test "pinned bundles start in their piles, and the rest are left over" {
  piles = [wanting(4, [:willow], pinned: Bundles { willow: 2 })]
  expect Yard(Bundles { willow: 5, hazel: 1 }, piles).left == Bundles { willow: 3, hazel: 1 }
  expect Yard(Bundles { willow: 1 }, piles) fails TooManyPins { plant: :willow, pins: 2 }
}

test "a group with a choice leaves alone the plant that another depends on" {
  var yard = Yard(Bundles { willow: 1, bamboo: 3 }, [
    wanting(1, [:willow, :bamboo], missed: 1),
    wanting(3, [:bamboo]),
  ])
  expect yard.take_turn() == Turn { position: 0, plant: :willow, swaps: [] }
}

test "a group hands back a bundle that another needs, and takes a different plant" {
  var yard = Yard(Bundles { willow: 1, bamboo: 1 }, [
    wanting(1, [:willow, :bamboo]),
    wanting(1, [:willow, :hazel]),
  ])
  expect yard.take_turn() == Turn { position: 0, plant: :willow, swaps: [] }
  swap = Swap { position: 0, gave: :willow, took: :bamboo }
  expect yard.take_turn() == Turn { position: 1, plant: :willow, swaps: [swap] }
  expect yard.take_turn() is none
}

test "two swaps in a row can free a bundle" {
  piles = [wanting(2, [:willow, :hazel]), wanting(1, [:hazel, :bamboo]), wanting(2, [:willow])]
  var yard = Yard(Bundles { willow: 2, hazel: 1, bamboo: 1 }, piles)
  for _ in 0..3 { expect yard.take_turn() is not none }

  swaps: List<Swap> = [
    Swap { position: 1, gave: :hazel, took: :bamboo },
    Swap { position: 0, gave: :willow, took: :hazel },
  ]
  expect yard.take_turn() == Turn { position: 2, plant: :willow, swaps }
}
