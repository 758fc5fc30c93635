import ./group { Group }
import ./plants { Bundles }

fn holding(id: Int, willow: Size) -> Pile {
  goats = Group { id, name: "Goats", animal: :okapi, wants: 9, approved: [:willow] }
  Pile(goats, pinned: Bundles { willow })
}

test "a new bundle comes from a pile that lost one, or else from the leftovers" {
  expect between([holding(7, 4), holding(0, 3), holding(1, 1)], [holding(0, 2), holding(1, 3)]) == [
    Arrival { plant: :willow, number: 2, to: 1, from: 0 },
    Arrival { plant: :willow, number: 3, to: 1, from: none },
  ]
}
