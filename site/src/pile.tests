import ./fixtures { wanting }

const two_willow = Bundles { willow: 2 }

fn is_ahead(first: Pile, second: Pile) -> Bool {
  first.goes_before(second) and not second.goes_before(first)
}

test "the smaller share goes first, even if it's the larger pile" {
  expect is_ahead(
    wanting(12, [:willow], pinned: Bundles { willow: 5 }),
    wanting(4, [:willow], pinned: two_willow),
  )
}

test "two missed bundles weigh as much as one that's wanted today" {
  hungry = wanting(4, [:willow], missed: 2, pinned: two_willow)
  larger = wanting(5, [:willow], pinned: two_willow)
  expect not hungry.is_worse_served_than(larger) and not larger.is_worse_served_than(hungry)
}

test "a group with nothing goes first, whatever another has missed" {
  expect is_ahead(wanting(1, [:willow]), wanting(99, [:willow], missed: 693, pinned: two_willow))
}

test "a tie goes to who missed more for their size, then the shorter list, then the smaller" {
  expect is_ahead(wanting(4, [:willow, :hazel], missed: 2), wanting(12, [:willow], missed: 3))
  expect is_ahead(wanting(9, [:willow]), wanting(4, [:willow, :hazel]))
  expect is_ahead(wanting(3, [:willow]), wanting(4, [:willow]))
}
