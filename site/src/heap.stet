// Stacks a pile's bundles into a pyramid, with an empty spot for each that the group still wants.
import ./pile { Pile }
import ./plants { Plant }

// Where a bundle is drawn, in percent of the square that holds the heap.
pub data Spot { left: F64, bottom: F64, width: F64 }

// `number` counts from 1 among the pile's bundles of the same plant, with the pinned ones first.
pub data Stacked { plant: Plant, number: Int, is_pinned: Bool, spot: Spot }

pub data Stack { bundles: List<Stacked>, gaps: List<Spot> }

pub fn stack(pile: Pile) -> Stack {
  spots = pyramid(max(pile.total(), pile.wants()))
  var bundles = List<Stacked>()
  for plant in Plant.all {
    for number in 1..=pile.count(plant) {
      is_pinned = number <= pile.pinned.count(plant)
      bundles.push(Stacked { plant, number, is_pinned, spot: spots[bundles.size] })
    }
  }

  Stack { gaps: spots[bundles.size..], bundles }
}

// The spots go from the bottom row up. A heap that's over five wide is shrunk to fit.
fn pyramid(count: Int) -> List<Spot> {
  var base = 1
  while base * (base + 1) / 2 < count { base += 1 }
  step = 95.0 / F64(max(base, 5))
  width = step * 1.2

  var spots = List<Spot>()
  for row in 0..base {
    across = min(base - row, count - spots.size)
    for column in 0..across {
      middle = 50.0 + step * (F64(column) - F64(across - 1) / 2.0)
      spots.push(Spot { left: middle - width / 2.0, bottom: F64(row) * step * 0.85, width })
    }
  }

  spots
}

test "a heap of any size has a spot for each bundle, inside its square" {
  count = each(1..130)
  spots = pyramid(count)
  expect spots.size == count
  expect spots.all(spot => spot.left >= 0.0 and max(spot.left, spot.bottom) + spot.width <= 100.0)
}
