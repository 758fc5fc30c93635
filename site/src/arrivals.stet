// Compares two yards, to find the bundles that are new to their piles and where each came from.
import ./pile { Pile }
import ./plants { Plant }

// The pile at `to` has gained the bundle with this number, from another pile or else from the
// leftovers.
pub data Arrival { plant: Plant, number: Int, to: Size, from: Size? }

pub fn between(before: [Pile], after: [Pile]) -> List<Arrival> {
  var arrivals = List<Arrival>()
  for plant in Plant.all {
    had = after.map(
      pile => before.first_where(it => it.group.id == pile.group.id)?.count(plant) else 0
    )
    var givers = List<Size>()
    for position, pile in after {
      givers.grow_by(max(0, had[position] - pile.count(plant)), position)
    }

    for position, pile in after {
      for number in (had[position] + 1)..=pile.count(plant) {
        arrivals.push(Arrival { plant, number, to: position, from: givers.pop() })
      }
    }
  }

  // Each pile gets its first before any gets its second, as in a deal of cards.
  arrivals.sorted_by(arrival => arrival.number)
}
