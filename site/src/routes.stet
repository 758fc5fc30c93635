// Finds a bundle for a group, even when everything that it eats has run out.
//
// This is what saves scarce plants. If the pandas need bamboo and the last of it went to the
// gorillas, the gorillas hand it back and take willow instead, and so lose nothing.
import ./fairness { is_obtainable }
import ./group { Group }
import ./pile { Pile }
import ./plants { Bundles, Plant }
import ./stock { Stock }

// A way to get a bundle of `plant`. One group swaps it for `via`, which another swaps for `spare`,
// which is left over. Where two of those are the same plant, that swap isn't needed. There are
// three plants, so no chain of swaps needs to be longer.
pub data Route { plant: Plant, via: Plant, spare: Plant }

fn Route.swap_count(self) -> Int { Int(@plant != @via) + Int(@via != @spare) }

pub fn Route.is_open(self, piles: [Pile], left: Bundles) -> Bool {
  left.count(@spare) > 0 and can_replace(@via, @spare, piles) and can_replace(@plant, @via, piles)
}

fn can_replace(plant: Plant, other: Plant, piles: [Pile]) -> Bool {
  plant == other or piles.any(pile => pile.can_swap(plant, other))
}

// The plants that are left over, or that swaps could free.
pub fn obtainable(piles: [Pile], left: Bundles) -> List<Plant> {
  claim every plant: Plant { result.has(plant) == is_obtainable(plant, piles, left) }

  Plant.all.filter(
    plant => all_routes.any(route => route.plant == plant and route.is_open(piles, left))
  )
}

// Picks the route with the fewest swaps, and then the one that uses the most plentiful plant.
pub fn best_for(group: Group, piles: [Pile], left: Bundles) -> Route? {
  all_routes
    .filter(route => group.eats(route.plant) and route.is_open(piles, left))
    .min_by(route => (route.swap_count(), -plenty(route.spare, piles, left)))
}

// Finds swaps that would feed a leftover in place of a bundle that can wait. It picks the most
// pressing leftover, then the bundle that can wait longest, and then the fewest swaps.
pub fn best_trade(piles: [Pile], left: Bundles, given: Bundles, stock: Stock) -> Route? {
  claim never panics
  claim match result {
    some(route) => route.is_a_trade(piles, left, given, stock)
    none => every route: Route { not route.is_a_trade(piles, left, given, stock) }
  }

  first_left = Plant.all.map(plant => stock.rank(plant, given.count(plant)))
  last_given = Plant.all.map(plant => stock.rank(plant, given.count(plant) - 1))
  all_routes
    .filter(
      route => route.plant != route.spare
        and first_left[Int(route.spare)] < last_given[Int(route.plant)]
        and route.is_open(piles, left)
    )
    .min_by(
      route => (first_left[Int(route.spare)], -last_given[Int(route.plant)], route.swap_count())
    )
}

pub spec fn Route.is_a_trade(
  self,
  piles: [Pile],
  left: Bundles,
  given: Bundles,
  stock: Stock,
) -> Bool {
  @plant != @spare
    and stock.rank(@spare, given.count(@spare)) < stock.rank(@plant, given.count(@plant) - 1)
    and @is_open(piles, left)
}

const all_routes: List<Route> = Plant.all.flat_map(
  plant => Plant.all.flat_map(via => Plant.all.map(spare => Route { plant, via, spare }))
)

// How much of a plant would be left after filling the groups that can eat nothing else.
fn plenty(plant: Plant, piles: [Pile], left: Bundles) -> Int {
  left.count(plant)
    - piles.sum(pile => if pile.group.eats_only(plant) { pile.shortfall() } else { 0 })
}
