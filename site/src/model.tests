// A slow, plain model of how large each pile should be, and small groups to try it on.
import ./fixtures { wanting }
import ./pile { Pile }
import ./plants { Bundles, Plant }

pub type Few = Int where 0 <= it <= 4
pub type Several = Int where 0 <= it <= 9
pub type Diet = Int where 1 <= it <= 7
pub data Sketch { extra_wants: Few, diet: Diet, missed: Several, pin: Plant? }

fn plants_in(bits: Int) -> List<Plant> {
  Plant.all.filter(plant => ((bits >> Int(plant)) & 1) == 1)
}

pub fn Sketch.pile(self) -> Pile {
  var pinned = Bundles {}
  if @pin is some(plant) { pinned.add(plant) }
  wanting(@extra_wants + 1, plants_in(@diet), missed: u32(@missed), pinned: pinned)
}

// By Hall's theorem, the groups can have these totals unless some set of plants is too small for
// the groups that eat nothing outside it.
fn is_possible(sizes: [Int], piles: [Pile], unpinned: Bundles) -> Bool {
  for bits in 1..=7 {
    some_plants = plants_in(bits)
    var demand = 0
    for i, pile in piles {
      if pile.group.approved.all(plant => some_plants.has(plant)) {
        demand += sizes[i] - pile.pinned.total()
      }
    }

    if demand > some_plants.sum(plant => unpinned.count(plant)) { return false }
  }

  true
}

// A model that knows nothing of swaps. It raises the worst-served total for as long as any
// arrangement of the bundles could provide it.
pub fn fairest_totals(piles: [Pile], unpinned: Bundles) -> List<Int> {
  var sizes = piles.map(pile => pile.pinned.total())
  loop {
    var line = List<(Int, Int, Int, Int, Int)>()
    for i, pile in piles {
      (wants, missed) = (Int(pile.group.wants), Int(pile.missed))
      raised = List.filled_by(sizes.size, j => sizes[j] + Int(i == j))
      if sizes[i] >= wants or not is_possible(raised, piles, unpinned) { continue }
      served = sizes[i] * 1_000_000 / (2 * wants + missed)
      line.push((served, -missed * 1_000_000 / wants, pile.group.approved.size, wants, i))
    }

    next = line.min() else return sizes
    sizes[next.4] += 1
  }
}
