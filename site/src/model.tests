// A slow, plain model of how large each pile should be and which bundles are fed, and small groups
// to try it on.
import ./fixtures { lot, stocked, wanting }
import ./keeping { Keeping }
import ./pile { Pile }
import ./plants { Bundles, Plant }
import ./stock { Stock }

pub type Few = Int where 0 <= it <= 4
pub type Several = Int where 0 <= it <= 9
pub type Diet = Int where 1 <= it <= 7
pub data Sketch { extra_wants: Few, diet: Diet, missed: Several, pin: Plant? }

fn plants_in(bits: Int) -> List<Plant> {
  Plant.all.filter(plant => ((bits >> Int(plant)) & 1) == 1)
}

pub fn Sketch.pile(self) -> Pile {
  var pinned = Bundles {}
  if @pin is some(plant) { pinned.add(plant) }
  wanting(@extra_wants + 1, plants_in(@diet), missed: u32(@missed), pinned: pinned)
}

// By Hall's theorem, the groups can have these totals unless some set of plants is too small for
// the groups that eat nothing outside it.
fn is_possible(sizes: [Int], piles: [Pile], unpinned: Bundles) -> Bool {
  for bits in 1..=7 {
    some_plants = plants_in(bits)
    var demand = 0
    for i, pile in piles {
      if pile.group.approved.all(plant => some_plants.has(plant)) {
        demand += sizes[i] - pile.pinned.total()
      }
    }

    if demand > some_plants.sum(plant => unpinned.count(plant)) { return false }
  }

  true
}

// A model that knows nothing of swaps. It raises the worst-served total for as long as any
// arrangement of the bundles could provide it.
pub fn fairest_totals(piles: [Pile], unpinned: Bundles) -> List<Int> {
  var sizes = piles.map(pile => pile.pinned.total())
  loop {
    var line = List<(Int, Int, Int, Int, Int)>()
    for i, pile in piles {
      (wants, missed) = (Int(pile.group.wants), Int(pile.missed))
      raised = List.filled_by(sizes.size, j => sizes[j] + Int(i == j))
      if sizes[i] >= wants or not is_possible(raised, piles, unpinned) { continue }
      served = sizes[i] * 1_000_000 / (2 * wants + missed)
      line.push((served, -missed * 1_000_000 / wants, pile.group.approved.size, wants, i))
    }

    next = line.min() else return sizes
    sizes[next.4] += 1
  }
}

// A store whose lots are 1 to 5 days old, and whose plants keep up to 4.
pub data Shelves { lots: Lots, willow: Few, hazel: Few, bamboo: Few }
pub type Lots = List<(Plant, Few, Few)> where it.size <= 6

pub fn Shelves.stock(self) -> Stock {
  lots = @lots.map(((plant, count, age)) => lot(count, plant, 9 - age))
  stocked(lots, keeping: Keeping { willow: @willow, hazel: @hazel, bamboo: @bamboo })
}

// The last day of each good bundle of a plant and the day that it came, oldest first.
pub fn dated(plant: Plant, delivery: Bundles, stock: Stock) -> List<(Int, Int)> {
  (today, keeps) = (Int(stock.date.day_number()), stock.keeping.days(plant))
  var days = List.filled(delivery.count(plant), today)
  for stored in stock.store.lots {
    if stored.plant == plant { days.grow_by(stored.count, Int(stored.came.day_number())) }
  }

  days.sorted().map(came => (came + keeps, came)).filter(((last, _)) => last >= today)
}

// The last days of the bundles that are fed, and then the days that they came, soonest first. Of
// two ways to fill the same piles, a reshare picks the one where this is less, so as to feed what
// spoils soonest.
pub fn fed_dates(given: Bundles, delivery: Bundles, stock: Stock) -> (List<Int>, List<Int>) {
  fed = Plant.all.flat_map(plant => dated(plant, delivery, stock)[..given.count(plant)]).sorted()
  (fed.map(((last, _)) => last), fed.map(((_, came)) => came))
}

// Tries every mix of plants that could fill piles of these sizes around their pins.
pub fn soonest_dates(
  sizes: [Int],
  piles: [Pile],
  delivery: Bundles,
  stock: Stock,
) -> (List<Int>, List<Int>)? {
  pins = Plant.all.map(plant => piles.sum(pile => pile.pinned.count(plant)))
  good = Plant.all.map(plant => dated(plant, delivery, stock).size)
  var choices = List<(List<Int>, List<Int>)>()
  for willow in pins[0]..=good[0] {
    for hazel in pins[1]..=good[1] {
      bamboo = sizes.sum() - willow - hazel
      if not (pins[2] <= bamboo <= good[2]) { continue }
      loose = Bundles { willow: willow - pins[0], hazel: hazel - pins[1], bamboo: bamboo - pins[2] }
      if is_possible(sizes, piles, loose) {
        choices.push(fed_dates(Bundles { willow, hazel, bamboo }, delivery, stock))
      }
    }
  }

  choices.min()
}
