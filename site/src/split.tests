import ./fixtures { lot, no_stock, stocked, wanting }
import ./group { Group }
import ./keeping { Keeping }
import ./model { Several, Shelves, Sketch, dated, fairest_totals, fed_dates, soonest_dates }

fn totals(delivery: Bundles, piles: [Pile]) -> List<Int> {
  Split.ignoring_spoiling(delivery, piles).totals()
}

test "a shortage is shared in proportion to what each group wants" {
  expect totals(Bundles { willow: 8 }, [wanting(12, [:willow]), wanting(4, [:willow])]) == [6, 2]
}

test "nobody is dealt more than they want, or a plant that they can't eat" {
  shared = Split.ignoring_spoiling(Bundles { willow: 9, bamboo: 2 }, [
    wanting(4, [:willow]),
    wanting(3, [:hazel]),
  ])
  expect shared.yard.piles.map(pile => pile.loose) == [Bundles { willow: 4 }, Bundles {}]
  expect shared.yard.left == Bundles { willow: 5, bamboo: 2 }
}

test "a scarce plant is saved for the group that can eat nothing else" {
  piles = [wanting(6, [:willow, :bamboo]), wanting(6, [:bamboo])]
  shared = Split.ignoring_spoiling(Bundles { willow: 4, bamboo: 4 }, piles)
  expect shared.yard.piles.map(pile => pile.loose) == [Bundles { willow: 4 }, Bundles { bamboo: 4 }]
}

test "saving a plant doesn't starve a group whose other plants didn't come" {
  piles = [wanting(6, [:willow, :bamboo]), wanting(6, [:bamboo])]
  expect totals(Bundles { bamboo: 5 }, piles) == [2, 3]
}

test "a group that went short earlier gets more" {
  piles = [wanting(6, [:willow]), wanting(6, [:willow], missed: 6)]
  expect totals(Bundles { willow: 8 }, piles) == [3, 5]
}

test "pins count toward a group's share" {
  piles = [wanting(6, [:willow], pinned: Bundles { willow: 5 }), wanting(6, [:willow])]
  expect totals(Bundles { willow: 8 }, piles) == [5, 3]
}

test "a full tie goes to the group that's listed first" {
  expect totals(Bundles { willow: 3 }, [wanting(4, [:willow]), wanting(4, [:willow])]) == [2, 1]
}

test "an empty van, an empty zoo and an empty list are all fine" {
  expect totals(Bundles {}, [wanting(4, [:willow])]) == [0]
  expect Split.ignoring_spoiling(Bundles { hazel: 3 }, []).yard.left == Bundles { hazel: 3 }
  expect totals(Bundles { hazel: 3 }, [wanting(4, [])]) == [0]
}

test "a bundle that's moved by hand stays put, and a reshare evens out the rest" {
  var shared =
    Split.ignoring_spoiling(Bundles { willow: 4 }, [wanting(4, [:willow]), wanting(4, [:willow])])
  shared.pin(:willow, :loose(0), 1)
  expect shared.totals() == [1, 3]
  expect shared.reshared(no_stock).totals() == [2, 2]

  shared.pin_pile(1)
  expect shared.pin_count() == 3 and shared.reshared(no_stock).totals() == [1, 3]

  shared.unpin_all()
  expect shared.pin_count() == 0 and shared.totals() == [1, 3]
  expect shared.reshared(no_stock).totals() == [2, 2]
}

test "a group that loses a bundle by hand is topped up from the leftovers" {
  piles = [wanting(1, [:willow]), wanting(1, [:willow])]
  var shared = Split.ignoring_spoiling(Bundles { willow: 3 }, piles)
  shared.pin(:willow, :loose(0), 1)
  expect shared.totals() == [1, 2] and shared.yard.left == Bundles {}
}

test "a pinned bundle can be moved on by hand, and its group is topped up" {
  piles = [wanting(1, [:willow, :hazel], pinned: Bundles { willow: 1 }), wanting(1, [:willow])]
  var shared = Split.ignoring_spoiling(Bundles { willow: 1, hazel: 1 }, piles)
  expect shared.pin(:willow, :loose(0), 1) fails PinRefusal.not_there
  shared.pin(:willow, :pinned(0), 1)
  expect shared.yard.piles.map(pile => (pile.pinned, pile.loose))
    == [(Bundles {}, Bundles { hazel: 1 }), (Bundles { willow: 1 }, Bundles {})]
  expect shared.pin(:hazel, :pinned(0), 0) fails PinRefusal.not_there
}

test "a pin is refused for a plant that isn't approved, or a bundle that isn't there" {
  var shared = Split.ignoring_spoiling(Bundles { willow: 1, bamboo: 1 }, [wanting(4, [:willow])])
  expect shared.pin(:bamboo, :leftovers, 0) fails PinRefusal.not_approved
  expect shared.pin(:willow, :leftovers, 0) fails PinRefusal.not_there
  expect shared.pin(:willow, :loose(0), 1) fails PinRefusal.not_there
}

// The first group holds bamboo that has just been unpinned. A deal would have it swap that for the
// leftover willow, to feed the second.
fn awaiting_a_swap() -> Split {
  var shared = Split.ignoring_spoiling(Bundles { willow: 2, hazel: 2, bamboo: 2 }, [
    wanting(2, [:willow, :bamboo], pinned: Bundles { bamboo: 2 }),
    wanting(2, [:bamboo]),
    wanting(1, [:hazel]),
  ])
  shared.unpin_all()
  shared
}

test "pinning a whole pile moves nothing, even if a reshare would" {
  var shared = awaiting_a_swap()
  (position, pins) = each((0, Bundles { bamboo: 2 }), (2, Bundles { hazel: 1 }))
  expect shared.pin_pile(position) succeeds
  expect shared.yard.piles[position].pinned == pins and shared.totals() == [2, 0, 1]
}

test "a pin that leaves nobody short moves no other bundle, even if a reshare would" {
  var shared = awaiting_a_swap()
  shared.pin(:hazel, each(Place.loose(2), Place.leftovers), 2)
  expect shared.yard.piles[..2] == awaiting_a_swap().yard.piles[..2]
  expect shared.reshared(no_stock).totals()[1] == 2
}

test "a group that hands a bundle back wants no more than it still holds" {
  (had, usual, wants) = each((5, 5, 4), (3, 5, 2), (6, 4, 4), (5, 4, 4), (2, 99, 1))
  piles = [wanting(usual, [:willow], pinned: Bundles { willow: had })]
  var shared = Split.ignoring_spoiling(Bundles { willow: had }, piles)
  shared.unpin(:willow, 0)
  is_pinned = each(true, false)
  expect shared.hand_back(:willow, if is_pinned { :pinned(0) } else { :loose(0) }) is none

  pile = shared.yard.piles[0]
  expect pile.total() == had - 1 and pile.wants() == wants and pile.group.wants == usual
  expect pile.pinned.willow == had - 1 - Int(is_pinned) and shared.yard.left.willow == 1
  expect (pile.lowered is none) == (wants == usual)
}

test "a pile's last bundle can't be handed back, nor one that isn't in a pile" {
  var shared = Split.ignoring_spoiling(Bundles { willow: 1, hazel: 1 }, [wanting(4, [:willow])])
  before = copy shared
  expect shared.hand_back(:willow, :loose(0)) fails HandBackRefusal.last_bundle
  expect shared.hand_back(
    :willow,
    each(Place.pinned(0), Place.loose(1)),
  ) fails HandBackRefusal.not_there
  expect shared.hand_back(:hazel, :leftovers) fails HandBackRefusal.not_there
  expect shared == before
}

test "a bundle that's handed back goes to the worst-served short group that can eat it" {
  piles = [
    wanting(4, [:willow], pinned: Bundles { willow: 3 }),
    wanting(4, [:hazel]),
    wanting(4, [:willow], pinned: Bundles { willow: 2 }),
    wanting(4, [:willow], pinned: Bundles { willow: 1 }),
  ]
  var shared = Split.ignoring_spoiling(Bundles { willow: 6 }, piles)
  expect shared.hand_back(:willow, :pinned(0)) == 3 and shared.totals() == [2, 0, 2, 2]
  expect shared.yard.piles[3].loose.willow == 1 and shared.yard.left == Bundles {}
  expect shared.hand_back(:willow, :pinned(0)) == 2  // A tie goes to the one listed first.
}

test "a bundle that's handed back is left over if only a swap could feed a short group" {
  piles = [wanting(2, [:willow]), wanting(1, [:willow, :bamboo]), wanting(2, [:bamboo])]
  var shared = Split.ignoring_spoiling(Bundles { willow: 2, bamboo: 2 }, piles)
  expect shared.yard.piles[1].loose.bamboo == 1
  expect shared.hand_back(:willow, :loose(0)) is none and shared.totals() == [1, 1, 1]
  expect shared.reshared(no_stock).totals() == [1, 1, 2]
}

// These are saved as a Split and its parts are, but have no rules, so they can hold any mistake.
data RawPile {
  group: Group,
  missed: Int = 0,
  pinned: Bundles = Bundles {},
  loose: Bundles = Bundles {},
}

data RawYard { delivery: Bundles, piles: List<RawPile>, left: Bundles }
data RawSplit { yard: RawYard }
RawPile is Json
RawYard is Json
RawSplit is Json

fn just(count: Size, plant: Plant) -> Bundles {
  var bundles = Bundles {}
  bundles.set(plant, count)
  bundles
}

test "a saved split is read only if it keeps the list, adds up and wastes nothing" {
  plant = each(Plant.all)
  others = Plant.all.filter(other => other != plant)
  is_approved = each(true, false)
  (pins, loose, left, miscount) = (each(0..=2), each(0..=2), each(0..=1), each(-1..=1))
  delivered = max(0, pins + loose + left + miscount)

  // The other group is always short, but can't eat this plant.
  var piles: List<RawPile> = [RawPile { group: wanting(1, others).group }]
  piles.insert(each(0..=1), RawPile {
    group: wanting(2, if is_approved { Plant.all } else { others }).group,
    pinned: just(pins, plant),
    loose: just(loose, plant),
  })

  yard = RawYard { delivery: just(delivered, plant), piles, left: just(left, plant) }
  keeps_the_list = is_approved or pins + loose == 0
  adds_up = pins + loose + left == delivered
  wastes = is_approved and left > 0 and pins + loose < 2
  expect (json.try_decode<Split>(json.encode(RawSplit { yard })) is not none)
    == (keeps_the_list and adds_up and not wastes)
}

test "the piles are as large as the model's" (
  sketches: List<Sketch>,
  willow: Several,
  hazel: Several,
  bamboo: Several,
) {
  piles = sketches[..min(sketches.size, 8)].map(sketch => sketch.pile())
  unpinned = Bundles { willow, hazel, bamboo }
  var delivery = Bundles {}
  for plant in Plant.all {
    delivery.set(plant, unpinned.count(plant) + piles.sum(pile => pile.count(plant)))
  }

  expect totals(delivery, piles) == fairest_totals(piles, unpinned)
  expect Split.ignoring_spoiling(delivery, piles).reshared(no_stock)
    == Split.ignoring_spoiling(delivery, piles)
}

fn left_after(delivery: Bundles, piles: [Pile], stock: Stock) -> Bundles {
  Split(delivery.plus(stock.good()), piles, stock).yard.left
}

test "the van's willow is fed before stored bamboo that keeps longer, but not before older bamboo" {
  (day, willow, bamboo) = each((9, 0, 2), (8, 0, 2), (7, 2, 0), (5, 2, 0))  // The 7th is a tie.
  stock = stocked([lot(2, :bamboo, day)])
  expect left_after(Bundles { willow: 2 }, [wanting(2, Plant.all)], stock)
    == Bundles { willow, bamboo }
}

test "two swaps feed a leftover that the holder of the freshest bundle can't eat" {
  piles = [wanting(1, [:willow, :hazel]), wanting(1, [:hazel, :bamboo])]
  delivery = Bundles { willow: 1, hazel: 1 }
  stock = stocked([lot(1, :bamboo, 5)], keeping: Keeping { willow: 9 })
  expect Split.ignoring_spoiling(delivery.plus(stock.good()), piles).yard.left
    == Bundles { bamboo: 1 }
  expect left_after(delivery, piles, stock) == Bundles { willow: 1 }
}

test "a pinned bundle isn't traded for one that spoils sooner" {
  piles = [wanting(2, Plant.all, pinned: Bundles { bamboo: 1 })]
  expect left_after(Bundles { willow: 2, bamboo: 2 }, piles, stocked([]))
    == Bundles { willow: 1, bamboo: 1 }
}

type Sketches = List<Sketch> where it.size <= 5

data Trial {
  sketches: Sketches,
  shelves: Shelves,
  willow: Several,
  hazel: Several,
  bamboo: Several,
}

test "the store changes no pile's size, and what's fed spoils as soon as in the model" (
  trials: List<Trial>,
) {
  for trial in trials {
    (piles, stock) = (trial.sketches.map(sketch => sketch.pile()), trial.shelves.stock())
    var delivery = Bundles { willow: trial.willow, hazel: trial.hazel, bamboo: trial.bamboo }
    for plant in trial.sketches.filter_map(sketch => sketch.pin) { delivery.add(plant) }
    var unpinned = Bundles {}
    for plant in Plant.all {
      unpinned.set(plant, dated(plant, delivery, stock).size - piles.sum(pile => pile.count(plant)))
    }

    shared = Split(delivery.plus(stock.good()), piles, stock)
    expect shared.totals() == fairest_totals(piles, unpinned)
    expect fed_dates(shared.yard.given(), delivery, stock)
      == soonest_dates(shared.totals(), piles, delivery, stock)
    expect shared.reshared(stock) == shared
  }
}
