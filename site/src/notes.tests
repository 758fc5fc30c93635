import ./fixtures { full_shelves, lot, no_stock, stocked, wanting }
import ./group { Group }
import ./keeping { Keeping }
import ./model { Few, Several, Shelves, Sketch, dated, fairest_totals }
import ./plants { Bundles }
import ./yard { Place }

test "a full pile, an overfull one and an empty one" {
  piles = [
    wanting(1, [:willow]),
    wanting(1, [:hazel], pinned: Bundles { hazel: 3 }),
    wanting(2, [:bamboo]),
  ]
  expect explain(Split.ignoring_spoiling(Bundles { willow: 5, hazel: 3 }, piles), no_stock) == [
    "You get the 1 bundle you want (1 willow).",
    "You get 3 bundles (3 hazel), 2 more than you want. 3 hazel are pinned by hand.",
    "You get nothing, because the van has nothing on your list.",
  ]
}

test "both sides are told of a plant that was saved" {
  piles = [wanting(3, [:willow, :hazel, :bamboo]), wanting(2, [:bamboo], name: "Pandas")]
  expect explain(Split.ignoring_spoiling(Bundles { willow: 2, bamboo: 2 }, piles), no_stock) == [
    "You get 2 of your 3 bundles (2 willow), because the willow and bamboo ran out. "
      + "All the bamboo was saved for Pandas, who can eat nothing else.",
    "You get the 2 bundles you want (2 bamboo). "
      + "It was all saved for animals who can eat nothing else, like yours.",
  ]
  expect not explain(Split.ignoring_spoiling(Bundles { bamboo: 2 }, piles), no_stock)
    .join(" ")
    .contains("saved")
}

test "a group with one plant is told of the unpinned bundles that went to longer lists" {
  piles = [
    wanting(4, [:bamboo]),
    wanting(4, [:bamboo], name: "Pandas"),
    wanting(4, [:hazel, :bamboo], pinned: Bundles { bamboo: 1 }, name: "Gorillas"),
    wanting(4, [:willow, :bamboo], name: "Elephants"),
  ]
  var shared = Split.ignoring_spoiling(Bundles { bamboo: 8 }, piles)
  reason = "3 bamboo went to Gorillas and Elephants, as nothing else on their lists was left."
  expect explain(shared, no_stock).map(note => note.ends_with(reason)) == [true, true, false, false]

  shared.pin(:bamboo, :loose(1), 3)  // Now a reshare would change something.
  expect not explain(shared, no_stock).join(" ").contains("bamboo went to")
}

test "the past week is only mentioned when it changed a pile" {
  piles = [wanting(6, [:willow]), wanting(6, [:willow], missed: 6)]
  lean = explain(Split.ignoring_spoiling(Bundles { willow: 8 }, piles), no_stock)
  expect lean[0].ends_with("ran out. You gave up 1 for groups that had a leaner week.")
  expect lean[1].ends_with("ran out. You went 6 short in the past week, which won you 1 of these.")

  for note in explain(Split.ignoring_spoiling(Bundles { willow: 2 }, piles), no_stock) {
    expect note.ends_with("ran out. What there was went to the worst-served groups first.")
  }
}

test "a move by hand is told apart from the cost of a pin" {
  var shared =
    Split.ignoring_spoiling(Bundles { willow: 4 }, [wanting(4, [:willow]), wanting(4, [:willow])])
  shared.pin(:willow, :loose(0), 1)
  expect explain(shared, no_stock)[0].ends_with("ran out. A reshare would give you 1 more.")
  expect explain(shared, no_stock)[1]
    .ends_with("1 willow is pinned by hand. A reshare would take 1 back.")

  shared.pin_pile(1)
  expect explain(shared, no_stock)[0]
    .ends_with("ran out. Without this morning’s pins, you’d get 1 more.")
}

test "a pinned bundle isn't said to have gone to the worst-served" {
  piles = [
    wanting(2, [:hazel], missed: 1),
    wanting(2, [:willow, :hazel], pinned: Bundles { hazel: 1 }),
    wanting(2, [:hazel], missed: 1),
  ]
  expect explain(Split.ignoring_spoiling(Bundles { willow: 1, hazel: 3 }, piles), no_stock)[2]
    == "You get 1 of your 2 bundles (1 hazel), because the hazel ran out. "
      + "What wasn’t pinned went to the worst-served groups first."
}

test "a note says which plants are from the store, and a spoiled bundle is nothing to share" {
  piles = [wanting(5, Plant.all), wanting(1, [])]
  stock = stocked([lot(1, :willow, 9), lot(2, :hazel, 9)])
  expect explain(Split.ignoring_spoiling(Bundles { willow: 2, hazel: 2, bamboo: 1 }, piles), stock)
    == [
      "You get the 5 bundles you want (2 willow, 2 hazel and 1 bamboo). "
        + "Your hazel is from the store. Your willow may be from the store or the van.",
      "You get nothing, because neither the van nor the store has anything on your list.",
    ]

  spoiled = stocked([lot(9, :willow, 7)])
  expect explain(Split.ignoring_spoiling(spoiled.good(), piles), spoiled)[0]
    == "No delivery is entered yet."
}

test "a note says what a group usually wants, and doesn't blame pins or the week for the rest" {
  piles = [wanting(5, [:willow], missed: 3, pinned: Bundles { willow: 1 })]
  var shared = Split.ignoring_spoiling(Bundles { willow: 9 }, piles)
  shared.hand_back(:willow, :loose(0))
  expect explain(shared, no_stock) == [
    "You get the 4 bundles you want (4 willow). You handed some back, and usually want 5. "
      + "1 willow is pinned by hand.",
  ]

  shared.unpin_all()
  expect explain(Split.ignoring_spoiling(Bundles {}, shared.yard.piles), no_stock)
    == ["No delivery is entered yet. You handed some back, and usually want 5."]
}

type Move =
  | give(Plant, from: Few?, to: Few)
  | pin_pile(Few)
  | unpin(Plant, Few)
  | hand_back(Few)
  | reshare

type Sketches = List<Sketch> where it.size <= 5
type Moves = List<Move> where it.size <= 4

data Morning {
  sketches: Sketches,
  willow: Several,
  hazel: Several,
  bamboo: Several,
  moves: Moves,
  shelves: Shelves,
}

// Gives each group its position as its id, and a name of its own.
fn numbered(piles: [Pile]) -> List<Pile> {
  List.filled_by(piles.size, i => {
    pile = piles[i]
    Pile(Group { ..pile.group, id: i, name: "Pen {i}" }, pile.missed, pile.pinned)
  })
}

fn Morning.split(self, stock: Stock) -> Split {
  var delivery = Bundles { willow: @willow, hazel: @hazel, bamboo: @bamboo }
  for plant in @sketches.filter_map(sketch => sketch.pin) { delivery.add(plant) }

  piles = numbered(@sketches.map(sketch => sketch.pile()))
  var shared = Split(delivery.plus(stock.good()), piles, stock)
  for move in @moves {
    match move {
      :give(plant, from, to) => {
        place = if from is some(at) { Place.loose(at) } else { Place.leftovers }
        if shared.yard.has_bundle(plant, place)
            and to < piles.size
            and piles[to].group.eats(plant) {
          shared.pin(plant, place, to)
        }
      }
      :pin_pile(at) => if at < piles.size { shared.pin_pile(at) }
      :unpin(plant, at) => shared.unpin(plant, at)
      :hand_back(at) => if at < piles.size and shared.totals()[at] > 1 {
        plant = shared.yard.piles[at].loose.list().first() else continue
        shared.hand_back(plant, :loose(at))
      }
      :reshare => shared = shared.reshared(stock)
    }
  }

  shared
}

// The sizes of the piles in a fresh deal, by the model and not by the code that the notes use.
// The model takes a lower amount as if it were the group's usual one.
fn modeled(dealt: Yard, has_pins: Bool = true, has_past: Bool = true) -> List<Int> {
  piles = dealt.piles.map(
    pile => Pile(
      Group { ..pile.group, wants: pile.wants() },
      if has_past { pile.missed } else { 0 },
      if has_pins { pile.pinned } else { Bundles {} },
    )
  )

  var unpinned = copy dealt.supply
  for plant in piles.flat_map(pile => pile.pinned.list()) { unpinned.remove(plant) }
  fairest_totals(piles, unpinned)
}

fn listed(items: [Text]) -> Text {
  var text = ""
  for i, item in items {
    if i > 0 {
      text.add(if i == items.size - 1 { " and " } else { ", " })
    }

    text.add(item)
  }

  text
}

fn counted(count_of: fn(Plant) -> Int) -> Text {
  listed(Plant.all.filter(it => count_of(it) > 0).map(it => "{count_of(it)} {it.name}"))
}

fn expected_opening(pile: Pile, dealt: Yard, stock: Stock) -> Text {
  (got, wants) = (Plant.all.sum(plant => pile.count(plant)), pile.wants())
  parts = counted(plant => pile.count(plant))
  if got > wants {
    return "You get {got} bundles ({parts}), {got - wants} more than you want."
  }

  if got == 1 and wants == 1 { return "You get the 1 bundle you want ({parts})." }
  if got == wants { return "You get the {got} bundles you want ({parts})." }

  // Either reason would be false if the van still had something that the group can eat.
  expect pile.group.approved.all(plant => dealt.left.count(plant) == 0)
  gone = pile.group.approved.filter(plant => dealt.piles.any(other => other.count(plant) > 0))
  names = listed(gone.map(plant => "{plant.name}"))
  reason = if not gone.is_empty() {
    "the {names} ran out"
  } else if Plant.all.all(plant => dated(plant, Bundles {}, stock).is_empty()) {
    "the van has nothing on your list"
  } else {
    "neither the van nor the store has anything on your list"
  }

  if got == 0 { return "You get nothing, because {reason}." }
  "You get {got} of your {wants} bundles ({parts}), because {reason}."
}

fn expected_saving(pile: Pile, dealt: Yard) -> Text? {
  saved = pile.group.approved.filter(plant => {
    holders = dealt.piles.filter(other => other.count(plant) > 0)
    not holders.is_empty()
      and dealt.left.count(plant) == 0
      and holders.all(holder => holder.group.approved.size == 1 and holder.pinned.total() == 0)
      and dealt.piles.any(other => other.group.approved.size > 1 and other.group.eats(plant))
  })

  if saved.is_empty() { return none }
  if pile.group.approved.size == 1 {
    return "It was all saved for animals who can eat nothing else, like yours."
  }

  takers = dealt.piles.filter(other => other.loose.list().any(plant => saved.has(plant)))
  "All the {listed(saved.map(plant => "{plant.name}"))} was saved for "
    + "{listed(takers.map(taker => taker.group.name))}, who can eat nothing else."
}

fn expected_loss(pile: Pile, dealt: Yard) -> Text? {
  if pile.group.approved.size != 1 or pile.total() >= pile.wants() { return none }
  plant = pile.group.approved[0]
  var lost = 0, names = List<Text>()
  for other in dealt.piles {
    if other.group.eats_only(plant) or other.loose.count(plant) == 0 { continue }
    expect other.group.approved.all(it => dealt.left.count(it) == 0)
    lost += other.loose.count(plant)
    names.push(other.group.name)
  }

  if lost == 0 { return none }
  "{lost} {plant.name} went to {listed(names)}, as nothing else on their "
    + "list{if names.size > 1 { "s" } else { "" }} was left."
}

fn expected_sources(pile: Pile, dealt: Yard, stock: Stock) -> List<Text> {
  var whole = List<Text>(), mixed = List<Text>()
  for plant in Plant.all.filter(it => pile.count(it) > 0) {
    fed = dated(plant, dealt.supply, stock)[..dealt.piles.sum(other => other.count(plant))]
    stored = fed.count(((_, came)) => came < stock.date.day_number())
    if stored == fed.size { whole.push(plant.name) } else if stored > 0 { mixed.push(plant.name) }
  }

  var due = List<Text>()
  if whole.size == 1 { due.push("Your {whole[0]} is from the store.") }
  if whole.size > 1 { due.push("Your {listed(whole)} are from the store.") }
  if mixed.size > 0 {
    due.push("Your {listed(mixed)} may be from the store or the van.")
  }

  due
}

fn expect_true_notes(shared: Split, stock: Stock = no_stock) {
  dealt = shared.yard
  (fresh, pinless) = (modeled(dealt), modeled(dealt, has_pins: false))
  forgetful = modeled(dealt, has_past: false)
  written = explain(shared, stock)
  expect written.size == dealt.piles.size
  if dealt.supply == Bundles {} {
    expect written.all(note => note == "No delivery is entered yet.")
    return
  }

  for i, pile in dealt.piles {
    got = pile.total()
    var due: List<Text> = [expected_opening(pile, dealt, stock)]
    if pile.wants() < pile.group.wants {
      due[0].add(" You handed some back, and usually want {pile.group.wants}.")
    }

    pins = counted(plant => pile.pinned.count(plant))
    if pile.pinned.total() == 1 { due.push("{pins} is pinned by hand.") }
    if pile.pinned.total() > 1 { due.push("{pins} are pinned by hand.") }
    if expected_saving(pile, dealt) is some(saving) { due.push(saving) }
    if fresh[i] > got { due.push("A reshare would give you {fresh[i] - got} more.") }
    if fresh[i] < got { due.push("A reshare would take {got - fresh[i]} back.") }

    if fresh[i] == got and pinless[i] > got {
      due.push("Without this morning’s pins, you’d get {pinless[i] - got} more.")
      expect shared.pin_count() > 0
    }

    won = if fresh[i] == got { got - forgetful[i] } else { 0 }
    if won > 0 {
      due.push("You went {pile.missed} short in the past week, which won you {won} of these.")
      expect pile.missed > 0 and won <= pile.loose.total()
    }

    if won < 0 {
      due.push("You gave up {-won} for groups that had a leaner week.")
      leaner = dealt.piles.filter(
        other => Int(other.missed) * pile.wants() > Int(pile.missed) * other.wants()
      )
      expect leaner.sum(it => max(0, fresh[it.group.id] - forgetful[it.group.id])) >= -won
    }

    rivals = dealt.piles.filter(
      other => other.group.id != i and pile.group.approved.any(plant => other.count(plant) > 0)
    )
    dealt_to = rivals.filter(rival => rival.loose.list().any(plant => pile.group.eats(plant)))
    if due.size == 1
        and pile.is_short()
        and not dealt_to.is_empty()
        and shared == shared.reshared(stock) {
      was_any_pinned = rivals.any(rival => rival.pinned.list().any(plant => pile.group.eats(plant)))
      (what, takers) = if was_any_pinned {
        ("wasn’t pinned", dealt_to)
      } else {
        ("there was", rivals)
      }

      due.push("What {what} went to the worst-served groups first.")
      expect takers.all(rival => (rival.total() - 1) * pile.need() <= got * rival.need())
    }

    if shared == shared.reshared(stock) and expected_loss(pile, dealt) is some(loss) {
      due.push(loss)
    }

    expect written[i] == (due + expected_sources(pile, dealt, stock)).join(" ")
  }
}

test "each note has the model's figures, and gives only true reasons" (mornings: List<Morning>) {
  for morning in mornings {
    for stock in [no_stock, morning.shelves.stock()] {
      expect_true_notes(morning.split(stock), stock: stock)
    }
  }
}

test "the notes are true of larger piles, where a lean week or a pin moves several bundles" {
  piles = [
    wanting(12, [:willow], pinned: Bundles { willow: each(0, 14) }),
    wanting(12, [:willow], missed: u32(each(12, 84))),
    wanting(20, [:willow, :hazel], missed: 5),
  ]
  expect_true_notes(
    Split.ignoring_spoiling(Bundles { willow: each(14, 25, 39), hazel: 3 }, numbered(piles))
  )
}

test "the notes are true after bundles are handed back in a shortage, and after a reshare" {
  piles = [
    wanting(12, [:willow], missed: u32(each(0, 30))),
    wanting(12, [:willow], pinned: Bundles { willow: each(0, 9) }),
    wanting(6, [:willow, :hazel], missed: 5),
  ]
  var shared = Split.ignoring_spoiling(Bundles { willow: each(20, 40), hazel: 3 }, numbered(piles))
  for _ in 0..each(1, 3) { shared.hand_back(:willow, :loose(0)) }
  expect_true_notes(shared)
  expect_true_notes(shared.reshared(no_stock))
}

// These have far more groups than a zoo would, so that they run out of time if each turn's
// work grows with the square of the groups.
test "a full van is shared and explained in good time" {
  piles =
    List.filled_by(222, i => wanting(99, if i % 2 == 0 { [:willow] } else { [:willow, :hazel] }))
  shared = Split.ignoring_spoiling(Bundles { willow: 999, hazel: 999, bamboo: 999 }, piles)
  expect explain(shared, no_stock).count(note => note.starts_with("You get 9 of your 99 bundles"))
    == 222
}

test "a full store is shared and explained in good time, though thousands of bundles are traded" {
  stock = stocked(full_shelves(10), keeping: Keeping { willow: 14, hazel: 14, bamboo: 3 })
  piles = List.filled(60, wanting(99, Plant.all))
  shared = Split(stock.good(), piles, stock)
  expect shared.yard.given() == Bundles { willow: 1998, hazel: 1998, bamboo: 1944 }
  expect explain(shared, stock).all(note => note.starts_with("You get the 99 bundles"))
}

test "a large zoo is shared in good time, whichever plants run out and whoever can swap" {
  (scarce, shared_plant) = (each(Plant.all), each(Plant.all))
  if scarce == shared_plant { return }
  both = Plant.all.filter(plant => plant == scarce or plant == shared_plant)
  var piles = List.filled_by(333, i => wanting(99, if i % 2 == 0 { both } else { [scarce] }))

  // A search for a swap has to pass every other pile to reach this one.
  if each(true, false) { piles.push(wanting(99, Plant.all)) }
  totals = Split.ignoring_spoiling(Bundles { willow: 999, hazel: 999, bamboo: 999 }, piles).totals()
  expect totals[..333].all(total => total == 6) and totals[333..].all(total => total == 99)
}
