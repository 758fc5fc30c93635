// Tells how a split is dealt, one bundle at a time.
import ./split { Split }
import ./stock { Stock }
import ./yard { Swap, Trade, Turn, Yard }
import ./plants { Plant }

// The yard after one turn or trade. `served` is the position of the pile that grew, or that
// traded for a leftover.
pub data Scene { yard: Yard, caption: Text, served: Size? = none }

pub fn scenes_of(shared: Split, stock: Stock) -> List<Scene> {
  var dealt = Yard(shared.yard.supply, shared.yard.piles) catch _ {
    panic("the pins are part of the supply")
  }

  start = if stock.good().total() == 0 { "on the van" } else { "on the van or in the store" }
  var scenes: List<Scene> = [
    Scene { yard: dealt, caption: "Every bundle that isn’t pinned starts {start}." },
  ]
  while dealt.take_turn() is some(turn) {
    scenes.push(Scene { yard: dealt, caption: describe(turn, dealt, stock), served: turn.position })
  }

  while dealt.trade(stock) is some(trade) {
    caption = describe_trade(trade, dealt, stock)
    scenes.push(Scene { yard: dealt, caption, served: trade.swaps[0].position })
  }

  scenes
}

fn describe(turn: Turn, after: Yard, stock: Stock) -> Text {
  pile = after.piles[turn.position]
  past = if pile.missed > 0 { " and went {pile.missed} short this week" } else { "" }
  source = if turn.swaps.is_empty() { source_of(turn.plant, after, stock) } else { "" }
  var caption = "One {turn.plant.name}{source} to {pile.group.name}, "
  caption.add("who had {pile.total() - 1} of {pile.wants()}{past}.")
  for swap in describe_swaps(turn.swaps, after, stock) { caption.add(" {swap} to free it.") }
  caption
}

fn describe_trade(trade: Trade, after: Yard, stock: Stock) -> Text {
  (fed, spared, given) = (trade.fed, trade.spared, after.given())
  is_sooner = stock.keeping.days(fed) - stock.age_of(fed, given.count(fed) - 1)
    < stock.keeping.days(spared) - stock.age_of(spared, given.count(spared))
  swaps = describe_swaps(trade.swaps, after, stock).join(", and ")
  "{swaps}, since the {fed.name} {if is_sooner { "spoils sooner" } else { "is older" }}."
}

// Only the first swap takes a leftover. The next takes what that one gave up.
fn describe_swaps(swaps: [Swap], after: Yard, stock: Stock) -> List<Text> {
  List.filled_by(swaps.size, i => {
    swap = swaps[i]
    source = if i == 0 { source_of(swap.took, after, stock) } else { "" }
    "{after.piles[swap.position].group.name} swap {swap.gave.name} for {swap.took.name}{source}"
  })
}

// Where the leftover that has just gone out was, unless that's the van.
fn source_of(plant: Plant, after: Yard, stock: Stock) -> Text {
  if after.is_all_from_store(plant, stock.good()) { " from the store" } else { "" }
}
