// Tells how a split is dealt, one bundle at a time.
import ./split { Split }
import ./stock { Stock }
import ./yard { Swap, Trade, Turn, Yard }

// The yard after one turn or trade. `served` is the position of the pile that grew, or that
// traded for a leftover.
pub data Scene { yard: Yard, caption: Text, served: Size? = none }

pub fn scenes_of(shared: Split, held: Stock) -> List<Scene> {
  var dealt = Yard(shared.yard.supply, shared.yard.piles) catch _ {
    panic("the pins are part of the supply")
  }

  var scenes: List<Scene> = [
    Scene { yard: dealt, caption: "Every bundle that isn’t pinned starts on the van." },
  ]
  while dealt.take_turn() is some(turn) {
    scenes.push(Scene { yard: dealt, caption: describe(turn, dealt), served: turn.position })
  }

  while dealt.trade(held) is some(trade) {
    caption = describe_trade(trade, dealt, held)
    scenes.push(Scene { yard: dealt, caption, served: trade.swaps[0].position })
  }

  scenes
}

fn describe(turn: Turn, after: Yard) -> Text {
  pile = after.piles[turn.position]
  past = if pile.missed > 0 { " and went {pile.missed} short this week" } else { "" }
  var caption = "One {turn.plant.name} to {pile.group.name}, "
  caption.add("who had {pile.total() - 1} of {pile.group.wants}{past}.")
  for swap in turn.swaps { caption.add(" {describe_swap(swap, after)} to free it.") }
  caption
}

fn describe_trade(trade: Trade, after: Yard, held: Stock) -> Text {
  (fed, spared, given) = (trade.fed, trade.spared, after.given())
  is_sooner = held.keeping.days(fed) - held.age_of(fed, given.count(fed) - 1)
    < held.keeping.days(spared) - held.age_of(spared, given.count(spared))
  swaps = trade.swaps.map(swap => describe_swap(swap, after)).join(", and ")
  "{swaps}, since the {fed.name} {if is_sooner { "spoils sooner" } else { "is older" }}."
}

fn describe_swap(swap: Swap, after: Yard) -> Text {
  "{after.piles[swap.position].group.name} swap {swap.gave.name} for {swap.took.name}"
}
