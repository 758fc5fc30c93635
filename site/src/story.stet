// Tells how a split is dealt, one bundle at a time.
import ./split { Split }
import ./yard { Turn, Yard }

// The yard after one turn. `served` is the position of the pile that grew.
pub data Scene { yard: Yard, caption: Text, served: Size? = none }

pub fn scenes_of(shared: Split) -> List<Scene> {
  var dealt = Yard(shared.yard.supply, shared.yard.piles) catch _ {
    panic("the pins are part of the supply")
  }

  var scenes: List<Scene> = [
    Scene { yard: dealt, caption: "Every bundle that isn’t pinned starts on the van." },
  ]
  while dealt.take_turn() is some(turn) {
    scenes.push(Scene { yard: dealt, caption: describe(turn, dealt), served: turn.position })
  }

  scenes
}

fn describe(turn: Turn, after: Yard) -> Text {
  pile = after.piles[turn.position]
  past = if pile.missed > 0 { " and went {pile.missed} short this week" } else { "" }
  var caption = "One {turn.plant.name} to {pile.group.name}, "
  caption.add("who had {pile.total() - 1} of {pile.group.wants}{past}.")
  for swap in turn.swaps {
    name = after.piles[swap.position].group.name
    caption.add(" {name} swap {swap.gave.name} for {swap.took.name} to free it.")
  }

  caption
}
