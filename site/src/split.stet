// A finished split of the morning's delivery. The page keeps one of these, so no handler can break
// the rules that are claimed on it, on its Yard or on its Piles.
import json { Json }
import ./fairness { keeps_pins }
import ./pile { Pile }
import ./plants { Bundles, Plant }
import ./yard { Yard }

pub type Split { pub readonly yard: Yard }
  claim @yard.wastes_nothing()

pub Split is Json

spec fn Split.is_evenhanded(self) -> Bool {
  fairness.is_fair(@yard.piles)
    and fairness.starves_nobody(@yard.piles)
    and fairness.overfeeds_nobody(@yard.piles)
    and fairness.saves_scarce_plants(@yard.piles, @yard.left)
}

// Shares a delivery out around the piles' pins. It fails if it's too small to cover them.
pub fn Split.new(delivery: Bundles, piles: [Pile]) -> Split {
  claim succeeds == every plant: Plant {
    piles.sum(pile => pile.pinned.count(plant)) <= delivery.count(plant)
  }

  claim if succeeds {
    result.yard.delivery == delivery and keeps_pins(piles, result.yard.piles)
  }

  claim if succeeds { result.is_evenhanded() }

  var dealt = Yard(delivery, piles)
  dealt.deal()
  Split { yard: dealt }
}

// Takes back every bundle that isn't pinned, and deals again.
pub fn Split.reshared(self) -> Split {
  // Resharing never moves a pinned bundle.
  claim keeps_pins(@yard.piles, result.yard.piles)
  claim result.yard.delivery == @yard.delivery
  claim result.is_evenhanded()

  Split(@yard.delivery, @yard.piles) catch _ { panic("the pins are part of the delivery") }
}
