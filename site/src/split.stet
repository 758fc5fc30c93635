// A finished split of the morning's bundles. The page keeps one of these, so no handler can break
// the rules that are claimed on it, on its Yard or on its Piles.
import json { Json }
import ./by_hand
import ./fairness { keeps_groups, keeps_pins }
import ./pile { Pile }
import ./plants { Bundles, Plant }
import ./stock { Stock }
import ./yard { Place, Yard }

pub type Split { pub readonly yard: Yard }
  claim @yard.wastes_nothing()

pub Split is Json

pub type PinRefusal = not_approved | not_there
pub type HandBackRefusal = last_bundle | not_there

pub spec fn Split.is_evenhanded(self) -> Bool {
  fairness.is_fair(@yard.piles)
    and fairness.starves_nobody(@yard.piles)
    and fairness.favors_the_leaner_week(@yard.piles)
    and fairness.overfeeds_nobody(@yard.piles)
    and fairness.saves_scarce_plants(@yard.piles, @yard.left)
}

// Shares a supply out around the piles' pins, and feeds the bundles that spoil soonest. This is the
// split that the page saves. It fails if the supply is too small to cover the pins.
pub fn Split.new(supply: Bundles, piles: [Pile], stock: Stock) -> Split {
  claim never panics
  claim succeeds == every plant: Plant {
    piles.sum(pile => pile.pinned.count(plant)) <= supply.count(plant)
  }

  claim if succeeds {
    result.yard.supply == supply and keeps_pins(piles, result.yard.piles)
  }

  claim if succeeds {
    result.is_evenhanded() and result.yard.feeds_soonest_first(stock)
  }

  claim if succeeds {
    result.totals() == Split.ignoring_spoiling(supply, piles).totals()
  }

  var dealt = Split.ignoring_spoiling(supply, piles).yard
  dealt.feed_soonest_first(stock)
  Split { yard: dealt }
}

// The first half of that, which deals as if every bundle kept as long. It's enough where only the
// piles' sizes matter.
pub fn Split.ignoring_spoiling(supply: Bundles, piles: [Pile]) -> Split {
  claim never panics
  claim succeeds == every plant: Plant {
    piles.sum(pile => pile.pinned.count(plant)) <= supply.count(plant)
  }

  claim if succeeds {
    result.yard.supply == supply and keeps_pins(piles, result.yard.piles)
  }

  claim if succeeds { result.is_evenhanded() and result.yard.is_fairly_settled() }

  var dealt = Yard(supply, piles)
  dealt.deal()
  Split { yard: dealt }
}

// Takes back every bundle that isn't pinned, and deals again.
pub fn Split.reshared(self, stock: Stock) -> Split {
  claim never panics

  // Resharing never moves a pinned bundle.
  claim keeps_pins(@yard.piles, result.yard.piles)
  claim result.yard.supply == @yard.supply
  claim result.is_evenhanded() and result.yard.feeds_soonest_first(stock)

  Split(@yard.supply, @yard.piles, stock) catch _ { panic("the pins are part of the supply") }
}

// Moves a bundle by hand to the pile at `to`, which may be the one that it's in, and pins it there.
// The rest isn't reshared, but the group that lost it is topped up from any leftovers.
pub fn Split.pin(edit self, plant: Plant, from: Place, to: Size) {
  spec before = old @yard.piles
  claim never panics
  claim succeeds
    == (old @yard.has_bundle(plant, from) and to < before.size and before[to].group.eats(plant))
  claim if fails { identical(self, old self) }
  claim @yard.supply == old @yard.supply and keeps_groups(before, @yard.piles)
  claim if succeeds { by_hand.pins_one(plant, from, to, before, @yard.piles) }
  claim if succeeds { by_hand.moves_one(plant, from, to, before, @yard.piles) }
  claim if succeeds { by_hand.only_tops_up(from, to, before, @yard.piles) }

  if not @yard.has_bundle(plant, from) or to >= @yard.piles.size { fail PinRefusal.not_there }
  if not @yard.piles[to].group.eats(plant) { fail PinRefusal.not_approved }
  @yard.pin(plant, from, to)

  // A deal could swap away a bundle that was unpinned, so there's none unless this move needs one.
  if from is :loose(giver) | :pinned(giver) and giver != to and @yard.piles[giver].is_short() {
    @yard.deal()
  }
}

// Hands a bundle back, and moves no other. It can't be left over while a group that can eat it is
// short, so then it's passed on, and this returns the position of the pile that got it.
pub fn Split.hand_back(edit self, plant: Plant, from: Place) -> ignorable Size? {
  claim never panics
  claim succeeds == by_hand.can_hand_back(plant, from, old @yard)
  claim if fails { identical(self, old self) }
  claim @yard.supply == old @yard.supply
  claim if succeeds {
    by_hand.hands_one_back(plant, from, result, old @yard, @yard)
  }

  claim if succeeds { by_hand.lowers_the_giver(from, old @yard.piles, @yard.piles) }
  claim if succeeds { by_hand.is_right_taker(plant, from, result, old @yard.piles) }

  giver = from.position() else fail HandBackRefusal.not_there
  if not @yard.has_bundle(plant, from) { fail HandBackRefusal.not_there }
  if not @yard.piles[giver].can_hand_back() { fail HandBackRefusal.last_bundle }
  @yard.hand_back(plant, from)
  @yard.pass_on(plant)
}

// The bundle stays in its pile, as do all the others. If there's no such pin, nothing changes.
pub fn Split.unpin(edit self, plant: Plant, position: Size) {
  claim by_hand.unpins_one(plant, position, old @yard, @yard)

  if @yard.has_bundle(plant, :pinned(position)) { @yard.unpin(plant, position) }
}

pub fn Split.unpin_all(edit self) {
  claim by_hand.unpins_all(old @yard, @yard)

  @yard.unpin_all()
}

pub fn Split.pin_pile(edit self, position: Size) {
  claim succeeds == (position < old @yard.piles.size)
  claim by_hand.pins_a_pile(position, old @yard, @yard)

  if position >= @yard.piles.size { fail PinRefusal.not_there }
  @yard.pin_pile(position)
}

pub fn Split.pin_count(self) -> Int { @yard.piles.sum(pile => pile.pinned.total()) }

pub fn Split.totals(self) -> List<Int> { @yard.piles.map(pile => pile.total()) }
