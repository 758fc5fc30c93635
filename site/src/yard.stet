// Where each of the morning's bundles is, and how the next one is dealt.
import json { Json }
import ./fairness { is_fair_so_far, is_settled, keeps_pins, leaves_alone, overfeeds_nobody }
import ./pile { Pile }
import ./plants { Bundles, Plant }
import ./routes { Route }
import ./stock { Stock }

pub type Yard {
  pub readonly supply: Bundles,  // All that there is to share, wherever it comes from.
  pub readonly piles: List<Pile>,
  pub readonly left: Bundles,  // These are in no pile.
}
  // Bundles given out plus bundles left over always equal the supply.
  claim @piles.sum(pile => pile.count(:willow)) + @left.willow == @supply.willow
  claim @piles.sum(pile => pile.count(:hazel)) + @left.hazel == @supply.hazel
  claim @piles.sum(pile => pile.count(:bamboo)) + @left.bamboo == @supply.bamboo

// Saves call the supply "delivery", from before there was a store. It has the store's good bundles
// too, unlike `Zoo.delivery`, which is only the van's.
pub Yard is Json { supply as "delivery" }

// More bundles of a plant are pinned than there are to share.
pub data TooManyPins { plant: Plant, pins: i128 }

// Where a bundle is. A pile is known by its position in the yard.
pub type Place = leftovers | loose(Size) | pinned(Size)

// The position of the pile, or none for the leftovers.
pub fn Place.position(self) -> Size? {
  if self is :loose(position) | :pinned(position) { position } else { none }
}

pub spec fn Place.is_in_pile(self, position: Size) -> Bool {
  self == :loose(position) or self == :pinned(position)
}

// The pile at this position gave up a loose bundle, and took one of another plant instead.
pub data Swap { position: Size, gave: Plant, took: Plant }

// The pile at this position got one more bundle, after any swaps that were needed to free it.
pub data Turn { position: Size, plant: Plant, swaps: List<Swap> }

// Swaps that fed a leftover bundle of one plant, and left one of another over in its place.
pub data Trade { fed: Plant, spared: Plant, swaps: List<Swap> }

// A yard that's ready for a deal. The piles keep their pins, and all the rest is left over.
pub fn Yard.new(supply: Bundles, piles: [Pile]) -> Yard {
  claim never panics
  claim succeeds == every plant: Plant {
    piles.sum(pile => pile.pinned.count(plant)) <= supply.count(plant)
  }

  claim if succeeds { result.supply == supply and keeps_pins(piles, result.piles) }

  claim if succeeds {
    every pile in result.piles { pile.loose.total() == 0 }
  }

  cleared = piles.map(pile => pile.pins_only())
  left = Bundles {
    willow: unpinned(:willow, supply, cleared),
    hazel: unpinned(:hazel, supply, cleared),
    bamboo: unpinned(:bamboo, supply, cleared),
  }

  Yard { supply, piles: cleared, left }
}

fn unpinned(plant: Plant, supply: Bundles, cleared: [Pile]) -> Size {
  pins = cleared.sum(pile => i128(pile.count(plant)))  // No list of piles can overflow this.
  if pins > supply.count(plant) { fail TooManyPins { plant, pins } }
  supply.count(plant) - Int(pins)
}

pub fn Yard.given(self) -> Bundles { @supply.minus(@left) }

// Whether all of a plant that's given out came from the store, whose good bundles go out first.
pub fn Yard.is_all_from_store(self, plant: Plant, good_in_store: Bundles) -> Bool {
  @given().count(plant) <= good_in_store.count(plant)
}

// How many bundles of a plant a reshare may move.
pub fn Yard.movable(self, plant: Plant) -> Int {
  @supply.count(plant) - @piles.sum(pile => pile.pinned.count(plant))
}

// How many are left of a plant's newest bundles, such as the van's. They're the last to go out.
pub fn Yard.left_of_newest(self, count: Size, plant: Plant) -> Size {
  min(@left.count(plant), count)
}

pub fn Yard.has_bundle(self, plant: Plant, place: Place) -> Bool {
  match place {
    :leftovers => @left.count(plant) > 0
    :loose(position) => position < @piles.size and @piles[position].loose.count(plant) > 0
    :pinned(position) => position < @piles.size and @piles[position].pinned.count(plant) > 0
  }
}

pub fn Yard.pin(edit self, plant: Plant, from: Place, to: Size) {
  proved require @has_bundle(plant, from) and to < @piles.size and @piles[to].group.eats(plant)
  claim never panics

  match from {
    :leftovers => @left.remove(plant)
    :loose(position) => @piles[position].remove_loose(plant)
    :pinned(position) => @piles[position].remove_pinned(plant)
  }

  @piles[to].add_pinned(plant)
}

// Moves a bundle from a pile to the leftovers. Its group then wants no more than it still holds.
pub fn Yard.hand_back(edit self, plant: Plant, from: Place) {
  proved require @has_bundle(plant, from)
  proved require from.position() is some(position) and @piles[position].can_hand_back()
  claim never panics

  giver = from.position() else panic("the bundle is in a pile")
  edit pile = @piles[giver]
  if from is :pinned(_) { pile.remove_pinned(plant) } else { pile.remove_loose(plant) }
  pile.want_no_more()
  @left.add(plant)
}

// Gives a leftover to the worst-served short group that can eat it, if there is one, with no swaps.
// Returns the position of that group's pile.
pub fn Yard.pass_on(edit self, plant: Plant) -> Size? {
  proved require @left.count(plant) > 0
  claim never panics

  taker = try @next_in_line([plant])
  @left.remove(plant)
  @piles[taker].add_loose(plant)
  taker
}

pub fn Yard.unpin(edit self, plant: Plant, position: Size) {
  proved require @has_bundle(plant, :pinned(position))

  @piles[position].remove_pinned(plant)
  @piles[position].add_loose(plant)
}

pub fn Yard.pin_pile(edit self, position: Size) {
  proved require position < @piles.size

  @piles[position] = @piles[position].all_pinned()
}

pub fn Yard.unpin_all(edit self) { @piles = @piles.map(pile => pile.all_loose()) }

// No bundle is left while a group that can eat it is short.
pub fn Yard.wastes_nothing(self) -> Bool {
  @piles.all(
    pile => pile.total() >= pile.wants()
      or pile.group.approved.all(plant => @left.count(plant) == 0)
  )
}

// Takes turns until no short group can get another bundle.
pub fn Yard.deal(edit self) {
  claim terminates
  claim never panics
  claim @wastes_nothing() and fairness.saves_scarce_plants(@piles, @left)
  claim is_settled(@piles, @left)
  claim if old is_fair_so_far(@piles, @left) { is_fair_so_far(@piles, @left) }
  claim if old overfeeds_nobody(@piles) { overfeeds_nobody(@piles) }
  claim @supply == old @supply and keeps_pins(old @piles, @piles)
  claim every i in 0..@piles.size {
    had = (old @piles)[i].total()
    had <= @piles[i].total() <= max(had, @piles[i].wants())
  }

  loop {
    decreases @left.total()

    if @take_turn() is none { return }
  }
}

// Gives one bundle to the worst-served group that can get one. Returns none if no group can.
pub fn Yard.take_turn(edit self) -> Turn? {
  claim never panics
  claim if result is none {
    identical(self, old self) and @wastes_nothing()
  } else {
    @left.total() == old @left.total() - 1
  }

  claim @supply == old @supply and keeps_pins(old @piles, @piles)
  claim every i in 0..@piles.size {
    @piles[i].total() == (old @piles)[i].total() + Int(result?.position == i)
  }

  claim if result is some(turn) {
    turn.position < @piles.size and (old @piles)[turn.position].is_short()
  }

  claim if result is none {
    fairness.saves_scarce_plants(@piles, @left) and is_settled(@piles, @left)
  }

  claim if old is_fair_so_far(@piles, @left) { is_fair_so_far(@piles, @left) }
  claim if old overfeeds_nobody(@piles) { overfeeds_nobody(@piles) }

  // This is worked out once for all the groups, since it searches every pile for swaps.
  obtainable = routes.obtainable(@piles, @left)
  position = try @next_in_line(obtainable)
  route = routes.best_for(@piles[position].group, @piles, @left) else panic("it can be fed")
  swaps = @free_up(route)
  @left.remove(route.plant)
  @piles[position].add_loose(route.plant)
  proof fairness.turn_is_fair(position, old @piles, old @left, @piles, @left)
  Turn { position, plant: route.plant, swaps }
}

// The short group whose turn it is for one of these plants. If two groups tie in every way, the one
// that's listed first is next.
fn Yard.next_in_line(self, offered: [Plant]) -> Size? {
  claim @leads(result, @piles.size, offered)

  var next: Size? = none
  for position, pile in @piles {
    invariant @leads(next, position, offered)

    if not pile.waits_for(offered) { continue }
    if next is some(leader) and not pile.goes_before(@piles[leader]) { continue }
    next = position
  }

  next
}

// Of the first `count` piles, the leader is a worst-served one that waits for what's offered, if
// any does.
spec fn Yard.leads(self, leader: Size?, count: Int, offered: [Plant]) -> Bool {
  match leader {
    none => every i in 0..count { not @piles[i].waits_for(offered) }
    some(at) => at < count and @piles[at].waits_for(offered) and every i in 0..count {
      not (@piles[i].waits_for(offered) and @piles[i].is_worse_served_than(@piles[at]))
    }
  }
}

pub spec fn Yard.is_fairly_settled(self) -> Bool {
  is_settled(@piles, @left) and is_fair_so_far(@piles, @left)
}

// No swap, nor any two, would feed a leftover that ranks before the bundle that it spares.
pub spec fn Yard.feeds_soonest_first(self, stock: Stock) -> Bool {
  every route: Route { not route.is_a_trade(@piles, @left, @given(), stock) }
}

// Each trade lowers this, which is why they end.
spec fn Yard.given_rank(self, stock: Stock) -> Int {
  stock.rank_of_first(@given().willow, :willow)
    + stock.rank_of_first(@given().hazel, :hazel)
    + stock.rank_of_first(@given().bamboo, :bamboo)
}

// Trades until no leftover could be fed in place of a bundle that can wait.
pub fn Yard.feed_soonest_first(edit self, stock: Stock) {
  claim terminates
  claim never panics
  claim @feeds_soonest_first(stock)
  claim @supply == old @supply and keeps_pins(old @piles, @piles)
  claim every i in 0..@piles.size { @piles[i].total() == (old @piles)[i].total() }
  claim if old @is_fairly_settled() { @is_fairly_settled() }

  loop {
    decreases @given_rank(stock)

    if @trade(stock) is none { return }
  }
}

// Feeds one leftover in place of a bundle that can wait, which keeps each pile the same size.
// Returns none if there's no such leftover.
pub fn Yard.trade(edit self, stock: Stock) -> Trade? {
  claim never panics
  claim if result is none {
    identical(self, old self) and @feeds_soonest_first(stock)
  } else {
    @given_rank(stock) < old @given_rank(stock)
  }

  claim @supply == old @supply and keeps_pins(old @piles, @piles)
  claim every i in 0..@piles.size { @piles[i].total() == (old @piles)[i].total() }
  claim if old @is_fairly_settled() { @is_fairly_settled() }

  route = try routes.best_trade(@piles, @left, @given(), stock)
  swaps = @free_up(route)
  proof fairness.trade_is_fair(old @piles, old @left, @piles, @left)
  Trade { fed: route.spare, spared: route.plant, swaps }
}

// Makes the route's swaps, which leave a bundle of its plant over.
fn Yard.free_up(edit self, route: Route) -> List<Swap> {
  proved require route.is_open(@piles, @left)
  claim never panics
  claim @left.count(route.plant) > 0 and @left.total() == old @left.total()
  claim every plant: Plant {
    @left.count(plant)
      == old @left.count(plant) + Int(plant == route.plant) - Int(plant == route.spare)
  }

  claim @supply == old @supply and keeps_pins(old @piles, @piles)
  claim every i in 0..@piles.size { @piles[i].total() == (old @piles)[i].total() }
  claim every plant: Plant {
    plant == route.plant
      or plant == route.via
      or plant == route.spare
      or (@left.count(plant) == old @left.count(plant) and leaves_alone(plant, old @piles, @piles))
  }

  var swaps = List<Swap>()
  if route.via != route.spare { swaps.push(@swap(route.via, route.spare)) }
  if route.plant != route.via { swaps.push(@swap(route.plant, route.via)) }
  swaps
}

fn Yard.swap(edit self, gave: Plant, took: Plant) -> Swap {
  require @left.count(took) > 0

  position = @piles.find_where(pile => pile.can_swap(gave, took)) else panic("the route is open")
  @piles[position].remove_loose(gave)
  @piles[position].add_loose(took)
  @left.remove(took)
  @left.add(gave)
  Swap { position, gave, took }
}
