// One group's share of the morning's bundles.
import json { Json }
import ./group { Group, Wanted }
import ./plants { Bundles, Plant }

pub type Pile {
  pub readonly group: Group,
  pub readonly missed: u32,  // How many bundles the group went without in the past week.
  pub readonly pinned: Bundles,  // These were placed by hand.
  pub readonly loose: Bundles,  // These may be moved by a reshare.
  pub readonly lowered: Wanted? = none,  // All that it wants this morning, after handing some back.
}
  // No group ever has a plant that's missing from its approved list, even by hand.
  claim every plant in Plant.all {
    @group.approved.has(plant) or @pinned.count(plant) + @loose.count(plant) == 0
  }
  claim if @lowered is some(amount) { amount < @group.wants }

pub Pile is Json

// A pile of nothing but pins. Any pin of a plant that the group can't eat is left out.
pub fn Pile.new(group: Group, missed: u32 = 0, pinned: Bundles = Bundles {}) -> Pile {
  claim result.group == group and result.missed == missed and result.lowered is none
  claim every plant: Plant {
    result.pinned.count(plant) == if group.eats(plant) { pinned.count(plant) } else { 0 }
  }

  var kept = Bundles {}
  for plant in Plant.all {
    if group.eats(plant) { kept.set(plant, pinned.count(plant)) }
  }

  Pile { group, missed, pinned: kept, loose: Bundles {} }
}

// What the group wants this morning.
pub fn Pile.wants(self) -> Wanted { @lowered else @group.wants }

pub fn Pile.with_missed(self, missed: u32) -> Pile { Pile { ..self, missed } }

pub fn Pile.pins_only(self) -> Pile { Pile { ..self, loose: Bundles {} } }

pub fn Pile.all_pinned(self) -> Pile { Pile { ..self, pinned: @bundles(), loose: Bundles {} } }

pub fn Pile.all_loose(self) -> Pile { Pile { ..self, pinned: Bundles {}, loose: @bundles() } }

pub fn Pile.can_swap(self, plant: Plant, other: Plant) -> Bool {
  @loose.count(plant) > 0 and @group.eats(other)
}

pub fn Pile.add_loose(edit self, plant: Plant) {
  proved require @group.eats(plant)

  @loose.add(plant)
}

pub fn Pile.remove_loose(edit self, plant: Plant) {
  proved require @loose.count(plant) > 0

  @loose.remove(plant)
}

pub fn Pile.add_pinned(edit self, plant: Plant) {
  proved require @group.eats(plant)

  @pinned.add(plant)
}

pub fn Pile.remove_pinned(edit self, plant: Plant) {
  proved require @pinned.count(plant) > 0

  @pinned.remove(plant)
}

// A group always wants at least one bundle, so it keeps its last.
pub fn Pile.can_hand_back(self) -> Bool { @total() > 1 }

// The group has had enough, so for this morning it wants no more than it holds.
pub fn Pile.want_no_more(edit self) {
  proved require @total() > 0

  if @is_short() { @lowered = @total() }
}

pub fn Pile.count(self, plant: Plant) -> Int { @pinned.count(plant) + @loose.count(plant) }

pub fn Pile.bundles(self) -> Bundles {
  Bundles { willow: @count(:willow), hazel: @count(:hazel), bamboo: @count(:bamboo) }
}

pub fn Pile.total(self) -> Int {
  claim result == @count(:willow) + @count(:hazel) + @count(:bamboo)

  @pinned.total() + @loose.total()
}

pub fn Pile.is_short(self) -> Bool { @total() < @wants() }

pub fn Pile.waits_for(self, offered: [Plant]) -> Bool {
  @is_short() and offered.any(plant => @group.eats(plant))
}

pub fn Pile.shortfall(self) -> Int { max(0, @wants() - @total()) }

// How well a group is served is the size of its pile over its need. A bundle that it missed in
// the past week adds half as much to that need as one that it wants today.
pub fn Pile.need(self) -> Int { 2 * @wants() + @missed }

pub fn Pile.is_worse_served_than(self, other: Pile) -> Bool {
  @total() * other.need() < other.total() * @need()
}

// Whether this group's turn comes before the other's. The worse-served one goes first.
pub fn Pile.goes_before(self, other: Pile) -> Bool {
  if @is_worse_served_than(other) { return true }
  if other.is_worse_served_than(self) { return false }
  @wins_tie_with(other)
}

// A tie goes to the group that missed more for its size, then to the one with fewer approved
// plants, and then to the one that wants less, since a bundle does more for it.
fn Pile.wins_tie_with(self, other: Pile) -> Bool {
  (ours, theirs) = (Int(@missed) * other.wants(), Int(other.missed) * @wants())
  if ours != theirs { return ours > theirs }
  (@group.approved.size, @wants()) < (other.group.approved.size, other.wants())
}
