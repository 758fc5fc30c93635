// What it means for a split to be fair. These are only used in claims, and never run.
import ./pile { Pile }
import ./plants { Bundles, Plant }
import ./routes { Route }

// No short group could take a loose bundle from another group and leave that one still the better
// served of the two, going by what the short group has now.
pub spec fn is_fair(piles: [Pile]) -> Bool {
  every holder in piles {
    every other in piles {
      if other.is_short() and holds_food_for(holder, other) { had_its_turn_first(holder, other) }
    }
  }
}

// No group is short of a plant while another holds it and could take a leftover instead.
pub spec fn saves_scarce_plants(piles: [Pile], left: Bundles) -> Bool {
  every holder in piles {
    every other in piles {
      if other.is_short() and holds_food_for(holder, other) {
        every plant: Plant { not holder.group.eats(plant) or left.count(plant) == 0 }
      }
    }
  }
}

// Only pins can take a group past what it wants.
pub spec fn overfeeds_nobody(piles: [Pile]) -> Bool {
  every pile in piles { pile.loose.total() == 0 or pile.total() <= pile.wants() }
}

// The harm that must never happen, whatever the past week was like: one group gets nothing while
// another is dealt a second bundle, and holds a loose one that the first could eat.
pub spec fn starves_nobody(piles: [Pile]) -> Bool {
  every holder in piles {
    every other in piles {
      if other.total() == 0 and holds_food_for(holder, other) { holder.total() == 1 }
    }
  }
}

// Of two groups that want the same, the one that missed more doesn't get less, once the other has
// had a second bundle. This doesn't go by `need`, so it would notice one that ignored the past
// week.
pub spec fn favors_the_leaner_week(piles: [Pile]) -> Bool {
  every holder in piles {
    every other in piles {
      is_leaner = other.wants() == holder.wants() and other.missed > holder.missed
      if is_leaner and holds_food_for(holder, other) { holder.total() <= max(1, other.total()) }
    }
  }
}

spec fn holds_food_for(holder: Pile, other: Pile) -> Bool {
  any plant: Plant {
    holder.loose.count(plant) > 0 and other.group.approved.has(plant)
  }
}

// Without its last bundle, the holder would be no better served than the other group is.
pub spec fn had_its_turn_first(holder: Pile, other: Pile) -> Bool {
  (holder.total() - 1) * other.need() <= other.total() * holder.need()
}

pub spec fn is_obtainable(plant: Plant, piles: [Pile], left: Bundles) -> Bool {
  any via: Plant {
    any spare: Plant { Route { plant, via, spare }.is_open(piles, left) }
  }
}

pub spec fn is_in_line(pile: Pile, piles: [Pile], left: Bundles) -> Bool {
  pile.is_short()
    and any plant: Plant { pile.group.eats(plant) and is_obtainable(plant, piles, left) }
}

// What holds between the turns of a deal: it's fair, and nobody who's still in line was skipped.
pub spec fn is_fair_so_far(piles: [Pile], left: Bundles) -> Bool {
  every i in 0..piles.size {
    every j in 0..piles.size { is_pair_fair(piles[i], piles[j], piles, left) }
  }
}

spec fn is_pair_fair(holder: Pile, other: Pile, piles: [Pile], left: Bundles) -> Bool {
  not compete(holder, other, piles, left) or had_its_turn_first(holder, other)
}

// A deal is over when no short group can get another bundle.
pub spec fn is_settled(piles: [Pile], left: Bundles) -> Bool {
  every i in 0..piles.size { not is_in_line(piles[i], piles, left) }
}

spec fn compete(holder: Pile, other: Pile, piles: [Pile], left: Bundles) -> Bool {
  (other.is_short() and holds_food_for(holder, other))
    or (holder.loose.total() > 0 and is_in_line(other, piles, left))
}

// The piles are for the same groups, with the same past weeks and the same amounts this morning.
pub spec fn keeps_groups(before: [Pile], after: [Pile]) -> Bool {
  after.size == before.size and every i in 0..before.size {
    after[i].group == before[i].group
      and after[i].missed == before[i].missed
      and after[i].lowered == before[i].lowered
  }
}

pub spec fn keeps_pins(before: [Pile], after: [Pile]) -> Bool {
  after.size == before.size and every i in 0..before.size {
    after[i].group == before[i].group
      and after[i].missed == before[i].missed
      and after[i].lowered == before[i].lowered
      and after[i].pinned == before[i].pinned
  }
}

pub spec fn leaves_alone(plant: Plant, before: [Pile], after: [Pile]) -> Bool {
  after.size == before.size
    and every i in 0..before.size { after[i].loose.count(plant) == before[i].loose.count(plant) }
}

// A turn keeps a deal fair if it goes to a worst-served group that's in line, and its swaps only
// touch plants that were obtainable.
pub proof fn turn_is_fair(
  position: Int,
  before: [Pile],
  left_before: Bundles,
  after: [Pile],
  left_after: Bundles,
) {
  require 0 <= position < before.size and keeps_pins(before, after)
  require is_in_line(before[position], before, left_before)
  require every pile in before {
    not (is_in_line(pile, before, left_before) and pile.is_worse_served_than(before[position]))
  }

  require every i in 0..before.size { after[i].total() == before[i].total() + Int(i == position) }
  require every plant: Plant {
    is_obtainable(plant, before, left_before)
      or (left_after.count(plant) == 0 and leaves_alone(plant, before, after))
  }

  claim if is_fair_so_far(before, left_before) { is_fair_so_far(after, left_after) }

  if not is_fair_so_far(before, left_before) { return }

  nothing_comes_back(before, left_before, after, left_after)
  prove every i in 0..after.size {
    every j in 0..after.size { is_pair_fair(after[i], after[j], after, left_after) }
  } by {
    prove is_pair_fair(before[i], before[j], before, left_before)
    if compete(after[i], after[j], after, left_after) {
      prove if i == position {
        is_in_line(before[j], before, left_before)
      } else {
        compete(before[i], before[j], before, left_before)
      }
    }
  }
}

// Swaps that keep each pile's size, and only touch plants that were obtainable, don't reopen a deal
// or make it unfair, since no short group eats those plants.
pub proof fn trade_is_fair(
  before: [Pile],
  left_before: Bundles,
  after: [Pile],
  left_after: Bundles,
) {
  require keeps_pins(before, after)
  require every i in 0..before.size { after[i].total() == before[i].total() }
  require every plant: Plant {
    is_obtainable(plant, before, left_before)
      or (left_after.count(plant) == 0 and leaves_alone(plant, before, after))
  }

  claim if is_settled(before, left_before) and is_fair_so_far(before, left_before) {
    is_settled(after, left_after) and is_fair_so_far(after, left_after)
  }

  if not (is_settled(before, left_before) and is_fair_so_far(before, left_before)) { return }
  nothing_comes_back(before, left_before, after, left_after)
  prove every i in 0..after.size {
    every j in 0..after.size { is_pair_fair(after[i], after[j], after, left_after) }
  } by {
    if compete(after[i], after[j], after, left_after) {
      prove compete(before[i], before[j], before, left_before)
    }
  }
}

// A plant that has run out for good never comes back, so nobody rejoins the line.
proof fn nothing_comes_back(
  before: [Pile],
  left_before: Bundles,
  after: [Pile],
  left_after: Bundles,
) {
  require keeps_pins(before, after)
  require every plant: Plant {
    is_obtainable(plant, before, left_before)
      or (left_after.count(plant) == 0 and leaves_alone(plant, before, after))
  }

  claim every plant: Plant {
    if is_obtainable(plant, after, left_after) { is_obtainable(plant, before, left_before) }
  }

  // Two swaps are enough, since a third could only lead back to a plant that's already in the
  // chain.
  prove every i in 0..before.size {
    every plant: Plant {
      every other: Plant {
        if before[i].can_swap(plant, other) and is_obtainable(other, before, left_before) {
          is_obtainable(plant, before, left_before)
        }
      }
    }
  }
}
