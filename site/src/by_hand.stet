// What each move by hand does to a yard. Both the split and the zoo claim these, and they never
// run.
import ./fairness { keeps_groups }
import ./pile { Pile }
import ./plants { Plant }
import ./yard { Place, Yard }

// It adds just that pin, and takes away no other than the one that was picked up.
pub spec fn pins_one(plant: Plant, from: Place, to: Size, before: [Pile], after: [Pile]) -> Bool {
  after.size == before.size and every i in 0..before.size {
    every kind: Plant {
      change = if kind == plant { Int(i == to) - Int(from == :pinned(i)) } else { 0 }
      after[i].pinned.count(kind) == before[i].pinned.count(kind) + change
    }
  }
}

// No other bundle moves at all, unless the group that gave this one up is left short.
pub spec fn moves_one(plant: Plant, from: Place, to: Size, before: [Pile], after: [Pile]) -> Bool {
  leaves_one_short = any i in 0..before.size {
    from.is_in_pile(i) and i != to and before[i].total() <= before[i].wants()
  }

  after.size == before.size and every i in 0..before.size {
    every kind: Plant {
      change = if kind == plant { Int(i == to) - Int(from.is_in_pile(i)) } else { 0 }
      leaves_one_short or after[i].count(kind) == before[i].count(kind) + change
    }
  }
}

// Apart from the bundle that was moved, no pile shrinks, and none grows past what its group wants.
pub spec fn only_tops_up(from: Place, to: Size, before: [Pile], after: [Pile]) -> Bool {
  after.size == before.size and every i in 0..before.size {
    moved = before[i].total() + Int(i == to) - Int(from.is_in_pile(i))
    moved <= after[i].total() <= max(moved, before[i].wants())
  }
}

// The bundle is in a pile, and isn't its last.
pub spec fn can_hand_back(plant: Plant, from: Place, before: Yard) -> Bool {
  match from {
    :leftovers => false
    :loose(i) | :pinned(i) => before.has_bundle(plant, from) and before.piles[i].total() >= 2
  }
}

// The bundle loses any pin, and goes to the taker or else the leftovers. No other bundle moves.
pub spec fn hands_one_back(
  plant: Plant,
  from: Place,
  taker: Size?,
  before: Yard,
  after: Yard,
) -> Bool {
  after.piles.size == before.piles.size and every kind: Plant {
    moved = Int(kind == plant)
    after.left.count(kind) == before.left.count(kind) + (if taker is none { moved } else { 0 })
      and every i in 0..before.piles.size {
        (was, now) = (before.piles[i], after.piles[i])
        now.pinned.count(kind)
            == was.pinned.count(kind) - (if from == :pinned(i) { moved } else { 0 })
          and now.loose.count(kind)
            == was.loose.count(kind)
              - (if from == :loose(i) { moved } else { 0 })
              + (if taker == i { moved } else { 0 })
      }
  }
}

// The giver wants no more than it still holds. No other amount changes, nor any usual one.
pub spec fn lowers_the_giver(from: Place, before: [Pile], after: [Pile]) -> Bool {
  after.size == before.size and every i in 0..before.size {
    wanted = before[i].wants()
    after[i].group == before[i].group
      and after[i].missed == before[i].missed
      and after[i].wants()
        == if from.is_in_pile(i) { min(wanted, after[i].total()) } else { wanted }
  }
}

// Of the other short groups that can eat the bundle, a worst-served one takes it, if there is one.
pub spec fn is_right_taker(plant: Plant, from: Place, taker: Size?, before: [Pile]) -> Bool {
  match taker {
    none => every i in 0..before.size { not could_take(plant, from, i, before) }
    some(at) => at < before.size
      and could_take(plant, from, at, before)
      and every i in 0..before.size {
        not (could_take(plant, from, i, before) and before[i].is_worse_served_than(before[at]))
      }
  }
}

spec fn could_take(plant: Plant, from: Place, position: Size, piles: [Pile]) -> Bool {
  not from.is_in_pile(position) and piles[position].is_short() and piles[position].group.eats(plant)
}

// If there's no such pin, nothing changes.
pub spec fn unpins_one(plant: Plant, position: Size, before: Yard, after: Yard) -> Bool {
  moves_nothing(before, after) and every i in 0..before.piles.size {
    every kind: Plant {
      pins = before.piles[i].pinned.count(kind)
      after.piles[i].pinned.count(kind) == max(0, pins - Int(i == position and kind == plant))
    }
  }
}

pub spec fn unpins_all(before: Yard, after: Yard) -> Bool {
  moves_nothing(before, after) and every pile in after.piles { pile.pinned.total() == 0 }
}

pub spec fn pins_a_pile(position: Size, before: Yard, after: Yard) -> Bool {
  moves_nothing(before, after) and every i in 0..before.piles.size {
    if i == position {
      after.piles[i].loose.total() == 0
    } else {
      after.piles[i] == before.piles[i]
    }
  }
}

// Every bundle is in the same pile as before, or still left over, whether or not it's pinned.
spec fn moves_nothing(before: Yard, after: Yard) -> Bool {
  after.supply == before.supply
    and after.left == before.left
    and keeps_groups(before.piles, after.piles)
    and every i in 0..before.piles.size {
      every plant: Plant { after.piles[i].count(plant) == before.piles[i].count(plant) }
    }
}
