// What each move by hand does to a yard. Both the split and the zoo claim these, and they never
// run.
import ./fairness { keeps_groups }
import ./pile { Pile }
import ./plants { Plant }
import ./yard { Place, Yard }

// It adds just that pin, and takes away no other than the one that was picked up.
pub spec fn pins_one(plant: Plant, from: Place, to: Size, before: [Pile], after: [Pile]) -> Bool {
  after.size == before.size and every i in 0..before.size {
    every kind: Plant {
      change = if kind == plant { Int(i == to) - Int(from == :pinned(i)) } else { 0 }
      after[i].pinned.count(kind) == before[i].pinned.count(kind) + change
    }
  }
}

// No other bundle moves at all, unless the group that gave this one up is left short.
pub spec fn moves_one(plant: Plant, from: Place, to: Size, before: [Pile], after: [Pile]) -> Bool {
  leaves_one_short = any i in 0..before.size {
    from.is_in_pile(i) and i != to and before[i].total() <= before[i].wants()
  }

  after.size == before.size and every i in 0..before.size {
    every kind: Plant {
      change = if kind == plant { Int(i == to) - Int(from.is_in_pile(i)) } else { 0 }
      leaves_one_short or after[i].count(kind) == before[i].count(kind) + change
    }
  }
}

// Apart from the bundle that was moved, no pile shrinks, and none grows past what its group wants.
pub spec fn only_tops_up(from: Place, to: Size, before: [Pile], after: [Pile]) -> Bool {
  after.size == before.size and every i in 0..before.size {
    moved = before[i].total() + Int(i == to) - Int(from.is_in_pile(i))
    moved <= after[i].total() <= max(moved, before[i].wants())
  }
}

// If there's no such pin, nothing changes.
pub spec fn unpins_one(plant: Plant, position: Size, before: Yard, after: Yard) -> Bool {
  moves_nothing(before, after) and every i in 0..before.piles.size {
    every kind: Plant {
      pins = before.piles[i].pinned.count(kind)
      after.piles[i].pinned.count(kind) == max(0, pins - Int(i == position and kind == plant))
    }
  }
}

pub spec fn unpins_all(before: Yard, after: Yard) -> Bool {
  moves_nothing(before, after) and every pile in after.piles { pile.pinned.total() == 0 }
}

pub spec fn pins_a_pile(position: Size, before: Yard, after: Yard) -> Bool {
  moves_nothing(before, after) and every i in 0..before.piles.size {
    if i == position {
      after.piles[i].loose.total() == 0
    } else {
      after.piles[i] == before.piles[i]
    }
  }
}

// Every bundle is in the same pile as before, or still on the van, whether or not it's pinned.
spec fn moves_nothing(before: Yard, after: Yard) -> Bool {
  after.supply == before.supply
    and after.left == before.left
    and keeps_groups(before.piles, after.piles)
    and every i in 0..before.piles.size {
      every plant: Plant { after.piles[i].count(plant) == before.piles[i].count(plant) }
    }
}
