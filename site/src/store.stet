// The bundles in the cold store, by plant and by the day on which they came.
import json { Json }
import time { Date }
import ./plants { Plant }

pub type Stored = Int where 0 <= it <= 999, "Enter a whole number from 0 to 999."

pub data Lot { plant: Plant, came: Date, count: Stored }
pub Lot is Json

pub type Store { pub readonly lots: List<Lot> = [] }
  // The oldest lots are first, and no plant has two for one day.
  // allow(slow-guard): a store has a few dozen lots, and only its own keeper saves it.
  claim is_in_order(@lots)

pub Store is Json

pub fn Lot.is_of(self, plant: Plant, came: Date) -> Bool {
  @plant == plant and @came.day_number() == came.day_number()
}

pub fn Lot.is_before(self, date: Date) -> Bool { @came.day_number() < date.day_number() }

fn Lot.goes_before(self, other: Lot) -> Bool {
  @is_before(other.came) or (not other.is_before(@came) and Int(@plant) < Int(other.plant))
}

pub fn is_in_order(lots: [Lot]) -> Bool {
  every later in 0..lots.size {
    every earlier in 0..later { lots[earlier].goes_before(lots[later]) }
  }
}

pub fn Store.new(take lots: List<Lot> = []) -> Store {
  proved require is_in_order(lots)

  Store { lots }
}

pub fn Store.count(self, plant: Plant, came: Date) -> Stored {
  @lots.first_where(lot => lot.is_of(plant, came))?.count else 0
}

// A lot that's set to 0 keeps its place, but an empty one isn't added.
pub fn Store.set(edit self, lot: Lot) {
  claim never panics
  claim @has_set(lot, old self)

  if @lots.find_where(it => it.is_of(lot.plant, lot.came)) is some(position) {
    @lots[position] = lot
  } else if lot.count > 0 {
    @lots.insert(@lots.find_where(it => lot.goes_before(it)) else @lots.size, lot)
  }
}

// This is the other store, with that lot in place of any that it had for the same plant and day.
pub spec fn Store.has_set(self, lot: Lot, before: Store) -> Bool {
  (lot.count == 0 or @lots.has(lot))
    and every it in @lots {
      if it.is_of(lot.plant, lot.came) { it == lot } else { before.lots.has(it) }
    }
    and every it in before.lots { it.is_of(lot.plant, lot.came) or @lots.has(it) }
}

// Drops whatever came on this date or later.
pub fn Store.before(self, date: Date) -> Store { Store(@lots.filter(lot => lot.is_before(date))) }
