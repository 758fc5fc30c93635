// The cold store as it stands on one morning: what's still good, and what becomes of each lot.
//
// A pile only counts bundles by plant. Each plant's go out oldest first, and the van's last, so how
// many are given out says which ones they are.
import time { Date }
import ./keeping { Days, Keeping }
import ./plants { Bundles, Plant }
import ./store { Lot, Store, Stored }

pub data Stock { date: Date, store: Store, keeping: Keeping }

// What becomes of a lot's bundles. Those that are spoiled are to be thrown out.
pub data Fate { lot: Lot, fetched: Stored = 0, staying: Stored = 0, spoiled: Stored = 0 }

pub fn Stock.age(self, lot: Lot) -> Int { Int(@date.day_number()) - lot.came.day_number() }

// This is 0 on a lot's last day.
pub fn Stock.days_left(self, lot: Lot) -> Int { @keeping.days(lot.plant) - @age(lot) }

pub fn Stock.is_good(self, lot: Lot) -> Bool { @age(lot) > 0 and @days_left(lot) >= 0 }

fn Stock.good_in(self, lot: Lot, plant: Plant) -> Stored {
  if lot.plant == plant and @is_good(lot) { lot.count } else { 0 }
}

// How many good bundles of a plant are in the lots before this position.
fn Stock.ahead_of(self, position: Size, plant: Plant) -> Int {
  @store.lots[..position].sum(lot => @good_in(lot, plant))
}

// The bundles that can be shared.
pub fn Stock.good(self) -> Bundles {
  end = @store.lots.size
  Bundles {
    willow: @ahead_of(end, :willow),
    hazel: @ahead_of(end, :hazel),
    bamboo: @ahead_of(end, :bamboo),
  }
}

// The age of the bundle of a plant that goes out after `number` others. The van's are 0 days old.
pub fn Stock.age_of(self, plant: Plant, number: Int) -> Days {
  var ahead = 0
  for lot in @store.lots {
    ahead += @good_in(lot, plant)
    if @good_in(lot, plant) > 0 and number < ahead { return @age(lot) }
  }

  0
}

// Where that bundle stands among those of all the plants. The sooner its last day, the lower this
// is, and on a tie the older bundle's is lower.
pub fn Stock.rank(self, plant: Plant, number: Int) -> Int {
  age = @age_of(plant, number)
  15 * (@keeping.days(plant) - age) + (14 - age)
}

fn Stock.fate(self, position: Size, given: Bundles) -> Fate {
  lot = @store.lots[position]
  if not @is_good(lot) { return Fate { lot, spoiled: lot.count } }

  // The older lots may have been enough, and this one may not be.
  fetched = (given.count(lot.plant) - @ahead_of(position, lot.plant)).clamp(0, lot.count)
  Fate { lot, fetched, staying: lot.count - fetched }
}

// The fate of each lot in turn, if these bundles are given out.
pub fn Stock.fates(self, given: Bundles) -> List<Fate> {
  List.filled_by(@store.lots.size, position => @fate(position, given))
}

// The store once those are fetched, and the spoiled ones are thrown out.
pub fn Stock.staying(self, given: Bundles) -> Store {
  lots = @fates(given).map(fate => Lot { ..fate.lot, count: fate.staying })
  Store(lots.filter(lot => lot.count > 0))
}
