// The cold store as it stands on one morning: what's still good, and what becomes of each lot.
//
// A pile only counts bundles by plant. Each plant's go out oldest first, and the van's last, so how
// many are given out says which ones they are.
import time { Date }
import ./keeping { Days, Keeping }
import ./plants { Bundles, Plant }
import ./store { Lot, Store, Stored }

pub data Stock { date: Date, store: Store, keeping: Keeping }

// What becomes of a lot's bundles. Those that are spoiled are to be thrown out.
pub data Fate { lot: Lot, fetched: Stored = 0, staying: Stored = 0, spoiled: Stored = 0 }

pub fn Stock.with_lot(take self, lot: Lot) -> Stock {
  @store.set(lot)
  self
}

pub fn Stock.with_keeping(take self, plant: Plant, days: Days) -> Stock {
  @keeping.set(plant, days)
  self
}

pub fn Stock.age(self, lot: Lot) -> Int { Int(@date.day_number()) - lot.came.day_number() }

// This is 0 on a lot's last day.
pub fn Stock.days_left(self, lot: Lot) -> Int { @keeping.days(lot.plant) - @age(lot) }

pub fn Stock.is_good(self, lot: Lot) -> Bool { @age(lot) > 0 and @days_left(lot) >= 0 }

fn Stock.good_in(self, lot: Lot, plant: Plant) -> Stored {
  if lot.plant == plant and @is_good(lot) { lot.count } else { 0 }
}

// How many good bundles of a plant are in the lots before this position.
fn Stock.ahead_of(self, position: Size, plant: Plant) -> Int {
  require position <= @store.lots.size
  claim never panics

  @store.lots[..position].sum(lot => @good_in(lot, plant))
}

// The bundles that can be shared.
pub fn Stock.good(self) -> Bundles {
  claim never panics
  claim every plant: Plant { result.count(plant) <= 14 * 999 }

  proof @has_two_weeks_at_most(@store.lots.size, :willow)
  proof @has_two_weeks_at_most(@store.lots.size, :hazel)
  proof @has_two_weeks_at_most(@store.lots.size, :bamboo)
  end = @store.lots.size
  Bundles {
    willow: @ahead_of(end, :willow),
    hazel: @ahead_of(end, :hazel),
    bamboo: @ahead_of(end, :bamboo),
  }
}

// Each good lot of a plant is from another day, so no count of them can overflow.
proof fn Stock.has_two_weeks_at_most(self, count: Size, plant: Plant) {
  require count <= @store.lots.size
  claim 0 <= @ahead_of(count, plant) <= 14 * 999
  claim every i in count..@store.lots.size {
    lot = @store.lots[i]
    if lot.plant == plant and @is_good(lot) { @ahead_of(count, plant) <= 999 * (14 - @age(lot)) }
  }

  if count > 0 { @has_two_weeks_at_most(count - 1, plant) }
}

// The age of the bundle of a plant that goes out after `number` others. The van's are 0 days old.
pub fn Stock.age_of(self, plant: Plant, number: Int) -> Days {
  claim never panics
  claim result <= @keeping.days(plant)
  claim if number >= @good().count(plant) { result == 0 }
  claim every i in 0..@store.lots.size {
    if @good_in(@store.lots[i], plant) > 0 {
      (number < @ahead_of(i, plant) or result <= @age(@store.lots[i]))
        and (number >= @ahead_of(i + 1, plant) or result >= @age(@store.lots[i]))
    }
  }

  var ahead = 0
  for position, lot in @store.lots {
    invariant ahead == @ahead_of(position, plant) and (ahead == 0 or ahead <= number)

    ahead += @good_in(lot, plant)
    if @good_in(lot, plant) > 0 and number < ahead { return @age(lot) }
  }

  0
}

// Where that bundle stands among those of all the plants. The sooner its last day, the lower this
// is, and on a tie the older bundle's is lower.
//
// No plant keeps over 14 days, so the tie-break, 14 - age, is from 0 to 14. A day left counts 15 so
// as to outweigh that, and the highest rank is 15 * 14 + 14, which is 224.
pub fn Stock.rank(self, plant: Plant, number: Int) -> Int {
  claim never panics
  claim 0 <= result <= 224

  age = @age_of(plant, number)
  15 * (@keeping.days(plant) - age) + (14 - age)
}

// The ranks of a plant's first `count` bundles, added up.
pub spec fn Stock.rank_of_first(self, count: Size, plant: Plant) -> Int {
  claim result >= 0

  if count == 0 { 0 } else { @rank_of_first(count - 1, plant) + @rank(plant, count - 1) }
}

fn Stock.fate(self, position: Size, given: Bundles) -> Fate {
  require position < @store.lots.size
  claim never panics

  lot = @store.lots[position]
  if not @is_good(lot) { return Fate { lot, spoiled: lot.count } }

  // The older lots may have been enough, and this one may not be.
  fetched = (given.count(lot.plant) - @ahead_of(position, lot.plant)).clamp(0, lot.count)
  Fate { lot, fetched, staying: lot.count - fetched }
}

// The fate of each lot in turn, if these bundles are given out.
pub fn Stock.fates(self, given: Bundles) -> List<Fate> {
  claim never panics
  claim result.size == @store.lots.size
    and every i in 0..result.size { result[i] == @fate(i, given) }

  List.filled_by(@store.lots.size, position => @fate(position, given))
}

// The first lots' fates account for each of their bundles, and for as many as are given out.
pub proof fn Stock.fates_add_up(self, count: Size, plant: Plant, given: Bundles) {
  require count <= @store.lots.size

  spec (first, good) = (@fates(given)[..count], @ahead_of(count, plant))
  claim first.sum(fate => if fate.lot.plant == plant { fate.fetched } else { 0 })
    == min(good, given.count(plant))
  claim first.sum(fate => if fate.lot.plant == plant { fate.staying } else { 0 })
    == max(0, good - given.count(plant))
  claim good + first.sum(fate => if fate.lot.plant == plant { fate.spoiled } else { 0 })
    == @store.lots[..count].sum(lot => if lot.plant == plant { lot.count } else { 0 })

  if count > 0 { @fates_add_up(count - 1, plant, given) }
}

// While any of a lot stays, no later lot of its plant is touched, and nor is the van.
pub proof fn Stock.nothing_overtakes(self, position: Size, given: Bundles) {
  require position < @store.lots.size and @fates(given)[position].staying > 0

  spec plant = @store.lots[position].plant
  claim given.count(plant) < @good().count(plant)
  claim every later in (position + 1)..@store.lots.size {
    if @store.lots[later].plant == plant { @fates(given)[later].fetched == 0 }
  }

  prove given.count(plant) < @ahead_of(position + 1, plant)
  prove every later in (position + 1)..=@store.lots.size {
    @ahead_of(position + 1, plant) <= @ahead_of(later, plant)
  }
}

// The store once those are fetched, and the spoiled ones are thrown out.
pub fn Stock.staying(self, given: Bundles) -> Store {
  claim never panics
  claim every lot: Lot {
    result.lots.has(lot)
      == (lot.count > 0 and any fate in @fates(given) {
        lot.plant == fate.lot.plant and lot.came == fate.lot.came and lot.count == fate.staying
      })
  }

  lots = @fates(given).map(fate => Lot { ..fate.lot, count: fate.staying })
  Store(lots.filter(lot => lot.count > 0))
}
