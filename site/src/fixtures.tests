// Short ways for tests to write their values.
import time { Date }
import ./group { Group, Wanted }
import ./keeping { Keeping }
import ./made_up
import ./pile { Pile }
import ./plants { Bundles, Plant }
import ./stock { Stock }
import ./store { Lot, Store, Stored }
import ./week
import ./zoo { Delivered, Zoo }

pub fn wanting(
  wants: Wanted,
  approved: List<Plant>,
  missed: u32 = 0,
  pinned: Bundles = Bundles {},
  name: Str = "Goats",
) -> Pile {
  Pile(Group { id: 0, name, animal: :okapi, wants, approved }, missed, pinned)
}

// Day 1 is Monday, March 1, 2027, so day 0 is February 28.
pub fn march(day: Int) -> Date {
  week.days_after(Date { year: 2027, month: 3, day: 1 }, day - 1)
}

// The page's clock starts on this day.
pub const monday = march(1)

pub fn lot(count: Stored, plant: Plant, day: Int) -> Lot { Lot { plant, came: march(day), count } }

// The store on March 10.
pub fn stocked(lots: [Lot], keeping: Keeping = Keeping {}) -> Stock {
  var filled = Store()
  for added in lots { filled.set(added) }
  Stock { date: march(10), store: filled, keeping }
}

// An empty store, where every plant keeps as long.
pub const no_stock = stocked([], keeping: Keeping { willow: 3, hazel: 3, bamboo: 3 })

// Every plant has 999 bundles for each of the 14 days before `day`, and keeps for all of them.
pub fn full_shelves(day: Int) -> List<Lot> {
  Plant.all.flat_map(plant => List.filled_by(14, i => lot(999, plant, day - 1 - i)))
}

// The made-up zoo on a day in March, with full shelves and this many of each plant on the van.
// Every group wants `wants`, or its usual amount if that's none.
pub fn fullest_zoo(day: Int = 1, on_the_van: Delivered = 999, wants: Wanted? = 99) -> Zoo {
  var zoo = made_up.zoo_on(march(day))
  for plant in Plant.all {
    zoo.set_keeping(plant, 14)
    zoo.set_delivery(plant, on_the_van)
  }

  for stored in full_shelves(day) { zoo.set_stored(stored) }
  for member in zoo.groups() {
    zoo.save_group(Group { ..member, wants: wants else member.wants })
  }

  zoo
}
