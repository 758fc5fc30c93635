// What must hold of any zoo's cold store, in terms of what the page says to fetch, keep and throw
// out. These are only proved, and never run.
import time { Date }
import ./pile { Pile }
import ./plants { Plant }
import ./routes { Route }
import ./stock { Fate }
import ./zoo { Zoo }

spec fn fates(real: Zoo) -> [Fate] { real.stock().fates(real.split.yard.given()) }

spec fn given(plant: Plant, real: Zoo) -> Int {
  real.split.yard.piles.sum(pile => pile.count(plant))
}

spec fn last_day(plant: Plant, came: Date, real: Zoo) -> Int {
  came.day_number() + real.keeping.days(plant)
}

// A lot that's past its last day is all thrown out, and any other is all fetched or kept.
pub proof fn only_good_bundles_are_fetched(real: Zoo) {
  claim fates(real).map(fate => fate.lot) == real.store.lots
  claim every fate in fates(real) {
    if last_day(fate.lot.plant, fate.lot.came, real) < real.date.day_number() {
      fate.spoiled == fate.lot.count and fate.fetched == 0 and fate.staying == 0
    } else {
      fate.spoiled == 0 and fate.fetched + fate.staying == fate.lot.count
    }
  }
}

pub proof fn every_bundle_is_counted(plant: Plant, real: Zoo) {
  spec (delivered, left) = (real.delivery().count(plant), real.split.yard.left.count(plant))
  spec stored = real.store.lots.sum(lot => if lot.plant == plant { lot.count } else { 0 })
  spec fetched = fates(real).sum(fate => if fate.lot.plant == plant { fate.fetched } else { 0 })
  spec staying = fates(real).sum(fate => if fate.lot.plant == plant { fate.staying } else { 0 })
  spec spoiled = fates(real).sum(fate => if fate.lot.plant == plant { fate.spoiled } else { 0 })

  // The delivery plus the store is what's given out, left over and to be thrown out.
  claim delivered + stored == given(plant, real) + left + spoiled

  // The piles have just what's fetched and what's taken off the van, so nothing that has spoiled.
  claim given(plant, real) == fetched + delivered - real.left_on_the_van(plant)
  claim left == staying + real.left_on_the_van(plant)

  proof real.stock().fates_add_up(real.store.lots.size, plant, real.split.yard.given())
}

// Some of a plant's bundles that came on this day are given out.
spec fn is_given(plant: Plant, came: Date, real: Zoo) -> Bool {
  (came == real.date and real.left_on_the_van(plant) < real.delivery().count(plant))
    or any fate in fates(real) {
      fate.lot.plant == plant and fate.lot.came == came and fate.fetched > 0
    }
}

// Some of a plant's good bundles that came on this day are left over.
spec fn is_left(plant: Plant, came: Date, real: Zoo) -> Bool {
  (came == real.date and real.left_on_the_van(plant) > 0) or any fate in fates(real) {
    fate.lot.plant == plant and fate.lot.came == came and fate.staying > 0
  }
}

// Each plant's oldest good bundles go first, even by hand.
pub proof fn the_oldest_go_first(plant: Plant, given_came: Date, left_came: Date, real: Zoo) {
  require is_given(plant, given_came, real) and is_left(plant, left_came, real)
  claim given_came.day_number() <= left_came.day_number()

  if fates(real).find_where(
    fate => fate.lot.plant == plant and fate.lot.came == left_came and fate.staying > 0
  ) is some(position) {
    real.stock().nothing_overtakes(position, real.split.yard.given())
  }
}

// The harm that a reshare must never do: a group holds an unpinned bundle while one that it can
// eat, and that spoils sooner, is left over. This takes the group to hold whichever bundle is
// worst.
pub proof fn no_bundle_outlasts_a_leftover(
  holder: Pile,
  held: Plant,
  held_came: Date,
  left: Plant,
  left_came: Date,
  real: Zoo,
) {
  require real.split.yard.feeds_soonest_first(real.stock())  // Every reshare claims this.
  require real.split.yard.piles.has(holder)
  require holder.loose.count(held) > 0 and is_given(held, held_came, real)
  require holder.group.approved.has(left) and is_left(left, left_came, real)
  claim last_day(held, held_came, real) <= last_day(left, left_came, real)

  // On a tie, the older is the one that's fed.
  claim if last_day(held, held_came, real) == last_day(left, left_came, real) {
    held_came.day_number() <= left_came.day_number()
  }

  if held == left {
    the_oldest_go_first(held, held_came, left_came, real)
  } else {
    none_given_is_newer(held, held_came, real)
    none_left_is_older(left, left_came, real)
    route = Route { plant: held, via: left, spare: left }
    prove route.is_open(real.split.yard.piles, real.split.yard.left)
    prove not route.is_a_trade(
      real.split.yard.piles,
      real.split.yard.left,
      real.split.yard.given(),
      real.stock(),
    )
  }
}

proof fn none_given_is_newer(plant: Plant, came: Date, real: Zoo) {
  require is_given(plant, came, real)
  claim real.stock().age_of(plant, real.split.yard.given().count(plant) - 1)
    <= real.date.day_number() - came.day_number()
}

proof fn none_left_is_older(plant: Plant, came: Date, real: Zoo) {
  require is_left(plant, came, real)
  claim real.split.yard.left.count(plant) > 0
  claim real.stock().age_of(plant, real.split.yard.given().count(plant))
    >= real.date.day_number() - came.day_number()

  if fates(real).find_where(fate => fate.lot.plant == plant and fate.staying > 0)
      is some(position) {
    real.stock().nothing_overtakes(position, real.split.yard.given())
  }
}
