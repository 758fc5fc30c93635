// What must hold of any zoo's cold store, in terms of what the page says to fetch, keep and throw
// out. These are only proved, and never run.
import time { Date }
import ./pile { Pile }
import ./plants { Plant }
import ./routes { Route }
import ./stock { Fate }
import ./zoo { Zoo }

spec fn fates(zoo: Zoo) -> [Fate] { zoo.stock().fates(zoo.split.yard.given()) }

spec fn given(plant: Plant, zoo: Zoo) -> Int { zoo.split.yard.piles.sum(pile => pile.count(plant)) }

spec fn last_day(plant: Plant, came: Date, zoo: Zoo) -> Int {
  came.day_number() + zoo.keeping.days(plant)
}

// A lot that's past its last day is all thrown out, and any other is all fetched or kept.
pub proof fn only_good_bundles_are_fetched(zoo: Zoo) {
  claim fates(zoo).map(fate => fate.lot) == zoo.store.lots
  claim every fate in fates(zoo) {
    if last_day(fate.lot.plant, fate.lot.came, zoo) < zoo.date.day_number() {
      fate.spoiled == fate.lot.count and fate.fetched == 0 and fate.staying == 0
    } else {
      fate.spoiled == 0 and fate.fetched + fate.staying == fate.lot.count
    }
  }
}

pub proof fn every_bundle_is_counted(plant: Plant, zoo: Zoo) {
  spec (delivered, left) = (zoo.delivery().count(plant), zoo.split.yard.left.count(plant))
  spec stored = zoo.store.lots.sum(lot => if lot.plant == plant { lot.count } else { 0 })
  spec fetched = fates(zoo).sum(fate => if fate.lot.plant == plant { fate.fetched } else { 0 })
  spec staying = fates(zoo).sum(fate => if fate.lot.plant == plant { fate.staying } else { 0 })
  spec spoiled = fates(zoo).sum(fate => if fate.lot.plant == plant { fate.spoiled } else { 0 })

  // The delivery plus the store is what's given out, left over and to be thrown out.
  claim delivered + stored == given(plant, zoo) + left + spoiled

  // The piles have just what's fetched and what's taken off the van, so nothing that has spoiled.
  claim given(plant, zoo) == fetched + delivered - zoo.left_on_the_van(plant)
  claim left == staying + zoo.left_on_the_van(plant)

  proof zoo.stock().fates_add_up(zoo.store.lots.size, plant, zoo.split.yard.given())
}

// Some of a plant's bundles that came on this day are given out.
spec fn is_given(plant: Plant, came: Date, zoo: Zoo) -> Bool {
  (came == zoo.date and zoo.left_on_the_van(plant) < zoo.delivery().count(plant))
    or any fate in fates(zoo) {
      fate.lot.plant == plant and fate.lot.came == came and fate.fetched > 0
    }
}

// Some of a plant's good bundles that came on this day are left over.
spec fn is_left(plant: Plant, came: Date, zoo: Zoo) -> Bool {
  (came == zoo.date and zoo.left_on_the_van(plant) > 0) or any fate in fates(zoo) {
    fate.lot.plant == plant and fate.lot.came == came and fate.staying > 0
  }
}

// Each plant's oldest good bundles go first, even by hand.
pub proof fn the_oldest_go_first(plant: Plant, given_came: Date, left_came: Date, zoo: Zoo) {
  require is_given(plant, given_came, zoo) and is_left(plant, left_came, zoo)
  claim given_came.day_number() <= left_came.day_number()

  if fates(zoo).find_where(
    fate => fate.lot.plant == plant and fate.lot.came == left_came and fate.staying > 0
  ) is some(position) {
    zoo.stock().nothing_overtakes(position, zoo.split.yard.given())
  }
}

// The harm that a reshare must never do: a group holds an unpinned bundle while one that it can
// eat, and that spoils sooner, is left over. This takes the group to hold whichever bundle is
// worst.
pub proof fn no_bundle_outlasts_a_leftover(
  holder: Pile,
  fed: Plant,
  fed_came: Date,
  left: Plant,
  left_came: Date,
  zoo: Zoo,
) {
  require zoo.split.yard.feeds_soonest_first(zoo.stock())  // Every reshare claims this.
  require zoo.split.yard.piles.has(holder)
  require holder.loose.count(fed) > 0 and is_given(fed, fed_came, zoo)
  require holder.group.approved.has(left) and is_left(left, left_came, zoo)
  claim last_day(fed, fed_came, zoo) <= last_day(left, left_came, zoo)

  // On a tie, the older is the one that's fed.
  claim if last_day(fed, fed_came, zoo) == last_day(left, left_came, zoo) {
    fed_came.day_number() <= left_came.day_number()
  }

  if fed == left {
    the_oldest_go_first(fed, fed_came, left_came, zoo)
  } else {
    none_given_is_newer(fed, fed_came, zoo)
    none_left_is_older(left, left_came, zoo)
    route = Route { plant: fed, via: left, spare: left }
    prove route.is_open(zoo.split.yard.piles, zoo.split.yard.left)
    prove not route.is_a_trade(
      zoo.split.yard.piles,
      zoo.split.yard.left,
      zoo.split.yard.given(),
      zoo.stock(),
    )
  }
}

proof fn none_given_is_newer(plant: Plant, came: Date, zoo: Zoo) {
  require is_given(plant, came, zoo)
  claim zoo.stock().age_of(plant, zoo.split.yard.given().count(plant) - 1)
    <= zoo.date.day_number() - came.day_number()
}

proof fn none_left_is_older(plant: Plant, came: Date, zoo: Zoo) {
  require is_left(plant, came, zoo)
  claim zoo.split.yard.left.count(plant) > 0
  claim zoo.stock().age_of(plant, zoo.split.yard.given().count(plant))
    >= zoo.date.day_number() - came.day_number()

  if fates(zoo).find_where(fate => fate.lot.plant == plant and fate.staying > 0) is some(position) {
    zoo.stock().nothing_overtakes(position, zoo.split.yard.given())
  }
}
