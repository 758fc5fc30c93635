// Takes a zoo through drawn runs of mornings, beside a diary that keeps even the old days. The
// diary counts days from the start of the run, and uses none of the zoo's code for dates or sums.
// It keeps each stored bundle by itself.
import json
import time { Date }
import ./group { Group }
import ./keeping { Days }
import ./made_up
import ./plants { Bundles, Plant }
import ./store { Lot }
import ./yard { Place }
import ./zoo { Zoo }

// Most runs cross the new year.
const first_day = Date { year: 2027, month: 12, day: 28 }

type Pick = Int where 0 <= it <= 7
type Count = Int where 0 <= it <= 40
type Wants = Int where 1 <= it <= 12
type Gap = Int where -1 <= it <= 9  // A clock can be put back.

type Step =
  | finish(after: Gap)
  | finish_daily(mornings: Pick)
  | skip(after: Gap)
  | redate(after: Gap)
  | erase
  | deliver(Plant, Count)
  | add(Wants, Plant)
  | change(Pick, Wants, Plant)
  | remove(Pick)
  | give(from: Pick, to: Pick)
  | correct(Plant, Count, days_ago: Pick)
  | keep(Plant, Days)
  | pin_pile(Pick)
  | pin_leftover(Plant, Pick)
  | hand_back(Pick, is_pinned: Bool)
  | unpin_all
  | reshare

data Entry { day: Int, id: Int, short: Int }

data Kept { plant: Plant, came: Int }

data Diary {
  today: Int = 0,
  morning: Int = 0,
  finished: List<Int>,
  entries: List<Entry>,
  groups: List<Group>,
  van: Bundles = Bundles { willow: 17, hazel: 11, bamboo: 4 },
  made_up: List<Plant> = [:willow, :hazel, :bamboo],
  keeps: List<Int> = [2, 3, 5],
  stored: List<Kept> = [],
  stored_before: Map<Int, List<Kept>> = Map(),
  enough: Map<Int, Int> = Map(),  // By id, the least that a group has held after handing back.
}

fn date_of(day: Int) -> Date { first_day.plus_days(day) else panic("a run is short") }

// The made-up week's shortfalls, worked out by hand.
fn opening_diary() -> Diary {
  shortfalls = [
    (-6, 1, 2), (-6, 4, 1), (-5, 1, 1), (-5, 2, 1), (-3, 1, 3),
    (-3, 3, 1), (-3, 4, 1), (-3, 5, 1), (-2, 2, 2), (-1, 1, 2),
  ]

  Diary {
    finished: List.filled_by(7, i => i - 7),
    entries: shortfalls.map(((day, id, short)) => Entry { day, id, short }),
    groups: made_up.zoo_on(first_day).groups(),
  }
}

fn Diary.is_recent(self, day: Int) -> Bool { day >= @morning - 7 }

fn Diary.missed(self, id: Int) -> Int {
  @entries.filter(entry => entry.id == id and @is_recent(entry.day)).sum(entry => entry.short)
}

fn Diary.wants(self, member: Group) -> Int {
  min(member.wants, @enough.get(member.id) else member.wants)
}

fn Diary.last_day(self, bundle: Kept) -> Int { bundle.came + @keeps[Int(bundle.plant)] }

// The good bundles of a plant, in the store and on the van, oldest first.
fn Diary.good(self, plant: Plant) -> List<Kept> {
  stored = @stored.filter(it => it.plant == plant and @last_day(it) >= @morning)
  stored.sorted_by(it => it.came) + List.filled(@van.count(plant), Kept { plant, came: @morning })
}

fn given(plant: Plant, zoo: Zoo) -> Int { zoo.split.yard.piles.sum(pile => pile.count(plant)) }

fn Diary.left(self, plant: Plant, zoo: Zoo) -> List<Kept> { @good(plant)[given(plant, zoo)..] }

fn Diary.begin(edit self, morning: Int) {
  @morning = morning
  @van = Bundles {}
  @made_up.clear()
  @enough.clear()
}

// Dates the morning today, and takes back what the days that leave the log did to the store.
fn Diary.move_to_today(edit self) {
  today = @today
  if @finished.first_where(day => day >= today and @is_recent(day)) is some(first) {
    @stored = @stored_before.get(first) else []
  }

  @stored.retain(bundle => bundle.came < today)
  @morning = today
}

// The zoo has to refuse a change just when the diary, so changed, couldn't cover the pins.
fn Diary.attempt<E>(edit self, edit zoo: Zoo, write: fn(edit Diary), change: fn(edit Zoo) fails E) {
  var changed = copy self
  write(edit changed)
  is_covered = Plant.all.all(
    plant => zoo.split.yard.piles.sum(pile => pile.pinned.count(plant)) <= changed.good(plant).size
  )

  before = copy zoo
  change(edit zoo) catch _ {
    expect not is_covered and zoo == before
    return
  }

  expect is_covered
  self = changed
}

fn Diary.finish(edit self, edit zoo: Zoo, gap: Int) {
  @today += gap
  for i, member in @groups {
    short = @wants(member) - zoo.split.totals()[i]
    if short > 0 { @entries.push(Entry { day: @morning, id: member.id, short }) }
  }

  @finished.push(@morning)
  @stored_before[@morning] = @stored
  @stored = Plant.all
    .flat_map(plant => @left(plant, zoo))
    .filter(bundle => bundle.came < @morning or not @made_up.has(bundle.plant))
  @begin(max(@today, @morning + 1))
  zoo.finish_morning(date_of(@today))
}

// The bundle leaves its pile, and only a short group that can eat it keeps it from the leftovers.
fn Diary.hand_back(edit self, edit zoo: Zoo, plant: Plant, at: Pick, is_pinned: Bool) {
  before = copy zoo
  pile = before.split.yard.piles[at]
  count = if is_pinned { pile.pinned.count(plant) } else { pile.loose.count(plant) }
  place = if is_pinned { Place.pinned(at) } else { Place.loose(at) }
  taker = zoo.hand_back(plant, place, date_of(@today)) catch _ {
    expect (@morning > @today or count == 0 or pile.total() == 1) and zoo == before
    return
  }

  expect @morning <= @today and count > 0 and pile.total() > 1
  @enough[pile.group.id] = min(@wants(pile.group), pile.total() - 1)
  for i, member in @groups {
    (had, has) = (before.split.totals()[i], zoo.split.totals()[i])
    expect has == had - Int(i == at) + Int(taker == i)
    is_waiting = i != at and had < @wants(member) and member.eats(plant)
    expect if is_waiting { taker is not none } else { taker != i }
  }
}

fn Diary.follow(edit self, edit zoo: Zoo, step: Step) {
  match step {
    :finish(gap) => @finish(edit zoo, gap)
    :finish_daily(mornings) => for _ in 0..mornings { @finish(edit zoo, 1) }
    :skip(gap) => {
      @today += gap
      if @today <= @morning { return }  // The page only offers to skip a late morning.
      @begin(copy @today)
      zoo.begin_morning(date_of(@today))
    }
    :redate(gap) => {
      @today += gap
      if @today == @morning { return }

      // Days that have dropped out of the week don't come back with an early morning.
      (first, today) = (@morning - 7, @today)
      @attempt(
        edit zoo,
        it => {
          it.move_to_today()
          it.finished.retain(day => first <= day < today)
          it.entries.retain(entry => first <= entry.day < today)
        },
        it => it.redate(date_of(today)),
      )
    }
    :erase => {
      today = date_of(@today)
      @attempt(
        edit zoo,
        it => {
          it.move_to_today()
          it.finished.clear()
          it.entries.clear()
        },
        it => it.erase_log(today),
      )
    }
    :deliver(plant, count) => @attempt(
      edit zoo,
      it => {
        it.van.set(plant, count)
        it.made_up.retain(other => other != plant)
      },
      it => it.set_delivery(plant, count),
    )
    :correct(plant, count, days_ago) => {
      bundle = Kept { plant, came: @morning - 1 - days_ago }
      @attempt(
        edit zoo,
        it => {
          it.stored.retain(other => other != bundle)
          it.stored.grow_by(count, bundle)
        },
        it => it.set_stored(Lot { plant, came: date_of(bundle.came), count }),
      )
    }
    :keep(plant, days) => {
      @attempt(edit zoo, it => it.keeps[Int(plant)] = days, it => it.set_keeping(plant, days))
    }
    :pin_pile(at) => if at < @groups.size { zoo.pin_pile(at) }
    :pin_leftover(plant, to) => if to < @groups.size and @groups[to].eats(plant) {
      is_left = not @left(plant, zoo).is_empty()
      zoo.pin(plant, :leftovers, to) catch _ {
        expect not is_left
        return
      }

      expect is_left
    }
    :add(wants, plant) => {
      added = Group {
        id: zoo.next_group_id,
        name: "Goats",
        animal: :okapi,
        wants,
        approved: [plant],
      }

      @entries.retain(entry => entry.id != added.id)  // Whatever its id is, it has no past.
      @groups.push(added)
      zoo.save_group(added)
    }
    :change(at, wants, plant) => if at < @groups.size {
      @groups[at] = Group { ..@groups[at], wants, approved: [plant] }
      _ = @enough.swap_remove(@groups[at].id)
      zoo.save_group(@groups[at])
    }
    :remove(at) => if not @groups.is_empty() {
      zoo.remove_group(@groups.remove(min(at, @groups.size - 1)).id)
    }
    :give(from, to) => if max(from, to) < @groups.size {
      for plant in @groups[to].approved {
        if zoo.split.yard.has_bundle(plant, :loose(from)) { zoo.pin(plant, :loose(from), to) }
      }
    }
    :hand_back(at, is_pinned) => if at < @groups.size {
      for plant in Plant.all { @hand_back(edit zoo, plant, at, is_pinned) }
    }
    :unpin_all => zoo.unpin_all()
    :reshare => zoo.reshare()
  }
}

fn expect_same_store(diary: Diary, zoo: Zoo) {
  expect zoo.delivery() == diary.van
  expect zoo.store.lots.sum(lot => lot.count) == diary.stored.size
  for fate in zoo.stock().fates(zoo.split.yard.given()) {
    (plant, came) = (fate.lot.plant, Int(fate.lot.came.day_number()) - first_day.day_number())
    bundle = Kept { plant, came }
    count = diary.stored.count(it => it == bundle)
    expect fate.lot.count == count
    expect fate.fetched == diary.good(plant)[..given(plant, zoo)].count(it => it == bundle)
    expect fate.staying == diary.left(plant, zoo).count(it => it == bundle)
    expect fate.spoiled == if diary.last_day(bundle) < diary.morning { count } else { 0 }
  }

  // Whichever of a plant's bundles a group is handed, it doesn't outlast a leftover that it eats.
  var reshared = copy zoo
  reshared.reshare()
  for plant in Plant.all {
    expect zoo.split.yard.left.count(plant) == diary.left(plant, zoo).size
    newest = diary.good(plant)[..given(plant, reshared)].last() else continue
    for pile in reshared.split.yard.piles.filter(it => it.loose.count(plant) > 0) {
      edible = pile.group.approved.flat_map(other => diary.left(other, reshared))
      expect edible.all(bundle => diary.last_day(bundle) >= diary.last_day(newest))
    }
  }
}

fn expect_agreement(steps: [Step]) {
  var zoo = made_up.zoo_on(first_day), diary = opening_diary()
  for step in steps {
    diary.follow(edit zoo, step)
    expect zoo.date == date_of(diary.morning) and zoo.groups() == diary.groups
    expect zoo.log.map(day => day.date)
      == diary.finished.filter(day => diary.is_recent(day)).map(date_of)
    expect zoo.split.yard.piles.map(pile => Int(pile.missed))
      == diary.groups.map(member => diary.missed(member.id))
    expect zoo.split.yard.piles.map(pile => Int(pile.wants()))
      == diary.groups.map(member => diary.wants(member))
    expect_same_store(diary, zoo)
  }

  expect json.try_decode<Zoo>(json.encode(zoo)) == zoo
}

test "after each step, every group wants and has missed what the diary says, and the store agrees with it" (
  steps: List<Step>,
) {
  expect_agreement(steps)
}

test "the diary agrees over a year with no erasing, in which groups come and go" {
  fortnight: List<Step> = [
    :add(3, :hazel), :deliver(:willow, 20), :deliver(:hazel, 20), :give(0, 1), :finish(0),
    :finish_daily(7), :change(6, 9, :willow), :finish(2), :skip(5), :remove(6),
  ]

  expect_agreement(List.filled(26, fortnight).flat_map(steps => steps))
}

test "the diary agrees over weeks of rich and lean days, with mornings finished early and brought back" {
  week_of_trials: List<Step> = [
    :deliver(:willow, 40), :deliver(:hazel, 30), :deliver(:bamboo, 20), :correct(:bamboo, 9, 3),
    :finish(0), :deliver(:willow, 35), :pin_leftover(:hazel, 0), :finish(0), :correct(:hazel, 5, 2),
    :pin_pile(2), :redate(0), :unpin_all, :keep(:willow, each(0, 1, 14)), :finish(1), :skip(3),
    :deliver(:hazel, 40), :pin_pile(5), :redate(2), :finish(0), :finish(0), :erase, :finish(1),
  ]

  expect_agreement(List.filled(3, week_of_trials).flat_map(steps => steps))
}

test "the diary agrees about a lower amount through each kind of change, and the morning after" {
  change: Step = each(
    :reshare,
    :pin_pile(2),
    :unpin_all,
    :pin_leftover(:bamboo, 2),
    :give(2, 3),
    :deliver(:bamboo, 1),
    :correct(:bamboo, 9, 1),
    :keep(:bamboo, 0),
    :redate(1),
    :redate(-1),
    :erase,
    :add(3, :bamboo),
    :change(2, 5, :bamboo),
    :change(3, 5, :bamboo),
    :remove(0),
    :remove(2),
    :skip(1),
    :finish(0),
    :finish(1),
  )

  expect_agreement([
    :deliver(:bamboo, each(4, 20)), :pin_pile(0), :hand_back(0, true), :hand_back(2, false), change,
    :hand_back(2, false), :finish(0), :deliver(:bamboo, 2), :finish(1),
  ])
}
