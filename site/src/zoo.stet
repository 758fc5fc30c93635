// All that the page saves: the morning that's being shared, and the week before it.
import json { Json }
import time { Date }
import ./by_hand
import ./fairness { keeps_pins }
import ./group { Group }
import ./keeping { Keeping }
import ./pile { Pile }
import ./plants { Bundles, Plant }
import ./split { Split }
import ./stock { Stock }
import ./store { Store }
import ./week { Day, Serving }
import ./yard { Place }

pub type Delivered = Int where 0 <= it <= 999, "Enter a whole number from 0 to 999."

pub type Zoo {
  pub readonly date: Date,
  pub readonly split: Split,
  pub readonly log: List<Day>,
  pub readonly next_group_id: Int,
  is_delivery_made_up: Bool = false,  // Whether this morning began with made-up counts.
  corrected: List<Plant> = [],        // The made-up counts that she has replaced with her own.
}
  claim fits_the_van(@split.yard.supply)
  // The log only has mornings from the past seven days, and none of them twice.
  claim every day in @log { day.is_in_week_before(@date) }
  claim week.is_in_order(@log)
  // A group is favored for exactly what the log says that it missed.
  // allow(slow-guard): a zoo has a few dozen groups at most, and only its own keeper saves it.
  claim every pile in @split.yard.piles { pile.missed == week.shortfall_of(pile.group.id, @log) }
  // No id is shared or used again, or one group would inherit another's past week.
  // allow(slow-guard): as above.
  claim has_distinct_ids(@split.yard.piles)
  claim every pile in @split.yard.piles { pile.group.id < @next_group_id }
  claim week.has_only_ids_below(@next_group_id, @log)
  claim every pub method { @next_group_id >= old @next_group_id }
  // Each change leaves a fair split, unless it's a pin or an unpin.
  claim every pub method except [pin, pin_pile, unpin, unpin_all] {
    if succeeds { @split.is_evenhanded() }
  }
  // The delivery, the groups and the log each stay as they are, unless a change is about them.
  claim every pub method except [set_delivery, finish_morning, begin_morning] {
    @split.yard.supply == old @split.yard.supply
      and every plant: Plant { @is_count_made_up(plant) == old @is_count_made_up(plant) }
  }
  claim every pub method except [save_group, remove_group] { @groups() == old @groups() }
  claim every pub method except [finish_morning, begin_morning, redate, erase_log] {
    @date == old @date and @log == old @log
  }

pub Zoo is Json

fn fits_the_van(delivery: Bundles) -> Bool {
  Plant.all.all(plant => Delivered.of(delivery.count(plant)) is not none)
}

spec fn has_distinct_ids(piles: [Pile]) -> Bool {
  every later in 0..piles.size {
    every earlier in 0..later { piles[earlier].group.id != piles[later].group.id }
  }
}

// A zoo with a made-up delivery. Its groups are numbered from 0.
pub fn Zoo.invented(date: Date, groups: [Group], take log: List<Day>, delivery: Bundles) -> Zoo {
  require fits_the_van(delivery) and every i in 0..groups.size { groups[i].id == i }
  require every day in log { day.is_in_week_before(date) }
  require week.is_in_order(log) and week.has_only_ids_below(groups.size, log)
  claim every plant: Plant { result.is_count_made_up(plant) }

  shared = share(delivery, empty_piles(groups, log), unstocked(date))
  Zoo { date, split: shared, log, next_group_id: groups.size, is_delivery_made_up: true }
}

fn empty_piles(groups: [Group], log: [Day]) -> List<Pile> {
  groups.map(member => Pile(member, week.missed_by(member.id, log)))
}

pub fn Zoo.groups(self) -> List<Group> { @split.yard.piles.map(pile => pile.group) }

pub fn Zoo.stock(self) -> Stock { unstocked(@date) }

fn unstocked(date: Date) -> Stock { Stock { date, store: Store(), keeping: Keeping {} } }

// What came on the van.
pub fn Zoo.delivery(self) -> Bundles { @split.yard.supply }

pub fn Zoo.is_count_made_up(self, plant: Plant) -> Bool {
  @is_delivery_made_up and not @corrected.has(plant)
}

fn Zoo.has_made_up_count(self) -> Bool { Plant.all.any(plant => @is_count_made_up(plant)) }

pub fn Zoo.has_made_up_parts(self) -> Bool {
  @has_made_up_count()
    or @log.any(day => day.is_made_up)
    or @groups().any(member => member.is_made_up)
}

pub fn Zoo.pin(edit self, plant: Plant, from: Place, to: Size) {
  claim never panics
  spec before = old @split.yard.piles
  claim succeeds
    == (old @split.yard.has_bundle(plant, from)
      and to < before.size
      and before[to].group.eats(plant))
  claim if fails { identical(self, old self) }
  claim if succeeds { by_hand.pins_one(plant, from, to, before, @split.yard.piles) }
  claim if succeeds {
    by_hand.moves_one(plant, from, to, before, @split.yard.piles)
  }

  claim if succeeds { by_hand.only_tops_up(from, to, before, @split.yard.piles) }

  @split.pin(plant, from, to)
}

pub fn Zoo.pin_pile(edit self, position: Size) {
  claim never panics
  claim succeeds == (position < old @split.yard.piles.size)
  claim by_hand.pins_a_pile(position, old @split.yard, @split.yard)

  @split.pin_pile(position)
}

pub fn Zoo.unpin(edit self, plant: Plant, position: Size) {
  claim never panics
  claim by_hand.unpins_one(plant, position, old @split.yard, @split.yard)

  @split.unpin(plant, position)
}

pub fn Zoo.unpin_all(edit self) {
  claim never panics
  claim by_hand.unpins_all(old @split.yard, @split.yard)

  @split.unpin_all()
}

pub fn Zoo.reshare(edit self) {
  claim never panics
  claim keeps_pins(old @split.yard.piles, @split.yard.piles)

  @split = @split.reshared(@stock())
}

// Shares the new delivery afresh. It fails if that's too small to cover the pins.
pub fn Zoo.set_delivery(edit self, plant: Plant, count: Delivered) {
  claim never panics
  claim keeps_pins(old @split.yard.piles, @split.yard.piles)
  claim succeeds == ((old @split.yard.piles).sum(pile => pile.pinned.count(plant)) <= count)
  claim if succeeds {
    every kind: Plant {
      @split.yard.supply.count(kind)
        == if kind == plant { count } else { old @split.yard.supply.count(kind) }
    }
  } else {
    identical(self, old self)
  }

  // A count is labeled as made up until that very count is entered.
  claim if succeeds {
    every kind: Plant {
      @is_count_made_up(kind) == (kind != plant and old @is_count_made_up(kind))
    }
  }

  var delivery = copy @split.yard.supply
  delivery.set(plant, count)
  @split = Split.soonest_first(delivery, @split.yard.piles, @stock())
  if @is_count_made_up(plant) { @corrected.push(plant) }
}

// Replaces the group that has this one's id, or else adds it, and reshares. Its pins stay, except
// those of a plant that's no longer approved.
pub fn Zoo.save_group(edit self, saved: Group) {
  require saved.id < Int.max_value()
  claim never panics
  spec before = old @split.yard.piles
  spec is_new = every pile in before { pile.group.id != saved.id }
  claim @split.yard.piles.size == before.size + Int(is_new)
  claim if is_new {
    @split.yard.piles[before.size].group == saved
      and @split.yard.piles[before.size].pinned.total() == 0
  }

  claim every i in 0..before.size {
    @split.yard.piles[i].group
      == if before[i].group.id == saved.id { saved } else { before[i].group }
  }

  claim every i in 0..before.size {
    every plant: Plant {
      was_withdrawn = before[i].group.id == saved.id and not saved.eats(plant)
      was_withdrawn or @split.yard.piles[i].pinned.count(plant) == before[i].pinned.count(plant)
    }
  }

  // The group is never left holding a plant that the keeper has just taken off its list.
  claim every pile in @split.yard.piles {
    every plant: Plant {
      if pile.group.id == saved.id and pile.count(plant) > 0 { saved.approved.has(plant) }
    }
  }

  // A group with a fresh id has no past week.
  claim if saved.id >= old @next_group_id { is_new and @split.yard.piles[before.size].missed == 0 }

  proof week.has_seven_days_at_most(@log, @date)
  var piles = copy @split.yard.piles
  if piles.find_where(pile => pile.group.id == saved.id) is some(position) {
    piles[position] = Pile(saved, piles[position].missed, piles[position].pinned)
  } else {
    piles.push(Pile(saved, week.missed_by(saved.id, @log)))
  }

  @split = share(@split.yard.supply, piles, @stock())
  @next_group_id = max(@next_group_id, saved.id + 1)
}

pub fn Zoo.remove_group(edit self, id: Int) {
  claim never panics
  claim keeps_pins((old @split.yard.piles).filter(pile => pile.group.id != id), @split.yard.piles)

  piles = @split.yard.piles.filter(pile => pile.group.id != id)
  @split = share(@split.yard.supply, piles, @stock())
}

// Writes this morning into the log, as it was handed out, and begins the next.
pub fn Zoo.finish_morning(edit self, today: Date) {
  claim never panics except [week.days_after]  // The calendar ends in the year 9999.
  claim @is_waiting_for_the_van()
  claim Int(@date.day_number()) == max(Int(today.day_number()), Int(old @date.day_number()) + 1)
  claim @log == (old @log + [old @as_logged()]).filter(day => day.is_in_week_before(@date))

  @begin_after(@log + [@as_logged()], if today > @date { today } else { week.days_after(@date, 1) })
}

fn Zoo.as_logged(self) -> Day {
  claim result.date == @date and result.servings.size == @split.yard.piles.size
  claim result.is_made_up == any plant: Plant { @is_count_made_up(plant) }
  claim every pile in @split.yard.piles {
    result.serving(pile.group.id) is some(serving)
      and serving.wanted == pile.group.wants
      and serving.got == pile.total()
  }

  servings = @split.yard.piles.map(pile => Serving {
    group_id: pile.group.id,
    wanted: u16(pile.group.wants),
    got: u16(pile.total()),
  })

  Day { date: @date, servings, is_made_up: @has_made_up_count() }
}

// A morning begins with an empty van and no pins, and forgets what's more than a week old.
pub fn Zoo.begin_morning(edit self, date: Date) {
  claim never panics
  claim @date == date and @is_waiting_for_the_van()
  claim @log == (old @log).filter(day => day.is_in_week_before(date))

  @begin_after(@log, date)
}

spec fn Zoo.is_waiting_for_the_van(self) -> Bool {
  @split.yard.supply.total() == 0
    and not @has_made_up_count()
    and every pile in @split.yard.piles { pile.total() == 0 }
}

fn Zoo.begin_after(edit self, take days: List<Day>, date: Date) {
  proved require week.is_in_order(days) and week.has_only_ids_below(@next_group_id, days)
  claim @date == date and @log == (old days).filter(day => day.is_in_week_before(date))
  claim @is_waiting_for_the_van()

  days.retain(day => day.is_in_week_before(date))
  proof week.has_seven_days_at_most(days, date)
  @split = share(Bundles {}, empty_piles(@groups(), days), unstocked(date))
  @date = date
  @log = days
  @is_delivery_made_up = false
  @corrected.clear()
}

// Moves this morning to another date, and reshares it by the week before that. The delivery and
// the pins stay.
pub fn Zoo.redate(edit self, date: Date) {
  claim never panics
  claim @date == date and @log == (old @log).filter(day => day.is_in_week_before(date))
  claim has_same_pins(old @split.yard.piles, @split.yard.piles)

  // Bringing a morning back loses no day from before its new date, and keeps no other.
  claim if date.day_number() <= old @date.day_number() {
    every day in old @log { @log.has(day) == (day.date.day_number() < date.day_number()) }
  }

  days = @log.filter(day => day.is_in_week_before(date))
  proof week.has_seven_days_at_most(days, date)
  piles = @split.yard.piles.map(
    pile => Pile(pile.group, week.missed_by(pile.group.id, days), pile.pinned)
  )

  @split = share(@split.yard.supply, piles, unstocked(date))
  @date = date
  @log = days
}

// The same groups have the same pins, though their past weeks may differ.
spec fn has_same_pins(before: [Pile], after: [Pile]) -> Bool {
  after.size == before.size and every i in 0..before.size {
    after[i].group == before[i].group and after[i].pinned == before[i].pinned
  }
}

// Forgets the past week, and makes this morning today's. The delivery and the pins stay.
pub fn Zoo.erase_log(edit self, today: Date) {
  claim never panics
  claim @date == today and @log.is_empty()
  claim has_same_pins(old @split.yard.piles, @split.yard.piles)

  piles = @split.yard.piles.map(pile => Pile(pile.group, pinned: pile.pinned))
  @split = share(@split.yard.supply, piles, unstocked(today))
  @date = today
  @log.clear()
}

fn share(supply: Bundles, piles: [Pile], held: Stock) -> Split {
  claim result.yard.supply == supply and keeps_pins(piles, result.yard.piles)
  claim result.is_evenhanded()

  Split.soonest_first(supply, piles, held) catch _ { panic("no pins were added") }
}
