// All that the page saves: the morning that's being shared, and the week before it.
import json { Json }
import time { Date }
import ./fairness { keeps_pins }
import ./group { Group }
import ./pile { Pile }
import ./plants { Bundles, Plant }
import ./split { Split }
import ./week { Day, Serving }
import ./yard { Place }

pub type Delivered = Int where 0 <= it <= 999, "Enter a whole number from 0 to 999."

pub type Zoo {
  pub readonly date: Date,
  pub readonly split: Split,
  pub readonly log: List<Day>,
  pub readonly next_group_id: Int,
  pub readonly is_delivery_made_up: Bool = false,
}
  claim fits_the_van(@split.yard.delivery)
  // The log only has mornings from the past seven days, and none of them twice.
  claim every day in @log { day.is_in_week_before(@date) }
  claim week.is_in_order(@log)
  // A group is favored for exactly what the log says that it missed.
  // allow(slow-guard): a zoo has a few dozen groups at most, and only its own keeper saves it.
  claim every pile in @split.yard.piles { pile.missed == week.shortfall_of(pile.group.id, @log) }
  // No id is shared or used again, or one group would inherit another's past week.
  // allow(slow-guard): as above.
  claim has_distinct_ids(@split.yard.piles)
  claim every pile in @split.yard.piles { pile.group.id < @next_group_id }
  claim week.has_only_ids_below(@next_group_id, @log)

pub Zoo is Json

fn fits_the_van(delivery: Bundles) -> Bool {
  Plant.all.all(plant => Delivered.of(delivery.count(plant)) is not none)
}

spec fn has_distinct_ids(piles: [Pile]) -> Bool {
  every later in 0..piles.size {
    every earlier in 0..later { piles[earlier].group.id != piles[later].group.id }
  }
}

// A zoo with a made-up delivery. Its groups are numbered from 0.
pub fn Zoo.invented(date: Date, groups: [Group], take log: List<Day>, delivery: Bundles) -> Zoo {
  require fits_the_van(delivery) and every i in 0..groups.size { groups[i].id == i }
  require every day in log { day.is_in_week_before(date) }
  require week.is_in_order(log) and week.has_only_ids_below(groups.size, log)

  shared = share(delivery, empty_piles(groups, log))
  Zoo { date, split: shared, log, next_group_id: groups.size, is_delivery_made_up: true }
}

fn empty_piles(groups: [Group], log: [Day]) -> List<Pile> {
  groups.map(member => Pile(member, week.missed_by(member.id, log)))
}

pub fn Zoo.groups(self) -> List<Group> { @split.yard.piles.map(pile => pile.group) }

pub fn Zoo.has_made_up_parts(self) -> Bool {
  @is_delivery_made_up
    or @log.any(day => day.is_made_up)
    or @groups().any(member => member.is_made_up)
}

pub fn Zoo.pin(edit self, plant: Plant, from: Place, to: Size) { @split.pin(plant, from, to) }

pub fn Zoo.pin_pile(edit self, position: Size) { @split.pin_pile(position) }

pub fn Zoo.unpin(edit self, plant: Plant, position: Size) { @split.unpin(plant, position) }

pub fn Zoo.unpin_all(edit self) { @split.unpin_all() }

pub fn Zoo.reshare(edit self) { @split = @split.reshared() }

// Shares the new delivery afresh. It fails if that's too small to cover the pins.
pub fn Zoo.set_delivery(edit self, plant: Plant, count: Delivered) {
  claim keeps_pins(old @split.yard.piles, @split.yard.piles)
  claim if succeeds {
    @split.yard.delivery.count(plant) == count
  } else {
    identical(self, old self)
  }

  var delivery = copy @split.yard.delivery
  delivery.set(plant, count)
  @split = Split(delivery, @split.yard.piles)
  @is_delivery_made_up = false
}

// Replaces the group that has this one's id, or else adds it, and reshares. Its pins stay, except
// those of a plant that's no longer approved.
pub fn Zoo.save_group(edit self, saved: Group) {
  spec before = old @split.yard.piles
  claim @split.yard.delivery == old @split.yard.delivery and @split.yard.piles.size >= before.size
  claim every i in 0..before.size {
    every plant: Plant {
      was_withdrawn = before[i].group.id == saved.id and not saved.eats(plant)
      was_withdrawn or @split.yard.piles[i].pinned.count(plant) == before[i].pinned.count(plant)
    }
  }

  var piles = copy @split.yard.piles
  if piles.find_where(pile => pile.group.id == saved.id) is some(position) {
    piles[position] = Pile(saved, piles[position].missed, piles[position].pinned)
  } else {
    piles.push(Pile(saved, week.missed_by(saved.id, @log)))
  }

  @next_group_id = max(@next_group_id, saved.id + 1)
  @split = share(@split.yard.delivery, piles)
}

pub fn Zoo.remove_group(edit self, id: Int) {
  claim keeps_pins((old @split.yard.piles).filter(pile => pile.group.id != id), @split.yard.piles)

  @split = share(@split.yard.delivery, @split.yard.piles.filter(pile => pile.group.id != id))
}

// Writes this morning into the log, as it was handed out, and begins the next.
pub fn Zoo.finish_morning(edit self, today: Date) {
  servings = @split.yard.piles.map(pile => Serving {
    group_id: pile.group.id,
    wanted: u16(pile.group.wants),
    got: u16(pile.total()),
  })

  finished = Day { date: @date, servings, is_made_up: @is_delivery_made_up }
  @begin_after(@log + [finished], if today > @date { today } else { week.days_after(@date, 1) })
}

// A morning begins with an empty van and no pins, and forgets what's more than a week old.
pub fn Zoo.begin_morning(edit self, date: Date) { @begin_after(@log, date) }

fn Zoo.begin_after(edit self, take days: List<Day>, date: Date) {
  proved require week.is_in_order(days) and week.has_only_ids_below(@next_group_id, days)

  days.retain(day => day.is_in_week_before(date))
  @split = share(Bundles {}, empty_piles(@groups(), days))
  @date = date
  @log = days
  @is_delivery_made_up = false
}

// Forgets the past week, and makes this morning today's. The delivery and the pins stay.
pub fn Zoo.erase_log(edit self, today: Date) {
  spec before = old @split.yard.piles
  claim @split.yard.piles.size == before.size
  claim every i in 0..before.size {
    @split.yard.piles[i].group == before[i].group
      and @split.yard.piles[i].pinned == before[i].pinned
  }

  piles = @split.yard.piles.map(pile => Pile(pile.group, pinned: pile.pinned))
  @split = share(@split.yard.delivery, piles)
  @date = today
  @log.clear()
}

fn share(delivery: Bundles, piles: [Pile]) -> Split {
  claim result.yard.delivery == delivery and keeps_pins(piles, result.yard.piles)

  Split(delivery, piles) catch _ { panic("no pins were added") }
}
