// All that the page saves: the morning that's being shared, and the week before it.
import json { Json }
import time { Date }
import ./fairness { keeps_pins }
import ./group { Group }
import ./pile { Pile }
import ./plants { Bundles, Plant }
import ./split { Split }
import ./week { Day, Serving }

pub type Delivered = Int where 0 <= it <= 999, "Enter a whole number from 0 to 999."

pub data Zoo {
  date: Date,
  split: Split,
  log: List<Day>,
  next_group_id: Int,
  is_delivery_made_up: Bool = false,
}

pub Zoo is Json

pub fn Zoo.groups(self) -> List<Group> { @split.yard.piles.map(pile => pile.group) }

pub fn Zoo.has_made_up_parts(self) -> Bool {
  @is_delivery_made_up
    or @log.any(day => day.is_made_up)
    or @groups().any(member => member.is_made_up)
}

// Shares the new delivery afresh. It fails if that's too small to cover the pins.
pub fn Zoo.set_delivery(edit self, plant: Plant, count: Delivered) {
  claim keeps_pins(old @split.yard.piles, @split.yard.piles)
  claim if succeeds {
    @split.yard.delivery.count(plant) == count
  } else {
    identical(self, old self)
  }

  var delivery = copy @split.yard.delivery
  delivery.set(plant, count)
  @split = Split(delivery, @split.yard.piles)
  @is_delivery_made_up = false
}

// Replaces the group that has this one's id, or else adds it, and reshares. Its pins stay, except
// those of a plant that's no longer approved.
pub fn Zoo.save_group(edit self, saved: Group) {
  spec before = old @split.yard.piles
  claim @split.yard.delivery == old @split.yard.delivery and @split.yard.piles.size >= before.size
  claim every i in 0..before.size {
    every plant: Plant {
      was_withdrawn = before[i].group.id == saved.id and not saved.eats(plant)
      was_withdrawn or @split.yard.piles[i].pinned.count(plant) == before[i].pinned.count(plant)
    }
  }

  var piles = copy @split.yard.piles
  if piles.find_where(pile => pile.group.id == saved.id) is some(position) {
    piles[position] = Pile(saved, piles[position].missed, piles[position].pinned)
  } else {
    piles.push(Pile(saved, week.missed_by(saved.id, @log)))
  }

  // An id is never used again, or a new group would inherit a removed one's past week.
  @next_group_id = max(@next_group_id, saved.id + 1)
  @share(@split.yard.delivery, piles)
}

pub fn Zoo.remove_group(edit self, id: Int) {
  claim keeps_pins((old @split.yard.piles).filter(pile => pile.group.id != id), @split.yard.piles)

  @share(@split.yard.delivery, @split.yard.piles.filter(pile => pile.group.id != id))
}

// Writes this morning into the log, as it was handed out, and begins the next.
pub fn Zoo.finish_morning(edit self, today: Date) {
  servings = @split.yard.piles.map(pile => Serving {
    group_id: pile.group.id,
    wanted: u16(pile.group.wants),
    got: u16(pile.total()),
  })

  @log.push(Day { date: @date, servings, is_made_up: @is_delivery_made_up })
  @begin_morning(if today > @date { today } else { week.days_after(@date, 1) })
}

// A morning begins with an empty van and no pins, and forgets what's more than a week old.
pub fn Zoo.begin_morning(edit self, date: Date) {
  @date = date
  @log.retain(day => day.is_in_week_before(date))
  @is_delivery_made_up = false
  @share(Bundles {}, @groups().map(member => Pile(member, week.missed_by(member.id, @log))))
}

// Forgets the past week, and makes this morning today's. The delivery and the pins stay.
pub fn Zoo.erase_log(edit self, today: Date) {
  spec before = old @split.yard.piles
  claim @split.yard.piles.size == before.size
  claim every i in 0..before.size {
    @split.yard.piles[i].group == before[i].group
      and @split.yard.piles[i].pinned == before[i].pinned
  }

  @date = today
  @log.clear()
  @share(@split.yard.delivery, @split.yard.piles.map(pile => Pile(pile.group, pinned: pile.pinned)))
}

fn Zoo.share(edit self, delivery: Bundles, take piles: List<Pile>) {
  claim @split.yard.delivery == delivery and keeps_pins(piles, @split.yard.piles)

  @split = Split(delivery, piles) catch _ { panic("no pins were added") }
}
