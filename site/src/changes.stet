// The changes that are made at once, with no question and no look at the crates.
import widgets/toasts
import ./clock
import ./dates { day_name }
import ./group { Group }
import ./keeping { Days }
import ./morning
import ./plants { Plant }
import ./refuse
import ./store { Lot }
import ./yard { Place, TooManyPins }
import ./zoo { Delivered, TooRecent }

// Returns false if the count is refused.
pub fn set_delivery(plant: Plant, count: Delivered) -> ignorable Bool {
  morning.change(it => it.set_delivery(plant, count)) catch refusal {
    refuse.count_below_pins(refusal)
    false
  }
}

// Returns false if the count is refused.
pub fn set_stored(lot: Lot) -> Bool {
  morning.change(it => it.set_stored(lot)) catch refusal {
    match refusal {
      TooManyPins(too_many) => refuse.count_below_pins(too_many)
      TooRecent(_) => refuse.because(days_that_can_be_stored())
    }

    false
  }
}

pub fn days_that_can_be_stored() -> Text { "Choose a day before {day_name(morning.current.date)}." }

// Returns false if the time is refused.
pub fn set_keeping(plant: Plant, days: Days) -> ignorable Bool {
  morning.change(it => it.set_keeping(plant, days)) catch refusal {
    refuse.too_few_good_ones(refusal)
    false
  }
}

pub fn pin(plant: Plant, from: Place, to: Size) {
  morning.change(it => it.pin(plant, from, to)) catch refusal {
    match refusal {
      :not_approved =>
        refuse.because("{plant.title} isn’t approved for {morning.current.groups()[to].name}.")
      :not_there => refuse.because("That bundle has moved.")
    }
  }
}

pub fn pin_pile(position: Size) {
  morning.change(it => it.pin_pile(position)) catch _ { refuse.because("That pile has gone.") }
}

pub fn unpin(plant: Plant, position: Size) { morning.change(it => it.unpin(plant, position)) }

pub fn unpin_all() { morning.change(it => it.unpin_all()) }

pub fn reshare() { morning.change(it => it.reshare()) }

// Returns false if another tab got there first.
pub fn save_group(group: Group) -> Bool { morning.change(it => it.save_group(group)) }

pub fn remove_group(id: Int) {
  if not morning.change(it => it.remove_group(id)) { return }
  toasts.show("The group is removed. Undo brings it back.")
}

// Makes the morning today's. An early one has to go through `controls.ask_then_redate`.
pub fn redate_without_asking() {
  morning.change(it => it.redate(clock.today)) catch refusal { refuse.too_few_good_ones(refusal) }
}
