// What the van's crates show in place of the delivery: a count that's being typed, or one that was
// refused. No morning is logged while there's either.
import unicode
import ./morning
import ./plants { Plant }
import ./zoo { Delivered }

data Typed { text: Text, is_refused: Bool = false }

var typed = Map<Plant, Typed>()

pub fn shown(plant: Plant) -> Text { @typed.get(plant)?.text else delivered(plant) }

fn delivered(plant: Plant) -> Text { "{morning.current.delivery().count(plant)}" }

pub fn is_any_typed() -> Bool { @typed.size > 0 }

pub fn is_refused(plant: Plant) -> Bool { @typed.get(plant)?.is_refused else false }

// What to do about a refused count. It may have become allowed since, as by an unpin.
pub fn remedy(plant: Plant) -> Text {
  pins = morning.current.split.yard.piles.sum(pile => pile.pinned.count(plant))
  least = max(0, pins - morning.current.from_store.count(plant))
  if read_count(shown(plant)) is some(count) and count >= least {
    "Enter the {plant.name} count again."
  } else {
    "Enter a whole number from {least} to 999 for {plant.name}."
  }
}

pub fn write(plant: Plant, text: Str) {
  if text == delivered(plant) { put_back(plant) } else { @typed[plant] = Typed { text } }
}

pub fn put_back(plant: Plant) { _ = @typed.swap_remove(plant) }

pub fn put_all_back() { @typed.clear() }

// If the count is refused it stays in its crate, since she may be leaving that to press Finish.
pub fn leave(plant: Plant) {
  if not @typed.has(plant) { return }
  if read_count(shown(plant)) is some(count) and morning.set_delivery(plant, count) {
    put_back(plant)
  } else {
    @typed[plant] = Typed { text: shown(plant), is_refused: true }
  }
}

// At Enter she's still looking at the crate, so only text that isn't a count is left to correct.
pub fn enter(plant: Plant) {
  leave(plant)
  if read_count(shown(plant)) is not none { put_back(plant) }
}

// Enters a count that's still being typed, since some browsers don't leave a field for a button.
// Returns a crate that doesn't then show the delivery, if there is one.
pub fn settle() -> Plant? {
  for plant in Plant.all {
    if not is_refused(plant) { leave(plant) }
  }

  Plant.all.first_where(plant => @typed.has(plant))
}

// A blank means that none came. The digits may be of any script.
fn read_count(text: Str) -> Delivered? {
  var plain = ""
  for character in unicode.trim(text).chars {
    if unicode.digit_value(character) is some(digit) {
      plain.add("{digit}")
    } else {
      plain.push_char(character)
    }
  }

  if plain.is_empty() { 0 } else { Delivered.of(try plain.to_int()) }
}

expect read_count(each("20", " 020 ", "+20", "２０", "٢٠")) == 20
expect read_count(" ") == 0 and read_count("999") == 999
expect read_count(each("2o", "2 0", "2.5", "-1", "1000", "1e2", "99999999999999999999")) is none
