// What the crates on the van and in the store show in place of a saved number: one that's being
// typed, or one that was refused. No morning is logged while there's either.
import time { Date }
import unicode
import ./changes
import ./dates { store_day_name }
import ./keeping { Days }
import ./morning
import ./plants { Plant }
import ./store { Lot, Stored }
import ./zoo { Delivered }

// A number on a crate: a plant's delivery, its stored count for a day, or how long it keeps.
pub type Field = delivered(Plant) | stored(Plant, Date) | keeping(Plant)

// A number that's in range for its field.
type Entered = delivered(Plant, Delivered) | stored(Lot) | keeping(Plant, Days)

data Typed { text: Text, is_refused: Bool = false }

var typed = Map<Field, Typed>()

// A lot can go while its count is being typed, and that count then stops nothing.
live on_the_page: List<Field> = Plant.all.map(plant => Field.delivered(plant))
  + Plant.all.map(plant => Field.keeping(plant))
  + morning.current.store.lots.map(lot => Field.stored(lot.plant, lot.came))

pub fn Field.id(self) -> HtmlName {
  match self {
    :delivered(plant) => "count-{plant.name}"
    :stored(plant, came) => "stored-{plant.name}-{Int(came.day_number())}"
    :keeping(plant) => "keeping-{plant.name}"
  }
}

pub fn name(field: Field) -> Text {
  match field {
    :delivered(plant) => "the {plant.name} count"
    :stored(plant, came) => "the {plant.name} count of {store_day_name(came, morning.current.date)}"
    :keeping(plant) => "the {plant.name} keeping time"
  }
}

fn shown(field: Field) -> Text { @typed.get(field)?.text else "{saved(field)}" }

fn saved(field: Field) -> Int {
  match field {
    :delivered(plant) => morning.current.delivery().count(plant)
    :stored(plant, came) => morning.current.store.count(plant, came)
    :keeping(plant) => morning.current.keeping.days(plant)
  }
}

pub fn is_any_typed() -> Bool { @typed.size > 0 }

pub fn is_refused(field: Field) -> Bool { @typed.get(field)?.is_refused else false }

// What to do about a refused number. It may have become allowed since, as by an unpin.
pub fn remedy(field: Field) -> Text {
  least = least_for_the_pins(field)
  if entered(field) is some(entry) and entry.number() >= least {
    return "Enter {name(field)} again."
  }

  match field {
    :delivered(plant) | :stored(plant, _) =>
      "Enter a whole number from {least} to 999 for {plant.name}."
    :keeping(plant) => "Enter a whole number of days from {least} to 14 for {plant.name}."
  }
}

fn least_for_the_pins(field: Field) -> Int {
  yard = morning.current.split.yard
  match field {
    :delivered(plant) => max(0, saved(field) - yard.movable(plant))
    :stored(plant, came) => {
      is_good = morning.stock.is_good(Lot { plant, came, count: 0 })
      if is_good { max(0, saved(field) - yard.movable(plant)) } else { 0 }
    }

    // The pins need the newest bundles to be good, and none of the rest.
    :keeping(plant) => morning.stock.age_of(plant, yard.movable(plant))
  }
}

fn is_made_up(field: Field) -> Bool {
  match field {
    :delivered(plant) => morning.current.is_count_made_up(plant)
    :stored(_, _) => false
    :keeping(plant) => morning.current.keeping.is_made_up(plant)
  }
}

// Typing a made-up number makes it hers. A real one isn't entered again, since that would reshare.
fn write(field: Field, text: Str) {
  is_saved = text == "{saved(field)}" and not is_made_up(field)
  if is_saved { put_back(field) } else { @typed[field] = Typed { text } }
}

pub fn put_back(field: Field) { _ = @typed.swap_remove(field) }

pub fn put_all_back() { @typed.clear() }

// If the number is refused it stays in its crate, since she may be leaving that to press Finish.
fn leave(field: Field) {
  if not @typed.has(field) { return }
  if entered(field) is some(entry) and save(entry) {
    put_back(field)
  } else {
    @typed[field] = Typed { text: shown(field), is_refused: true }
  }
}

// At Enter she's still looking at the crate, so only text that isn't in range is left to correct.
fn enter(field: Field) {
  leave(field)
  if entered(field) is not none { put_back(field) }
}

// Saves or refuses whatever is still being typed, since some browsers don't leave a field for a
// button.
pub fn leave_all() {
  for field in copy @on_the_page {
    if not is_refused(field) { leave(field) }
  }
}

// The first field that doesn't show what's saved, if there is one.
pub fn first_unsaved() -> Field? { @on_the_page.first_where(field => @typed.has(field)) }

fn entered(field: Field) -> Entered? { field.read(shown(field)) }

fn Field.read(self, text: Str) -> Entered? {
  number = try read_number(text)
  match self {
    :delivered(plant) => Entered.delivered(plant, try Delivered.of(number))
    :stored(plant, came) => Entered.stored(Lot { plant, came, count: try Stored.of(number) })

    // A blank isn't taken for 0 days, which would have her throw out all of that plant.
    :keeping(_) if unicode.trim(text).is_empty() => none
    :keeping(plant) => Entered.keeping(plant, try Days.of(number))
  }
}

fn Entered.number(self) -> Int {
  match self {
    :delivered(_, count) => count
    :stored(lot) => lot.count
    :keeping(_, days) => days
  }
}

// Returns false if the number is refused.
fn save(entry: Entered) -> Bool {
  match entry {
    :delivered(plant, count) => changes.set_delivery(plant, count)
    :stored(lot) => changes.set_stored(lot)
    :keeping(plant, days) => changes.set_keeping(plant, days)
  }
}

pub view Entry(field: Field, label: Str) {
  <input
    id={field.id()}
    inputmode="numeric"
    aria-label={label}
    aria-invalid={is_refused(field)}
    value={shown(field)}
    on.input={write(field, value)}
    on.blur={leave(field)}
    on.keydown.enter={enter(field)}
    on.keydown.escape={put_back(field)}
  />
}

// A whole number that isn't negative, in digits of any script. A blank is 0.
pub fn read_number(text: Str) -> Size? {
  var plain = ""
  for character in unicode.trim(text).chars {
    if unicode.digit_value(character) is some(digit) {
      plain.add("{digit}")
    } else {
      plain.push_char(character)
    }
  }

  if plain.is_empty() { 0 } else { Size.of(try plain.to_int()) }
}

expect read_number(each("20", " 020 ", "+20", "２０", "٢٠")) == 20
expect read_number(" ") == 0 and read_number("999") == 999
expect read_number(each("2o", "2 0", "2.5", "-1", "1e2", "99999999999999999999")) is none
expect Field.delivered(:willow).read("1000") is none
