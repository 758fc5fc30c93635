// The note on each enclosure. They all stay as they are for the length of a press.
import ./crates
import ./morning
import ./notes

pub live latest = notes.explain(morning.current.split, morning.stock)

// The notes as they were when a press began, while it's still down.
var frozen: List<Text>? = none

pub fn for_group(id: Int) -> Text? {
  position = try morning.current.split.yard.piles.find_where(pile => pile.group.id == id)
  @frozen?.get(position) else @latest[position]
}

// A press enters the count that was being typed, and is lost if a new note then moves its button.
pub action freeze() {
  restart if running

  if crates.is_any_typed() { @frozen = @latest }
  await sleep(1s)  // The page doesn't hear every press end.
  unfreeze()
}

pub fn unfreeze() { @frozen = none }
