// Copies the keepers' notes, with what to fetch from the store and what to throw out.
import locale
import time { Date }
import widgets/toasts
import ./clock
import ./dates { store_day_name }
import ./morning
import ./refuse
import ./shown_notes
import ./stock { Fate }
import ./wording { and_list }
import ./zoo { Zoo }

pub action copy_to_clipboard() {
  skip if running

  today = clock.read()
  fates = morning.current.errands(today) else {
    refuse.because("Nothing was copied. Make this today’s delivery or skip to today first.")
    return
  }

  if await Clipboard.write(as_text(morning.current, shown_notes.latest, fates)) {
    toasts.show("The keepers’ notes are copied.", kind: :success)
  } else {
    toasts.show("This browser wouldn’t copy the notes.", kind: :error)
  }
}

fn as_text(zoo: Zoo, notes: [Text], fates: [Fate]) -> Text {
  var lines: List<Text> = ["Branches for {locale.date(zoo.date, style: :full)}"]
  if zoo.has_made_up_parts() { lines.push("Some of the figures behind these are made up.") }
  for i, group in zoo.groups() { lines.push("{group.name}: {notes[i]}") }
  if errand(fates, zoo.date, fate => fate.fetched) is some(lots) {
    lines.push("Fetch from the store: {lots}.")
  }

  if errand(fates, zoo.date, fate => fate.spoiled) is some(lots) {
    lines.push("Throw out: {lots}.")
  }

  lines.join("\n\n")
}

// As in "8 hazel of March 1 and 5 bamboo of March 1", or none if there are no such bundles.
fn errand(fates: [Fate], date: Date, count_of: fn(Fate) -> Int) -> Text? {
  lots = fates.filter(fate => count_of(fate) > 0).sorted_by(fate => Int(fate.lot.plant))
  if lots.is_empty() { return none }
  and_list(
    lots.map(
      fate => "{count_of(fate)} {fate.lot.plant.name} of {store_day_name(fate.lot.came, date)}"
    )
  )
}
