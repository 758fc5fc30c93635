// The zoo that the page has saved, and the changes that the keeper can make to it.
import locale
import storage
import time { Date }
import widgets/toasts
import ./made_up
import ./notes
import ./plants { Plant }
import ./zoo { Delivered, Zoo }

pub var today = local_today()

live saved = storage.slot("zoo", made_up.zoo_on(@today))

pub live current: Zoo = @saved.value
pub live explanations = notes.explain(@current.split)

fn local_today() -> Date { locale.local_date(Clock.now()) else time.date(Clock.now()) }

fn save(changed: Zoo) { @saved.set(changed) }

pub fn set_delivery(plant: Plant, count: Delivered) {
  var changed = copy @current
  changed.set_delivery(plant, count) catch refusal {
    toasts.show(
      "You have pinned {refusal.pins} {plant.name}. Unpin some before you enter fewer.",
      kind: :warning,
    )
    return
  }

  save(changed)
}

pub action copy_notes() {
  skip if running

  var lines: List<Text> = ["Branches for {locale.date(@current.date, style: :full)}"]
  if @current.has_made_up_parts() { lines.push("Some of the figures behind these are made up.") }
  for i, group in @current.groups() { lines.push("{group.name}: {@explanations[i]}") }

  if await Clipboard.write(lines.join("\n\n")) {
    toasts.show("The keepers’ notes are copied.", kind: :success)
  } else {
    toasts.show("This browser wouldn’t copy the notes.", kind: :error)
  }
}
