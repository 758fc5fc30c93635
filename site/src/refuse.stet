// Tells the keeper why something wasn't done.
import widgets/toasts
import ./yard { TooManyPins }

// Giving a reason again takes down the toast that already has it. Only a toast with a button can be
// taken down.
pub action because(reason: Text) {
  restart if running for reason

  _ = await toasts.show_with_button(reason, "OK", kind: :warning, duration: 5s)
}

pub fn count_below_pins(refusal: TooManyPins) {
  because("You have pinned {refusal.pins} {refusal.plant.name}. Unpin some before you enter fewer.")
}

pub fn too_few_good_ones(refusal: TooManyPins) {
  because(
    "You have pinned {refusal.pins} {refusal.plant.name}, and that would leave too few good ones. Unpin some first."
  )
}
