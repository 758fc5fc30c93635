// How a control asks before it changes the zoo. It takes a `look`, and only goes ahead if the
// keeper agrees while the zoo and the date are still as she saw them.
import time { Date }
import widgets/dialog
import ./clock
import ./morning
import ./questions { Question }
import ./refuse
import ./zoo { Zoo }

// The saved zoo and the clock's date, when a control was pressed.
pub data Seen { zoo: Zoo, today: Date }

pub fn look() -> Seen {
  today = clock.read()  // This comes first, since a zoo that was never saved follows the date.
  Seen { zoo: morning.current, today }
}

// Asks the question, if there is one. Even a yes is refused if the zoo or the date has changed.
pub fn may_go_ahead(seen: Seen, question: Question?) -> Bool {
  claim if result and question is not none { dialog.confirm returned true }
  claim if result { is_still_as_seen(seen) returned true }

  if question is some(asked) and not await agrees_to(asked) { return false }
  is_still_as_seen(seen)
}

pub fn agrees_to(question: Question) -> Bool {
  await dialog.confirm(
    question.title,
    detail: question.detail,
    accept: question.accept,
    is_destructive: question.is_destructive,
  )
}

fn is_still_as_seen(seen: Seen) -> Bool {
  claim if result { clock.local_today returned seen.today }

  if clock.read() == seen.today { return morning.is_latest(seen.zoo) }
  refuse.because("The date has changed, so that wasn’t done.")
  false
}
