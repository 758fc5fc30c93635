// The controls that see to the crates, or ask a question, before they change the zoo.
import locale
import time { Date }
import widgets/toasts
import ./asking
import ./changes
import ./clock
import ./crates
import ./dates { day_name }
import ./made_up
import ./morning
import ./plants { Plant }
import ./questions { Question }
import ./refuse
import ./split { HandBackRefusal }
import ./yard { Place }
import ./zoo { TooEarly, Zoo }

// A refused number was never saved, so putting it back is a step of its own.
pub fn go_back() {
  crates.leave_all()
  refused = crates.first_unsaved()
  crates.put_all_back()
  if refused is none { morning.undo_change() }
}

pub fn go_forward() {
  crates.put_all_back()
  morning.redo_change()
}

pub action hand_back(plant: Plant, from: Place) {
  skip if running

  seen = asking.look()
  var after = copy seen.zoo
  taker = after.hand_back(plant, from, seen.today) catch refusal {
    refuse.because(match refusal {
      TooEarly(_) =>
        "These piles are for {day_name(seen.zoo.date)}, so nothing can be handed back yet."
      HandBackRefusal(:last_bundle) => "A pile’s last bundle can’t be handed back."
      HandBackRefusal(:not_there) => "That bundle has moved."
    })

    return
  }

  if not await asking.may_go_ahead(seen, question_on_handing_back(seen.zoo, after)) { return }
  if not morning.change(it => it = copy after) { return }

  // She would otherwise look for it among the leftovers.
  if taker is some(position) {
    toasts.show("That {plant.name} went to {after.groups()[position].name}, who were short.")
  }
}

// Until the van is entered a pile only has the store's bundles, so it may be far from enough.
fn question_on_handing_back(before: Zoo, after: Zoo) -> Question? {
  if before.delivery().total() > 0 { return none }
  for position, pile in after.split.yard.piles {
    if pile.wants() != before.split.yard.piles[position].wants() {
      return questions.hand_back_before_the_van(pile)
    }
  }

  none
}

pub action finish() {
  skip if running

  crates.leave_all()
  if crates.first_unsaved() is some(field) {
    refuse.because("Nothing was logged, because {crates.name(field)} was refused.")
    Window.focus(field.id())
    return
  }

  seen = asking.look()
  if not await asking.may_go_ahead(seen, question_on_finishing(seen.zoo, seen.today)) { return }
  if not morning.change(it => it.finish_morning(seen.today)) { return }
  if morning.current.log.any(day => day.date == seen.zoo.date) {
    weekday = locale.date(seen.zoo.date, style: :weekday)
    toasts.show("{weekday} is logged. The van is ready for the next delivery.", kind: :success)
  } else {
    date = locale.date(seen.zoo.date, style: :month_and_day)
    refuse.because("{date} was too long ago to log. Undo brings its delivery back.")
  }
}

// There's one question if the morning isn't today's, its van is empty, or both.
fn question_on_finishing(zoo: Zoo, today: Date) -> Question? {
  // Without this question, a double click would log a day on which everyone went hungry.
  if zoo.delivery().total() == 0 { return questions.nothing_came(zoo, today) }
  match zoo.timing(today) {
    :early => questions.finish_early(zoo, today)
    :on_time => none
    :late => questions.finish_late(zoo, today)
  }
}

pub fn skip_to_today() {
  crates.put_all_back()
  morning.change(it => it.begin_morning(clock.today))
}

// Making an early morning today's takes today and any later days out of the log.
pub action ask_then_redate() {
  skip if running

  crates.leave_all()
  seen = asking.look()
  if seen.zoo.timing(seen.today) != :early { return }
  if await asking.may_go_ahead(seen, questions.redate_to_today(seen.zoo, seen.today)) {
    changes.redate_without_asking()
  }
}

pub action erase_log() {
  skip if running

  seen = asking.look()
  if not await asking.may_go_ahead(seen, questions.erase_log(seen.zoo, seen.today)) { return }
  morning.change(it => it.erase_log(seen.today)) catch refusal { refuse.too_few_good_ones(refusal) }
}

// This question says nothing of the zoo or the date, so a yes stands even if they've changed.
pub action start_over() {
  skip if running

  if not await asking.agrees_to(questions.start_over()) { return }
  crates.put_all_back()
  morning.change(it => it = made_up.zoo_on(clock.today))
}
