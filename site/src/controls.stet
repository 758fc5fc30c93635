// The controls that see to the crates, or ask a question, before they change the zoo.
import locale
import time { Date }
import widgets/dialog
import widgets/toasts
import ./changes
import ./clock
import ./crates
import ./dates { day_name }
import ./made_up
import ./morning
import ./plants { Plant }
import ./refuse
import ./split { HandBackRefusal }
import ./week
import ./wording { and_list, bundles }
import ./yard { Place }
import ./zoo { TooEarly, Zoo }

// A refused number was never saved, so putting it back is a step of its own.
pub fn go_back() {
  refused = crates.settle()
  crates.put_all_back()
  if refused is none { morning.undo_change() }
}

pub fn go_forward() {
  crates.put_all_back()
  morning.redo_change()
}

pub action hand_back(plant: Plant, from: Place) {
  skip if running

  asked_on = clock.read()
  seen = copy morning.current
  var after = copy seen
  taker = after.hand_back(plant, from, asked_on) catch refusal {
    match refusal {
      TooEarly(_) => refuse.because(
        "These piles are for {day_name(seen.date)}, so nothing can be handed back yet."
      )
      HandBackRefusal(:last_bundle) => refuse.because("A pile’s last bundle can’t be handed back.")
      HandBackRefusal(:not_there) => refuse.because("That bundle has moved.")
    }

    return
  }

  if not await may_lower(seen, after) or not is_still_as_asked(seen, asked_on) { return }
  if not morning.change(it => it = copy after) { return }

  // She would otherwise look for it among the leftovers.
  if taker is some(position) {
    toasts.show(
      "That {plant.name} went to {morning.current.groups()[position].name}, who were short."
    )
  }
}

// Until the van is entered a pile only has the store's bundles, so it may be far from enough.
fn may_lower(seen: Zoo, after: Zoo) -> Bool {
  if seen.delivery().total() > 0 { return true }
  for position, pile in after.split.yard.piles {
    if pile.wants() == seen.split.yard.piles[position].wants() { continue }
    detail = "The van is empty. {pile.group.name} will want {pile.wants()}, and not "
      + "{pile.group.wants} as usual. A later delivery won’t raise that this morning."
    return await dialog.confirm(
      "Hand it back before the van comes?",
      detail: detail,
      accept: "Hand it back",
    )
  }

  true
}

pub action finish() {
  skip if running

  if crates.settle() is some(field) {
    refuse.because("Nothing was logged, because {crates.name(field)} was refused.")
    Window.focus(field.id())
    return
  }

  asked_on = clock.read()
  seen = copy morning.current
  if not await may_finish(seen, asked_on) or not is_still_as_asked(seen, asked_on) { return }
  if not morning.change(it => it.finish_morning(asked_on)) { return }
  if morning.current.log.any(day => day.date == seen.date) {
    weekday = locale.date(seen.date, style: :weekday)
    toasts.show("{weekday} is logged. The van is ready for the next delivery.", kind: :success)
  } else {
    date = locale.date(seen.date, style: :month_and_day)
    refuse.because("{date} was too long ago to log. Undo brings its delivery back.")
  }
}

// Asks one question if the morning isn't today's, its van is empty, or both.
fn may_finish(seen: Zoo, date_today: Date) -> Bool {
  claim if result and (seen.date != date_today or seen.delivery().total() == 0) {
    dialog.confirm returned true
  }

  dates = "This morning is dated {locale.date(seen.date, style: :full)}, "
    + "but today is {locale.date(date_today, style: :full)}."

  // Without this question, a double click would log a day on which everyone went hungry.
  if seen.delivery().total() == 0 {
    outcome = match seen.split.yard.given().total() {
      0 => "Every group will be logged as having gone without."
      1 => "1 bundle comes from the store."
      fetched => "{fetched} bundles come from the store."
    }

    detail = if seen.date == date_today { outcome } else { "{dates} {outcome}" }
    return await dialog.confirm("Did nothing come?", detail: detail, accept: "Nothing came")
  }

  if seen.date == date_today { return true }
  if seen.date > date_today {
    return await dialog.confirm(
      "Finish this morning early?",
      detail: dates,
      accept: "Finish it early",
    )
  }

  logging = if seen.date >= week.days_after(date_today, -7) {
    "The bundles will be logged under {day_name(seen.date)}."
  } else {
    "The bundles would be logged under {day_name(seen.date)}, but the log only holds a week."
  }

  detail = "{dates} {logging} If they came today, cancel and press “This is today’s delivery”."
  await dialog.confirm("Finish this morning late?", detail: detail, accept: "Finish it late")
}

pub fn skip_to_today() {
  crates.put_all_back()
  morning.change(it => it.begin_morning(clock.today))
}

// Makes an early morning today's, which takes today and any later days out of the log.
pub action bring_back_to_today() {
  skip if running

  _ = crates.settle()
  asked_on = clock.read()
  seen = copy morning.current
  if seen.date <= asked_on { return }

  lost = seen.log.filter(day => day.date >= asked_on).map(day => day_name(day.date))
  loss = if lost.is_empty() { "nothing" } else { and_list(lost) }
  detail = "This takes {loss} out of the log. {delivery_on_going_back(seen, asked_on)} "
    + store_on_going_back(seen, asked_on)
  if not await dialog.confirm(
    "Make this today’s delivery?",
    detail: detail,
    accept: "Make it today’s",
    is_destructive: not lost.is_empty(),
  ) {
    return
  }

  if is_still_as_asked(seen, asked_on) { changes.redate_to_today() }
}

// Whether a question that she has answered is still about the saved zoo and today's date.
fn is_still_as_asked(seen: Zoo, asked_on: Date) -> Bool {
  claim if result { clock.local_today returned asked_on }

  if clock.read() == asked_on { return morning.is_latest(seen) }
  refuse.because("The date has changed, so that wasn’t done.")
  false
}

fn delivery_on_going_back(early: Zoo, date: Date) -> Text {
  moved = "The morning is dated today and reshared, and keeps its"
  if not early.log.any(day => day.date == date) { return "{moved} delivery and pins." }
  "Today’s earlier delivery and its leftovers are dropped, and {bundles(early.delivery().total())} "
    + "will be the whole day’s. For a second van, cancel and enter the day’s totals. {moved} pins."
}

fn store_on_going_back(early: Zoo, date: Date) -> Text {
  loss = "loses any bundles dated today or later"
  first = early.log.first_where(day => day.date >= date) else return "The store {loss}."
  "The store goes back to how it was just before {day_name(first.date)} was finished, and {loss}."
}

pub action erase_log() {
  skip if running

  asked_on = clock.read()
  seen = copy morning.current
  detail = "This morning is dated today, and reshared as if nobody had gone short. "
    + if seen.date > asked_on { store_on_going_back(seen, asked_on) } else { "The store is kept." }
  if await dialog.confirm(
    "Erase the past week?",
    detail: detail,
    accept: "Erase",
    is_destructive: true,
  ) and is_still_as_asked(seen, asked_on) {
    morning.change(it => it.erase_log(clock.today)) catch refusal {
      refuse.too_few_good_ones(refusal)
    }
  }
}

pub action start_over() {
  skip if running

  detail = "Your groups, delivery, log and keeping times are replaced by the made-up ones, and the "
    + "store is emptied."
  if await dialog.confirm(
    "Start over?",
    detail: detail,
    accept: "Replace them",
    is_destructive: true,
  ) {
    crates.put_all_back()
    morning.change(it => it = made_up.zoo_on(clock.today))
  }
}
