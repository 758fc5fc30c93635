// The words of each question that the page asks. `controls` decides when to ask them.
import locale
import time { Date }
import ./dates { day_name }
import ./pile { Pile }
import ./timing
import ./wording { and_list, bundles }
import ./zoo { Zoo }

// `accept` is the label of the button that says yes.
pub data Question { title: Text, detail: Text, accept: Text, is_destructive: Bool = false }

// The pile is as it would be after handing the bundle back.
pub fn hand_back_before_the_van(pile: Pile) -> Question {
  detail = "The van is empty. {pile.group.name} will want {pile.wants()}, and not "
    + "{pile.group.wants} as usual. A later delivery won’t raise that this morning."
  Question { title: "Hand it back before the van comes?", detail, accept: "Hand it back" }
}

pub fn nothing_came(zoo: Zoo, today: Date) -> Question {
  outcome = match zoo.split.yard.given().total() {
    0 => "Every group will be logged as having gone without."
    1 => "1 bundle comes from the store."
    fetched => "{fetched} bundles come from the store."
  }

  is_on_time = zoo.timing(today) == :on_time
  detail = if is_on_time { outcome } else { "{both_dates(zoo, today)} {outcome}" }
  Question { title: "Did nothing come?", detail, accept: "Nothing came" }
}

pub fn finish_early(zoo: Zoo, today: Date) -> Question {
  detail = both_dates(zoo, today)
  Question { title: "Finish this morning early?", detail, accept: "Finish it early" }
}

pub fn finish_late(zoo: Zoo, today: Date) -> Question {
  logging = if timing.is_too_late_to_log(zoo.date, today) {
    "The bundles would be logged under {day_name(zoo.date)}, but the log only holds a week."
  } else {
    "The bundles will be logged under {day_name(zoo.date)}."
  }

  detail = "{both_dates(zoo, today)} {logging} "
    + "If they came today, cancel and press “This is today’s delivery”."
  Question { title: "Finish this morning late?", detail, accept: "Finish it late" }
}

fn both_dates(zoo: Zoo, today: Date) -> Text {
  "This morning is dated {locale.date(zoo.date, style: :full)}, "
    + "but today is {locale.date(today, style: :full)}."
}

pub fn redate_to_today(early: Zoo, today: Date) -> Question {
  lost = early.log.filter(day => day.date >= today).map(day => day_name(day.date))
  loss = if lost.is_empty() { "nothing" } else { and_list(lost) }
  detail = "This takes {loss} out of the log. {delivery_on_going_back(early, today)} "
    + store_on_going_back(early, today)
  Question {
    title: "Make this today’s delivery?",
    detail,
    accept: "Make it today’s",
    is_destructive: not lost.is_empty(),
  }
}

fn delivery_on_going_back(early: Zoo, today: Date) -> Text {
  moved = "The morning is dated today and reshared, and keeps its"
  if not early.log.any(day => day.date == today) { return "{moved} delivery and pins." }
  "Today’s earlier delivery and its leftovers are dropped, and {bundles(early.delivery().total())} "
    + "will be the whole day’s. For a second van, cancel and enter the day’s totals. {moved} pins."
}

fn store_on_going_back(early: Zoo, today: Date) -> Text {
  loss = "loses any bundles dated today or later"
  first = early.log.first_where(day => day.date >= today) else return "The store {loss}."
  "The store goes back to how it was just before {day_name(first.date)} was finished, and {loss}."
}

pub fn erase_log(zoo: Zoo, today: Date) -> Question {
  is_early = zoo.timing(today) == :early
  detail = "This morning is dated today, and reshared as if nobody had gone short. "
    + if is_early { store_on_going_back(zoo, today) } else { "The store is kept." }
  Question { title: "Erase the past week?", detail, accept: "Erase", is_destructive: true }
}

pub fn start_over() -> Question {
  detail = "Your groups, delivery, log and keeping times are replaced by the made-up ones, and the "
    + "store is emptied."
  Question { title: "Start over?", detail, accept: "Replace them", is_destructive: true }
}
