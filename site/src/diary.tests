// Takes a zoo through drawn runs of mornings, beside a diary that keeps even the old days. The
// diary counts days from the start of the run, and uses none of the zoo's code for dates or sums.
import json
import time { Date }
import ./group { Group }
import ./made_up
import ./plants { Plant }
import ./zoo { Zoo }

// Most runs cross the new year.
const first_day = Date { year: 2027, month: 12, day: 28 }

type Pick = Int where 0 <= it <= 7
type Count = Int where 0 <= it <= 20
type Wants = Int where 1 <= it <= 12
type Gap = Int where -1 <= it <= 9  // A clock can be put back.

type Step =
  | finish(after: Gap)
  | finish_daily(mornings: Pick)
  | skip(after: Gap)
  | redate(after: Gap)
  | erase
  | deliver(Plant, Count)
  | add(Wants, Plant)
  | change(Pick, Wants, Plant)
  | remove(Pick)
  | give(from: Pick, to: Pick)
  | unpin_all
  | reshare

data Entry { day: Int, id: Int, short: Int }

data Diary {
  today: Int = 0,
  morning: Int = 0,
  finished: List<Int>,
  entries: List<Entry>,
  groups: List<Group>,
}

fn date_of(day: Int) -> Date { first_day.plus_days(day) else panic("a run is short") }

// The made-up week's shortfalls, worked out by hand.
fn opening_diary() -> Diary {
  shortfalls = [
    (-6, 1, 2), (-6, 4, 1), (-5, 1, 1), (-5, 2, 1), (-3, 1, 3),
    (-3, 3, 1), (-3, 4, 1), (-3, 5, 1), (-2, 2, 2), (-1, 1, 2),
  ]

  Diary {
    finished: List.filled_by(7, i => i - 7),
    entries: shortfalls.map(((day, id, short)) => Entry { day, id, short }),
    groups: made_up.zoo_on(first_day).groups(),
  }
}

fn Diary.is_recent(self, day: Int) -> Bool { day >= @morning - 7 }

fn Diary.missed(self, id: Int) -> Int {
  @entries.filter(entry => entry.id == id and @is_recent(entry.day)).sum(entry => entry.short)
}

fn Diary.finish(edit self, edit real: Zoo, gap: Int) {
  @today += gap
  for i, member in @groups {
    short = member.wants - real.split.totals()[i]
    if short > 0 { @entries.push(Entry { day: @morning, id: member.id, short }) }
  }

  @finished.push(@morning)
  @morning = max(@today, @morning + 1)
  real.finish_morning(date_of(@today))
}

fn Diary.follow(edit self, edit real: Zoo, step: Step) {
  match step {
    :finish(gap) => @finish(edit real, gap)
    :finish_daily(mornings) => for _ in 0..mornings { @finish(edit real, 1) }
    :skip(gap) => {
      @today += gap
      if @today <= @morning { return }  // The page only offers to skip an overdue morning.
      @morning = @today
      real.begin_morning(date_of(@today))
    }
    :redate(gap) => {
      @today += gap
      if @today == @morning { return }

      // Days that have dropped out of the week don't come back with an early morning.
      (first, today) = (@morning - 7, @today)
      @finished.retain(day => first <= day < today)
      @entries.retain(entry => first <= entry.day < today)
      @morning = @today
      real.redate(date_of(@today))
    }
    :erase => {
      @morning = @today
      @finished.clear()
      @entries.clear()
      real.erase_log(date_of(@today))
    }
    :deliver(plant, count) => {
      pins = real.split.yard.piles.sum(pile => pile.pinned.count(plant))
      real.set_delivery(plant, max(pins, count))
    }
    :add(wants, plant) => {
      added = Group {
        id: real.next_group_id,
        name: "Goats",
        animal: :okapi,
        wants,
        approved: [plant],
      }

      @entries.retain(entry => entry.id != added.id)  // Whatever its id is, it has no past.
      @groups.push(added)
      real.save_group(added)
    }
    :change(at, wants, plant) => if at < @groups.size {
      @groups[at] = Group { ..@groups[at], wants, approved: [plant] }
      real.save_group(@groups[at])
    }
    :remove(at) => if not @groups.is_empty() {
      real.remove_group(@groups.remove(min(at, @groups.size - 1)).id)
    }
    :give(from, to) => if max(from, to) < @groups.size {
      for plant in @groups[to].approved {
        if real.split.yard.has_bundle(plant, :loose(from)) { real.pin(plant, :loose(from), to) }
      }
    }
    :unpin_all => real.unpin_all()
    :reshare => real.reshare()
  }
}

fn expect_agreement(steps: [Step]) {
  var real = made_up.zoo_on(first_day), diary = opening_diary()
  for step in steps {
    diary.follow(edit real, step)
    expect real.date == date_of(diary.morning) and real.groups() == diary.groups
    expect real.log.map(day => day.date)
      == diary.finished.filter(day => diary.is_recent(day)).map(date_of)
    expect real.split.yard.piles.map(pile => Int(pile.missed))
      == diary.groups.map(member => diary.missed(member.id))
  }

  expect json.try_decode<Zoo>(json.encode(real)) == real
}

test "after each step, every group has missed what the diary says" (steps: List<Step>) {
  expect_agreement(steps)
}

test "the diary agrees over a year with no erasing, in which groups come and go" {
  fortnight: List<Step> = [
    :add(3, :hazel), :deliver(:willow, 20), :deliver(:hazel, 20), :give(0, 1), :finish(0),
    :finish_daily(7), :change(6, 9, :willow), :finish(2), :skip(5), :remove(6),
  ]

  expect_agreement(List.filled(26, fortnight).flat_map(steps => steps))
}
