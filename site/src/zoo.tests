import ./fixtures { lot, march }
import ./made_up
import ./yard { TooManyPins }

const friday = Date { year: 2027, month: 1, day: 8 }

fn Zoo.missed(self) -> List<Int> { @split.yard.piles.map(pile => Int(pile.missed)) }

test "the made-up morning favors those whom the giraffes left short" {
  invented = made_up.zoo_on(friday)
  expect invented.missed() == [0, 8, 3, 1, 2, 1]
  expect invented.split.yard.piles.map(pile => pile.total()) == [8, 6, 4, 5, 6, 3]
}

test "a delivery can't be lowered below its pins" {
  var invented = made_up.zoo_on(friday)
  invented.pin_pile(2)
  expect invented.set_delivery(:bamboo, 3) fails TooManyPins { plant: :bamboo, pins: 4 }
}

test "finishing a morning adds its shortfalls, and forgets the oldest day's" {
  var invented = made_up.zoo_on(friday)
  invented.pin_pile(0)
  invented.finish_morning(friday)
  expect invented.date == Date { ..friday, day: 9 } and invented.log.size == 7
  expect invented.missed() == [4, 8, 4, 2, 4, 2]
  expect invented.delivery() == Bundles {} and invented.split.pin_count() == 0

  // Nothing came on Saturday.
  invented.finish_morning(friday)
  expect invented.missed() == [16, 12, 9, 8, 11, 6]
  expect invented.log[5..].map(day => day.is_made_up) == [true, false]
}

test "a morning that's finished late only counts if it's within the week" {
  var invented = made_up.zoo_on(friday)
  days = each(7, 8, 4000)
  today = week.days_after(friday, days)
  invented.finish_morning(today)
  expect invented.date == today
  expect invented.missed()[0] == if days == 7 { 4 } else { 0 }
}

test "extra bundles on one day don't cancel a shortfall on another" {
  days = [2, 9].map(got => Day {
    date: friday,
    servings: [Serving { group_id: 1, wanted: 5, got: u16(got) }],
  })

  expect week.missed_by(1, days) == 3 and week.missed_by(2, days) == 0
}

test "a saved zoo reads back, unless it's been changed to break a rule" {
  saved = json.encode(made_up.zoo_on(friday))
  expect json.try_decode<Zoo>(saved) == made_up.zoo_on(friday)

  (right, wrong) =
    each((`"approved":["bamboo"]`, `"approved":["hazel"]`), (`"willow":17`, `"willow":16`))
  expect json.try_decode<Zoo>(saved.replace(right, wrong)) is none
}

test "a saved zoo isn't read if it has a leftover that a short group can eat, or an overfull van" {
  var invented = made_up.zoo_on(friday)
  invented.set_delivery(:bamboo, 999)
  saved = json.encode(invented)
  expect invented.split.yard.left.bamboo == 988 and json.try_decode<Zoo>(saved) == invented
  expect json.try_decode<Zoo>(saved.replace(`"wants":5`, `"wants":4`)) is not none
  expect json.try_decode<Zoo>(saved.replace(`"wants":5`, `"wants":6`)) is none
  expect json.try_decode<Zoo>(saved.replace("999", "1000").replace("988", "989")) is none
}

test "a saved zoo isn't read if its log, its piles and its ids disagree" {
  var invented = made_up.zoo_on(friday)
  invented.remove_group(5)
  saved = json.encode(invented)
  expect json.try_decode<Zoo>(saved) == invented

  (right, wrong) = each(
    (`"missed":8`, `"missed":9`),
    (`"wanted":6,"got":3`, `"wanted":6,"got":4`),
    (`"2027-01-01"`, `"2026-12-31"`),            // This is eight days ago.
    (`"2027-01-07"`, `"2027-01-08"`),            // This morning isn't finished.
    (`"2027-01-03"`, `"2027-01-02"`),            // A morning is logged twice.
    (`"next_group_id":6`, `"next_group_id":5`),  // A new group would get the beavers' week.
  )
  expect json.try_decode<Zoo>(saved.replace(right, wrong)) is none
}

test "a saved zoo isn't read if two groups have one id, or would have" {
  var invented = made_up.zoo_on(friday)
  invented.erase_log(friday)
  (id, is_readable) = each((4, false), (6, false), (-1, true))
  saved = json.encode(invented).replace(`"id":5`, `"id":` + "{id}")
  expect (json.try_decode<Zoo>(saved) is not none) == is_readable
}

test "an edited group keeps its past week, and a new one doesn't inherit another's" {
  var invented = made_up.zoo_on(friday)
  okapis = copy invented.groups()[1]
  invented.save_group(Group { ..okapis, wants: 7 })
  expect invented.missed()[1] == 8

  invented.save_group(Group { ..okapis, id: invented.next_group_id })
  invented.finish_morning(friday)
  expect invented.missed()[6] > 0
  invented.remove_group(6)
  invented.save_group(Group { ..okapis, id: invented.next_group_id })
  expect invented.missed()[6] == 0
}

// Monday's delivery leaves 8 hazel and 7 bamboo, and is finished.
fn tuesday() -> Zoo {
  var zoo = made_up.zoo_on(march(1))
  for (plant, count) in [(Plant.willow, 30), (Plant.hazel, 14), (Plant.bamboo, 12)] {
    zoo.set_delivery(plant, count)
  }

  zoo.finish_morning(march(1))
  zoo
}

test "a made-up count's leftovers aren't stored, but that plant's stored bundles stay" {
  var invented = made_up.zoo_on(march(1))
  invented.set_delivery(:willow, 999)
  invented.set_keeping(:hazel, 4)  // Now all the hazel can wait for the willow.
  invented.set_stored(lot(4, :hazel, 0))
  invented.finish_morning(march(1))
  expect invented.store.lots == [lot(4, :hazel, 0), lot(963, :willow, 1)]
}

test "a delivery can be lowered as far as the store covers its pins" {
  var zoo = tuesday()
  zoo.set_delivery(:bamboo, 2)
  for position in [2, 3] { zoo.pin_pile(position) }
  pins = zoo.split.yard.piles.sum(pile => pile.pinned.bamboo)
  expect pins == 9
  expect zoo.set_delivery(:bamboo, 1) fails TooManyPins { plant: :bamboo, pins: 9 }
  zoo.unpin(:bamboo, 2)
  expect zoo.set_delivery(:bamboo, 1) succeeds
}

test "a morning isn't brought back, or its log erased, if its pins are on what that takes away" {
  var zoo = tuesday()
  zoo.pin(:bamboo, :loose(2), 2)
  before = copy zoo
  expect zoo.redate(march(1)) fails TooManyPins { plant: :bamboo, pins: 1 }
  expect zoo.erase_log(each(march(1), march(7))) fails TooManyPins { plant: :bamboo, pins: 1 }
  expect zoo == before
}

test "a saved zoo isn't read if it gives out a spoiled bundle, or stores one that hasn't come" {
  saved = json.encode(tuesday())
  expect json.try_decode<Zoo>(saved) == tuesday()
  hazel = `"plant":"hazel","came":"2027-03-01","count":8`
  (right, wrong) = each(
    (hazel, `"plant":"hazel","came":"2027-02-26","count":8`),
    (hazel, `"plant":"hazel","came":"2027-03-01","count":9`),
    (`"count":7}`, `"count":7},{"plant":"willow","came":"2027-03-02","count":1}`),
  )
  expect json.try_decode<Zoo>(saved.replace(right, wrong)) is none
}

test "a saved zoo isn't read unless a lower amount is at least 1, and less than the usual one" {
  var invented = made_up.zoo_on(friday)
  invented.set_delivery(:bamboo, 5)
  invented.hand_back(:bamboo, :loose(2), friday)
  saved = json.encode(invented)
  expect invented.split.yard.piles[2].lowered == 4 and json.try_decode<Zoo>(saved) == invented

  (amount, is_readable) = each((0, false), (1, true), (5, false))
  altered = saved.replace(`"lowered":4`, `"lowered":` + "{amount}")
  expect altered != saved and (json.try_decode<Zoo>(altered) is not none) == is_readable
}
