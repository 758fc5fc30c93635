import json
import ./fixtures { lot, march, stocked }

test "Monday's willow is good through Wednesday, until it's set to keep longer" {
  (day, good) = each((2, 4), (3, 4), (4, 0), (4000, 0))
  var stock = Stock { ..stocked([lot(4, :willow, 1)]), date: march(day) }
  expect stock.good() == Bundles { willow: good }
  stock.keeping.set(:willow, 3)
  expect stock.good().willow == if day <= 4 { 4 } else { 0 }
}

test "the oldest good bundles are fetched first, and spoiled ones never are" {
  stock = stocked([lot(5, :hazel, 9), lot(2, :hazel, 6), lot(9, :willow, 8), lot(3, :hazel, 7)])
  (given, fetched) = each((0, 0), (4, 1), (8, 5), (20, 5))
  expect stock.fates(Bundles { hazel: given }) == [
    Fate { lot: lot(2, :hazel, 6), spoiled: 2 },
    Fate { lot: lot(3, :hazel, 7), fetched: min(given, 3), staying: 3 - min(given, 3) },
    Fate { lot: lot(9, :willow, 8), staying: 9 },
    Fate { lot: lot(5, :hazel, 9), fetched, staying: 5 - fetched },
  ]
  expect List.filled_by(9, number => stock.age_of(:hazel, number)) == [3, 3, 3, 1, 1, 1, 1, 1, 0]
  expect stock.staying(Bundles { hazel: 4 }).lots == [lot(9, :willow, 8), lot(4, :hazel, 9)]
}

test "a count that's corrected to 0 keeps its place, but an empty lot isn't added" {
  stock = stocked([lot(5, :hazel, 9), lot(1, :willow, 9), lot(0, :hazel, 9), lot(0, :bamboo, 9)])
  expect stock.store.lots == [lot(1, :willow, 9), lot(0, :hazel, 9)]
  expect stock.store.count(:willow, march(9)) == 1 and stock.store.count(:willow, march(8)) == 0
}

test "a saved store isn't read if a lot is too large, out of order or there twice" {
  stock = stocked([lot(999, :hazel, 7), lot(5, :hazel, 8)]).store
  saved = json.encode(stock)
  expect json.try_decode<Store>(saved) == stock
  (right, wrong) = each(("999", "1000"), ("03-07", "03-09"), ("03-07", "03-08"))
  expect json.try_decode<Store>(saved.replace(right, wrong)) is none
}
