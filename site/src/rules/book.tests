import json
import ./examples { charge, receipt }

const fares = [charge(2, "LYFT", 18.00), charge(3, "LYFT", 18.00)]
const rides = [receipt(1, "Lyft", 18.00), receipt(2, "Lyft", 18.00)]

fn one_ride_matched() -> Book {
  var book = Book()
  book.relist(fares, rides)
  book.add(Match(rides[0], [fares[0]]))
  book
}

test "a receipt or a charge can't be matched again until its match is undone" {
  var book = one_ride_matched()
  expect book.add(Match(rides[0], [fares[1]])) fails Refusal.already_matched
  expect book.add(Match(rides[1], [fares[0]])) fails Refusal.already_matched
  expect book.open_charges() == [fares[1]] and book.open_receipts() == [rides[1]]

  book.remove(rides[0])
  book.add(Match(rides[1], [fares[0]]))
  expect book.open_receipts() == [rides[0]]
}

test "a match lasts as long as its lines do" {
  var book = one_ride_matched()
  book.relist(fares.reversed(), rides[..1])
  expect book.matches.size == 1

  book.relist(fares[1..], rides)
  expect book.matches.is_empty()
  expect book.add(Match(rides[0], [fares[0]])) fails Refusal.not_listed
}

test "a saved book that uses a charge twice isn't loaded" {
  free = json.encode(Match(rides[1], [fares[1]]))
  taken = json.encode(Match(rides[1], [fares[0]]))
  saved = json.encode(one_ride_matched())
  start = `"matches":[`
  expect json.try_decode<Book>(saved.replace(start, "{start}{free},"))?.matches.size == 2
  expect json.try_decode<Book>(saved.replace(start, "{start}{taken},")) is none
}

test "a saved book that has the same line twice isn't loaded" {
  (start, line) =
    each((`{"charges":[`, json.encode(fares[1])), (`"receipts":[`, json.encode(rides[1])))
  twin = line.replace(`"repeat":0`, `"repeat":1`)
  saved = json.encode(one_ride_matched())
  expect json.try_decode<Book>(saved.replace(start, "{start}{twin},")) is not none
  expect json.try_decode<Book>(saved.replace(start, "{start}{line},")) is none
}

test "a tip has to be a free, listed charge, and its match has to stand" {
  tip = charge(3, "LYFT", 2.00)
  var book = one_ride_matched()
  first = copy book.matches[0]
  expect book.add_tip(first, tip) fails Refusal.not_listed

  book.relist(fares + [tip], rides)
  second = Match(rides[1], [fares[1]])
  expect book.add_tip(second, tip) fails Refusal.not_listed

  book.add(second)
  book.add_tip(first, tip)
  expect book.add_tip(second, tip) fails Refusal.already_matched
  expect book.matches == [Match(rides[0], [fares[0], tip], tip: 2.00), second]
}
