import ../reading/lists { Pasted, Source }
import ./examples { charge, december, month_of, retype }
import ./month { Month }

// Each differs from the first in one way, and only the last is a way that doesn't count.
const kinds = [
  charge(5, "BART", 2.90, who: "Sam"),
  charge(6, "BART", 2.90, who: "Sam"),
  charge(5, "MUNI", 2.90, who: "Sam"),
  charge(5, "BART", -2.90, who: "Sam"),
  charge(5, "BART", 2.90),
  charge(5, "BART", 2.90, who: "Sam", euros: 2.50),
]

type Kind = Int where 0 <= it <= 5

test "it leaves out what crossing off the closed charges one by one does" (
  before: List<Kind>,
  now: List<Kind>,
) {
  var uncrossed = before.map(kind => kind % 5), expected = Sifted {}
  for kind in now {
    if uncrossed.find(kind % 5) is some(at) {
      uncrossed.remove(at)
      expected.left_out.push(kinds[kind])
    } else {
      expected.counted.push(kinds[kind])
    }
  }

  closed = Closed {
    charges: before.map(kind => Charge { ..kinds[kind], months_carried: kind % 2 }),
  }

  expect closed.sift(now.map(kind => kinds[kind]), "USD") == expected
}

const statement = "Dec 3 NOPA 48.00\nDec 5 FEE 6.00\nDec 6 REFUND -5.00"

fn counted(edit month: Month) -> List<Text> {
  retype(edit month, statement, "")
  month.new_charges().map(one => one.merchant)
}

test "only the month just closed is remembered, with what was carried into it" {
  var month = month_of(statement, "")
  month.set_waived(charge(5, "FEE", 6.00), true)
  month.start_next(december(31))
  expect counted(edit month).is_empty()
  month.start_next(december(31))
  expect counted(edit month) == ["FEE", "REFUND"]
}

test "a month with nothing missing is remembered too, until the sample is cleared" {
  var month = month_of(statement, "")
  for one in month.missing() { month.set_waived(one, true) }
  month.start_next(december(31))
  expect counted(edit month).is_empty() and month.book.charges.is_empty()
  month.discard(december(31))
  expect counted(edit month) == ["NOPA", "FEE", "REFUND"]
}

test "the same figure in another currency isn't left out" {
  var month = month_of("Dec 5 FEE 6.00", "")
  month.set_waived(charge(5, "FEE", 6.00), true)
  month.start_next(december(31))
  month.paste(Pasted { charges: Source { text: statement }, card: "CAD" }, december(31))
  expect month.book.charges.size == 3 and counted(edit month) == ["NOPA", "REFUND"]
}

test "lines that are left out still help to tell which sign a purchase has" {
  var month = month_of("Dec 3 NOPA 48.00\nDec 4 ZUNI 30.00", "")
  month.start_next(december(31))
  retype(edit month, "Dec 3 NOPA 48.00\nDec 4 ZUNI 30.00\nDec 6 REFUND -5.00", "")
  expect month.new_charges() == [charge(6, "REFUND", -5.00)]
}
