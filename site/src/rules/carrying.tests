import ../reading/lists { Pasted }
import ./balance { Match }
import ./entries { Charge, total }
import ./examples { charge, december, month_of, retype }
import ./money { Amount }
import ./month { Month }
import ./moves { Moves, make_move }
import ./sheets { matches_sheet, missing_sheet }
import ./tally { add_up }

fn offered(month: Month) -> List<Match> { month.advice().offered().map(fit => fit.made) }

fn decline_all(edit month: Month) { month.decline(offered(month)) }

test "just the missing charges are carried, with all that they say, and count their months" {
  var month = month_of(
    "Dec 3 SNCF EUR 50.00 58.50 Priya\nDec 5 STAPLES 20.10\nDec 6 FEE 6.00\nDec 7 REFUND -5.00\nDec 8 TRIAL 0.00",
    "Dec 4 Staples 20.10",
  )
  month.accept(offered(month)[0])
  month.set_waived(charge(6, "FEE", 6.00), true)
  fare = charge(3, "SNCF EUR 50.00", 58.50, who: "Priya", euros: 50.00)
  for months in 1..=3 {
    month.start_next(december(31))
    expect month.book.charges == [Charge { ..fare, months_carried: months }]
  }

  month.start_next(december(31), carries_missing: false)
  expect month == Month {}
}

test "no edit to the lists removes a carried charge or its match, or changes its currency" {
  var month = month_of("Dec 5 BART 2.90\n".repeat(2), "Dec 5 Bart 2.90")
  month.start_next(december(31))
  month.accept(offered(month)[1])
  before = copy month
  retype(edit month, "Dec 9 NOPA 48.00", before.pasted.receipts.text)
  expect month.book.charges.map(one => one.months_carried) == [1, 1, 0]
  month.paste(Pasted { ..before.pasted, card: "CAD" }, december(31))
  expect month == before
}

test "carried charges don't lend a list their year, their order of dates or their sign" {
  (charges, receipts) = ("03/04 PRET -8.00", "04/03 Pret 8.00")
  var month = month_of("13/02/2019 TESCO 9.00\n14/02/2019 BOOTS 4.00", "")
  month.start_next(december(31))
  retype(edit month, charges, receipts)
  alone = month_of(charges, receipts)
  expect month.new_charges() == alone.book.charges and month.book.receipts == alone.book.receipts
}

test "a refusal follows its own receipt, when an identical one was matched" {
  var month = month_of("Dec 5 BART 2.90 Al\nDec 5 BART 2.90 Bo", "Dec 5 Bart 2.90\n".repeat(3))
  (fares, tickets) = (copy month.book.charges, copy month.book.receipts)
  month.accept(Match(tickets[0], [fares[0]]))
  month.decline([Match(tickets[1], [fares[1]])])
  month.start_next(december(31))
  expect offered(month).map(made => made.receipt.repeat) == [1]
}

test "a refusal is dropped unless all of its lines are carried" {
  var month = month_of("Dec 3 AMZN 60.00\nDec 4 AMZN 40.00", "Dec 2 Amazon 100.00")
  decline_all(edit month)
  month.set_waived(copy month.book.charges[1], true)
  month.start_next(december(31))
  expect month.declined.is_empty()
}

test "equal parts from two months stay turned down for a year" {
  var month = month_of("2026-12-03 AMZN 50.00", "2026-12-02 Amazon 100.00")
  month.start_next(december(31))
  retype(edit month, "2026-12-03 AMZN 50.00\n".repeat(2), "2026-12-02 Amazon 100.00")
  expect not offered(month).is_empty()
  decline_all(edit month)
  for _ in 0..12 {
    month.start_next(december(31))
    expect offered(month).is_empty()
  }
}

test "a carried charge's reason outlasts edits to the lists, and goes with its month" {
  var month = month_of("Dec 6 LYFT 24.60", "")
  month.start_next(december(31))
  fare = copy month.book.charges[0]
  month.set_waived(fare, true, reason: "Lost")
  retype(edit month, "Dec 9 NOPA 48.00", "")
  expect month.excused() == [fare] and month.reasons.get(fare) == "Lost"
  month.start_next(december(31))
  expect month.reasons.is_empty()
}

test "identical receipts are matched one at a time, and the rest are all carried over" {
  var month = month_of("Dec 5 BART 2.90", "Dec 5 Bart 2.90\n".repeat(3))
  month.accept(Match(month.book.receipts[each(0..3)], month.book.charges))
  month.start_next(december(31))
  expect month.book.receipts.map(one => (one.amount, one.repeat)) == [(2.90, 0), (2.90, 1)]
}

// A quoted cell, which can have any text.
fn cell(text: Str) -> Text { "\"{text.replace("\"", "\"\"")}\"" }

test "a receipt that was read is carried over unchanged, whatever it says" (
  merchant: Text,
  who: Text,
  amount: Amount,
) {
  row = "Dec 3\t{cell(merchant)}\t{amount} {each("", "EUR", "KES")}\t{cell(who)}"
  var month = month_of("", "Date\tVendor\tTotal\tWho\n{row}")
  before = copy month.book.receipts
  month.start_next(december(31))
  expect month.book.receipts == before
}

test "a receipt is still carried over after three years" {
  var month = month_of("", "2026-12-02 Taxi Lima 100.00 PEN Dana")
  before = copy month.book.receipts
  for later in 1..=36 {
    month.start_next(december(31).plus_months(later) else panic("it's soon"))
  }

  expect before.size == 1 and month.book.receipts == before
}

type Months = List<(Moves, Bool)> where it.size <= 4

fn says(charge: Charge) -> Text {
  "{charge.date} {charge.merchant} {charge.amount} {charge.cardholder}"
}

// The statement's lines, read by themselves, with one crossed off for each closed charge.
fn lines_that_count(month: Month, closed: [Charge]) -> List<Text> {
  var lines = month_of(month.pasted.charges.text, month.pasted.receipts.text).book.charges.map(says)
  for one in closed {
    if lines.find(says(one)) is some(at) { lines.remove(at) }
  }

  lines
}

test "month after month, each charge that counts is kept, and is in the totals and the downloads" (
  months: Months,
) {
  var month = Month {}, carried = List<Charge>(), closed = List<Charge>()
  for (moves, is_ticked) in months {
    for move in moves {
      make_move(edit month, move)
      expect month.carried() == carried
      expect month.new_charges().map(says) == lines_that_count(month, closed)
      expect total(month.new_charges()) + total(carried)
        == add_up(month.book.matches).charged + total(month.missing()) + total(month.excused())

      rows = [matches_sheet(month), missing_sheet(month)].sum(sheet => sheet.lines().size - 1)
      expect rows + month.excused().size == month.new_charges().size + carried.size
    }

    chased = month.owing().flat_map(list => list.charges)
    closed = month.book.charges.filter(_ => is_ticked)
    carried = closed
      .filter(one => chased.has(one))
      .map(one => Charge { ..one, months_carried: one.months_carried + 1 })
    month.start_next(december(31), carries_missing: is_ticked)
    expect month.book.charges == carried and month.missing() == carried
  }
}
