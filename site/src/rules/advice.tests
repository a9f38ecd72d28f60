import ./book { Book }
import ./entries { Charge, Receipt }
import ./examples { charge, euro_receipt, receipt }
import ./money { Amount }
import ./search { Knowledge, find_fits }

fn advice_on(charges: [Charge], receipts: [Receipt]) -> Advice {
  advise(find_fits(charges, receipts, Knowledge {}))
}

test "a receipt doesn't win by being a day nearer, or by giving a rounder tip" {
  bills = [receipt(1, "Nopa", 41.37), receipt(3, "Nopa", 40.00)]
  advice = advice_on([charge(3, "NOPA", 48.00)], bills)
  expect advice.proposals.is_empty() and advice.questions.size == 1
  expect advice.questions[0].asks_for == :receipt
  expect advice.questions[0].options.map(fit => fit.made.receipt) == bills
}

test "a receipt doesn't win by being spelled more like the charge" {
  bills = [receipt(9, "Nopa", 48.17), receipt(9, "Nopa Fish", 48.17)]
  advice = advice_on([charge(10, "NOPA", 48.17)], bills)
  expect advice.proposals.is_empty() and advice.questions.size == 1
}

test "two charges that fit one receipt are a question too" {
  advice =
    advice_on([charge(2, "ZOOM", 15.99), charge(3, "ZOOM", 15.99)], [receipt(1, "Zoom", 15.99)])
  expect advice.proposals.is_empty()
  expect advice.questions.map(question => (question.asks_for, question.options.size))
    == [(:charge, 2)]
}

test "better evidence settles it" {
  (better, worse) = each(
    (receipt(1, "Nopa", 48.17), receipt(9, "Nopa", 40.00)),
    (receipt(9, "Nopa", 48.17), receipt(1, "Nopa", 48.17)),
    (receipt(9, "Nopa", 40.00), receipt(9, "Zuni", 48.17)),
  )
  advice = advice_on([charge(10, "NOPA", 48.17)], [worse, better])
  expect advice.proposals.map(fit => fit.made.receipt) == [better] and advice.questions.is_empty()
}

test "a receipt that names the cardholder beats one that names nobody" {
  bills = [receipt(9, "Lyft", 18.00), receipt(9, "Lyft", 18.00, who: "Sam")]
  fits =
    find_fits([charge(10, "LYFT", 18.00, who: "Sam")], bills, Knowledge { cardholders: ["Sam"] })
  expect advise(fits).proposals.map(fit => fit.made.receipt) == [bills[1]]
}

// The receipts that the user is offered for just these charges.
fn Advice.offered_for(self, charges: [Charge]) -> List<Receipt> {
  options = @questions.flat_map(question => question.options)
  options.filter(fit => fit.made.charges == charges).map(fit => fit.made.receipt)
}

test "two foreign receipts tie for the same parts, though a later charge is in reach of just one" {
  parts = [charge(3, "LUTETIA", 116.00), charge(4, "LUTETIA", 349.00)]
  bills = [euro_receipt(1, "Lutetia", 400.00), euro_receipt(3, "Lutetia", 405.00)]
  advice = advice_on(parts + [charge(24, "LUTETIA", 200.00)], bills)
  expect advice.proposals.is_empty() and advice.offered_for(parts) == bills
}

test "two receipts tie for the same parts, though those aren't among the 14 nearest to one" {
  parts = [charge(13, "AMZN", 60.00), charge(14, "AMZN", 40.00)]
  others = List.filled_by(14, repeat => Charge { ..charge(10, "AMZN", 0.99), repeat })
  bills = [receipt(10, "Amazon", 100.00), receipt(13, "Amazon", 100.00)]
  advice = advice_on(others + parts, bills)
  expect advice.proposals.is_empty() and advice.offered_for(parts) == bills
}

test "two receipts tie for the same parts, though one may be for a whole charge too" {
  parts = [charge(10, "AMZN", 60.00), charge(11, "AMZN", 40.00)]
  bills = [7, 8, 10].map(day => receipt(day, "Amazon", 100.00))
  advice = advice_on([charge(6, "AMZN", 100.00)] + parts, bills)
  expect advice.proposals.is_empty()
    and advice.offered_for(parts).sorted_by(one => one.date) == bills
}

// Lines are drawn from so few values that most of them are rivals.
type Pick = Int where 0 <= it <= 3
type Drawn { day: Pick, is_nopa: Bool, amount: Pick }

const drawn_amounts: List<Amount> = [10.00, 12.00, 22.00, 10.17]

fn Drawn.merchant(self) -> Str {
  if @is_nopa { "Nopa" } else { "Zuni" }
}

fn lists_of(posted: [Drawn], kept: [Drawn]) -> (List<Charge>, List<Receipt>) {
  var charges = List<Charge>(), receipts = List<Receipt>()
  for repeat, line in posted.first_items(6) {
    charges.push(Charge {
      ..charge(2 + 2 * line.day, line.merchant(), drawn_amounts[line.amount]),
      repeat,
    })
  }

  for repeat, line in kept.first_items(6) {
    receipts.push(Receipt {
      ..receipt(1 + 2 * line.day, line.merchant(), drawn_amounts[line.amount]),
      repeat,
    })
  }

  (charges, receipts)
}

test "all the proposals can be accepted together" (posted: List<Drawn>, kept: List<Drawn>) {
  (charges, receipts) = lists_of(posted, kept)
  var book = Book()
  book.relist(charges, receipts)
  for fit in advice_on(charges, receipts).proposals { book.add(fit.made) }
}

test "the order of the lists never decides" (posted: List<Drawn>, kept: List<Drawn>) {
  (charges, receipts) = lists_of(posted, kept)
  backward = advice_on(charges.reversed(), receipts.reversed())
  expect Set.of(advice_on(charges, receipts).proposals) == Set.of(backward.proposals)
}

test "a receipt that has a twin is never proposed" (posted: List<Drawn>, kept: List<Drawn>) {
  (charges, receipts) = lists_of(posted, kept)
  first = receipts.first() else return
  twin = Receipt { ..first, repeat: 99 }
  proposed = advice_on(charges, receipts + [twin]).proposals.map(fit => fit.made.receipt)
  expect not proposed.has(first) and not proposed.has(twin)
}
