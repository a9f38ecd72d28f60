import json
import ../reading/lists { Pasted, Source }
import ./balance { Match }
import ./entries { Charge }
import ./examples { charge, december, euro_receipt, month_of, proposed_merchants, receipt }
import ./leftovers { Pick }
import ./money { Amount }
import ./month { Month, NotOffered }
import ./moves { Moves, make_move }
import ./nicknames { lessons }
import ./search { Knowledge, find_tips }
import ./tally { add_up }

fn ride(
  day: Int = 3,
  fare: Amount = 24.00,
  printed: Str = "UBER *TRIP",
  merchant: Str = "Uber",
) -> Match {
  Match(receipt(day, merchant, fare, who: "Dana"), [charge(day + 1, printed, fare, who: "Dana")])
}

fn tip(
  day: Int = 5,
  amount: Amount = 3.00,
  printed: Str = "UBER *TRIP",
  who: Str = "Dana",
) -> Charge {
  charge(day, printed, amount, who: who)
}

fn could_join(line: Charge, made: Match, known: Knowledge = Knowledge {}) -> Bool {
  find_tips([line], [made], known).get(line) == [made]
}

test "a tip posts on its receipt's date or within a week, whenever the fare did" {
  day = each(1..=31)
  expect could_join(tip(day: day), ride()) == (3 <= day <= 10)
}

test "a tip is up to 30%, or 2.00 on a small bill, and never more than the bill" {
  (fare, most): (Amount, Amount) = each((24.00, 7.20), (5.00, 2.00), (1.50, 1.50))
  expect could_join(tip(amount: 0.01), ride(fare: fare))
  expect could_join(tip(amount: most), ride(fare: fare))
  expect not could_join(tip(amount: most + 0.01), ride(fare: fare))
}

test "a credit is no tip, and a refund takes none" {
  expect not could_join(tip(amount: each(0.00, -3.00)), ride())
  expect not could_join(tip(amount: 1.00), ride(fare: each(0.00, -24.00)))
}

test "a tip is on the same card as its fare, whoever the receipt names" {
  (fares, tips) = (each("Dana", "Sam", ""), each("Dana", "Sam", ""))
  made = Match(ride().receipt, [charge(4, "UBER *TRIP", 24.00, who: fares)])
  expect could_join(tip(who: tips), made, known: Knowledge { cardholders: ["Dana", "Sam"] })
    == (fares == tips)
}

test "a tip's merchant is recognized in whole, in part or by a nickname" {
  expect not could_join(tip(printed: "NOPA"), ride())
  expect could_join(tip(printed: "UBER TIP"), ride(merchant: "Uber Eats"))

  breakfast = ride(printed: "JKL HOSPITALITY 01", merchant: "Tartine")
  line = tip(printed: "JKL HOSPITALITY 02")
  expect not could_join(line, breakfast)
  expect could_join(line, breakfast, known: Knowledge { nicknames: lessons(breakfast, []) })
}

test "a ticket number or an untipped name rules a tip out, on any of the three lines" {
  expect could_join(tip(printed: "UNITED"), ride(printed: "UNITED", merchant: "United"))

  untipped = each("UNITED 0162447719035", "UNITED AIRLINES")
  expect not could_join(tip(printed: untipped), ride(printed: "UNITED", merchant: "United"))
  expect not could_join(tip(printed: "UNITED"), ride(printed: untipped, merchant: "United"))
  expect not could_join(
    tip(printed: "UNITED"),
    ride(printed: "UNITED", merchant: "United Airlines"),
  )
}

test "a match that has a tip, several charges or a foreign receipt takes no tip" {
  made = each(
    Match(receipt(3, "Uber", 21.50), ride().charges, tip: 2.50),
    Match(receipt(3, "Uber", 24.00), [tip(amount: 20.00), tip(amount: 4.00)]),
    Match(euro_receipt(3, "Uber", 21.00), ride().charges, rate: 1.15),
    Match(euro_receipt(3, "Uber", 24.00), ride().charges, rate: 1),
  )
  expect find_tips([tip()], [made], Knowledge {}).is_empty()
}

test "a charge gets every match that it could join, with the latest receipt first" {
  rides = [ride(day: 3), ride(day: 6), ride(day: 5), ride(day: 1), ride(day: 4, fare: 5.00)]
  offers = find_tips([tip(), tip(day: 12), tip(day: 20)], rides, Knowledge {})
  expect offers.keys() == [tip(), tip(day: 12)]
  expect offers.values() == [[rides[2], rides[0], rides[3]], [rides[1], rides[2]]]
}

fn Month.accept_proposals(edit self) {
  for fit in @advice().proposals { @accept(fit.made) }
}

// The amounts of the charges that could be added as tips.
fn Month.offered_tips(self) -> List<Amount> { @tip_offers(@advice()).keys().map(tip => tip.amount) }

fn Month.charge_for(self, amount: Amount) -> Charge {
  @book.charges.first_where(one => one.amount == amount) else panic("it's on the statement")
}

fn one_ride(others: Str, receipts: Str = "") -> Month {
  var month = month_of("Dec 4 UBER 24.00\n{others}", "Dec 3 Uber 24.00\n{receipts}")
  month.accept(Match(receipt(3, "Uber", 24.00), [charge(4, "UBER", 24.00)]))
  month
}

test "adding a tip gives the match that's made by hand, even if it posted before the fare" {
  var month = one_ride("Dec {each(3, 4, 5)} UBER 3.00")
  (made, tip) = (copy month.book.matches[0], month.charge_for(3.00))
  picked = Pick { receipt: made.receipt, charges: made.charges }.plus(:charge(tip))
  var by_hand = copy month
  by_hand.unmatch(made.receipt)
  by_hand.accept(Match(made.receipt, picked.charges, tip: 3.00))

  month.add_tip(made, tip)
  expect month == by_hand and month.missing().is_empty()
  expect json.try_decode<Month>(json.encode(month)) == month
}

test "a match takes one tip, and the other charge stays missing" {
  var month = one_ride("Dec 5 UBER 3.00\nDec 5 UBER 2.00")
  expect month.offered_tips().sorted() == [2.00, 3.00]
  made = copy month.book.matches[0]
  month.add_tip(made, month.charge_for(3.00))
  expect month.offered_tips().is_empty() and month.missing() == [month.charge_for(2.00)]

  stale = each(made, copy month.book.matches[0])
  expect month.add_tip(stale, month.charge_for(2.00)) fails NotOffered {}
}

test "a charge isn't a tip while it's in a proposal or a close call" {
  copies = each(1, 2)
  var month = one_ride("Dec 5 UBER 3.00", receipts: "Dec 5 Uber 3.00\n".repeat(copies))
  advice = month.advice()
  expect (advice.proposals.size, advice.questions.size) == (2 - copies, copies - 1)
  expect month.offered_tips().is_empty()
  expect month.add_tip(copy month.book.matches[0], month.charge_for(3.00)) fails NotOffered {}

  month.decline(advice.offered().map(fit => fit.made))
  expect month.offered_tips() == [3.00]
}

test "a charge isn't a tip while it's proposed as a part" {
  month = one_ride("Dec 5 UBER 3.00\nDec 6 UBER 50.00", receipts: "Dec 5 Uber 53.00")
  expect proposed_merchants(month) == ["Uber"] and month.offered_tips().is_empty()
}

test "a waived charge isn't a tip" {
  var month = one_ride("Dec 5 UBER 3.00")
  month.set_waived(month.charge_for(3.00), true)
  expect month.offered_tips().is_empty()
  expect month.add_tip(copy month.book.matches[0], month.charge_for(3.00)) fails NotOffered {}
}

test "a carried tip can join a fare that only posted in the new month" {
  var month = month_of("Dec 3 UBER 3.00", "Dec 3 Uber 24.00")
  month.start_next(december(31))
  month.paste(Pasted { ..month.pasted, charges: Source { text: "Dec 6 UBER 24.00" } }, december(31))
  month.accept_proposals()
  month.add_tip(copy month.book.matches[0], month.charge_for(3.00))
  expect month.matched().map(one => (one.amount, one.months_carried)) == [(3.00, 1), (24.00, 0)]
}

test "adding a tip teaches no nickname, and brings back none that was forgotten" {
  var month = month_of("Dec 4 JKL 24.00\nDec 5 UBER TIP 3.00", "Dec 3 Uber Eats 24.00")
  month.accept(Match(month.book.receipts[0], [month.charge_for(24.00)]))
  if each(false, true) { month.nicknames.clear() }
  known = copy month.nicknames
  month.add_tip(copy month.book.matches[0], month.charge_for(3.00))
  expect month.nicknames == known
}

// A plain model of README.md's conditions under "A tip that was charged on its own", for lines that
// are all from one merchant that takes tips. It doesn't call `Advice.offered`, since the code that
// it checks does.
fn plain_offers(month: Month) -> List<(Charge, Match)> {
  advice = month.advice()
  advised = advice.proposals + advice.questions.flat_map(question => question.options)
  var offers = List<(Charge, Match)>()
  for tip in month.owing().flat_map(list => list.charges) {
    for made in month.book.matches {
      (cents, bill) = (tip.amount.units, made.receipt.amount.units)
      is_offered = made.charges.size == 1
        and made.tip == 0
        and tip.cardholder == made.charges[0].cardholder
        and 0 <= tip.date.day - made.receipt.date.day <= 7
        and cents <= max(bill * 30 / 100, min(200, bill))
        and advised.all(fit => not fit.made.charges.has(tip))
      if is_offered { offers.push((tip, made)) }
    }
  }

  offers
}

test "whatever the user does, just the offered tips can be added, and each moves one charge" (
  moves: Moves,
) {
  var month = month_of(
    "Dec 5 BART 2.90 Sam\nDec 5 BART 5.80\nDec 6 BART 0.50 Sam\nDec 6 BART 1.00\n",
    "Dec 5 BART 2.90 Sam\nDec 5 BART 5.80\n",
  )
  month.accept_proposals()
  expect plain_offers(month).size == 2

  for move in moves {
    make_move(edit month, move)
    (offers, shown) = (plain_offers(month), month.tip_offers(month.advice()))
    for tip in month.book.charges {
      for made in month.book.matches {
        var after = copy month
        after.add_tip(made, tip) catch _ {}
        expect (after != month) == offers.has((tip, made))
        expect (after != month) == (shown.get(tip) is some(joinable) and joinable.has(made))
        if after == month { continue }

        expect after.missing() == month.missing().filter(other => other != tip)
        expect add_up(after.book.matches).tip == add_up(month.book.matches).tip + tip.amount
        expect add_up(after.book.matches).value == add_up(month.book.matches).value
      }
    }
  }
}
