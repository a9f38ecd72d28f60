import ./balance { Match }
import ./entries { Charge }
import ./examples { charge, euro_receipt, receipt }
import ./money { Amount }
import ./nicknames { lessons }
import ./search { Knowledge, find_tips }

fn ride(
  day: Int = 3,
  fare: Amount = 24.00,
  printed: Str = "UBER *TRIP",
  merchant: Str = "Uber",
) -> Match {
  Match(receipt(day, merchant, fare, who: "Dana"), [charge(day + 1, printed, fare, who: "Dana")])
}

fn tip(
  day: Int = 5,
  amount: Amount = 3.00,
  printed: Str = "UBER *TRIP",
  who: Str = "Dana",
) -> Charge {
  charge(day, printed, amount, who: who)
}

fn could_join(line: Charge, made: Match, known: Knowledge = Knowledge {}) -> Bool {
  find_tips([line], [made], known).get(line) == [made]
}

test "a tip posts on its receipt's date or within a week, whenever the fare did" {
  day = each(1..=31)
  expect could_join(tip(day: day), ride()) == (3 <= day <= 10)
}

test "a tip is up to 30%, or 2.00 on a small bill, and never more than the bill" {
  (fare, most): (Amount, Amount) = each((24.00, 7.20), (5.00, 2.00), (1.50, 1.50))
  expect could_join(tip(amount: 0.01), ride(fare: fare))
  expect could_join(tip(amount: most), ride(fare: fare))
  expect not could_join(tip(amount: most + 0.01), ride(fare: fare))
}

test "a credit is no tip, and a refund takes none" {
  expect not could_join(tip(amount: each(0.00, -3.00)), ride())
  expect not could_join(tip(amount: 1.00), ride(fare: each(0.00, -24.00)))
}

test "a tip is on the same card as its fare, whoever the receipt names" {
  (fares, tips) = (each("Dana", "Sam", ""), each("Dana", "Sam", ""))
  made = Match(ride().receipt, [charge(4, "UBER *TRIP", 24.00, who: fares)])
  expect could_join(tip(who: tips), made, known: Knowledge { cardholders: ["Dana", "Sam"] })
    == (fares == tips)
}

test "a tip's merchant is recognized in whole, in part or by a nickname" {
  expect not could_join(tip(printed: "NOPA"), ride())
  expect could_join(tip(printed: "UBER TIP"), ride(merchant: "Uber Eats"))

  breakfast = ride(printed: "JKL HOSPITALITY 01", merchant: "Tartine")
  line = tip(printed: "JKL HOSPITALITY 02")
  expect not could_join(line, breakfast)
  expect could_join(line, breakfast, known: Knowledge { nicknames: lessons(breakfast, []) })
}

test "a ticket number or an untipped name rules a tip out, on any of the three lines" {
  expect could_join(tip(printed: "UNITED"), ride(printed: "UNITED", merchant: "United"))

  untipped = each("UNITED 0162447719035", "UNITED AIRLINES")
  expect not could_join(tip(printed: untipped), ride(printed: "UNITED", merchant: "United"))
  expect not could_join(tip(printed: "UNITED"), ride(printed: untipped, merchant: "United"))
  expect not could_join(
    tip(printed: "UNITED"),
    ride(printed: "UNITED", merchant: "United Airlines"),
  )
}

test "a match that has a tip, several charges or a foreign receipt takes no tip" {
  made = each(
    Match(receipt(3, "Uber", 21.50), ride().charges, tip: 2.50),
    Match(receipt(3, "Uber", 24.00), [tip(amount: 20.00), tip(amount: 4.00)]),
    Match(euro_receipt(3, "Uber", 21.00), ride().charges, rate: 1.15),
    Match(euro_receipt(3, "Uber", 24.00), ride().charges, rate: 1),
  )
  expect find_tips([tip()], [made], Knowledge {}).is_empty()
}

test "a charge gets every match that it could join, with the latest receipt first" {
  rides = [ride(day: 3), ride(day: 6), ride(day: 5), ride(day: 1), ride(day: 4, fare: 5.00)]
  offers = find_tips([tip(), tip(day: 12), tip(day: 20)], rides, Knowledge {})
  expect offers.keys() == [tip(), tip(day: 12)]
  expect offers.values() == [[rides[2], rides[0], rides[3]], [rides[1], rides[2]]]
}
