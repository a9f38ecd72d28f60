import ./advice { advise }
import ./entries { total }
import ./examples { charge, euro_receipt, receipt }
import ./money { Money }

fn fits(charges: [Charge], bill: Receipt) -> List<Fit> {
  find_fits(charges, [bill], Knowledge { cardholders: ["Dana Whitfield", "Sam Whitfield"] })
}

test "an exact charge may post from two days before its receipt to two weeks after" {
  day = each(1..=31)
  found = fits([charge(day, "NOPA", 40.00)], receipt(10, "Nopa", 40.00))
  expect found.is_empty() == not (8 <= day <= 24)
}

test "a tipped charge has a week to post" {
  day = each(1..=31)
  found = fits([charge(day, "NOPA", 48.00)], receipt(10, "Nopa", 40.00))
  expect found.is_empty() == not (8 <= day <= 17)
}

test "nobody tips a stationer or an airline" {
  expect fits([charge(2, "DELTA AIR 006", 480.00)], receipt(1, "Delta", 400.00)).is_empty()
  expect fits([charge(2, "STAPLES", 48.00)], receipt(1, "Staples", 40.00)).is_empty()
}

test "a run of exactly 13 digits rules out a tip, and nothing else" {
  digits = each(12, 13, 14, 26)
  number = "0162447719035".repeat(2).first_bytes(digits)
  printed = each("UNITED ~", "~ UNITED", "UNITED~TX", "UNITED 800 №~é").replace("~", number)
  expect fits([charge(2, printed, 489.20)], receipt(1, "United", 412.60)).is_empty()
    == (digits == 13)
  expect fits([charge(2, printed, 489.20)], receipt(1, "United", 489.20)).size == 1
  expect fits([charge(2, printed, 117.00)], euro_receipt(1, "United", 100.00)).size == 1
}

test "an unlike name needs a prompt charge for the same, uneven amount" {
  expect fits([charge(5, "JKL", 40.17)], receipt(1, "Nopa", 40.17)).size == 1
  expect fits([charge(6, "JKL", 40.17)], receipt(1, "Nopa", 40.17)).is_empty()
  expect fits([charge(2, "JKL", 40.00)], receipt(1, "Nopa", 40.00)).is_empty()
  expect fits([charge(2, "JKL", 48.17)], receipt(1, "Nopa", 40.17)).is_empty()
}

test "a nickname is as good as the name" {
  known = Knowledge { nicknames: [Nickname { stem: "jkl", taught_by: receipt(1, "Nopa", 9.00) }] }
  found = find_fits(
    [charge(2, "JKL 77", 48.00), charge(2, "NOPA", 48.00)],
    [receipt(1, "Nopa", 40.00)],
    known,
  )
  expect found.map(fit => fit.naming) == [:nickname, :same]
  expect found[0].score() == found[1].score()
}

test "a receipt stays with the cardholder that it names" {
  fares = [
    charge(2, "LYFT", 18.00, who: "Dana Whitfield"),
    charge(2, "LYFT", 18.00, who: "Sam Whitfield"),
  ]
  who = each("dana", "D. Whitfield", "Whitfield, Dana")
  expect fits(fares, receipt(1, "Lyft", 18.00, who: who)).flat_map(fit => fit.made.charges)
    == [fares[0]]
  expect fits(fares, receipt(1, "Lyft", 18.00, who: "The intern")).size == 2
}

test "an order's parts are picked out from the merchant's other charges" {
  charges = [
    charge(2, "AMZN Mktp", 24.99),
    charge(3, "AMZN Mktp", 7.77),
    charge(3, "STAPLES", 61.20),
    charge(4, "AMZN Mktp", 61.20),
    charge(22, "Amazon.com", 13.81),
    charge(23, "Amazon.com", 13.81),
  ]
  found = fits(charges, receipt(1, "Amazon", 100.00))
  expect found.map(fit => fit.made.charges) == [[charges[0], charges[3], charges[4]]]
}

test "a foreign bill can be charged in parts, with or without quoted amounts" {
  bill = euro_receipt(1, "Lutetia", 400.00)
  quoted = [
    charge(1, "LUTETIA", 116.00, euros: 100.00),
    charge(4, "LUTETIA", 349.00, euros: 300.00),
  ]
  bare = [charge(1, "LUTETIA", 116.00), charge(4, "LUTETIA", 349.00)]
  expect fits(quoted, bill).map(fit => fit.made.exchange) == [5.00]
  expect fits(bare, bill).map(fit => fit.made.exchange) == [5.00]
}

test "what was declined isn't found again" {
  declined = Pairing { receipt: receipt(1, "Nopa", 40.00), charges: [charge(2, "NOPA", 40.00)] }
  expect find_fits(declined.charges, [declined.receipt], Knowledge { declined: [declined] })
    .is_empty()
}

test "an order has up to six parts" {
  count = each(6, 7)
  parts = List.filled_by(count, at => charge(2 + at, "AMZN", 11.50))
  bill = each(receipt(1, "Amazon", total(parts)), euro_receipt(1, "Amazon", Money(10) * count))
  expect fits(parts, bill).size == if count == 6 { 1 } else { 0 }
}

test "parts are sought among the 14 nearest charges that have no exact receipt" {
  (nearer, is_one_paired, is_found) = each((12, false, true), (13, false, false), (13, true, true))
  others = List.filled_by(nearer, at => charge(2, "AMZN", Money.units(101 + at)))
  parts = [charge(3, "AMZN", 60.00), charge(4, "AMZN", 40.00)]
  var bills: List<Receipt> = [receipt(1, "Amazon", 100.00)]
  if is_one_paired { bills.push(receipt(1, "Amazon", 1.01)) }

  expect find_fits(parts + others, bills, Knowledge {}).any(fit => fit.made.charges == parts)
    == is_found
}

test "a second receipt isn't fitted to an order's parts by adding a tip" {
  parts = [charge(2, "NOPA", 30.00), charge(3, "NOPA", 20.00)]
  bills = [receipt(1, "Nopa", 50.00), receipt(1, "Nopa", 45.00)]
  expect find_fits(parts, bills, Knowledge {}).map(fit => fit.made.receipt) == [bills[0]]
}

// These days are at and just past the limits from each other, and the amounts often add up.
const drawn_days = [1, 3, 4, 5, 24, 25]

type Draw = Int where 0 <= it <= 5
type Drawn { day: Draw, tens: Draw }

test "the parts that are found are those that trying every set finds, each once" (
  posted: [Drawn; 7],
  kept: [Drawn; 3],
) {
  // Each receipt is for more than any charge, so none has an exact partner.
  charges = List.filled_by(7, at => Charge {
    ..charge(drawn_days[posted[at].day], "AMZN", Money(10) * (posted[at].tens - 1)),
    repeat: at,
  })

  bills = List.filled_by(3, at => Receipt {
    ..receipt(drawn_days[kept[at].day], "Amazon", Money(10) * (5 + kept[at].tens % 3)),
    repeat: at,
  })

  var expected = List<(Int, Int)>()
  for bill in bills {
    for mask in 0..128 {
      parts = charges.filter(part => (mask >> part.repeat) & 1 == 1)
      are_near =
        parts.all(part => part.amount > 0 and -2 <= Int(part.date.day) - bill.date.day <= 21)
      if are_near and parts.size <= 6 and total(parts) == bill.amount {
        expected.push((bill.repeat, mask))
      }
    }
  }

  found = find_fits(charges, bills, Knowledge {}).map(fit => fit.made)
  expect found
      .map(made => (made.receipt.repeat, made.charges.sum(part => 1 << part.repeat)))
      .sorted()
    == expected
}

test "a receipt that has an exact charge isn't a reason to look for parts" {
  charges = [charge(2, "AMZN", 100.00), charge(2, "AMZN", 60.00), charge(2, "AMZN", 40.00)]
  expect fits(charges, receipt(1, "Amazon", 100.00)).map(fit => fit.made.charges) == [[charges[0]]]
}

test "the statement's order doesn't decide which of a day's charges are the nearest 14" {
  charges = List.filled_by(15, at => charge(2, "AMZN", Money.units(1 << at)))
  bill = receipt(1, "Amazon", Money.units(3 << each(0..14)))
  expect fits(charges, bill) == fits(charges.reversed(), bill)
}

type Fare { day: Draw, is_sams: Bool }

test "leaving out some of many sets of parts changes no proposal" (
  posted: [Fare; 9],
  other_day: Draw,
) {
  charges = List.filled_by(9, at => Charge {
    ..charge(
      2 + 2 * posted[at].day,
      "LYFT",
      12.00,
      who: if posted[at].is_sams { "Sam" } else { "" },
    ),
    repeat: at,
  })

  // Any three charges add up to the first receipt, and one with a tip is the second.
  bills = [receipt(each(1, 4), "Lyft", 36.00, who: "Sam"), receipt(9 + other_day, "Lyft", 10.00)]
  known = Knowledge { cardholders: ["Sam"] }
  var groups = List<List<Posted>>()
  for mask in 1..512 {
    parts = charges.filter(part => (mask >> part.repeat) & 1 == 1)
    if parts.size <= 3 {
      groups.push(parts.sorted_by(part => part.key()).map(part => Posted(part)))
    }
  }

  all_fits = try_all(bills.filter_map(bill => Sought.of(bill, known)), groups, [], [])
  expect Set.of(advise(find_fits(charges, bills, known)).proposals)
    == Set.of(advise(all_fits).proposals)
}

type Crowd = Int where 9 <= it <= 13

test "no part is proposed if an equal charge would do as well in its place" (
  crowd: Crowd,
  equals: [Fare; 3],
) {
  others = List.filled_by(crowd, repeat => Charge { ..charge(4, "AMZN", 1.01), repeat })
  first = charge(4, "AMZN", 60.00, who: "Sam")
  seconds = List.filled_by(3, at => Charge {
    ..charge(
      2 + 2 * equals[at].day,
      "AMZN",
      40.00,
      who: if equals[at].is_sams { "Sam" } else { "" },
    ),
    repeat: at,
  })

  bill = receipt(4, "Amazon", 100.00, who: "Sam")
  grades = seconds.map(part => (4 <= part.date.day <= 8, part.cardholder == "Sam"))
  found = find_fits(others + [first] + seconds, [bill], Knowledge { cardholders: ["Sam"] })
  for fit in advise(found).proposals {
    chosen = seconds.find_where(part => fit.made.charges.has(part)) else panic("it takes one")
    expect grades.count(grade => grade >= grades[chosen]) == 1
  }
}
