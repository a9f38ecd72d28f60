import ./examples { breakfast, charge, month_of, proposed_merchants, receipt, sample_month }

test "a match teaches each unguessable name once" {
  parts = [
    charge(2, "JKL HOSPITALITY 01", 5.00),
    charge(3, "JKL HOSPITALITY 02", 5.00),
    charge(3, "TARTINE MANUFACT", 5.00),
  ]
  made = Match(receipt(1, "Tartine Manufactory", 15.00), parts)
  known = lessons(made, [])
  expect known.map(nickname => nickname.stem) == ["jkl hospitality"]
  expect lessons(made, known).is_empty()
  expect stems_for(Name("tartine"), known) == ["jkl hospitality"]
  expect stems_for(Name("Souvla"), known).is_empty()
}

test "a nickname stands for its shop's other charges and no other shop's, however lines begin" {
  start = each(
    "",
    "SQ *",
    "POS DEBIT ",
    "CHECKCARD 1204 ",
    "PURCHASE AUTHORIZED ON 12/03 ",
    "RECURRING PAYMENT AUTHORIZED ON 12/03 ",
    "DEBIT CARD PURCHASE XXXX0042 ",
    "CARD PAYMENT TO ",
    "VISA CONTACTLESS ",
    "APPLE PAY SQ *",
  )
  made = Match(receipt(1, "Tartine", 5.00), [charge(2, "{start}JKL HOSPITALITY 01 RENO", 5.00)])
  stems = stems_for(Name("Tartine"), lessons(made, []))
  expect stems.has(Name("{start}JKL HOSPITALITY 02 OAKLAND").stem())
  expect not stems.has(Name("{start}SHELL OIL 01 RENO").stem())
}

test "a nickname is for its own merchant, whatever the note, and for no other in its town" {
  (first, second, is_shared) = each(
    ("Hilton Chicago", "Hilton", true),
    ("Team lunch at Tartine", "Client dinner at Tartine", true),
    ("Cafe Tartine", "Tartine Bakery", true),
    ("Hilton Chicago", "Chicago Taxi", false),
    ("Souvla San Francisco", "San Francisco Parking", false),
  )
  (teacher, other) = each((first, second), (second, first))
  known = lessons(Match(receipt(1, teacher, 5.00), [charge(2, "JKL 01", 5.00)]), [])
  expect stems_for(Name(other), known).has("jkl") == is_shared
}

// Saved nicknames begin this way.
expect Name("APPLE PAY SQ *JKL HOSPITALITY").stem() == "apple pay jkl"

test "a match teaches a nickname until it's undone" {
  var month = sample_month()
  month.accept(breakfast())
  expect proposed_merchants(month).has("Tartine")
  month.unmatch(breakfast().receipt)
  expect month == sample_month()
}

test "a bank's own wording isn't learned as a merchant's nickname" {
  var month = month_of(
    "Dec 4 PURCHASE AUTHORIZED ON 12/03 JKL 54.00\nDec 18 PURCHASE AUTHORIZED ON 12/17 SHELL 50.00",
    "Dec 3 Tartine 54.00\nDec 17 Tartine 50.00",
  )
  month.accept(Match(month.book.receipts[0], month.book.charges[..1]))
  expect proposed_merchants(month).is_empty()
}

test "undoing one match keeps a nickname that another match shows too" {
  var month =
    month_of("Dec 4 JKL 54.00\nDec 18 JKL 60.00", "Dec 3 Tartine 54.00\nDec 17 Tartine 60.00")
  for at in 0..2 {
    month.accept(Match(month.book.receipts[at], [month.book.charges[at]]))
  }

  month.unmatch(copy month.book.receipts[0])
  expect month.nicknames.map(nickname => nickname.stem) == ["jkl"]
}

type Pair = Int where 0 <= it <= 4
type Toggles = List<Pair> where it.size <= 12

test "in whatever order lines are matched and unmatched, the nicknames are those of the matches" (
  toggles: Toggles,
) {
  var month = month_of(
    "Dec 1 JKL 1.00\nDec 2 JKL 2.00\nDec 3 JKL 3.00\nDec 4 JKL 4.00\nDec 5 MLKN 5.00",
    "Dec 1 Nopa 1.00\nDec 2 Nopa 2.00\nDec 3 Nopa 3.00\nDec 4 Zuni 4.00\nDec 5 Zuni 5.00",
  )
  for at in toggles {
    made = Match(month.book.receipts[at], [month.book.charges[at]])
    if month.book.matches.has(made) { month.unmatch(made.receipt) } else { month.accept(made) }

    known = month.nicknames.map(one => (one.printed(), one.taught_by.merchant))
    shown = month.book.matches.map(one => (one.charges[0].merchant, one.receipt.merchant))
    expect known.sorted() == Set.of(shown).keys().sorted()
  }
}
