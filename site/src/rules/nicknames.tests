import ./examples { charge, receipt }

test "a match teaches each unguessable name once" {
  parts = [
    charge(2, "JKL HOSPITALITY 01", 5.00),
    charge(3, "JKL HOSPITALITY 02", 5.00),
    charge(3, "TARTINE MANUFACT", 5.00),
  ]
  made = Match(receipt(1, "Tartine Manufactory", 15.00), parts)
  known = lessons(made, [])
  expect known.map(nickname => nickname.stem) == ["jkl hospitality"]
  expect lessons(made, known).is_empty()
  expect stems_for(Name("tartine"), known) == ["jkl hospitality"]
  expect stems_for(Name("Souvla"), known).is_empty()
}

test "a nickname stands for its shop's other charges and no other shop's, however lines begin" {
  start = each(
    "",
    "SQ *",
    "POS DEBIT ",
    "CHECKCARD 1204 ",
    "PURCHASE AUTHORIZED ON 12/03 ",
    "RECURRING PAYMENT AUTHORIZED ON 12/03 ",
    "DEBIT CARD PURCHASE XXXX0042 ",
    "CARD PAYMENT TO ",
    "VISA CONTACTLESS ",
    "APPLE PAY SQ *",
  )
  made = Match(receipt(1, "Tartine", 5.00), [charge(2, "{start}JKL HOSPITALITY 01 RENO", 5.00)])
  stems = stems_for(Name("Tartine"), lessons(made, []))
  expect stems.has(Name("{start}JKL HOSPITALITY 02 OAKLAND").stem())
  expect not stems.has(Name("{start}SHELL OIL 01 RENO").stem())
}

test "a nickname is for its own merchant, whatever the note, and for no other in its town" {
  (first, second, is_shared) = each(
    ("Hilton Chicago", "Hilton", true),
    ("Team lunch at Tartine", "Client dinner at Tartine", true),
    ("Cafe Tartine", "Tartine Bakery", true),
    ("Hilton Chicago", "Chicago Taxi", false),
    ("Souvla San Francisco", "San Francisco Parking", false),
  )
  (teacher, other) = each((first, second), (second, first))
  known = lessons(Match(receipt(1, teacher, 5.00), [charge(2, "JKL 01", 5.00)]), [])
  expect stems_for(Name(other), known).has("jkl") == is_shared
}

// Saved nicknames begin this way.
expect Name("APPLE PAY SQ *JKL HOSPITALITY").stem() == "apple pay jkl"
