import ./examples { charge, receipt }

test "a match teaches each unguessable name once" {
  parts = [
    charge(2, "JKL HOSPITALITY 01", 5.00),
    charge(3, "JKL HOSPITALITY 02", 5.00),
    charge(3, "TARTINE MANUFACT", 5.00),
  ]
  made = Match(receipt(1, "Tartine Manufactory", 15.00), parts)
  known = lessons(made, [])
  expect known.map(nickname => nickname.stem) == ["jkl hospitality"]
  expect lessons(made, known).is_empty()
  expect stems_for(Name("tartine"), known) == ["jkl hospitality"]
  expect stems_for(Name("Souvla"), known).is_empty()
}
