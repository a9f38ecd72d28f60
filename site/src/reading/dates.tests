import ../rules/examples { december }

fn date_in(text: Str, order: Order = :month_first) -> Text? {
  "{try (try read_date(text)).resolve(order, december(20))}"
}

test "the usual ways to write a date are read" {
  text = each(
    "2026-12-03",
    "2026/12/3",
    "12/3/26",
    "12-03-2026",
    "03.12.2026",
    "12/03",
    "Dec 3",
    "Dec. 3rd, 2026",
    "3 December 2026",
    "03-DEC-26",
    "2026-12-03T14:05:00Z",
    "12/3/2026 2:05 PM",
  )
  expect date_in(text) == "2026-12-03"
}

test "only bare numbers follow the list's order" {
  expect date_in("03/12/2026", order: :day_first) == "2026-12-03"
  expect date_in(each("2026-12-03", "Dec 3"), order: :day_first) == "2026-12-03"
}

test "a missing year is the nearest one" {
  expect date_in("Jan 2") == "2027-01-02" and date_in("Nov 30") == "2026-11-30"
}

test "amounts and impossible days aren't dates" {
  expect date_in(
    each("", "12.03", "-12.03", "12,03", "12 03", "2/30/2026", "13/13", "7-Eleven", "May")
  ) is none
}

test "no text makes it panic" (text: Text) { _ = date_in(text) }
