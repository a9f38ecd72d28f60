import ./examples { month_of }

// These begin with each other, or with the same letter.
const given_names = ["Dan", "Dana", "Al", "Alice", "Sam", "Li"]
const surnames = ["Smith", "Allen", "Daniels", "Lin", "Samson", "Smithson"]

type Draw = Int where 0 <= it <= 5
type Person { given: Draw, surname: Draw }

test "a receipt names just those who have its names and its initial" (people: [Person; 4]) {
  full_names = people.map(one => "{given_names[one.given]} {surnames[one.surname]}")
  (given, surname) = (given_names[people[0].given], surnames[people[0].surname])
  initial = given.first_bytes(1)
  (written, start, end) = each(
    ("{given}", "{given} ", Text()),
    ("{surname}", Text(), " {surname}"),
    ("{surname}, {given}", "{given} ", " {surname}"),
    ("{initial}. {surname}", "{initial}", " {surname}"),
  )
  expect named_by(written, full_names)
    == full_names.filter(name => name.starts_with(start) and name.ends_with(end))
}

test "a name that's cut short still names a cardholder, if it's nobody's whole name" {
  cardholders: List<Text> = ["Christopher Lee", "Sam Lee"]
  expect named_by("Chris", cardholders) == cardholders[..1]
}

test "a receipt isn't proposed for a colleague whose name is a little like its own" {
  (named, owner, other) = each(
    ("Dana", "Dana", "Dan"),
    ("Dan", "Dan Lee", "Dana Smith"),
    ("S. Smith", "Sam Smith", "Dana Smith"),
  )
  month = month_of("Dec 2 LYFT 18.00 {other}\nDec 9 NOPA 5.00 {owner}", "Dec 1 Lyft 18.00 {named}")
  expect month.advice().proposals.is_empty()
}
