import test_tabs { css }
import ../helpers { go_to, open_with }

with test_tabs

const two_dinners = "Dec 3 Nopa 40.00\nDec 4 Nopa 41.00"

test "two receipts that fit a charge equally well are both offered, and neither is proposed" {
  tab = open_with("Dec 5 NOPA 48.00", two_dinners)
  expect tab.is_visible("Which receipt is this?")
  expect tab.texts(css(".subject strong")) == ["$48.00"]
  expect tab.texts(css(".option .sum dd"))
    == ["$40.00", "+$8.00", "$48.00", "$41.00", "+$7.00", "$48.00"]
  expect tab.texts(css(".receipt small:not(.who)")) == ["Receipt of Dec 3", "Receipt of Dec 4"]
  go_to(tab, "Proposals")
  expect tab.is_visible("There are no proposals to review.")
}

test "choosing one receipt frees the other for another charge" {
  tab = open_with("Dec 5 NOPA 48.00\nDec 6 NOPA 49.00", two_dinners)
  tab.click(css("article:first-child .option:last-child button"))
  tab.click("Review the proposals")
  expect tab.texts(css(".sum dd")) == ["$40.00", "+$9.00", "$49.00"]
}

test "a receipt that fits two charges is a question, and both can be refused" {
  tab = open_with("Dec 17 ZOOM 15.99\nDec 18 ZOOM 15.99", "Dec 17 Zoom 15.99")
  expect tab.is_visible("Which charge paid this?")
  expect tab.texts(css(".option .charge small:not(.who)")) == ["Charged Dec 17", "Charged Dec 18"]
  tab.click("None of these")
  expect tab.is_visible("There are no close calls.")
  go_to(tab, "Proposals")
  expect tab.is_visible("There are no proposals to review.")
}

test "two receipts that fit the same parts are both offered" {
  tab = open_with(
    "Dec 3 LUTETIA 116.00\nDec 4 LUTETIA 349.00\nDec 24 LUTETIA 200.00",
    "Dec 1 Lutetia €400\nDec 3 Lutetia €405",
  )
  expect tab.texts(css(".subject strong")) == ["$116.00", "$349.00"]
  expect tab.texts(css(".option .receipt strong")) == ["€400.00", "€405.00"]
}
