import test_tabs { css }
import ../helpers { open_with }

with test_tabs

test "a nickname can be forgotten" {
  tab = open_with(
    "Dec 4 JKL 54.17\nDec 18 JKL 132.00",
    "Dec 3 Tartine 54.17\nDec 17 Tartine 112.50",
  )
  tab.click("Accept Tartine")
  expect tab.count(css(".proposal")) == 1
  tab.click("Nicknames & rates")
  expect tab.texts(css(".nickname")) == ["JKL is Tartine"]
  tab.click("Forget JKL")
  tab.click("Done")
  expect tab.count(css(".proposal")) == 0
}

test "a new rate changes the exchange difference, and a bad one is refused" {
  tab = open_with("Dec 9 LUTETIA 113.50", "Dec 8 Lutetia €100")
  tab.click("Nicknames & rates")
  tab.type("USD per EUR", "1.1")
  tab.press("enter")
  tab.type("USD per EUR", "0")
  tab.press("enter")
  expect tab.value("USD per EUR") == "1.1" and tab.has_text(css("p.danger"), "above zero")
  tab.click("Done")
  expect tab.texts(css(".sum dd")) == ["$110.00", "+$3.50", "$113.50"]
}

test "a rate is kept if Done is pressed straight after typing it" {
  tab = open_with("Dec 9 LUTETIA 113.50", "Dec 8 Lutetia €100")
  tab.click("Nicknames & rates")
  tab.type("USD per EUR", "1,12")
  tab.click("Done")
  expect tab.texts(css(".sum dd")) == ["$112.00", "+$1.50", "$113.50"]
}

test "what was turned down can be offered again" {
  tab = open_with("Dec 5 NOPA 48.00", "Dec 3 Nopa 40.00")
  tab.click("Not a match: Nopa")
  tab.click("Nicknames & rates")
  tab.click("Offer it all again")
  tab.click("Done")
  expect tab.count(css(".proposal")) == 1
}

test "refusing a rate doesn't move the button that's being pressed" {
  set_time_limit(2m)
  refusal = "Enter a rate above zero and up to 10,000, with six decimals at most."
  tab = open_with("Dec 9 LUTETIA 113.50", "Dec 8 Lutetia €100")
  tab.click("Not a match: Lutetia")
  tab.click("Nicknames & rates")
  expect not tab.is_visible(css("[role=alert]", text: refusal))
  before = tab.bounding_box("Offer it all again")
  tab.type("USD per EUR", "")
  tab.press("enter")
  expect tab.is_visible(css("[role=alert]", text: refusal))
  expect tab.bounding_box("Offer it all again").y == before.y
}

test "the largest amount at the largest rate doesn't overflow" {
  tab = open_with(
    "Dec 9 LUTETIA 1.00\nDec 9 NOPA 5.00",
    "Dec 8 Lutetia €10,000,000,000\nDec 8 Nopa 5.00",
  )
  tab.click("Nicknames & rates")
  tab.type("USD per EUR", "10000")
  tab.press("enter")
  expect tab.value("USD per EUR") == "10000"
  tab.click("Done")
  expect tab.count(css(".proposal")) == 1
}
