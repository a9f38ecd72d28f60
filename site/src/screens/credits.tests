import test_tabs { css, open_tab }
import ../helpers { statement_with_credits }

with test_tabs

test "credits are listed before any matches are found" {
  tab = open_tab("/")
  tab.paste("Card charges", statement_with_credits)
  expect tab.texts(css(".credits p"))
    == ["2 lines were read as credits, for $548.00. They need no receipt."]
  expect tab.texts(css(".credits li span"))
    == ["Dec 3", "NOPA", "$48.00", "Dec 8", "PAYMENT", "$500.00"]
}

test "nothing is said of credits if the statement has none" {
  tab = open_tab("/")
  tab.paste("Card charges", "12/03/2026,NOPA,48.00,-\n12/04/2026,TRIAL,0.00,Dana")
  tab.paste("Receipts", "Dec 3 Staples -5.00")
  expect tab.count(css(".found")) == 2 and not tab.has_text(css("main"), "credit")
}

test "the credits are those of a statement as it's read, in the currency that's chosen" {
  tab = open_tab("/")
  tab.paste("Card charges", "Dec 3 PRET -8.00\nDec 4 TESCO -9.00\nDec 5 REFUND 3.00")
  tab.type("The card is billed in", "GBP")
  expect tab.texts(css(".credits p, .credits .printed"))
    == ["1 line was read as a credit, for £3.00. It needs no receipt.", "REFUND"]
}

test "every credit is counted and can be seen, however many there are" {
  tab = open_tab("/")
  tab.paste("Card charges", "Dec 3 NOPA 9.00\nDec 4 REFUND -2.00\n".repeat(7))
  expect tab.texts(css(".credits p"))
    == ["7 lines were read as credits, for $14.00. They need no receipt."]
  expect tab.count(css(".credits li")) == 5
  tab.click("Show 2 more credits")
  expect tab.count(css(".credits li")) == 7
}
