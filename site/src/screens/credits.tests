import test_tabs { css, open_tab }
import ../helpers { owed, statement_with_credits }

with test_tabs

test "credits are listed before any matches are found" {
  tab = open_tab("/")
  tab.paste("Card charges", statement_with_credits)
  expect tab.texts(css(".credits p"))
    == ["2 lines were read as credits, for $548.00. They need no receipt."]
  expect tab.texts(css(".credits li span"))
    == ["Dec 3", "NOPA", "$48.00", "Dec 8", "PAYMENT", "$500.00"]
}

test "nothing is said of credits if the statement has none" {
  tab = open_tab("/")
  tab.paste("Card charges", "12/03/2026,NOPA,48.00,-\n12/04/2026,TRIAL,0.00,Dana")
  tab.paste("Receipts", "Dec 3 Staples -5.00")
  expect tab.count(css(".found")) == 2 and not tab.has_text(css("main"), "credit")
}

test "the credits are those of a statement as it's read, in the currency that's chosen" {
  tab = open_tab("/")
  tab.paste("Card charges", "Dec 3 PRET -8.00\nDec 4 TESCO -9.00\nDec 5 REFUND 3.00")
  tab.type("The card is billed in", "GBP")
  expect tab.texts(css(".credits p, .credits .printed"))
    == ["1 line was read as a credit, for £3.00. It needs no receipt.", "REFUND"]
}

test "every credit is counted and can be seen, however many there are" {
  tab = open_tab("/")
  tab.paste("Card charges", "Dec 3 NOPA 9.00\nDec 4 REFUND -2.00\n".repeat(7))
  expect tab.texts(css(".credits p"))
    == ["7 lines were read as credits, for $14.00. They need no receipt."]
  expect tab.count(css(".credits li")) == 5
  tab.click("Show 2 more credits")
  expect tab.count(css(".credits li")) == 7
}

const typed_refund = """
  Dec 4 NOPA $ 48.00 Dana
  Dec 4 ZUNI $ 20.00 Dana
  Dec 5 STAPLES $ 24.99 CR Dana
  """

const exported_refund = """
  Date,Description,Amount,Type,Cardholder
  2026-12-04,NOPA,48.00,Debit,Dana
  2026-12-04,ZUNI,20.00,Debit,Dana
  2026-12-05,STAPLES,24.99,Credit,Dana
  """

test "nobody is chased for a refund that's marked CR or Credit" {
  set_time_limit(2m)
  tab = open_tab("/")
  tab.paste(
    "Card charges",
    each(
      Text(typed_refund),
      typed_refund.replace("$ 24.99", "USD 24.99"),
      typed_refund.replace("$ 24.99", "24.99 USD"),
      Text(exported_refund),
      exported_refund.replace("48.00", "-48.00").replace("20.00", "-20.00"),
    ),
  )
  expect tab.texts(css(".found")) == ["3 charges for $43.01, Dec 4, 2026 to Dec 5, 2026"]
  expect tab.texts(css(".credits li span")) == ["Dec 5", "STAPLES", "$24.99"]
  tab.click("Find matches")
  expect owed(tab) == ["Dana", "2 missing, for $68.00"]
}
