import test_tabs { css, open_tab, role }
import ../helpers { go_to, members_statement, open_sample, open_with }

with test_tabs

test "each list says what was read from it" {
  tab = open_tab("/")
  expect tab.is_disabled("Find matches")
  tab.type("Card charges", "12/05/26 NOPA 48.00\n\nTotal 60.50\n12/02/26 PEETS 12.50")
  tab.type("Receipts", "Dec 3 Nopa 40.00")
  expect tab.texts(css(".found"))
    == ["2 charges for $60.50, Dec 2, 2026 to Dec 5, 2026", "1 receipt, Dec 3, 2026 to Dec 3, 2026"]
  expect tab.texts(css(".problems li")) == ["Line 3 has no date that can be read: Total 60.50"]
  expect tab.is_enabled("Find matches")
}

test "the order of dates and the card's currency can be corrected" {
  tab = open_tab("/")
  tab.type("Card charges", "03/11/26 PRET 8.00")
  tab.type("Dates in card charges", "Day/month")
  tab.type("The card is billed in", "GBP")
  expect tab.texts(css(".found")) == ["1 charge for £8.00, Nov 3, 2026 to Nov 3, 2026"]
}

test "a list that's half typed is still there after a reload" {
  tab = open_tab("/")
  tab.type("Receipts", "Dec 3 Nop")
  tab.reload()
  expect tab.value("Receipts") == "Dec 3 Nop"
}

test "a new month asks first, and keeps nicknames and unmatched receipts" {
  tab = open_with("2026-11-04 JKL 54.17", "Nov 3 Tartine 54.17\nNov 30 Tartine €40 Dana")
  tab.click("Accept Tartine")
  go_to(tab, "Lists")
  tab.click("Start a new month")
  tab.click("Cancel")
  expect tab.value("Card charges") == "2026-11-04 JKL 54.17"

  tab.click("Start a new month")
  tab.click("Clear this month")
  expect tab.value("Card charges") == ""
  tab.type("Card charges", "2026-12-02 JKL 46.50")
  tab.click("Find matches")
  expect tab.texts(css(".receipt strong")) == ["€40.00"] and tab.is_visible("A nickname you taught")
}

test "clearing the sample leaves nothing of it" {
  tab = open_sample()
  tab.click("Accept Sketch")
  go_to(tab, "Lists")
  tab.click("Clear the sample")
  expect tab.value("Card charges") == "" and tab.value("Receipts") == ""
  tab.click("Nicknames & rates")
  expect tab.count(css(".nickname")) == 0
}

test "edits have to be used or discarded before a new month" {
  tab = open_with("Dec 5 NOPA 48.00", "")
  go_to(tab, "Lists")
  tab.type("Card charges", "")
  expect not tab.is_visible("Start a new month")
  tab.click("Discard my edits")
  tab.click("Discard")
  expect tab.value("Card charges") == "Dec 5 NOPA 48.00" and tab.is_visible("Start a new month")
}

const taxed_receipts = """
  Date,Vendor,Amount,Tax,Total
  12/02/2026,Lowe's,50.00,4.25,54.25
  12/04/2026,Staples,10.00,0.85,
  """

test "sales tax isn't a tip" {
  tab = open_with("12/03/2026 LOWES #01907 54.25", taxed_receipts)
  expect tab.texts(css(".sum dt, .sum dd")) == ["Receipt", "$54.25", "Charged", "$54.25"]
  go_to(tab, "Lists")
  expect tab.texts(css(".found"))[1] == "1 receipt, Dec 2, 2026 to Dec 2, 2026"
  expect tab.texts(css(".taken b")) == ["Date", "Vendor", "Total"]
  expect tab.texts(css(".problems li"))
    == ["Line 3 has no amount that can be read: 12/04/2026,Staples,10.00,0.85,"]
}

test "whatever heads the cardholders, the page says what it took, or that it found none" {
  set_time_limit(2m)
  (heading, is_known) = each(
    ("Cardholder", true),
    ("Member Name", true),
    ("CARD MEMBER NAME", true),
    ("Card Holder Name", true),
    ("employee_name", true),
    ("User", true),
    ("Spender", false),
  )
  other = each("Card No.", "Notes")
  text = "{other},Posted,Payee,Cost,{heading}\n0042,Dec 3,Nopa,48.00,Dana"
  tab = open_with(text, text.replace("48.00", "9.00"))
  (ending, holder) = if is_known {
    ("cardholder from {heading}", "Dana")
  } else if other == "Card No." {
    ("cardholder from {other}", "0042")
  } else {
    (Text("no cardholder"), "")
  }

  expect tab.texts(css(".who")).join("") == holder.repeat(2)
  go_to(tab, "Lists")
  said = "Date from Posted, merchant from Payee, amount from Cost, and {ending}."
  expect tab.texts(css(".taken")) == [said, said]
  expect tab.count(css(".box .warning")) == if holder.is_empty() { 1 } else { 0 }
}

test "each table in a list has its own columns named" {
  tab = open_tab("/")
  text = "{members_statement}\nPosted,Payee,Amount,Spender\nDec 5,SHELL,30.00,Al"
  tab.type("Card charges", text)
  expect tab.texts(css(".taken")) == [
    "Under line 1: Date from Date, merchant from Description, amount from Debit, and cardholder from Member Name.",
    "Under line 4: Date from Posted, merchant from Payee, amount from Amount, and no cardholder.",
  ]
  expect tab.count(css(".box .warning")) == 1
  tab.type("Card charges", text.replace("Spender", "Cardholder"))
  expect tab.count(css(".box .warning")) == 0
}

test "every line that's left out can be seen, however many there are" {
  tab = open_tab("/")
  tab.type("Receipts", List.filled_by(7, n => "Dec 3 Nopa{"!".repeat(n)}").join("\n"))
  expect tab.count(css(".problems li")) == 5
  tab.click("Show 2 more")
  expect tab.texts(css(".problems li")) == List.filled_by(
    7,
    n => "Line {n + 1} has no amount that can be read: Dec 3 Nopa{"!".repeat(n)}",
  )
}

test "on a phone, the charges are above the receipts, and each takes the page's width" {
  set_time_limit(2m)
  tab = open_tab("/")
  tab.resize(390, 800)
  charges = tab.bounding_box(role(:group, "Card charges list"))
  receipts = tab.bounding_box(role(:group, "Receipts list"))
  expect charges.y + charges.height <= receipts.y
  expect charges.width >= 350.0 and receipts.width >= 350.0

  tab.type("Card charges", "Dec 5 NOPA 48.00")
  tab.type("Receipts", "Dec 3 Nopa 48.00")
  tab.click("Find matches")
  expect tab.is_visible("Accept Nopa")
}

test "at any width, the boxes are side by side just if there's room to read both" {
  set_time_limit(2m)
  tab = open_tab("/")
  tab.paste("Card charges", "Dec 3 {"NOPA".repeat(40)} -48.00\nDec 4 A 1.00\nDec 5 B 1.00\n?")
  for width in [320, 390, 600, 700, 768, 1280] {
    tab.resize(width, 800)
    charges = tab.bounding_box(role(:group, "Card charges list"))
    receipts = tab.bounding_box(role(:group, "Receipts list"))
    expect not tab.overflows_horizontally(css("html"))
    if width >= 768 {
      expect charges.y == receipts.y and charges.width == receipts.width
    } else {
      expect charges.y + charges.height <= receipts.y
      expect charges.width == F64(width - 32) and receipts.width == F64(width - 32)
    }
  }
}

const doubtful_receipts = """
  Dec 10 Bistro Paul €45.00 (VAT €4.09)
  Dec 10 Bistro Paul €45.00 (VAT 4.09)
  Dec 10 Bistro Paul €40.00 tip €5.00
  Dec 10 Bistro Paul €45.00 $51.75
  Dec 11 Dinner £120 (£20 tip)
  Dec 7 Taxi 45 EUR 4421
  """

test "a receipt with two amounts is pointed out, and isn't counted" {
  tab = open_tab("/")
  tab.paste("Receipts", doubtful_receipts)
  expect tab.count(css(".found")) == 0
  tab.click("Show 1 more")
  expect tab.texts(css(".problems .printed")).join("\n") == doubtful_receipts
  expect tab.texts(css(".problems li")).all(said => said.contains("has more than one amount"))
}
