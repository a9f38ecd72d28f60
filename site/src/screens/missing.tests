import test_tabs { BrowserTab, css, open_tab }
import ../helpers {
  add_receipt, go_to, members_statement, open_january, open_with, owed, start_new_month,
  type_statement,
}

with test_tabs

const statement = """
  Dec 5 NOPA 48.00 Sam
  Dec 6 SHELL 58.03 DANA
  Dec 2 ANNUAL FEE 95.00 Dana
  Dec 9 STAPLES -24.99 Dana
  """

fn open_missing() -> BrowserTab {
  tab = open_with(statement, "Dec 3 Nopa 40.00")
  tab.click("Accept Nopa")
  go_to(tab, "Missing")
  tab
}

test "each cardholder has their own list, without matched charges or refunds" {
  tab = open_missing()
  expect tab.texts(css("article h2")) == ["Dana", "Sam"]
  expect tab.texts(css(".owed")) == ["2 missing, for $153.03", "Nothing missing"]
  expect tab.texts(css("article li strong")) == ["$95.00", "$58.03"]
  expect tab.texts(css("aside li strong")) == ["-$24.99"]
}

test "a charge is missing while its proposal waits, and the screen points to that" {
  tab = open_missing()
  tab.click("Undo")
  expect tab.texts(css(".owed"))[1] == "1 missing, for $48.00" and tab.is_visible("1 proposal")
}

test "a fee can be waived and restored" {
  tab = open_missing()
  tab.click("Waive ANNUAL FEE")
  expect tab.texts(css(".owed"))[0] == "1 missing, for $58.03"
  tab.click("Restore ANNUAL FEE")
  expect tab.texts(css(".owed"))[0] == "2 missing, for $153.03"
}

test "a reminder lists what one person owes" {
  tab = open_missing()
  tab.click("Copy reminder for Dana")
  expect tab.copied() == """
    Hello Dana,

    Could you send me the receipts for these charges?

    - Dec 2: ANNUAL FEE, $95.00
    - Dec 6: SHELL, $58.03

    Thank you!
    """
}

test "charges with no cardholder are still listed" {
  tab = open_with("Dec 5 NOPA 48.00", "")
  go_to(tab, "Missing")
  expect tab.texts(css("article h2")) == ["Company card"]
}

test "with no charges, it says what to do" {
  tab = open_tab("/")
  go_to(tab, "Missing")
  expect tab.is_visible("Paste the card's charges to see who owes what.")
}

test "a Member Name column gives each cardholder their own list" {
  tab = open_with(members_statement, "")
  expect tab.texts(css("article h2, .owed"))
    == ["Dana Whitfield", "1 missing, for $48.00", "Sam Lee", "1 missing, for $20.10"]
}

test "a statement with no cardholder column has one list, and the page says why" {
  tab = open_with(members_statement.replace("Member Name", "Spender"), "")
  expect tab.texts(css("article h2, .owed")) == ["Company card", "2 missing, for $68.10"]
  go_to(tab, "Lists")
  expect tab.texts(css(".box .warning")) == [
    "No cardholder column was found, so these charges go on “Company card”. Heading one “Cardholder” mends that.",
  ]
}

test "a payment that's copied from a statement needs no receipt" {
  payment = each("PAYMENT THANK YOU - $500.00", "PAYMENT - THANK YOU - $500.00")
  tab = open_with("Dec 3 Dec 4 NOPA $48.00\nDec 5 Dec 6 STAPLES $20.10\nDec 8 Dec 8 {payment}", "")
  expect tab.texts(css(".owed")) == ["2 missing, for $68.10"]
  expect tab.texts(css("aside h2, aside .printed, aside strong, aside .badge"))
    == ["No receipt needed", "PAYMENT THANK YOU", "-$500.00", "Credit"]
}

test "dashes that only separate a line's parts don't excuse a purchase" {
  tab = open_with(
    "Dec 3 - NOPA - 48.00\nDec 4 STAPLES 20.10\nDec 5 SHELL 30.00",
    "Dec 3 Nopa - $48.00",
  )
  expect tab.texts(css(".receipt .merchant, .sum dd")) == ["Nopa", "$48.00", "$48.00"]
  go_to(tab, "Missing")
  expect tab.texts(css(".owed")) == ["3 missing, for $98.10"]
}

test "a cell that only has a star doesn't turn shops into cardholders" {
  export = """
    "12/03/2026","-48.00","*","","TST* NOPA SAN FRANCISCO CA"
    "12/05/2026","-20.10","*","","STAPLES 00114"
    """
  tab = open_with(export, "Dec 3 Nopa 40.00")
  expect tab.texts(css(".charge .merchant, .sum .tip dd"))
    == ["TST* NOPA SAN FRANCISCO CA", "+$8.00"]
  tab.click("Accept Nopa")
  go_to(tab, "Missing")
  expect tab.texts(css("article h2, article .printed, article li strong"))
    == ["Company card", "STAPLES 00114", "$20.10"]
}

test "a receipt or a waiver settles just one of several identical charges" {
  tab = open_with("Dec 5 BART 2.90 Sam\n".repeat(4), "Dec 5 Bart 2.90")
  tab.click(css(".option:last-child button"))
  go_to(tab, "Missing")
  expect tab.texts(css(".owed")) == ["3 missing, for $8.70"]
  tab.click(css("article li:first-child button"))
  tab.reload()
  expect tab.texts(css(".owed, article li strong")) == ["2 missing, for $5.80", "$2.90", "$2.90"]
  expect tab.texts(css("aside li strong")) == ["$2.90"]
}

test "carried charges head their list with their months, and are asked for first" {
  set_time_limit(2m)
  tab = open_january()
  type_statement(tab, ["2026-12-01,SHELL,30.00,Dana"])
  tab.click("Find matches")
  go_to(tab, "Missing")
  expect tab.texts(css("article:first-child :is(.printed, .months)"))
    == ["NOPA", "Carried 1 month", "AMAZON", "Carried 1 month", "SHELL"]
  tab.click("Copy reminder for Dana")
  expect tab.copied() == """
    Hello Dana,

    The receipts for these charges are overdue. Could you send them to me?

    - Dec 3: NOPA, $48.00
    - Dec 29: AMAZON, $31.07

    Could you also send me the receipt for this charge?

    - Dec 1: SHELL, $30.00

    Thank you!
    """

  tab.click("Copy reminder for Priya")
  expect tab.copied() == """
    Hello Priya,

    The receipt for this charge is overdue. Could you send it to me?

    - Dec 9: SNCF, $58.50

    Thank you!
    """

  start_new_month(tab)
  go_to(tab, "Missing")
  expect tab.texts(css("article:first-child .months"))
    == ["Carried 2 months", "Carried 2 months", "Carried 1 month"]
}

test "a carried charge is only waived with a reason, which is shown until it's restored" {
  set_time_limit(2m)
  reason = "Lost, approved by finance"
  tab = open_january()
  go_to(tab, "Missing")
  tab.click("Waive LYFT")
  for blank in ["", "   ", "\u{a0}\u{3000}"] {
    tab.type("Reason", blank)
    tab.press_in("Reason", "enter")
    expect tab.is_visible("A carried charge can't be waived without a reason.")
  }

  tab.click("Cancel")
  expect tab.count(css("aside")) == 0

  tab.click("Waive LYFT")
  tab.type("Reason", " {reason} ")
  tab.click("Waive it")
  expect tab.count(css("dialog")) == 0
  tab.reload()
  go_to(tab, "Missing")
  tab.set_printing(true)
  expect tab.texts(css("aside :is(.printed, .months, .reason)"))
    == ["LYFT", "Carried 1 month", reason]

  tab.set_printing(false)
  tab.click("Restore LYFT")
  expect tab.count(css(".reason, dialog")) == 0
  expect tab.texts(css("article:last-child :is(.printed, .months)")) == ["LYFT", "Carried 1 month"]
  tab.click("Waive LYFT")
  expect tab.value("Reason") == ""
}

test "on a phone, a carried charge's mark doesn't cover a large amount" {
  set_time_limit(2m)
  tab = open_with("Dec 3 UNITED 12345.00 Dana", "")
  start_new_month(tab)
  go_to(tab, "Missing")
  tab.resize(320, 800)
  expect not tab.bounding_box(css(".months")).overlaps(tab.bounding_box(css("li strong")))
}

const numbered_shops = """
  2026-12-03,7-11,12.00,Dana
  Dec 5 7-11 9.00 Sam
  Dec 6 24/7 PARKING 8.00 Sam
  12/17 12/18 NOPA 5.00 Sam
  Dec 19 Dec 20 ZUNI 6.00 Sam
  """

test "a charge at 7-11 is on its cardholder's list, and its receipt is proposed" {
  set_time_limit(2m)
  tab = open_with(numbered_shops, "")
  expect owed(tab) == ["Dana", "1 missing, for $12.00", "Sam", "4 missing, for $28.00"]
  expect tab.texts(css("article .printed")) == ["7-11", "7-11", "24/7 PARKING", "NOPA", "ZUNI"]

  add_receipt(tab, "Dec 3 7-11 12.00")
  tab.click("Find matches")
  expect tab.texts(css("main h2, .charge strong, .charge .who, .receipt .merchant"))
    == ["$12.00", "Dana", "7-11"]
}
