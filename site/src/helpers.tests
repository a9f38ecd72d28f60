// Steps that many page tests take.
import test_tabs { BrowserTab, css, open_tab }

pub fn open_with(charges: Str, receipts: Str) -> BrowserTab {
  tab = open_tab("/")
  tab.paste("Card charges", charges)
  tab.paste("Receipts", receipts)
  tab.click("Find matches")
  tab
}

pub fn open_sample() -> BrowserTab {
  tab = open_tab("/")
  tab.click("Try a sample month")
  tab.click("Find matches")
  tab
}

// Opens the page with this text as its saved month.
pub fn open_saved(month: Str) -> BrowserTab {
  tab = open_tab("/")
  tab.store(:local, "month", month)
  tab.reload()
  tab
}

pub fn go_to(tab: BrowserTab, step: Str) { tab.click(css(".step-name", text: step)) }

// The proposed receipts' merchants. That screen has to be showing, since any other has none.
pub fn proposed(tab: BrowserTab) -> List<Text> {
  expect tab.is_visible("Proposed matches")
  tab.texts(css(".proposal .receipt .merchant"))
}

// The title of the dialog that's open, if one is.
pub fn question(tab: BrowserTab) -> List<Text> { tab.texts(css("dialog h2")) }

// The card on the leftovers screen that's for this amount.
pub fn card_for(amount: Str) -> Text { css(".line strong", text: amount) }

// Opens the report of a small month with a tip, a conversion, parts, a refund and a missing
// receipt.
pub fn open_report() -> BrowserTab {
  charges = """
    2026-12-05 NOPA 48.00 Sam
    2026-12-09 LUTETIA 113.50 Sam
    2026-12-03 AMZN 20.00 Dana
    2026-12-06 AMZN 10.01 Dana
    2026-12-07 =SHELL 58.03 Dana
    2026-12-08 STAPLES -5.00 Dana
    """
  tab = open_with(charges, "Dec 3 Nopa 40.00\nDec 8 Lutetia €100\nDec 2 Amazon 30.01")
  for merchant in ["Amazon", "Lutetia", "Nopa"] { tab.press_in("Accept {merchant}", "enter") }
  go_to(tab, "Report")
  tab
}

pub const members_statement = """
  Status,Date,Description,Debit,Credit,Member Name
  Cleared,12/03/2026,NOPA,48.00,,DANA WHITFIELD
  Cleared,12/04/2026,STAPLES,20.10,,SAM LEE
  """

pub const statement_with_credits = """
  Dec 3 NOPA - 48.00
  Dec 4 STAPLES 20.10
  Dec 5 SHELL 30.00
  Dec 6 LYFT 24.60
  Dec 8 PAYMENT -500.00
  """

pub const december_statement = """
  Date,Description,Amount,Cardholder,Foreign amount,Foreign currency
  2026-12-03,NOPA,48.00,Dana,,
  2026-12-05,STAPLES,20.10,Dana,,
  2026-12-09,SNCF,58.50,Priya,50.00,EUR
  2026-12-15,PARKING,6.00,Sam,,
  2026-12-20,PAYMENT,-500.00,Dana,,
  2026-12-29,AMAZON,31.07,Dana,,
  2026-12-30,LYFT,24.60,Sam,,
  """

const december_receipts = """
  Date,Merchant,Amount,Cardholder
  2026-12-04,Staples,20.10,Dana
  2026-12-28,Amazon,83.18,Dana
  """

// Opens the lists of a December in which Staples is matched and PARKING is waived.
pub fn open_december() -> BrowserTab {
  tab = open_with(december_statement, december_receipts)
  tab.click("Accept Staples")
  go_to(tab, "Missing")
  tab.click("Waive PARKING")
  go_to(tab, "Lists")
  tab
}

pub fn start_new_month(tab: BrowserTab) {
  go_to(tab, "Lists")
  tab.click("Start a new month")
  tab.click("Clear this month")
}

// NOPA, SNCF, AMAZON and LYFT are carried into this month, and so is the Amazon receipt.
pub fn open_january() -> BrowserTab {
  tab = open_december()
  start_new_month(tab)
  tab
}

pub fn type_statement(tab: BrowserTab, lines: [Str]) {
  go_to(tab, "Lists")
  tab.type("Card charges", "Date,Description,Amount,Cardholder\n{lines.join("\n")}")
}

pub fn add_receipt(tab: BrowserTab, line: Str) {
  go_to(tab, "Lists")
  tab.type("Receipts", "{tab.value("Receipts").trim_end()}\n{line}")
}

// Each cardholder, and what they're missing.
pub fn owed(tab: BrowserTab) -> List<Text> {
  go_to(tab, "Missing")
  tab.texts(css("article h2, .owed"))
}

// The lines of the screen's download.
pub fn download(tab: BrowserTab) -> List<Text> {
  tab.click("Download CSV")
  file = tab.downloads().last() else panic("it was downloaded")
  file.text().trim_prefix("\u{feff}").lines().map(line => Text(line))
}
