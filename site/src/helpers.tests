// Steps that many page tests take.
import test_tabs { BrowserTab, css, open_tab }

pub fn open_with(charges: Str, receipts: Str) -> BrowserTab {
  tab = open_tab("/")
  tab.paste("Card charges", charges)
  tab.paste("Receipts", receipts)
  tab.click("Find matches")
  tab
}

pub fn open_sample() -> BrowserTab {
  tab = open_tab("/")
  tab.click("Try a sample month")
  tab.click("Find matches")
  tab
}

pub fn go_to(tab: BrowserTab, step: Str) { tab.click(css(".step-name", text: step)) }

// The card on the leftovers screen that's for this amount.
pub fn card_for(amount: Str) -> Text { css(".line strong", text: amount) }

// Opens the report of a small month with a tip, a conversion, parts, a refund and a missing
// receipt.
pub fn open_report() -> BrowserTab {
  charges = """
    2026-12-05 NOPA 48.00 Sam
    2026-12-09 LUTETIA 113.50 Sam
    2026-12-03 AMZN 20.00 Dana
    2026-12-06 AMZN 10.01 Dana
    2026-12-07 =SHELL 58.03 Dana
    2026-12-08 STAPLES -5.00 Dana
    """
  tab = open_with(charges, "Dec 3 Nopa 40.00\nDec 8 Lutetia €100\nDec 2 Amazon 30.01")
  for merchant in ["Amazon", "Lutetia", "Nopa"] { tab.press_in("Accept {merchant}", "enter") }
  go_to(tab, "Report")
  tab
}

pub const members_statement = """
  Status,Date,Description,Debit,Credit,Member Name
  Cleared,12/03/2026,NOPA,48.00,,DANA WHITFIELD
  Cleared,12/04/2026,STAPLES,20.10,,SAM LEE
  """

pub const statement_with_credits = """
  Dec 3 NOPA - 48.00
  Dec 4 STAPLES 20.10
  Dec 5 SHELL 30.00
  Dec 6 LYFT 24.60
  Dec 8 PAYMENT -500.00
  """
