// Steps that many page tests take.
import test_tabs { BrowserTab, css, open_tab }

pub fn open_with(charges: Str, receipts: Str) -> BrowserTab {
  tab = open_tab("/")
  tab.type("Card charges", charges)
  tab.type("Receipts", receipts)
  tab.click("Find matches")
  tab
}

pub fn open_sample() -> BrowserTab {
  tab = open_tab("/")
  tab.click("Try a sample month")
  tab.click("Find matches")
  tab
}

pub fn go_to(tab: BrowserTab, step: Str) { tab.click(css(".step-name", text: step)) }

// The card on the leftovers screen that's for this amount.
pub fn card_for(amount: Str) -> Text { css(".line strong", text: amount) }
