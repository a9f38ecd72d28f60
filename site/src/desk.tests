import test_tabs { BrowserTab, css, open_tab }
import ./helpers { go_to, open_with, proposed, question, statement_with_credits }

with test_tabs

fn open_two_dinners() -> BrowserTab {
  open_with("Dec 5 NOPA 48.00\nDec 6 ZUNI 30.00", "Dec 3 Nopa 48.00\nDec 4 Zuni 30.00")
}

test "accepting in bulk is one step to undo and redo, by button or by key" {
  tab = open_two_dinners()
  tab.click("Accept these 2")
  tab.click("Undo")
  expect proposed(tab) == ["Nopa", "Zuni"]
  tab.press("ctrl+shift+z")
  expect proposed(tab).is_empty() and tab.is_disabled("Redo")
  tab.press("ctrl+z")
  expect proposed(tab) == ["Nopa", "Zuni"]
}

test "editing a matched line undoes just that match, and says so" {
  tab = open_two_dinners()
  tab.click("Accept these 2")
  go_to(tab, "Lists")
  tab.type("Receipts", "Dec 4 Zuni 30.00\nDec 3 Nopa 41.00")
  tab.click("Find matches")
  tab.click("Undo and go on")
  expect proposed(tab) == ["Nopa"] and tab.is_visible("Your edits undid 1 match.")
}

test "two tabs share their matches, and neither can undo the other's" {
  first = open_two_dinners()
  second = open_tab("/")
  first.click("Accept Nopa")
  expect proposed(second) == ["Zuni"]
  second.click("Accept Zuni")
  expect proposed(first).is_empty() and first.is_disabled("Undo")
}

// Another tab has accepted Nopa, so recently that this one hasn't heard.
fn open_stale_tab() -> BrowserTab {
  tab = open_two_dinners()
  tab.click("Accept Nopa")
  theirs = tab.stored(:local, "month") else panic("it was saved")
  tab.click("Undo")
  tab.store(:local, "month", theirs, is_heard: false)
  tab
}

test "two tabs can't match the same lines at the same moment" {
  tab = open_stale_tab()
  tab.click("Accept Nopa")
  expect tab.has_text(css(".toast[data-kind=error]"), "Another tab") and proposed(tab) == ["Zuni"]
}

test "Undo leaves alone what another tab did at the same moment" {
  tab = open_stale_tab()
  tab.click("Accept Zuni")
  tab.click("Undo")
  expect proposed(tab) == ["Zuni"]
}

test "Find matches asks before it undoes a match or a waiver, and not otherwise" {
  set_time_limit(2m)
  receipts = "Dec 4 Staples 20.10\nDec 5 Shell 30.00"
  edited = statement_with_credits.replace("20.10", "21.10").replace("24.60", "25.60")
  tab = open_with(statement_with_credits, receipts)
  tab.click("Accept these 2")
  go_to(tab, "Missing")
  tab.click("Waive LYFT")
  go_to(tab, "Lists")
  tab.type("Card charges", edited)

  before = tab.stored(:local, "month")
  tab.click("Find matches")
  expect question(tab) == ["Undo 1 match and 1 waiver?"]
  tab.click("Cancel")
  expect tab.stored(:local, "month") == before and tab.value("Card charges") == edited
  go_to(tab, "Report")
  expect tab.texts(css("td .merchant")) == ["Staples", "Shell"]
  expect tab.has_text(css(".equation"), "make $50.10.")

  go_to(tab, "Lists")
  tab.click("Find matches")
  tab.click("Undo and go on")
  go_to(tab, "Report")
  expect tab.texts(css("td .merchant")) == ["Shell"]
  go_to(tab, "Missing")
  expect tab.texts(css(".owed")) == ["2 missing, for $46.70"]

  go_to(tab, "Lists")
  tab.type("Receipts", "{receipts}\nDec 6 Lyft 25.60")
  tab.click("Find matches")
  expect question(tab).is_empty() and proposed(tab) == ["Lyft"]
}

test "Find matches asks if the card's currency has changed, and Escape is a no" {
  tab = open_two_dinners()
  tab.click("Accept these 2")
  go_to(tab, "Lists")
  tab.type("The card is billed in", "CAD")
  tab.click("Find matches")
  expect question(tab) == ["Undo 2 matches?"]
  tab.press("escape")
  expect question(tab).is_empty() and tab.is_visible("2 of 2 settled")
}

test "agreeing doesn't undo a match that another tab made while the question was open" {
  first = open_two_dinners()
  second = open_tab("/")
  first.click("Accept Nopa")
  go_to(first, "Lists")
  first.type("Receipts", "")
  first.click("Find matches")
  expect question(first) == ["Undo 1 match?"]

  second.click("Accept Zuni")
  first.click("Undo and go on")
  expect question(first) == ["Undo 2 matches?"]
  first.click("Cancel")
  expect first.is_visible("2 of 2 settled")
}

test "Find matches asks about a match that another tab made at the same moment" {
  tab = open_stale_tab()
  go_to(tab, "Lists")
  tab.type("Receipts", "Dec 4 Zuni 30.00")
  tab.click("Find matches")
  expect question(tab) == ["Undo 1 match?"]
}
