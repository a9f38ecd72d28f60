import test_tabs { BrowserTab, css, open_tab }
import ./helpers { go_to, open_with }

with test_tabs

fn open_two_dinners() -> BrowserTab {
  open_with("Dec 5 NOPA 48.00\nDec 6 ZUNI 30.00", "Dec 3 Nopa 48.00\nDec 4 Zuni 30.00")
}

fn proposed(tab: BrowserTab) -> List<Text> { tab.texts(css(".proposal .receipt .merchant")) }

test "accepting in bulk is one step to undo and redo, by button or by key" {
  tab = open_two_dinners()
  tab.click("Accept these 2")
  tab.click("Undo")
  expect proposed(tab) == ["Nopa", "Zuni"]
  tab.press("ctrl+shift+z")
  expect proposed(tab).is_empty() and tab.is_disabled("Redo")
  tab.press("ctrl+z")
  expect proposed(tab) == ["Nopa", "Zuni"]
}

test "editing a matched line undoes just that match, and says so" {
  tab = open_two_dinners()
  tab.click("Accept these 2")
  go_to(tab, "Lists")
  tab.type("Receipts", "Dec 4 Zuni 30.00\nDec 3 Nopa 41.00")
  tab.click("Find matches")
  expect proposed(tab) == ["Nopa"] and tab.is_visible("Your edits undid 1 match.")
}

test "two tabs share their matches, and neither can undo the other's" {
  first = open_two_dinners()
  second = open_tab("/")
  first.click("Accept Nopa")
  expect proposed(second) == ["Zuni"]
  second.click("Accept Zuni")
  expect proposed(first).is_empty() and first.is_disabled("Undo")
}

// Another tab has accepted Nopa, so recently that this one hasn't heard.
fn open_stale_tab() -> BrowserTab {
  tab = open_two_dinners()
  tab.click("Accept Nopa")
  theirs = tab.stored(:local, "month") else panic("it was saved")
  tab.click("Undo")
  tab.store(:local, "month", theirs, is_heard: false)
  tab
}

test "two tabs can't match the same lines at the same moment" {
  tab = open_stale_tab()
  tab.click("Accept Nopa")
  expect tab.has_text(css(".toast[data-kind=error]"), "Another tab") and proposed(tab) == ["Zuni"]
}

test "Undo leaves alone what another tab did at the same moment" {
  tab = open_stale_tab()
  tab.click("Accept Zuni")
  tab.click("Undo")
  expect proposed(tab) == ["Zuni"]
}

// The first version of the page saved this. It has a tip on an airfare, a receipt that was read
// without its tax, and charges that were read without their cardholders.
const earlier_month: Str = embed "earlier_month.json"

fn open_earlier_month() -> BrowserTab {
  tab = open_tab("/")
  tab.store(:local, "month", earlier_month)
  tab.reload()
  tab
}

test "a month that an earlier version saved opens with its matches" {
  set_time_limit(2m)
  tab = open_earlier_month()
  expect tab.is_visible("2 of 3 settled")
  go_to(tab, "Report")
  expect tab.texts(css("td .merchant")).sorted() == ["Lowes", "United"]
  expect tab.has_text(css(".equation"), "$80.85 of tips")
}

test "a saved month that would now be read differently says so, until it's read again" {
  tab = open_earlier_month()
  go_to(tab, "Lists")
  expect tab.has_text(css(".alert"), "now read differently")
  tab.click("Find matches")
  expect tab.count(css(".alert")) == 0 and tab.texts(css(".sum dd")) == ["$54.25", "$54.25"]
  tab.click("Undo")
  expect tab.is_visible("2 of 3 settled")
}
