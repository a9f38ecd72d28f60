import test_tabs { BrowserTab, css, open_tab }
import ../helpers {
  add_receipt, december_statement, go_to, open_december, open_january, owed, proposed,
  start_new_month, type_statement,
}
import ../sample/sample { sample_lists }

with test_tabs

const offer = "Carry over 4 missing charges, for $162.17"

fn carried(tab: BrowserTab) -> List<Text> { tab.texts(css(".carried-over .merchant")) }

test "a new month carries the missing charges, and Undo takes it all back" {
  set_time_limit(2m)
  tab = open_december()
  december = tab.stored(:local, "month")
  tab.click("Start a new month")
  expect tab.is_checked(offer)
  tab.click("Clear this month")
  expect tab.value("Card charges") == "" and carried(tab) == ["NOPA", "SNCF", "AMAZON", "LYFT"]
  expect tab.is_visible("4 charges carried over, for $162.17")
  expect tab.value("Receipts").lines()[1..] == ["2026-12-28,Amazon,83.18,Dana"]
  expect owed(tab) == [
    "Dana",
    "2 missing, for $79.07",
    "Priya",
    "1 missing, for $58.50",
    "Sam",
    "1 missing, for $24.60",
  ]
  expect tab.count(css(".alert")) == 0

  tab.click("Undo")
  expect tab.stored(:local, "month") == december and tab.is_visible("3 of 7 settled")
  tab.click("Redo")
  tab.reload()
  go_to(tab, "Lists")
  expect carried(tab) == ["NOPA", "SNCF", "AMAZON", "LYFT"]
}

test "with the box unticked, no charge is carried or remembered" {
  set_time_limit(2m)
  tab = open_december()
  tab.click("Start a new month")
  tab.click(offer)
  tab.click("Cancel")
  tab.click("Start a new month")
  expect tab.is_checked(offer)

  tab.click(offer)
  tab.click("Clear this month")
  expect tab.value("Receipts").lines()[1..] == ["2026-12-28,Amazon,83.18,Dana"]
  expect tab.is_enabled("The card is billed in") and owed(tab).is_empty()
  go_to(tab, "Lists")
  tab.paste("Card charges", december_statement)
  tab.click("Find matches")
  expect tab.is_visible("1 of 7 settled")
}

test "a carried charge still quotes its euros, and is matched with an empty statement" {
  set_time_limit(2m)
  tab = open_january()
  add_receipt(tab, "2026-12-08,SNCF,50.00 EUR,Priya")
  tab.click("Find matches")
  go_to(tab, "Proposals")
  expect proposed(tab) == ["SNCF"] and tab.texts(css(".sum .exchange dd")) == ["+$1.00"]
  expect tab.count(css("main h2")) == 0
}

test "someone who only has carried charges is still a cardholder" {
  set_time_limit(2m)
  tab = open_january()
  type_statement(tab, ["2027-01-04,SHELL,30.00,Dana"])
  add_receipt(tab, "2027-01-03,Shell,30.00,Priya")
  tab.click("Find matches")
  go_to(tab, "Proposals")
  expect proposed(tab).is_empty() and owed(tab)[..2] == ["Dana", "3 missing, for $109.07"]
  expect tab.texts(css("article:first-child .printed")) == ["NOPA", "AMAZON", "SHELL"]
  tab.click("Waive SHELL")
  expect tab.texts(css("aside .printed")) == ["SHELL"]
}

test "an undecided proposal comes again, and one that was turned down doesn't" {
  set_time_limit(2m)
  is_turned_down = each(false, true)
  tab = open_december()
  add_receipt(tab, "2026-12-29,Lyft,22.00,Sam")
  tab.click("Find matches")
  expect tab.texts(css(".sum .tip dd")) == ["+$2.60"]
  if is_turned_down { tab.click("Not a match: Lyft") }
  start_new_month(tab)
  expect carried(tab) == ["NOPA", "SNCF", "AMAZON", "LYFT"]
  go_to(tab, "Proposals")
  expect proposed(tab).join("") == if is_turned_down { "" } else { "Lyft" }
}

test "the currency is fixed while anything is carried, even by an edit from before" {
  set_time_limit(2m)
  tab = open_january()
  tab.click("Undo")
  tab.type("The card is billed in", "CAD")
  tab.click("Redo")
  expect tab.is_disabled("The card is billed in") and tab.value("The card is billed in") == "USD"
  expect tab.is_visible("That can't be changed, since the carried charges are in USD.")
  type_statement(tab, ["2027-01-04,SHELL,30.00,Dana"])
  tab.click("Find matches")
  expect owed(tab)[..2] == ["Dana", "3 missing, for $109.07"]
}

test "the sample isn't offered, or cleared, while anything is carried" {
  set_time_limit(2m)
  tab = open_january()
  tab.type("Receipts", "")
  expect not tab.is_visible("Try a sample month")
  tab.paste("Card charges", sample_lists.charges.text)
  tab.paste("Receipts", sample_lists.receipts.text)
  tab.click("Find matches")
  go_to(tab, "Lists")
  expect tab.is_visible("Start a new month") and not tab.is_visible("Clear the sample")
}

test "two tabs that both close December start just one new month" {
  set_time_limit(2m)
  first = open_december()
  second = open_tab("/")
  go_to(second, "Lists")
  second.click("Start a new month")
  second.click(offer)
  start_new_month(first)
  january = first.stored(:local, "month")
  second.click("Clear this month")
  expect second.has_text(css(".toast[data-kind=error]"), "no new month was started")
  expect second.stored(:local, "month") == january and carried(second).size == 4
}

test "a carried charge is marked under Lists, in a proposal and among the leftovers" {
  set_time_limit(2m)
  marks = css(".charge strong, .charge .months")
  mark = "Carried 1 month"
  tab = open_january()
  expect tab.texts(marks) == ["$48.00", mark, "$58.50", mark, "$31.07", mark, "$24.60", mark]
  type_statement(tab, ["2027-01-02,AMAZON,52.11,Dana", "2027-01-04,SHELL,30.00,Dana"])
  tab.click("Find matches")
  expect tab.texts(marks) == ["$31.07", mark, "$52.11"]
  go_to(tab, "Leftovers")
  expect tab.texts(marks) == ["$48.00", mark, "$58.50", mark, "$24.60", mark, "$30.00"]
}
