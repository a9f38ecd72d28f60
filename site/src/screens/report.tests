import test_tabs { BrowserTab, css, open_tab, wait }
import ../helpers {
  add_receipt, download, go_to, open_january, open_report, open_with, owed, type_statement,
}

with test_tabs

fn figures(tab: BrowserTab, selector: Str) -> Text {
  tab.texts(css(selector)).filter(text => not text.is_empty()).join(" ")
}

test "each match and each cardholder balances, with tips and exchange differences apart" {
  set_time_limit(2m)
  tab = open_report()
  expect figures(tab, "td .merchant") == "Amazon Nopa Lutetia"
  expect figures(tab, "td .line")
    == "AMZN Dec 3, $20.00 AMZN Dec 6, $10.01 NOPA Dec 5 €100.00 at 1.15 LUTETIA Dec 9"
  expect figures(tab, ".amount") == "$30.01 $30.01 $40.00 +$8.00 $48.00 $115.00 −$1.50 $113.50"
  expect figures(tab, ".subtotal") == "$30.01 $30.01 $155.00 +$8.00 −$1.50 $161.50"
  expect figures(tab, ".equation")
    == "$185.01 of receipts, $8.00 of tips and -$1.50 of exchange differences make $191.51."
}

test "the whole statement is accounted for, before and after unmatching" {
  set_time_limit(2m)
  tab = open_report()
  expect figures(tab, ".stats dd")
    == "$244.54 6 charges $191.51 4 charges $58.03 1 charge -$5.00 1 charge"
  expect tab.is_visible("Charges from Dec 3, 2026 to Dec 9, 2026")
  tab.click("Unmatch Amazon")
  expect figures(tab, ".stats dd")
    == "$244.54 6 charges $161.50 2 charges $88.04 3 charges -$5.00 1 charge"
  expect figures(tab, "td .merchant") == "Nopa Lutetia" and tab.is_visible("1 proposal")
}

test "a bill that was split between two cards is reported under both names" {
  set_time_limit(2m)
  tab = open_with("Dec 5 NOPA 30.00 Sam\nDec 5 NOPA 20.00 Dana", "Dec 3 Nopa 50.00")
  expect tab.texts(css(".charge .who")) == ["Dana", "Sam"]
  tab.click("Accept Nopa")
  go_to(tab, "Report")
  expect tab.has_text(css("table"), "Dana & Sam")
}

test "no figure is out of sight in a narrow window" {
  set_time_limit(2m)
  tab = open_report()
  for width in [1000, 800, 390] {
    tab.resize(width, 900)
    boxes = tab.bounding_boxes(css(".amount"))
    expect not boxes.is_empty() and boxes.all(box => box.x + box.width <= F64(width))
  }
}

test "an empty report says how to fill it" {
  tab = open_tab("/")
  go_to(tab, "Report")
  expect tab.is_visible("Matches appear here once you accept them.")
}

test "a printout says that a search has left matches out" {
  set_time_limit(2m)
  tab = open_report()
  tab.type(css("input[type=search]"), "Nopa")
  wait(1s)
  tab.set_printing(true)
  expect figures(tab, "td .merchant") == "Nopa"
  expect tab.is_visible("A search or a filter hides 2 of the 3 matches in these totals.")
}

test "each match is printed or counted as hidden, whatever is searched for or filtered" {
  set_time_limit(2m)
  (search, is_filtered) = each(("", false), ("", true), ("Lutetia", true), ("nothing", false))
  tab = open_report()
  if is_filtered {
    tab.click("Filter by Cardholder")
    tab.click("Sam")
    tab.press("escape")
  }

  tab.type("Search", search)
  wait(1s)
  tab.set_printing(true)
  hidden = 3 - tab.count(css("td .merchant"))
  expect (hidden > 0) == (is_filtered or search != "")
  expect tab.texts(css(".alert")).join("")
    == if hidden == 0 {
      Text()
    } else {
      "A search or a filter hides {hidden} of the 3 matches in these totals."
    }
}

// Amazon is matched with a carried part and a new one, and Nopa with a carried charge.
fn open_januarys_report() -> BrowserTab {
  tab = open_january()
  add_receipt(tab, "2026-12-02,Nopa,40.00,Dana")
  type_statement(tab, ["2027-01-02,AMAZON,-52.11,Dana", "2027-01-04,SHELL,-30.00,Dana"])
  tab.click("Find matches")
  expect figures(tab, "main h2, .charge strong, .sum .tip dd")
    == "$31.07 $52.11 Check the tip $48.00 +$8.00"
  for merchant in ["Amazon", "Nopa"] { tab.press_in("Accept {merchant}", "enter") }
  go_to(tab, "Report")
  tab
}

test "carried charges have their own figure, and their months are in the download" {
  set_time_limit(3m)
  tab = open_januarys_report()
  expect tab.texts(css(".stats dt"))
    == ["On the statement", "Carried over", "Matched", "Missing a receipt", "No receipt needed"]
  expect figures(tab, ".stats dd")
    == "$82.11 2 charges $162.17 4 charges $131.18 3 charges $113.10 3 charges $0.00 0 charges"
  expect tab.is_visible("Charges from Jan 2, 2027 to Jan 4, 2027")
  expect figures(tab, "td .printed, td .months")
    == "NOPA Carried 1 month AMAZON Carried 1 month AMAZON"
  expect download(tab)[1..] == [
    "1,Dana,2026-12-03,NOPA,48.00,2026-12-02,Nopa,40.00,USD,1,40.00,8.00,0.00,1",
    "2,Dana,2026-12-29,AMAZON,31.07,2026-12-28,Amazon,83.18,USD,1,83.18,0.00,0.00,1",
    "2,Dana,2027-01-02,AMAZON,52.11,2026-12-28,Amazon,,,,,,,0",
  ]
}

test "a second new month carries what's still missing, and reports it with no statement" {
  set_time_limit(3m)
  tab = open_januarys_report()
  go_to(tab, "Missing")
  tab.click("Waive LYFT")
  tab.type("Reason", "Lost, approved by finance")
  tab.click("Waive it")
  go_to(tab, "Lists")
  tab.click("Start a new month")
  expect tab.is_checked("Carry over 2 missing charges, for $88.50")
  tab.click("Clear this month")

  expect owed(tab) == ["Dana", "1 missing, for $30.00", "Priya", "1 missing, for $58.50"]
  expect download(tab) == [
    "Cardholder,Date,Description,Amount (USD),Months carried",
    "Dana,2027-01-04,SHELL,30.00,1",
    "Priya,2026-12-09,SNCF,58.50,2",
  ]
  go_to(tab, "Report")
  expect figures(tab, ".stats dd")
    == "$0.00 0 charges $88.50 2 charges $0.00 0 charges $88.50 2 charges $0.00 0 charges"
  expect not tab.has_text(css("main"), "Charges from")
}

// Whether there are this many, and each is whole and within the window.
fn all_fit(tab: BrowserTab, selector: Str, count: Int, width: F64) -> Bool {
  boxes = tab.bounding_boxes(css(selector))
  boxes.size == count
    and boxes.all(box => box.x >= 0.0 and box.x + box.width <= width)
    and not tab.overflows_horizontally(css("html"))
}

test "the five figures fit a phone or a sheet of paper, as do the carried charges and badges" {
  set_time_limit(3m)
  tab = open_januarys_report()
  tab.resize(720, 1000)
  tab.set_printing(true)
  expect all_fit(tab, ".stats dt + dd", 5, 720.0)

  tab.set_printing(false)
  tab.resize(390, 800)
  expect all_fit(tab, ".stats dt + dd", 5, 390.0) and all_fit(tab, "td .months", 2, 390.0)
  add_receipt(tab, "2026-12-08,SNCF,50.00 EUR,Priya")
  expect all_fit(tab, ".carried-over .charge", 4, 390.0)
  expect not tab.overflows_horizontally(css(".carried-over .slips"))
  tab.click("Find matches")
  expect all_fit(tab, ".proposal .badge", 4, 374.0)
}
