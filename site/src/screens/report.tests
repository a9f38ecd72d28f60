import test_tabs { BrowserTab, css, open_tab, wait }
import ../helpers { go_to, open_report, open_with }

with test_tabs

fn figures(tab: BrowserTab, selector: Str) -> Text {
  tab.texts(css(selector)).filter(text => not text.is_empty()).join(" ")
}

test "each match and each cardholder balances, with tips and exchange differences apart" {
  set_time_limit(2m)
  tab = open_report()
  expect figures(tab, "td .merchant") == "Amazon Nopa Lutetia"
  expect figures(tab, "td .line")
    == "AMZN Dec 3, $20.00 AMZN Dec 6, $10.01 NOPA Dec 5 €100.00 at 1.15 LUTETIA Dec 9"
  expect figures(tab, ".amount") == "$30.01 $30.01 $40.00 +$8.00 $48.00 $115.00 −$1.50 $113.50"
  expect figures(tab, ".subtotal") == "$30.01 $30.01 $155.00 +$8.00 −$1.50 $161.50"
  expect figures(tab, ".equation")
    == "$185.01 of receipts, $8.00 of tips and -$1.50 of exchange differences make $191.51."
}

test "the whole statement is accounted for, before and after unmatching" {
  set_time_limit(2m)
  tab = open_report()
  expect figures(tab, ".stats dd")
    == "$244.54 6 charges $191.51 4 charges $58.03 1 charge -$5.00 1 charge"
  expect tab.is_visible("Charges from Dec 3, 2026 to Dec 9, 2026")
  tab.click("Unmatch Amazon")
  expect figures(tab, ".stats dd")
    == "$244.54 6 charges $161.50 2 charges $88.04 3 charges -$5.00 1 charge"
  expect figures(tab, "td .merchant") == "Nopa Lutetia" and tab.is_visible("1 proposal")
}

test "a bill that was split between two cards is reported under both names" {
  set_time_limit(2m)
  tab = open_with("Dec 5 NOPA 30.00 Sam\nDec 5 NOPA 20.00 Dana", "Dec 3 Nopa 50.00")
  expect tab.texts(css(".charge .who")) == ["Dana", "Sam"]
  tab.click("Accept Nopa")
  go_to(tab, "Report")
  expect tab.has_text(css("table"), "Dana & Sam")
}

test "no figure is out of sight in a narrow window" {
  set_time_limit(2m)
  tab = open_report()
  for width in [1000, 800, 390] {
    tab.resize(width, 900)
    boxes = tab.bounding_boxes(css(".amount"))
    expect not boxes.is_empty() and boxes.all(box => box.x + box.width <= F64(width))
  }
}

test "an empty report says how to fill it" {
  tab = open_tab("/")
  go_to(tab, "Report")
  expect tab.is_visible("Matches appear here once you accept them.")
}

test "a printout says that a search has left matches out" {
  set_time_limit(2m)
  tab = open_report()
  tab.type(css("input[type=search]"), "Nopa")
  wait(1s)
  tab.set_printing(true)
  expect figures(tab, "td .merchant") == "Nopa"
  expect tab.is_visible("A search or a filter hides 2 of the 3 matches in these totals.")
}

test "each match is printed or counted as hidden, whatever is searched for or filtered" {
  set_time_limit(2m)
  (search, is_filtered) = each(("", false), ("", true), ("Lutetia", true), ("nothing", false))
  tab = open_report()
  if is_filtered {
    tab.click("Filter by Cardholder")
    tab.click("Sam")
    tab.press("escape")
  }

  tab.type("Search", search)
  wait(1s)
  tab.set_printing(true)
  hidden = 3 - tab.count(css("td .merchant"))
  expect (hidden > 0) == (is_filtered or search != "")
  expect tab.texts(css(".alert")).join("")
    == if hidden == 0 {
      Text()
    } else {
      "A search or a filter hides {hidden} of the 3 matches in these totals."
    }
}
