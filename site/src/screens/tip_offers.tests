import test_tabs { BrowserTab, css, open_tab, wait }
import ../helpers { add_receipt, download, go_to, open_with, owed, start_new_month, type_statement }

with test_tabs

const headings = "Date,Description,Amount,Cardholder"
const tip_line = "2026-12-05,UBER *TRIP,3.00,Dana"

const statement = """
  {headings}
  2026-12-04,UBER *TRIP,24.00,Dana
  {tip_line}
  2026-12-05,UBER *TRIP,4.00,Sam
  2026-12-08,STAPLES,40.00,Dana
  2026-12-09,STAPLES,4.00,Dana
  """

const receipts = """
  Date,Merchant,Amount,Cardholder
  2026-12-03,Uber,24.00,Dana
  2026-12-07,Staples,40.00,Dana
  """

const add_tip = "Add as tip: $3.00 for Uber, Dec 3, $24.00"

fn accept_both(tab: BrowserTab) {
  go_to(tab, "Proposals")
  for merchant in ["Uber", "Staples"] { tab.press_in("Accept {merchant}", "enter") }
  go_to(tab, "Missing")
}

fn open_matched(charges: Str = statement, bills: Str = receipts) -> BrowserTab {
  tab = open_with(charges, bills)
  accept_both(tab)
  tab
}

// The amounts of the charges that have the button.
fn offered(tab: BrowserTab) -> List<Text> { tab.texts(css("li:has(.offer button) > strong")) }

test "once its fare is matched, a tip has the button and the receipt, and is still missing" {
  tab = open_with(statement, receipts)
  go_to(tab, "Missing")
  expect offered(tab).is_empty()

  accept_both(tab)
  expect owed(tab) == ["Dana", "2 missing, for $7.00", "Sam", "1 missing, for $4.00"]
  expect offered(tab) == ["$3.00"]
  expect tab.texts(css(".offer :is(.merchant, strong, small, button)"))
    == ["Uber", "$24.00", "Receipt of Dec 3", "Dana", "Add as tip"]

  tab.click("Copy reminder for Dana")
  expect tab.copied() is some(reminder) and reminder.contains("- Dec 5: UBER *TRIP, $3.00\n")
  expect download(tab).has("Dana,2026-12-05,UBER *TRIP,3.00,0")
}

test "one press adds the tip, which is reported, undone and unmatched like any other" {
  set_time_limit(3m)
  tab = open_matched()
  tab.click(add_tip)
  expect tab.is_visible("Added a tip of $3.00 to Uber.")
  expect owed(tab) == ["Dana", "1 missing, for $4.00", "Sam", "1 missing, for $4.00"]

  go_to(tab, "Report")
  expect tab.texts(css(".stats dd"))
    == ["$75.00", "5 charges", "$67.00", "3 charges", "$8.00", "2 charges", "$0.00", "0 charges"]
  expect tab.texts(css(".equation"))
    == ["$64.00 of receipts, $3.00 of tips and $0.00 of exchange differences make $67.00."]
  expect download(tab)[1..] == [
    "1,Dana,2026-12-04,UBER *TRIP,24.00,2026-12-03,Uber,24.00,USD,1,24.00,3.00,0.00,0",
    "1,Dana,2026-12-05,UBER *TRIP,3.00,2026-12-03,Uber,,,,,,,0",
    "2,Dana,2026-12-08,STAPLES,40.00,2026-12-07,Staples,40.00,USD,1,40.00,0.00,0.00,0",
  ]

  tab.click("Undo")
  expect owed(tab)[1] == "2 missing, for $7.00" and offered(tab) == ["$3.00"]
  tab.click("Redo")
  tab.reload()
  expect owed(tab)[1] == "1 missing, for $4.00"

  go_to(tab, "Report")
  expect tab.texts(css(".equation .tip")) == ["$3.00 of tips"]
  tab.click("Unmatch Uber")
  expect owed(tab)[1] == "3 missing, for $31.00" and offered(tab).is_empty()
}

test "the button keeps to the limits on size, days and names" {
  set_time_limit(3m)
  (line, has_button) = each(
    ("2026-12-05,UBER *TRIP,7.20,Dana", true),
    ("2026-12-03,UBER *TRIP,3.00,Dana", true),
    ("2026-12-10,UBER *TRIP,3.00,Dana", true),
    ("2026-12-05,UBER *TRIP,7.21,Dana", false),
    ("2026-12-02,UBER *TRIP,3.00,Dana", false),
    ("2026-12-11,UBER *TRIP,3.00,Dana", false),
    ("2026-12-05,NOPA,3.00,Dana", false),
  )
  tab = open_matched(charges: statement.replace(tip_line, line))
  expect offered(tab).size == Int(has_button)
}

test "a small fare may have a tip of 2.00" {
  tip = each("2.00", "2.01")
  tab = open_matched(
    charges: statement.replace("24.00", "5.00").replace("3.00", tip),
    bills: receipts.replace("24.00", "5.00"),
  )
  expect offered(tab).join("") == if tip == "2.00" { "$2.00" } else { "" }
}

test "a match that has a tip, or a foreign receipt, isn't offered" {
  (price, difference) = each(("21.50", "+$2.50"), ("21.00 EUR", "−$0.15"))
  tab = open_with(statement, receipts.replace("24.00", price))
  expect tab.texts(css(".sum :is(.tip, .exchange) dd")) == [difference]
  accept_both(tab)
  expect owed(tab)[1] == "2 missing, for $7.00" and offered(tab).is_empty()
}

test "a tip has no button while it's waived, or once its match's month is closed" {
  set_time_limit(2m)
  tab = open_matched()
  tab.click(css("li:has(.offer) .action button"))
  expect tab.texts(css("aside strong")) == ["$3.00"] and offered(tab).is_empty()
  tab.click("Restore UBER *TRIP")
  expect offered(tab) == ["$3.00"]

  start_new_month(tab)
  go_to(tab, "Missing")
  expect tab.texts(css("article:first-child li:first-child :is(strong, .months)"))
    == ["$3.00", "Carried 1 month"]
  expect offered(tab).is_empty()
}

test "a new tip joins a carried fare that was matched this month" {
  set_time_limit(2m)
  tab = open_with(
    "{headings}\n2026-12-31,LYFT,20.00,Sam",
    "Date,Merchant,Amount,Cardholder\n2026-12-30,Lyft,20.00,Sam",
  )
  start_new_month(tab)
  type_statement(tab, ["2027-01-02,LYFT,4.00,Sam"])
  tab.click("Find matches")
  tab.click("Accept Lyft")
  go_to(tab, "Missing")
  tab.click("Add as tip: $4.00 for Lyft, Dec 30, $20.00")
  expect owed(tab) == ["Sam", "Nothing missing"]

  go_to(tab, "Report")
  expect download(tab)[1..] == [
    "1,Sam,2026-12-31,LYFT,20.00,2026-12-30,Lyft,20.00,USD,1,20.00,4.00,0.00,1",
    "1,Sam,2027-01-02,LYFT,4.00,2026-12-30,Lyft,,,,,,,0",
  ]
}

test "on a phone, the button, its receipt and Waive are all in sight, and apart" {
  set_time_limit(2m)
  tab = open_matched()
  tab.resize(390, 800)
  expect not tab.overflows_horizontally(css("html"))

  boxes = tab.bounding_boxes(css("li:has(.offer) :is(button, .merchant, strong, small)"))
  expect boxes.size == 7
  for at, box in boxes {
    expect box.x >= 0 and box.x + box.width <= 390
    expect not boxes[..at].any(other => other.overlaps(box))
  }

  tab.click(add_tip)
  expect owed(tab)[1] == "1 missing, for $4.00"
}

test "a printout has the charge, without the button or the receipt" {
  tab = open_matched()
  expect tab.is_visible(add_tip) and tab.is_visible("Receipt of Dec 3")
  tab.set_printing(true)
  expect tab.texts(css("article li strong")) == ["$3.00", "$4.00", "$4.00"]
  expect not tab.is_visible(add_tip) and not tab.is_visible("Receipt of Dec 3")
}

// Dana took a ride on each day from December 1 to 5, and they're all matched.
fn open_five_rides(tips: Str) -> BrowserTab {
  rides = List.filled_by(5, n => "2026-12-0{n + 1} Uber {20 + n}.00 Dana").join("\n")
  tab = open_with("{rides.upper_ascii()}\n{tips}", rides)
  tab.click("Accept these 5")
  go_to(tab, "Missing")
  tab
}

test "a tip that several matches could take is left to the user, who can reach them all" {
  set_time_limit(2m)
  tab = open_five_rides("2026-12-06 UBER 3.00 Dana")
  expect tab.is_visible("It could be the tip for any of 5 receipts.")
  expect tab.texts(css(".offer strong")) == ["$24.00", "$23.00", "$22.00"]
  tab.click("Show 2 more receipts")
  expect tab.texts(css(".offer strong")) == ["$24.00", "$23.00", "$22.00", "$21.00", "$20.00"]

  tab.press_in("Add as tip: $3.00 for Uber, Dec 2, $21.00", "enter")
  go_to(tab, "Report")
  expect download(tab).filter(row => row.contains(",3.00,")) == [
    "2,Dana,2026-12-02,UBER,21.00,2026-12-02,Uber,21.00,USD,1,21.00,3.00,0.00,0",
    "2,Dana,2026-12-06,UBER,3.00,2026-12-02,Uber,,,,,,,0",
  ]
}

const two_rides = "Dec 3 Uber 24.00 Dana\nDec 20 Uber 30.00 Dana"

// Each of two rides has a tip, so the second's button takes the place of the first's.
fn open_two_tips() -> BrowserTab {
  tab = open_with("{two_rides}\nDec 4 UBER 3.00 Dana\nDec 21 UBER 5.00 Dana", two_rides)
  tab.click("Accept these 2")
  go_to(tab, "Missing")
  tab
}

test "a double click adds one tip, though the next button moves under the pointer" {
  set_time_limit(2m)
  tab = open_two_tips()
  tab.resize(1280, 800)
  expect offered(tab) == ["$3.00", "$5.00"]
  place = tab.bounding_box(add_tip)
  tab.double_click(add_tip)
  expect offered(tab) == ["$5.00"] and tab.bounding_box(css(".offer button")) == place

  wait(1s)
  tab.click(css(".offer button"))
  expect owed(tab) == ["Dana", "Nothing missing"]
}

test "Enter, pressed twice, adds one tip" {
  tab = open_two_tips()
  tab.press_in(add_tip, "enter")
  tab.press("enter")
  expect offered(tab) == ["$5.00"]
  tab.press("ctrl+z")
  expect offered(tab) == ["$3.00", "$5.00"]
}

test "two tabs each add a tip, and both are kept" {
  first = open_two_tips()
  second = open_tab("/")
  first.click(add_tip)
  expect offered(second) == ["$5.00"]
  second.click(css(".offer button"))
  expect owed(first) == ["Dana", "Nothing missing"]
}

type Meanwhile = same_tip | other_tip | waiver | unmatch | own_receipt | new_month

test "no tip is added if another tab has just ended its offer" {
  set_time_limit(3m)
  tab = open_matched(charges: "{statement}\n2026-12-06,UBER *TRIP,2.00,Dana")
  match each(Meanwhile.all) {
    :same_tip => tab.click(add_tip)
    :other_tip => tab.click(add_tip.replace("$3.00", "$2.00"))
    :waiver => tab.click(css("article:first-child li:first-child .action button"))
    :unmatch => {
      go_to(tab, "Report")
      tab.click("Unmatch Uber")
    }
    :own_receipt => {
      add_receipt(tab, "2026-12-05,Uber,3.00,Dana")
      tab.click("Find matches")
    }
    :new_month => start_new_month(tab)
  }

  // That becomes another tab's change, which this one hasn't heard of.
  theirs = tab.stored(:local, "month") else panic("it was saved")
  tab.click("Undo")
  go_to(tab, "Missing")
  tab.store(:local, "month", theirs, is_heard: false)
  tab.click(add_tip)
  expect tab.has_text(css(".toast[data-kind=error]"), "no tip was added")
  expect tab.stored(:local, "month") == theirs
}

test "random use doesn't break a month that has tips to add" {
  set_time_limit(3m)
  open_five_rides("2026-12-06 UBER 3.00 Dana\n2026-12-04 UBER 2.00 Dana").run_random_steps(40)
}

test "a month of 200 rides, each with a tip of its own, draws three offers for each tip" {
  set_time_limit(3m)
  rides = List.filled_by(200, n => "Dec {1 + n % 28} Uber {100 + n}.00").join("\n")
  tips = List.filled_by(200, n => "Dec {2 + n % 28} UBER {1 + n / 100}.{(n % 100).zero_pad(2)}")
  tab = open_with("{rides}\n{tips.join("\n")}", rides)
  tab.click("Accept these 200")
  go_to(tab, "Missing")
  expect tab.count(css(".offer")) == 600
  tab.click(css("li:first-child .offer:first-of-type button"))
  expect tab.is_visible("201 of 400 settled")
}
