import test_tabs { css }
import ../helpers { card_for, go_to, open_sample, open_with, owed }

with test_tabs

test "a tip and an exchange difference each have their own line" {
  tab = open_with("Dec 9 CAFE DE FLORE EUR 52.00 60.71", "Dec 8 Café de Flore €47.50")

  // €47.50 at 1.15 is $54.625, and the €4.50 tip is $5.175.
  expect tab.texts(css(".sum dt")) == ["€47.50 at 1.15", "Tip", "Exchange difference", "Charged"]
  expect tab.texts(css(".sum dd")) == ["$54.63", "+$5.18", "+$0.90", "$60.71"]
  expect tab.texts(css(".reasons .badge"))
    == ["9% tip", "Converted from EUR", "Same merchant", "Posted 1 day later"]
}

test "an order shows each of its parts" {
  tab = open_with("Dec 3 AMZN 64.99\nDec 4 AMZN 5.00\nDec 9 AMZN 37.08", "Dec 2 Amazon 102.07")
  expect tab.texts(css(".charge strong")) == ["$64.99", "$37.08"]
  expect tab.texts(css(".sum dd")) == ["$102.07", "$102.07"]
  expect tab.texts(css(".reasons .badge"))
    == ["Billed in 2 parts", "Same merchant", "Last part posted 7 days later"]
}

test "accepting in bulk leaves each guess, and lasts through a reload" {
  set_time_limit(2m)
  tab = open_sample()
  tab.click("Accept these 7")
  tab.reload()
  expect tab.texts(css(".receipt .merchant"))
    == ["Blue Bottle Coffee", "Nopa", "Café de Flore", "Heathrow Express", "Sketch"]
  expect tab.is_visible("Same amount, different name")
}

test "a proposal that's turned down makes way for the next best" {
  tab = open_with("Dec 5 NOPA 48.00", "Dec 3 Nopa 48.00\nDec 4 Nopa 40.00")
  expect tab.texts(css(".receipt strong")) == ["$48.00"]
  tab.click("Not a match: Nopa")
  expect tab.texts(css(".receipt strong")) == ["$40.00"]
}

test "a double click doesn't accept the row that moves up" {
  set_time_limit(2m)
  tab = open_with(
    "Dec 5 NOPA 48.00\nDec 6 ZUNI 30.00\nDec 7 LYFT 9.00",
    "Dec 3 Nopa 48.00\nDec 4 Zuni 30.00\nDec 7 Lyft 9.00",
  )
  clicked = tab.bounding_box("Accept Nopa")
  tab.double_click("Accept Nopa")
  expect tab.bounding_box("Accept Zuni").overlaps(clicked)
  expect tab.texts(css(".receipt .merchant")) == ["Zuni", "Lyft"]
}

test "edits to a list don't count until matches are found again" {
  tab = open_with("Dec 5 NOPA 48.00", "Dec 3 Nopa 48.00")
  go_to(tab, "Lists")
  tab.type("Receipts", "")
  go_to(tab, "Proposals")
  expect tab.count(css(".proposal")) == 1 and tab.has_text(css(".alert"), "don't count yet")
}

const larger_charges = """
  12/03/2026 UNITED 0162447719035 489.20 Priya
  12/04/2026 SAFEWAY #1507 61.13 Dana
  12/05/2026 TST* NOPA 48.00 Dana
  """

const smaller_receipts = """
  Dec 2 United 412.60 Priya
  Dec 1 Safeway 52.40 Dana
  Dec 3 Nopa 40.00 Dana
  """

test "a dearer air ticket isn't proposed as a cheaper one with a tip" {
  set_time_limit(2m)
  tab = open_with(larger_charges, smaller_receipts)
  expect tab.texts(css(".receipt .merchant")) == ["Safeway", "Nopa"]
  go_to(tab, "Leftovers")
  expect tab.texts(css(".line .merchant")) == ["UNITED 0162447719035", "United"]

  // The user still has the last word.
  tab.drag(card_for("$412.60"), card_for("$489.20"))
  expect tab.is_visible("Matched United, with a tip of $76.60.")
}

test "tips are under their own heading, and no button accepts several" {
  tab = open_with(larger_charges, smaller_receipts)
  expect tab.texts(css("main header button")).is_empty()
  expect tab.texts(css("main h2, .receipt .merchant, .sum .tip dd"))
    == ["Check the tip", "Safeway", "+$8.73", "Nopa", "+$8.00"]
  expect tab.has_text(css("h2 + p"), "might be another purchase")
}

test "a tip is only in the report once its own match is accepted" {
  set_time_limit(2m)
  tab = open_with(
    "{larger_charges}\n12/06/2026 DELTA 0062341188213 420.00 Priya\n12/07/2026 STAPLES 20.10 Dana",
    "{smaller_receipts}\nDec 5 Delta 420.00 Priya\nDec 6 Staples 20.10 Dana",
  )
  tab.click("Accept these 2")
  go_to(tab, "Report")
  expect tab.texts(css("td .merchant")) == ["Staples", "Delta"]
  expect tab.texts(css(".equation"))
    == ["$440.10 of receipts, $0.00 of tips and $0.00 of exchange differences make $440.10."]

  go_to(tab, "Proposals")
  tab.click("Accept Nopa")
  go_to(tab, "Report")
  expect tab.texts(css(".equation"))
    == ["$480.10 of receipts, $8.00 of tips and $0.00 of exchange differences make $488.10."]
  go_to(tab, "Missing")
  expect tab.texts(css("article h2, .owed"))
    == ["Dana", "1 missing, for $61.13", "Priya", "1 missing, for $489.20"]
}

test "each proposal is under one heading, whether its tip is foreign or its name is in doubt" {
  tab = open_with(
    "Dec 2 UBER *TRIP 23.00\nDec 3 FLORE EUR 52.00 60.71\nDec 4 LUTETIA 117.00",
    "Dec 1 Uber Eats 20.00\nDec 2 Flore €47.50\nDec 3 Lutetia €100",
  )
  expect tab.texts(css("main h2, .receipt .merchant")) == [
    "Check the tip",
    "Flore",
    "Check the conversion",
    "Lutetia",
    "Worth a second look",
    "Uber Eats",
  ]
}

test "a receipt in euros, spelled out, is a conversion to check and has no tip" {
  tab = open_with("12/03/2026 CAFE DE FLORE 51.75 Dana", "Dec 2 Cafe de Flore 45 euros")
  expect tab.texts(css("main h2, .receipt .merchant")) == ["Check the conversion", "Cafe de Flore"]
  expect tab.has_text(css("h2 + p"), "might be a tip or another purchase")
  expect tab.texts(css(".sum dt")) == ["€45.00 at 1.15", "Exchange difference", "Charged"]
  expect tab.texts(css(".sum dd")) == ["$51.75", "+$0.00", "$51.75"]
}

const mixed_charges = """
  Date,Description,Amount,Cardholder,Foreign amount,Foreign currency
  12/03/2026,CAFE DE FLORE,126.00,Dana,,
  12/04/2026,SNCF,58.50,Dana,50.00,EUR
  12/05/2026,LYFT,24.60,Dana,,
  12/06/2026,STAPLES,20.10,4421,,
  """

const mixed_receipts = """
  Dec 2 Cafe de Flore €100.00 Dana
  Dec 3 SNCF €50.00 Dana
  Dec 4 Lyft 24.60 Sam
  Dec 5 Staples 20.10 Sam
  """

test "a rough conversion and somebody else's receipt stay missing until each is accepted" {
  set_time_limit(2m)
  tab = open_with(mixed_charges, mixed_receipts)
  expect tab.texts(css("main h2, .receipt .merchant, .sum .exchange dd")) == [
    "SNCF", "+$1.00", "Staples", "Check the conversion", "Cafe de Flore", "+$11.00",
    "Worth a second look", "Lyft",
  ]
  expect tab.texts(css(".doubt"))
    == ["The receipt names Sam, who isn't on the statement, but it was charged to Dana."]

  tab.click("Accept these 2")
  go_to(tab, "Report")
  expect tab.texts(css(".equation"))
    == ["$77.60 of receipts, $0.00 of tips and $1.00 of exchange differences make $78.60."]
  go_to(tab, "Missing")
  expect tab.texts(css("article h2, .owed"))
    == ["4421", "Nothing missing", "Dana", "2 missing, for $150.60"]

  go_to(tab, "Proposals")
  for merchant in ["Cafe de Flore", "Lyft"] { tab.press_in("Accept {merchant}", "enter") }
  expect tab.is_visible("4 of 4 settled")
}

test "a proposal with several doubts is shown once, and gives them all" {
  tab = open_with(
    "Dec 2 UBER *TRIP 23.00 Dana\nDec 3 NOPA 48.00 Dana",
    "Dec 1 Uber Eats €20 Sam\nDec 2 Nopa 40.00 Lee",
  )
  expect tab.texts(css("main h2, .receipt .merchant"))
    == ["Worth a second look", "Uber Eats", "Nopa"]
  expect tab.texts(css(".doubt")) == [
    "The merchant's names don't agree. Accepting this teaches its nickname.",
    "The receipt names Sam, who isn't on the statement, but it was charged to Dana.",
    rough_conversion,
    "The receipt names Lee, who isn't on the statement, but it was charged to Dana.",
  ]
}

test "parts from a search that was cut short say that other charges might add up too" {
  twelve = "12/03/2026 AMAZON 60.00\n".repeat(12)
  near = "12/02/2026 AMAZON 31.07\n12/02/2026 AMAZON 52.11\n"
  far = "12/05/2026 AMAZON 40.00\n12/05/2026 AMAZON 43.18\n"
  (charges, shown) = each(
    (twelve + near + far, "Proposed matches|Worth a second look|$31.07|$52.11"),
    (twelve + near, "Proposed matches|$31.07|$52.11"),
    (near + far, "Too close to call|Which charge paid this?|$31.07|$52.11|$40.00|$43.18"),
  )
  tab = open_with(charges, "Dec 2 Amazon 83.18")
  expect tab.texts(css("main h1, main h2, .charge strong")).join("|") == shown
  expect tab.has_text(css("main"), "other charges might add up too")
    == shown.contains("second look")
}

test "on a narrow screen, a proposal's badges wrap" {
  set_time_limit(2m)
  tab = open_with("Dec 9 CAFE DE FLORE EUR 52.00 60.71", "Dec 8 Café de Flore €47.50")
  for width in [320, 390, 600, 1000] {
    tab.resize(width, 800)
    pair = tab.bounding_box(css(".pair"))
    badges = tab.bounding_boxes(css(".reasons .badge"))
    expect badges.size == 4 and badges.all(box => box.x + box.width <= pair.x + pair.width)
  }
}

const chicago_charges = """
  Dec 3 STARBUCKS CHICAGO IL 12.00 Dana
  Dec 4 WALGREENS CHICAGO IL 18.00 Dana
  Dec 4 CHICAGO TAXI 36.00 Dana
  Dec 4 NOPA 48.00 Dana
  """

test "other shops in a taxi's town aren't the same merchant" {
  set_time_limit(2m)
  tab = open_with(chicago_charges, "Dec 3 Chicago Taxi 30.00\nDec 3 Nopa 48.00")
  shown = css("main h2, .receipt .merchant, .charge strong, .sum .tip dd")
  expect tab.texts(shown)
    == ["$48.00", "Nopa", "Worth a second look", "$12.00", "$18.00", "Chicago Taxi"]
  expect tab.count(css(".badge", text: "Same merchant")) == 1
  expect tab.texts(css(".reasons .warning")) == ["Names only partly alike"]

  tab.click("Not a match: Chicago Taxi")
  expect tab.texts(shown) == ["$48.00", "Nopa", "Check the tip", "$36.00", "Chicago Taxi", "+$6.00"]
  for merchant in ["Chicago Taxi", "Nopa"] { tab.press_in("Accept {merchant}", "enter") }
  expect owed(tab) == ["Dana", "2 missing, for $30.00"]
}

test "a name needs a second look unless it's all there, or comes first after known wording" {
  set_time_limit(2m)
  (merchant, printed, heading, naming) = each(
    ("Chicago Taxi", "YELLOW TAXI CHICAGO", "", "Same merchant"),
    ("Nopa Restaurant", "POS DEBIT 1204 NOPA", "", "Same merchant"),
    ("Nopa Restaurant", "DD *NOPA", "Worth a second look", "Names only partly alike"),
    ("7-11", "7-11 CHICAGO IL", "Worth a second look", "Same amount, different name"),
  )
  tab = open_with("Dec 4 {printed} 21.37", "Dec 3 {merchant} 21.37")
  expect tab.texts(css("main h2")).join("") == heading
  expect tab.texts(css(".reasons .badge")) == [naming, "Posted 1 day later"]
}

test "7-11 isn't recognized beside its town, so a round amount is left over" {
  tab = open_with("Dec 4 7-11 CHICAGO IL 12.00", "Dec 3 7-11 12.00")
  go_to(tab, "Proposals")
  expect tab.is_visible("There are no proposals to review.")
}
