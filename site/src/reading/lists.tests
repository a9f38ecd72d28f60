import ../rules/examples { month_of }
import ../rules/money { Amount }
import ./summaries

fn read(charges: Str, receipts: Str = "", order: Order? = none) -> Lists {
  today = Date.of(2027, 1, 8) else panic("that's a date")
  read_lists(
    Pasted { charges: Source { text: charges, order }, receipts: Source { text: receipts } },
    today,
  )
}

fn Lists.dates(self) -> List<Text> {
  @charges.map(charge => "{charge.date}") + @receipts.map(receipt => "{receipt.date}")
}

test "the order of day and month is worked out from both lists" {
  expect read("25/11/26 A 1.00", receipts: "03/11/26 A 1.00").dates()
    == ["2026-11-25", "2026-11-03"]
  expect read("03/11/26 A 1.00\n09/11/26 A 1.00").dates() == ["2026-11-03", "2026-11-09"]
  expect read("11/25/26 A 1.00", receipts: "24/11/26 A 1.00").dates()
    == ["2026-11-25", "2026-11-24"]
  expect read("03/11/26 A 1.00").dates() == ["2026-03-11"]
}

test "an order that the user chose is kept, even where it can't be right" {
  lists = read("03/11/26 A 1.00\n11/25/26 A 1.00", order: :day_first)
  expect lists.dates() == ["2026-11-03"]
  expect lists.charge_notes.problems == [Problem { line: 2, fault: :no_date }]
}

test "a missing year comes from the other list, or else from today" {
  expect read("Jan 2 A 1.00", receipts: "2023-12-30 A 1.00").dates() == ["2024-01-02", "2023-12-30"]
  expect read("Jan 2 A 1.00\nMar 30 A 1.00").dates() == ["2026-03-30", "2027-01-02"]
}

test "a statement that writes purchases as negative is turned round" {
  lists = read("Dec 1 FLORE EUR 4.00 -5.00\nDec 2 B -6.00\nDec 3 PAYMENT 90.00")
  expect lists.charges.map(charge => charge.amount) == [5.00, 6.00, -90.00]
  expect lists.charges[0].quote == Quote { amount: 4.00, currency: "EUR" }
  expect not read("Dec 1 A 5.00\nDec 3 PAYMENT -90.00").charge_notes.is_negated
}

test "identical lines are separate charges, and keep their identity as the list grows" {
  twice = read("Dec 2 BART 2.90 SAM\nDec 2 BART 2.90 sam").charges
  expect twice.map(charge => (charge.cardholder, charge.repeat)) == [("Sam", 0), ("Sam", 1)]
  expect read("Dec 2 BART 2.90 Sam\nDec 9 A 1.00\nDec 2 BART 2.90 Sam").charges[..2] == twice
}

test "only a receipt can be in another currency" {
  text = "Dec 1 A $5.00\nDec 2 B €6.00"
  lists = read(text, receipts: text)
  expect lists.receipts.map(receipt => receipt.currency else "card") == ["card", "EUR"]
  expect lists.charge_notes.problems == [Problem { line: 2, fault: :wrong_currency }]
}

// A table with one row. Each column is a heading and its cell, and `places` shuffles them.
fn table_of(columns: [(Text, Text)], places: [u8]) -> Text {
  separator = each(",", "\t", ";")
  order = List.filled_by(columns.size, at => at).sorted_by(at => places.get(at) else 0)
  headings = order.map(at => columns[at].0).join(separator)
  "{headings}\n{order.map(at => columns[at].1).join(separator)}"
}

test "a receipt is for its Total or is pointed out, and a charge is for its Amount" (
  amount: Amount,
  total: Amount?,
  places: [u8; 5],
) {
  text = table_of(
    [
      ("Date", "Dec 3"),
      ("Vendor", "Lowes"),
      ("Amount", "{amount}"),
      (each("Tax", "Cost", "Subtotal"), "4.25"),
      (each("Total", "TOTAL (USD)"), total.map(known => "{known}") else each("", "n/a")),
    ],
    places,
  )
  lists = read(text, receipts: text)

  // A statement whose one amount is negative is turned round.
  expect lists.charges.map(charge => charge.amount) == [max(amount, -amount)]
  expect lists.receipts.first()?.amount == total
  expect lists.receipt_notes.problems.has(Problem { line: 2, fault: :no_amount }) == (total is none)
}

test "in a statement, a lone dash before the amount is a minus unless one follows the date" {
  (gap, dash) = (each(" ", ", ", "\t", ";"), each("-", "–", "—"))
  (is_after_date, is_before_amount) = (each(false, true), each(false, true))
  parts = [
    each("Dec 8", "12/08/2026~12/09/2026"),
    if is_after_date { dash } else { "" },
    each("REFUND", "SHOP - NO 7 - REFUND"),
    if is_before_amount { dash } else { "" },
    each("500.00", "$~500", "500.00~USD"),
    each("", "Dana"),
  ]
  line = parts.filter(part => not part.is_empty()).join("~").replace("~", gap)

  // The purchase keeps the statement from being mostly negative.
  above = each("Dec 1 A 1.00", "Date|Merchant|Amount\nDec 1|A|1.00")
  charges = read("{above}\n{line}").charges
  expected: Amount = if is_before_amount and not is_after_date { -500.00 } else { 500.00 }
  expect charges.map(charge => charge.amount) == [1.00, expected]
}

test "dashes count toward a statement's being mostly negative" {
  lists = read("Dec 3 NOPA - $48.00\nDec 4 SHELL - $30.00\nDec 8 PAYMENT $500.00")
  expect lists.charges.map(charge => charge.amount) == [48.00, 30.00, -500.00]
}

table Pasting       | text: Str                        | is_owed: Bool {
  headings          | "Date,Vendor,Amount,Total"       | false
  other_headings    | "Vendor;Date;Cost"               | false
  blank             | " "                              | false
  row               | "Dec 3,Nopa,40.00,44.00"         | true
  other_row         | "Nopa;Dec 3;40.00"               | true
  quoted            | `"Dec 3","Nopa","40.00","44.00"` | true
  opening_quote     | `Dec 3,"Nopa,40.00,44.00`        | true
  quote_before_date | `"Dec 3,Nopa,40.00,44.00`        | true
  closing_quote     | `Dec 3,Subway 12",40.00,44.00`   | true
  typed             | "Dec 3 Nopa - 40.00"             | true
  typed_quote       | `Dec 3 40.00 Subway 12"`         | true
  no_total          | "Dec 3,Nopa,40.00,"              | true
  no_such_day       | "Feb 30,Nopa,40.00,44.00"        | true
  foreign           | "Dec 3,Flore,€40,€44"            | true
  marks             | "*,-,*"                          | true
}

test "every line that isn't blank or a heading is read or pointed out, once" (
  drawn: List<Pasting>,
) {
  text = drawn.map(line => line.text).join(each("\n", "\r\n", "\r"))
  owed = List.filled_by(drawn.size, at => at + 1).filter(line => drawn[line - 1].is_owed)
  lists = read(text, receipts: text)
  for (count, notes) in [
    (lists.charges.size, lists.charge_notes),
    (lists.receipts.size, lists.receipt_notes),
  ] {
    named = notes.problems.map(problem => problem.line)
    expect count + named.size == owed.size
    expect named == owed.filter(line => named.has(line))
  }
}

test "a second bank's purchases aren't credits because the first bank writes them the other way" {
  lists = read("""
    Date,Description,Amount
    12/03/2026,NOPA,48.00
    12/04/2026,ZUNI,30.00
    Transaction Date,Description,Type,Amount
    12/13/2026,APPLE,Sale,-999.00
    12/14/2026,LYFT,Sale,-9.00
    12/15/2026,PAYMENT,Payment,500.00
    """)
  expect lists.charges.map(charge => charge.amount) == [48.00, 30.00, 999.00, 9.00, -500.00]
}

test "what's under Credit is a credit, and what's under Debit is a purchase" {
  lists = read("""
    Date,Description,Debit,Credit
    12/03/2026,NOPA,{each("48.00", "-48.00")},
    12/04/2026,REFUND,,30.00
    12/15/2026,PAYMENT,,500.00
    """)
  expect lists.charges.map(charge => charge.amount) == [48.00, -30.00, -500.00]
}

// How a bank writes a purchase of 5.00, and a refund of 2.00.
table Bank        | headings: Str                    | purchase: Str | refund: Str {
  positive        | "Date,Merchant,Amount"           | "5.00"        | "-2.00"
  negative        | "Posted,Payee,Amount"            | "-5.00"       | "2.00"
  two_columns     | "Date,Payee,Debit,Credit"        | "5.00,"       | ",2.00"
  negative_debit  | "Date,Vendor,Debit,Credit"       | "-5.00,"      | ",2.00"
  negative_credit | "Date,Vendor,Money out,Money in" | "5.00,0.00"   | "0.00,-2.00"
}

type Few = Int where 0 <= it <= 3
type Export { bank: Bank, refunds: Few, more_purchases: Few }

test "purchases and refunds keep their sense, whichever banks' exports are pasted together" (
  exports: List<Export>,
) {
  var text = "Dec 3 NOPA {each("5.00", "-5.00")}\n", count = 1
  for one in exports {
    purchases = one.refunds + 1 + one.more_purchases
    text.add("{one.bank.headings}\n")
    text.add("Dec 3,NOPA,{one.bank.purchase}\n".repeat(purchases))
    text.add("Dec 4,REFUND,{one.bank.refund}\n".repeat(one.refunds))
    count += purchases + one.refunds
  }

  charges = read(text).charges
  expect charges.size == count
  for charge in charges {
    expect charge.amount == if charge.merchant == "NOPA" { 5.00 } else { -2.00 }
  }
}

test "a card that only had a refund is read as the bank's other cards are" {
  bank = each(Bank.all)
  first = "{bank.headings}\n" + "Dec 3,NOPA,{bank.purchase}\n".repeat(2)
  charges = read("{first}{bank.headings}\nDec 4,REFUND,{bank.refund}").charges
  expect charges.map(charge => charge.amount) == [5.00, 5.00, -2.00]
}

test "a receipt that's been carried over since June doesn't put December in last year" {
  carried = "Date,Merchant,Amount,Cardholder\n2026-06-10,Lyft,9.00,"
  expect read("Dec 5 NOPA 48.00\nDec 11 ZUNI 30.00", receipts: carried).dates()
    == ["2026-12-05", "2026-12-11", "2026-06-10"]
}

// A receipt of about a year ago can't be told from one that says which year the statement is for.
type Age = Int where 0 <= it <= 300

test "last month's dates get their year, however old the receipts that were carried over" (
  ages: List<Age>,
) {
  start = Date.of(2026, 12, 1) else panic("that's a date")
  carried =
    ages.map(age => "{start.plus_days(-age) else panic("it's recent")} Lyft 9.00\n").join("")
  days = each(["Dec 1", "Dec 31", "Jan 2"], ["12/01", "12/31", "01/02"], ["1/12", "31/12", "2/1"])
  lists = read(days.map(day => "{day} A 1.00").join("\n"), receipts: carried)
  expect lists.dates()[..3] == ["2026-12-01", "2026-12-31", "2027-01-02"]
}

// The ways that a table can say that the column with this heading has 48 euros.
fn euro_columns(heading: Str) -> List<(Text, Text)> {
  mark = each("EUR", "eur", "€")
  match each(0..4) {
    0 => [(heading, "48.00 {mark}")]
    1 => [("{heading} ({mark})", "48.00")]
    2 => [("{heading} (in {mark})", "48.00")]
    else => [(heading, "48.00"), (each("Currency", "CCY", "Currency Code"), mark)]
  }
}

test "a receipt keeps its currency, wherever its table states it" (places: [u8; 4]) {
  text = table_of(euro_columns("Total") + [("Date", "Dec 3"), ("Vendor", "Flore")], places)
  expect read("", receipts: text).receipts.map(one => (one.amount, one.currency else ""))
    == [(48.00, "EUR")]
}

test "a charge keeps its foreign amount, wherever its table states the currency" (places: [u8; 5]) {
  columns =
    euro_columns("Foreign amount") + [("Date", "Dec 3"), ("Payee", "FLORE"), ("Amount", "55.20")]
  expect read(table_of(columns, places)).charges.map(one => (one.amount, one.quote))
    == [(55.20, Quote { amount: 48.00, currency: "EUR" })]
}

test "a description's foreign amount counts if the column's says too little" {
  text = "Date,Payee,Amount,Foreign amount\nDec 3,FLORE EUR 48.00,55.20,{each("", "48.00", "€0")}"
  expect read(text).charges[0].quote == Quote { amount: 48.00, currency: "EUR" }
}

test "a note in a heading isn't a currency" {
  text = "Date,Vendor,Total ({each("net", "inc tax", "incl. VAT")})\nDec 3,Nopa,48.00"
  expect read("", receipts: text).receipts[0].currency is none
}

test "a currency after a receipt's amount isn't its cardholder" {
  lists = read("", receipts: """
    Dec 2 Cafe de Flore 45 euros
    Dec 4 Taxi Lima 100.00 PEN Dana
    Dec 5 Tube 20 Pounds Dana
    Dec 6 Staples 20.10 Bob
    Dec 6 Shell 30.00 SAM
    """)
  expect lists.receipts.map(summaries.of_receipt) == [
    "2|Cafe de Flore|45.00|EUR|", "4|Taxi Lima|100.00|PEN|Dana", "5|Tube|20.00|GBP|Dana",
    "6|Staples|20.10||Bob", "6|Shell|30.00||Sam",
  ]
}

// The ways to write a line without headings. The currency may be in the amount's cell or the next.
fn receipt_with(currency: Str) -> Text {
  amount = each("45", "45.00", "45,00", "-45", "$45", "$ 45")
  line = each(
    "Dec 2~Pier 39~{amount} {currency}",
    "Dec 2~Pier 39~{amount}~{currency}~Dana",
    "Dec 2~Flore~{amount} {currency}~Card 4421",
    "Dec 2~{amount} {currency}~Flore",
  )
  above = each("", "Date,Vendor,Total\n")
  gap = if above.is_empty() { each(" ", ", ", "\t", ";") } else { " " }
  "{above}{line.replace("~", gap)}"
}

fn receipts_in(text: Str, card: Str) -> List<Text> {
  today = Date.of(2027, 1, 8) else panic("that's a date")
  read_lists(Pasted { receipts: Source { text }, card }, today).receipts.map(summaries.of_receipt)
}

test "a currency's name after a receipt's amount means what its symbol does" {
  (name, symbol) = each(
    ("euro", "€"),
    ("EUROS", "€"),
    ("Pound", "£"),
    ("pounds.", "£"),
    ("yen", "¥"),
    ("Yens", "¥"),
    ("dollar", "$"),
    ("(Dollars)", "$"),
  )
  (text, card) = (receipt_with("@"), each("USD", "CAD", "CNY"))
  expected = receipts_in(text.replace("@", symbol).replace("$ 45", "$45"), card)
  expect expected.size == 1 and receipts_in(text.replace("@", name), card) == expected
}

test "a code in capitals after a receipt's amount is its currency, however rare" {
  code = each("AFN", "BOB", "PEN", "RON", "XCG", "XOF", "ZWG")
  receipts = read("", receipts: receipt_with(code)).receipts
  expect receipts.map(one => (one.amount.abs(), one.currency else "")) == [(45.00, code)]
  expect receipts[0].cardholder is "" | "Dana" | "Card 4421"
}

test "such a word is part of a name anywhere else, and in a statement" {
  word = each("Dollar", "Euros", "Yen", "PEN", "TOP")
  merchant = each("{word} Shop", "Shop {word}", "5 {word} Pizza")
  line = "Dec 2~{merchant}~12.00~Al {word}".replace("~", each(" ", "\t"))
  expect receipts_in(line, "USD") == ["2|{merchant}|12.00||{capitalized("Al {word}")}"]

  charges = read("Dec 2~Shop~12.00~{word}".replace("~", each(" ", "\t"))).charges
  expect charges.map(one => (one.amount, one.cardholder)) == [(12.00, capitalized(word))]
}

test "any other word after a receipt's amount is its cardholder" {
  who = each("Pen", "Ron", "SAM", "DEM", "Europa", "Yenni")
  expect receipts_in("Dec 2 Shop 12.00 {who}", "USD") == ["2|Shop|12.00||{capitalized(who)}"]
}

test "a laptop whose comma has no quotes doesn't cost 1.00" {
  lists = read("""
    Date,Description,Amount,Notes
    12/03/2026,APPLE STORE,1,299.00
    12/04/2026,DELL,"1,299.00",laptop
    12/05/2026,PARKING,5,client visit
    """)
  expect lists.charges.map(charge => charge.amount) == [1299.00, 5.00]
  expect lists.charge_notes.problems.map(problem => problem.line) == [2]
}

test "a hotel doesn't lose a thousand euros to a space" {
  lists = read("", receipts: """
    Dec 2 Hotel Lutetia 1 234,50 €
    Dec 2 Hotel Lutetia €1 234,50
    Dec 3 Pier 39 234.50
    """)
  expect lists.receipts.map(summaries.of_receipt) == ["3|Pier 39|234.50||"]
  expect lists.receipt_notes.problems.map(problem => problem.line) == [1, 2]
}

test "a hyphen for an empty cell doesn't excuse a purchase" {
  lists = read("12/03/2026,NOPA,48.00,-\n12/04/2026,STAPLES,20.10,Dana\n12/05/2026,SHELL,30.00,Sam")
  expect lists.charges.map(charge => (charge.amount, charge.cardholder))
    == [(48.00, ""), (20.10, "Dana"), (30.00, "Sam")]
}

test "dashes in the cells after an amount are read as empty cells are" {
  dash = each("-", "–", "—", "−", "--")
  (headings, cells) = each(
    ("", "48.00~@"),
    ("", "48~@~Dana"),
    ("", "-48.00~@"),
    ("", "+~48.00~@"),
    ("", "48.00~USD~@"),
    ("", "48.00~@~-~Dana"),
    ("", "48.00~*~@"),
    ("Date~Payee~Amount~Notes", "48.00~@"),
    ("Date~Payee~Amount~Currency", "48.00~@"),
    ("Date~Payee~Debit~Credit", "48.00~@"),
  )

  // The purchases above it keep the statement from being mostly negative.
  other = "12/02/2026~ZUNI~5.00\n"
  text =
    "{headings}\n{other}{other}12/03/2026~NOPA~{cells}".replace("~", each(",", ", ", "\t", ";"))
  (dashed, empty) = (text.replace("@", dash), text.replace("@", ""))
  (found, expected) = (read(dashed, receipts: dashed), read(empty, receipts: empty))
  expect found.charges == expected.charges and found.receipts == expected.receipts
  expect found.charges[2].amount == if cells.starts_with("-") { -48.00 } else { 48.00 }
}

test "an amount that's marked CR is a credit, however it's spaced and the others are signed" {
  amount = each("~", "$~", "$ ~", "USD ~", "~ USD", "~ $", "$ ~ USD", "USD $~")
  (gap, holder) = (each(" ", ", ", "\t", ";"), each("", "Dana"))
  (purchase, refunds) = each(("48.00", 1), ("48.00", 2), ("-48.00", 1), ("48.00 DR", 1))
  marked = "{amount.replace("~", each("24.99", "24"))} {each("CR", "cr")}"
  refund = "Dec 5{gap}STAPLES{gap}{marked.replace(" ", each(" ", gap))}{gap}{holder}\n"
  charges = read("Dec 4 NOPA {purchase} {holder}\n{refund.repeat(refunds)}").charges

  expected: Amount = if marked.contains(".99") { -24.99 } else { -24.00 }
  expect charges.map(charge => charge.amount) == [48.00] + [expected].repeat(refunds)
  expect charges.all(charge => charge.cardholder == holder)
}

test "CR and DR after an amount are no part of the cardholder, in either list" {
  (mark, sign) = each(("CR", "-"), ("DR", ""))
  line = "Dec 5 Staples {each("$ 24.99", "USD 24.99", "24.99 USD")} {mark} Dana"
  lists = read(line, receipts: line)
  expect lists.charges.map(one => "{one.amount}|{one.cardholder}") == ["{sign}24.99|Dana"]
  expect lists.receipts.map(summaries.of_receipt) == ["5|Staples|{sign}24.99||Dana"]
  expect receipts_in("Dec 5 Flore 45 euros {mark} Dana", "USD") == ["5|Flore|{sign}45.00|EUR|Dana"]
}

test "a name after an amount stays a name, if it only looks like a mark" {
  (written, holder) =
    each(("$ 48.00 Dr Lee", "Dr Lee"), ("$ 48.00 Cris", "Cris"), ("$48.00 DR CR", "Cr"))
  expect read("Dec 4 NOPA {written}").charges.map(one => (one.amount, one.cardholder[..]))
    == [(48.00, holder)]
}

table Typed   | cell: Str     | is_credit: Bool {
  credit      | "Credit"      | true
  capitals    | "CREDIT"      | true
  short       | "cr"          | true
  debit       | "Debit"       | false
  credit_card | "Credit card" | false
  blank       | ""            | false
}

test "a statement's row is a credit if its Type says just that, whatever its sign" (
  rows: List<(Typed, Bool)>,
  is_bank_negative: Bool,
) {
  (headings, cells) = each(
    ("Type", "~"),
    ("TRANSACTION_TYPE", "~"),
    ("Type,Transaction Type", "Card,~"),
    ("Type,Transaction Type", "~,Card"),
  )
  var text = "Date,Description,Amount,{headings}\n"
  for (typed, has_minus) in rows {
    is_negative = if typed.is_credit { has_minus } else { is_bank_negative }
    text.add(
      "Dec 3,SHOP,{if is_negative { "-" } else { "" }}5.00,{cells.replace("~", typed.cell)}\n"
    )
  }

  expect read(text).charges.map(charge => charge.amount < 0) == rows.map(row => row.0.is_credit)
}

test "Credit under any other heading, or on a receipt, only says how it was paid" {
  table_with = "Date,Description,Amount,~\nDec 3,SHOP,5.00,Credit"
  lists = read(table_with.replace("~", "Card Type"), receipts: table_with.replace("~", "Type"))
  expect lists.charges[0].amount == 5.00 and lists.receipts[0].amount == 5.00
}

test "a receipt with one amount is read, whatever other numbers it has" {
  line = each(
    "Dec 10 Bistro Paul €45.00",
    "Dec 7 Pier 39 €45.00",
    "Dec 7 Pier 39 EUR 45.00",
    "Dec 7 Taxi 45 EUR",
    "Dec 7 Taxi 45.00 EUR 4421",
  )
  expect read("", receipts: line).receipts.map(one => (one.amount, one.currency else ""))
    == [(45.00, "EUR")]
}

test "a statement's line may quote its foreign amount" {
  charges = read("Dec 11 HOTEL LUTETIA 824.00 EUR 961.94 Priya").charges
  expect charges.map(one => (one.amount, one.quote))
    == [(961.94, Quote { amount: 824.00, currency: "EUR" })]
}

test "where a code counts depends on how well it's known, on its case and on the list" {
  lists = read("Dec 3 TALISMAN 5000.00 KES\nDec 3 LIMA 100.00 PEN", receipts: """
    Dec 3 Talisman KES 5000.00
    Dec 3 Lima 100.00 PEN
    Dec 3 Flore 45.00 eur
    Dec 3 Talisman 5000.00 kes
    Dec 3 Lima PEN 100.00
    """)
  expect lists.receipts.map(summaries.of_receipt) == [
    "3|Talisman|5000.00|KES|",
    "3|Lima|100.00|PEN|",
    "3|Flore|45.00|EUR|",
    "3|Talisman|5000.00||Kes",
    "3|Lima PEN|100.00||",
  ]
  expect lists.charge_notes.problems == [Problem { line: 1, fault: :wrong_currency }]
  expect lists.charges.map(one => (one.amount, one.cardholder)) == [(100.00, "Pen")]
}

test "a symbol that gives a receipt its currency also shows up a second amount" {
  lists = read("", receipts: """
    Dec 3 Chai ₹450
    Dec 3 Kimbap ₩4500
    Dec 3 Tims C$4.50
    Dec 3 Chai ₹450 (GST ₹20)
    Dec 3 Kimbap ₩4500 tip ₩500
    Dec 3 Som Tam ฿450
    """)
  expect lists.receipts.map(summaries.of_receipt)
    == ["3|Chai|450.00|INR|", "3|Kimbap|4500.00|KRW|", "3|Tims|4.50|CAD|"]
  expect lists.receipt_notes.problems.map(problem => (problem.line, problem.fault))
    == [(4, :two_amounts), (5, :two_amounts), (6, :no_amount)]
}

test "a description may have a store's number or a foreign amount, but not in a cell of its own" {
  text = "Dec 3~STAPLES_114~20.10~Dana\nDec 11~LUTETIA_824.00 EUR~961.94~Priya"
  charges = read(text.replace("~", each(" ", ";")).replace("_", " ")).charges
  expect charges.map(one => (one.merchant, one.amount, one.cardholder))
    == [("STAPLES 114", 20.10, "Dana"), ("LUTETIA 824.00 EUR", 961.94, "Priya")]
  expect charges.map(one => one.quote) == [none, Quote { amount: 824.00, currency: "EUR" }]

  apart = read(text.replace("~", ";").replace("_", ";"))
  expect apart.charge_notes.problems.map(problem => problem.fault) == [:two_amounts, :two_amounts]
}

test "euros aren't proposed as dollars with a tip" {
  receipts = each(
    "Date,Vendor,Amount,Currency Code\nDec 2,Flore,100.00,EUR",
    "date,vendor,amount (eur)\nDec 2,Flore,100.00",
  )
  proposals = month_of("Dec 3 FLORE 116.00", receipts).advice().proposals
  expect proposals.map(fit => (fit.made.tip, fit.made.exchange)) == [(0.00, 1.00)]
}

test "a tip that the statement's foreign amount shows isn't an exchange difference" {
  charges = each(
    "Date,Description,Amount,Foreign amount (EUR)\nDec 3,FLORE,126.00,110.00",
    "Date,Description,Amount,Foreign amount\nDec 3,FLORE EUR 110.00,126.00,110.00",
  )
  proposals = month_of(charges, "Dec 2 Flore €100").advice().proposals
  expect proposals.map(fit => (fit.made.tip, fit.made.exchange)) == [(11.50, -0.50)]
}
