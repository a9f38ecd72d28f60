import ./loose/words { quoted_price }
import ./prices { Price }
import ./summaries

fn read(text: Str, kind: ListKind = :statement) -> Text {
  summaries.of_row(read_line(text, 1, kind, "USD"))
}

test "cells can be separated in any of the usual ways" {
  separator = each("\t", ",", ", ", ";", " | ", " ", " - ")
  expect read("2026-12-03~Cafe de Flore~42.50~EUR~Sam".replace("~", separator))
    == "3|Cafe de Flore|42.50|EUR|Sam"
}

test "typed and copied lines are read" {
  expect read("Dec 3, 2026, Apple, $1,299.00, Dana W") == "3|Apple|1299.00|USD|Dana W"
  expect read("12/03 12/05 PEETS 552 114.20") == "3|PEETS 552|114.20||"
  expect read("Nopa 3rd Dec 40 Sam") == "3|Nopa|40.00||Sam"
  expect read("Dec 3 24 Hour Fitness 39.99") == "3|24 Hour Fitness|39.99||"
  expect read("03.12.2026 42,50 € Flore") == "3|Flore|42.50|EUR|"
  expect read("Dec 3 Talisman 5000 KES") == "3|Talisman|5000.00|KES|"
  expect read("Dec 3 Nice Try 5.00") == "3|Nice Try|5.00||"
  expect read("12/03 STAPLES 12.50 CR") == "3|STAPLES|-12.50||"
  expect read("12/03 SODA TAPIA SAN JOSE CR 12.50") == "3|SODA TAPIA SAN JOSE CR|12.50||"
}

test "a foreign amount stays in the description" {
  expect read("12/03 FLORE 42.50 EUR 49.10") == "3|FLORE 42.50 EUR|49.10||"
  expect read("12/03 ICHIRAN 980 JPY 6.52") == "3|ICHIRAN 980 JPY|6.52||"
  expect quoted_price(each("FLORE 42.50 EUR", "FLORE PARIS 06 EUR 42.50", "FLORE €42,50"), "USD")
    == Price { amount: 42.50, currency: "EUR" }
  expect quoted_price("WHOLEFDS SOM 10151", "USD") is none
}

test "a dash is a minus wherever it comes before the number, and never cancels another" {
  expect read(each("Dec 8 PAYMENT $ - 500", "Dec 8 PAYMENT - $500 CR", "Dec 8 PAYMENT - -$500"))
    == "8|PAYMENT|-500.00|USD|"
}

test "a dash straight after either date is a separator, even if the amount comes next" {
  expect read(each("Dec 3 - Dec 4 NOPA - 48.00", "Dec 3 - 48.00 NOPA", "NOPA - Dec 3 48.00"))
    == "3|NOPA|48.00||"
}

test "in a receipt, only a hyphen in a cell of its own is a minus" {
  expect read("Dec 3 Nopa {each("-", "–", "—")} 48.00", kind: :receipts) == "3|Nopa|48.00||"
  expect read("Dec 3\tNopa\t-\t48.00", kind: :receipts) == "3|Nopa|-48.00||"
}

test "a cell with no letter or digit changes nothing, wherever it stands" {
  (merchant, holder) = each(("SQ * AT & T", ""), ("すし大", "Дана"), ("Nopa", "٤٢"))
  var cells: List<Text> = ["12/03/2026", merchant, "42.50", each("EUR", "€"), holder]
  cells.insert(each(0..=5), each("*", "#", "•", "* *", "…", "✓", "--", "\u{a0}"))
  line = cells.join(each("\t", ";", " | ", ",", ", "))
  expect read(line, kind: each(ListKind.statement, :receipts)) == "3|{merchant}|42.50|EUR|{holder}"
}

test "a sign or a symbol in its own cell is still part of the amount" {
  (amount, expected) = each(
    ("€~5.00", "5.00|EUR"),
    ("+~5.00~€", "5.00|EUR"),
    ("-~5.00~€", "-5.00|EUR"),
    ("−~5.00", "-5.00|"),
    ("5.00~-", "5.00|"),
    ("(~5.00~)", "-5.00|"),
    ("5.00~*~-", "5.00|"),
    ("-~*~5.00", "5.00|"),
  )
  line = each("Dec 3~Flore~{amount}", "Flore~{amount}~Dec 3").replace("~", "\t")
  expect read(line, kind: each(ListKind.statement, :receipts)) == "3|Flore|{expected}|"
}

test "a dash that fills a cell among words is no sign, and is spelled as saved months have it" {
  dash = each("-", "–", "−")
  expect read("Dec 3, Nopa, 48.00, {dash}, Dana") == "3|Nopa|48.00||Dana"
  expect read("Dec 3, Pier, 39,{dash}, 48.00") == "3|Pier 39,—|48.00||"
}

test "a date and a store's number in a quoted description aren't the line's own" {
  expect read(`"12/05/2026","-20.10","*","","PURCHASE ON 12/04 STAPLES 00114 OAKLAND CA"`)
    == "5|PURCHASE ON 12/04 STAPLES 00114 OAKLAND CA|-20.10||"
}

test "a doubtful line is refused, and not guessed at" {
  expect read("Total for December") fails :no_date
  expect read("Dec 3 Nopa") fails :no_amount
  expect read("Dec 3 40.00") fails :no_merchant
  expect read("12/03 NOPA 48.00 1,204.77") fails :two_amounts
  expect read("2026-12-03,Apple,1,299.00") fails :two_amounts
}

const pieces: List<Text> = [
  "Dec", "3", "12/03", "EUR", "4.50", "é", " ", " ", ",", "\t", "\n", "\"", "-", "*", "$",
]

type Pick = Int where 0 <= it < 15

test "every line is either read or reported" (picks: List<Pick>) {
  text = picks.map(pick => pieces[pick]).join("")
  sheet =
    read_loose(text.lines().map(line => Text(line)), each(ListKind.statement, :receipts), "USD")
  expect sheet.rows.size + sheet.problems.size == text.lines().count(line => not line.is_blank())
}

test "no merchant or cardholder is made of marks alone" (before: List<Pick>, after: List<Pick>) {
  gap = each(" ", ", ", ",", "\t")
  (first, last) = (before.map(pick => pieces[pick]), after.map(pick => pieces[pick]))
  text = "12/03/2026{gap}{first.join(gap)}{gap}9.99{gap}{last.join(gap)}".replace("\n", "")
  row = read_line(text, 1, each(ListKind.statement, :receipts), "USD") catch _ { return }
  expect not row.merchant.is_empty()
  for name in [row.merchant, row.cardholder] {
    expect name.is_empty() or name.contains("é") or name.bytes.any(c => c is 'A'..='Z' | '0'..='9')
  }
}

test "an amount or a name isn't taken for a posting date" {
  expect read("12/03/2026\tAPPLE\t1,012.05\tDana") == "3|APPLE|1012.05||Dana"
  expect read("Dec 3 UPS: 12.00 Dana") == "3|UPS:|12.00||Dana"
}

test "a store's number isn't taken for the amount" {
  expect read("12/03/2026,PURCHASE ON 12/02 STAPLES 00114 RENO,20.10")
    == "3|PURCHASE ON 12/02 STAPLES 00114 RENO|20.10||"
  expect read("Dec 3 Pier 39 $48.00.") fails :no_amount
}

type Thousands = Int where 0 <= it <= 31
type TwoDigits = Int where 0 <= it <= 99

const numbered_merchants = [
  "NOPA",
  "AWS:",
  "PIER 39",
  "SHELL 24/7 STORE 114 RENO",
  "ON 12/02 CVS 7",
]

test "a line is read with its own amount, whatever numbers its merchant has" (
  thousands: Thousands,
  units: TwoDigits,
  cents: TwoDigits,
) {
  amount = "{thousands * 1000 + units}.{cents.zero_pad(2)}"
  merchant = each(numbered_merchants)
  (gap, written) = each(
    (" ", amount.with_commas()),
    ("\t", amount.with_commas()),
    (";", amount.with_commas().replace(".", "~").replace(",", ".").replace("~", ",")),
    (",", amount),
  )
  expect read("12/03/2026{gap}{merchant}{gap}{written}{gap}Dana") == "3|{merchant}|{amount}||Dana"
}

test "a line whose amount can't be read is pointed out, whatever other numbers it has" {
  amount = each("$48.00.", "48.0O", "€1.250", "–5.00", "HK$50.00", "42,50zł")
  (merchant, holder) = (each(numbered_merchants), each("Dana", "0042"))
  line = "12/03/2026~{merchant}~{amount}~{holder}".replace("~", each(" ", "\t", ";"))
  expect read(line) fails :no_amount
}

type Group = Int where 0 <= it <= 999

test "an amount with a space after its thousands is read whole or pointed out" (
  thousands: Group,
  units: Group,
  cents: TwoDigits,
) {
  (high, low) = (max(thousands, 1), "{units.zero_pad(3)},{cents.zero_pad(2)}")
  written = each("~", "~ €", "~€", "€~", "€ ~", "$~", "-~", "~ EUR").replace("~", "{high} {low}")
  kind = each(ListKind.statement, :receipts)
  line = each("Dec 2 Hotel ~", "Dec 2, Hotel ~", "Dec 2, 2026, Hotel, ~, Dana", "Dec 2 ~ Hotel")
  expect read(line.replace("~", written), kind: kind) fails :split_amount

  in_a_cell = read_line("Dec 2\tHotel\t{written}", 1, kind, "USD")
  expect "{in_a_cell.price.amount.abs()}" == "{high}{low.replace(",", ".")}"
}

test "a number before an amount is left alone if it can't be its thousands" {
  (line, merchant, amount) = each(
    ("Dec 2 Pier 39 234.50", "Pier 39", "234.50"),
    ("Dec 2 Pier 39 34,50", "Pier 39", "34.50"),
    ("Dec 2 Pier 39 1234,50", "Pier 39", "1234.50"),
    ("Dec 2 Pier 39 €234,50", "Pier 39", "234.50"),
    ("Dec 2 Pier 39 - 234,50", "Pier 39", "234.50"),
    ("Dec 2, Pier 39, 234,50", "Pier 39", "234.50"),
    ("Pier 39 Dec 2 234,50", "Pier 39", "234.50"),
    ("Dec 2 234,50 Pier 39", "Pier 39", "234.50"),
    ("Dec 2 Store 1039 234,50", "Store 1039", "234.50"),
    ("Dec 2 Gate B39 234,50", "Gate B39", "234.50"),
  )
  row = read_line(line, 1, :receipts, "USD")
  expect row.merchant == merchant and "{row.price.amount}" == amount
}

test "a line that begins with a number and a currency's name is in doubt if a bare number follows" {
  line = each("Dec 3 5 Dollar Pizza 12", "Dec 3 45 euros Pier 39")
  expect read(line, kind: :receipts) fails :two_amounts
  expect read("Dec 3 5 Dollar Pizza 12") == "3|5 Dollar Pizza|12.00||"
}

// December 3, a posting date that goes with it, and the names below that are written like it.
table Dated      | first: Str   | posted: Str  | alike: Str {
  iso            | "2026-12-03" | "2026-12-04" | ""
  slashed_year   | "12/03/2026" | "12/04"      | ""
  dashed_year    | "12-03-26"   | "12-04"      | ""
  dotted         | "03.12.2026" | "04.12.2026" | ""
  slashed        | "12/3"       | "12/10"      | "24/7"
  dashed         | "12-03"      | "12-04"      | "7-11"
  month_first    | "Dec. 3rd"   | "December 4" | "May 5"
  month_and_year | "Dec 3 2026" | "Dec 4"      | "May 5"
  day_first      | "3 Dec"      | "04-DEC"     | "9 July"
  posted_in_full | "Dec 3"      | "12/04/2026" | "May 5"
}

test "a name that looks like a date is kept whole, and a posting date is no part of it" {
  (dated, is_posted) = (each(Dated.all), each(false, true))
  name = each("7-11", "24/7", "May 5", "9 July", "NOPA")
  if name == dated.alike and not is_posted { return }

  (merchant, holder) = (each("~", "~ PARKING").replace("~", name), each("", "Dana"))
  dates = if is_posted { "{dated.first}~{dated.posted}" } else { dated.first }
  line = "{dates}~{merchant}~12.00~{holder}".replace("~", each(" ", ", ", ",", "\t", ";"))
  kind = each(ListKind.statement, :receipts)
  if dated is :slashed | :dashed and merchant is "May 5" | "9 July" {
    // This can't be told from "7-11 Dec 3 12.00".
    expect read(line, kind: kind) fails :no_merchant
  } else {
    expect read(line, kind: kind) == "3|{merchant}|12.00||{holder}"
  }
}

test "a cell that looks like a date is never the cardholder, and pushes no merchant there" {
  (cells, merchant) = each(
    ("7-11,Dana,12.00", "7-11"),
    ("12.00,7-11,Dana", "7-11"),
    ("24/7,PARKING,12.00,Dana", "24/7 PARKING"),
    ("PARKING,24/7,12.00,Dana", "PARKING 24/7"),
    ("PARKING,12.00,24/7,Dana", "PARKING 24/7"),
  )
  expect read("2026-12-03,{cells}") == "3|{merchant}|12.00||Dana"
}

test "a dash after such a name is a minus, as after any other" {
  expect read("Dec 3~7-11~-~12.00".replace("~", each(" ", "\t"))) == "3|7-11|-12.00||"
}

test "such a name isn't swapped with a date that comes after it" {
  line = "{each("7-11", "24/7")}~{each("Dec 3", "3 Dec")}~12.00~{each("", "Dana")}"
  expect read(line.replace("~", each(" ", "\t")), kind: :receipts) fails :no_merchant
}

test "the end of a date and a name's number aren't an amount" {
  expect read("{each("Dec 3,Dec 4", "3 Dec 2026")},76 GAS,12.00,Dana") == "3|76 GAS|12.00||Dana"
  expect read("Dec 3,2026 Apple 1,299.00") == "3|Apple|1299.00||"
  expect read("Dec 3 10:30 Apple 1,299.00, Dana") == "3|10:30 Apple|1299.00||Dana"
}

// Ways to write an amount, with ~ for its whole part.
const written_amounts = [
  "~.00", "~,50", "$~", "€~.00", "€~,50", "£ ~", "~ EUR", "CHF ~.00", "~ pounds", "~.00 PEN", "¥~",
]

test "a receipt with two amounts is pointed out, whatever their currencies and what's between" {
  (first, second) =
    (each(written_amounts).replace("~", "45"), each(written_amounts).replace("~", "4"))
  both = each("1 2", "1 (VAT 2)", "1 (2 tip)", "1~tip 2", "1; tip 2", "1 VAT:2.", "1/2", "1 net~2")
    .replace("2", "@")
    .replace("1", first)
    .replace("@", second)

  // These are written just like "45.00 EUR 4421" and "Pier 39 EUR 45.00", which have one amount.
  if both is "45.00 £ 4" | "45,50 £ 4" | "45 EUR 4.00" | "45 EUR 4,50" { return }

  gap = each(" ", ", ", "\t")
  line = "{each("Dec 10", "Dec 10, 2026")}~Bistro Paul~{both}~{each("", "Priya")}".replace("~", gap)
  expect read_loose([line], :receipts, each("USD", "EUR")).problems.size == 1
}

test "an amount that can't be read still makes another doubtful" {
  line = "Dec 10 Hotel {each("€1.250", "HK$450")} ($57.60)"
  expect read(line, kind: :receipts) fails :two_amounts
}

test "a currency between two bare numbers is pointed out, and cents say which is the amount" {
  (mark, code) = each(("EUR", "EUR"), ("eur", "EUR"), ("KES", "KES"), ("€", "EUR"))
  holder = each("", " Dana")
  expect read(
    "Dec 7 Taxi {each("45", "-45")} {each(mark, "JPY", "PEN")} 4421{holder}",
    kind: :receipts,
  ) fails :two_amounts
  expect read("Dec 7 Taxi 45.00 {mark} 4421", kind: :receipts) == "7|Taxi|45.00|{code}|4421"
  expect read("Dec 7 Pier 39 {mark} 45.00", kind: :receipts) == "7|Pier 39|45.00|{code}|"
}

test "a receipt's other numbers aren't amounts" {
  merchant =
    each("PIER 39", "SHELL 24/7 STORE 114", "5 Dollar Pizza", "Lyft 855.865.9553", "AWS: 8.25%")
  (amount, holder) = (each("€45.00", "45 EUR", "EUR 45.00"), each("", "Dana", "Card 4421"))
  line = "Dec 7~{merchant}~{amount}~{holder}".replace("~", each(" ", "\t"))
  expect read(line, kind: :receipts) == "7|{merchant}|45.00|EUR|{holder}"
}

test "a dollar's code stays with its amount, even if a card's number follows" {
  expect read("Dec 7 Taxi $45.00 CAD 4421", kind: :receipts) == "7|Taxi|45.00|CAD|4421"
}
