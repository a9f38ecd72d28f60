import ./summaries

fn read(text: Str, kind: ListKind = :statement) -> Sheet { read_sheet(text, kind, "USD") }

fn rows_in(text: Str, kind: ListKind = :statement) -> List<Text> {
  read(text, kind: kind).rows.map(summaries.of_row)
}

test "a bank's export is read by its headings" {
  text = """
    Business card ending 0042

    Post Date,Trans. Date,Description,Debit,Credit,Card Member
    12/05/2026,12/03/2026,"APPLE, INC.
    CUPERTINO","1,299.00",,DANA
    12/06/2026,12/04/2026,STAPLES,,12.50,SAM
    """
  expect rows_in(text) == ["3|APPLE, INC. CUPERTINO|1299.00||DANA", "4|STAPLES|-12.50||SAM"]
  expect read(text).rows.map(row => row.line) == [4, 6]
}

test "Name is the merchant unless another column is" {
  expect rows_in("Date\tName\tTotal\nDec 3\tNopa\t40") == ["3|Nopa|40.00||"]
  expect rows_in("Date\tName\tVendor\tTotal\nDec 3\tSam\tNopa\t40") == ["3|Nopa|40.00||Sam"]
}

test "the currency can be in a column or a heading" {
  expect rows_in("Date;Vendor;Total;Currency\n3.12.2026;Flore;42,50;eur") == ["3|Flore|42.50|EUR|"]
  expect rows_in("Date,Vendor,Amount (EUR)\nDec 3,Flore,42.50") == ["3|Flore|42.50|EUR|"]
}

test "a receipt's Total is in its Amount's currency, unless its heading names another" {
  (text, currency) = each(
    ("Date,Vendor,Amount (EUR),Tax,Total\nDec 3,Flore,40,8,48", "EUR"),
    ("Date,Vendor,Amount,Currency,Total\nDec 3,Flore,40,EUR,48", "EUR"),
    ("Date,Vendor,Amount (EUR),Total (USD)\nDec 3,Flore,40,48", "USD"),
    ("Date,Vendor,Amount,Currency,Total (USD)\nDec 3,Flore,40,EUR,48", "USD"),
  )
  expect rows_in(text, kind: :receipts) == ["3|Flore|48.00|{currency}|"]
}

test "no other column stands in for a receipt's Total" {
  sheet = read("Date,Vendor,Amount,Credit,Total\nDec 3,Lowes,50.00,5.00,", kind: :receipts)
  expect sheet.rows.is_empty() and sheet.problems == [Problem { line: 2, fault: :no_amount }]
}

test "beside a foreign amount, the currency is that amount's" {
  row = read("Date,Merchant,Amount,Foreign amount,Currency\nDec 3,FLORE,49.10,42.50,EUR").rows[0]
  expect row.price == Price { amount: 49.10 }
    and row.original == Price { amount: 42.50, currency: "EUR" }
}

test "each line that can't be read is reported" {
  sheet = read("""
    Date,Merchant,Amount,Cardholder
    soon,Nopa,40.00
    Dec 3,,40.00
    Dec 3,Nopa,forty
    Dec 3,Apple,1,299.00,Sam
    Dec 3,Apple,1,299.00
    Date,Merchant,Amount,Cardholder
    ,,,
    Dec 3,Nopa,40.00,Sam,,
    Dec 3,"Nopa,40.00
    Dec 4,Nopa,40.00
    """)
  expect sheet.rows.map(row => row.line) == [9, 11]
  expect sheet.problems.map(problem => (problem.line, problem.fault)) == [
    (2, :no_date), (3, :no_merchant), (4, :no_amount), (5, :extra_cells), (6, :extra_cells),
    (10, :bad_quote),
  ]
}

test "a stray quotation mark doesn't swallow the lines below it" {
  last = each(`"Zuni"`, `Subway 12"`, "Zuni")
  sheet = read("Date,Merchant,Amount\nDec 3,\"Nopa,40.00\nDec 4,Shell,5.00\nDec 5,{last},10.00")
  expect sheet.rows.map(row => (row.line, row.price.amount)) == [(3, 5.00), (4, 10.00)]
  expect sheet.problems == [Problem { line: 2, fault: :bad_quote }]
}

test "thousands of stray quotation marks are all pointed out" {
  lines = "soon,\"Nopa,48.00\n".repeat(3000)
  expect read("Date,Merchant,Amount\n{lines}").problems.size == 3000
}

test "a row may run over several lines, which are all pointed out if it can't be read" {
  text = "Vendor,Date,Total\n\"Apple\n\n\"\"Park\"\"\nCupertino\",Dec 3,5.00"
  expect rows_in(text) == [`3|Apple "Park" Cupertino|5.00||`]
  expect read(text.replace("5.00", "five")).problems.map(problem => problem.line) == [2, 4, 5]
}

test "a date inside a cell that has line breaks doesn't begin a new row" {
  text = "Date,Description,Amount,Details,Town,State\nDec 3,HILTON,500.00,\"Arrival\n12/01/26\",\"Reno\nWest\",NV"
  expect rows_in(text) == ["3|HILTON|500.00||"] and read(text).problems.is_empty()
}

test "typed lines and different exports can be mixed" {
  text = """
    Dec 1 Zuni 10.00
    Date,Merchant,Amount,Who
    Dec 2,Nopa,20.00,Sam
    Dec 3 Shell 1,030.00
    Vendor;Total;Currency;Date
    Flore;40,00;EUR;Dec 4
    """
  expect rows_in(text)
    == ["1|Zuni|10.00||", "2|Nopa|20.00||Sam", "3|Shell|1030.00||", "4|Flore|40.00|EUR|"]
}

test "nothing under the headings makes it panic" (lines: List<Text>) {
  _ = read("Date,Merchant,Amount\n{lines.join(each("\n", "\r", ","))}")
}

expect rows_in("Date,Merchant,Amount\rDec 1,Zuni,1\r\nDec 2 Nopa 2")
  == ["1|Zuni|1.00||", "2|Nopa|2.00||"]

test "an amount's cents aren't taken for the cardholder" {
  sheet = read("Date,Merchant,Amount,Cardholder\nDec 3,Flore,€42,50", kind: :receipts)
  expect sheet.rows.is_empty() and sheet.problems == [Problem { line: 2, fault: :extra_cells }]
}

test "an amount that a bare comma splits is pointed out, if half of it lands under other words" {
  amount = each("1,299.00", "1,299", "42,50", "1.299,50", "42,50 €", "1,299.00 EUR", "(1,299.00)")
  sheet = read("Date,Merchant,Amount,{each("Who", "Currency")}\nDec 3,Flore,{amount}")
  expect sheet.problems == [Problem { line: 2, fault: :extra_cells }]
}

test "a card's number after an amount isn't half of it" {
  (gap, amount, card) = each((",", "42", "0042"), (",", "42.00", "17"), ("\t", "42", "17"))
  expect rows_in("Date~Merchant~Amount~Card\nDec 3~Nopa~{amount}~{card}".replace("~", gap))
    == ["3|Nopa|42.00||{card}"]
}

test "a currency's number doesn't join the amount" {
  text = "Date;Payee;Amount;Currency Code\nDec 3;NOPA;{each("48", "48.00")};840"
  expect rows_in(text) == ["3|NOPA|48.00||"]
}

type Thousands = Int where 1 <= it <= 999
type Cents = Int where 0 <= it <= 99_999

test "an amount in the thousands is read whole or pointed out, whatever column comes next" (
  thousands: Thousands,
  cents: Cents,
) {
  amount = "{thousands * 1000 + cents / 100}.{(cents % 100).zero_pad(2)}"
  (columns, cells, sign) = each(
    ("Amount,Notes", "~", ""),
    ("Amount,Balance,Notes", "$~,5000.00", ""),
    ("Total,Who", "~", ""),
    ("Amount,Notes", "-~", "-"),
    ("Debit,Credit", "~,", ""),
    ("Debit,Credit,Notes", ",~", "-"),
  )
  kind = each(ListKind.statement, :receipts)
  above = "Date,Payee,{columns}\nDec 3,APPLE,"
  whole = read(above + cells.replace("~", amount), kind: kind)
  expect whole.rows.map(row => "{row.price.amount}") == ["{sign}{amount}"]

  split = read(above + cells.replace("~", amount.with_commas()), kind: kind)
  expect split.rows.is_empty() and split.problems.map(problem => problem.line) == [2]
}

test "a number in the next column is left alone if it can't be the rest of the amount" {
  (gap, cells, amount) = each(
    (",", "5.00~299.00", "5.00"),
    (",", "1000~299.00", "1000.00"),
    (",", `"1,000"~299.00`, "1000.00"),
    (",", "5~29.00", "5.00"),
    (",", "5~1299.00", "5.00"),
    (",", "5~299", "5.00"),
    (",", "5~299.00 due", "5.00"),
    ("\t", "5~299.00", "5.00"),
    (";", "5~299.00", "5.00"),
  )
  text = "Date~Payee~Amount~Notes\nDec 3~APPLE~{cells}".replace("~", gap)
  expect rows_in(text) == ["3|APPLE|{amount}||"]
}

test "a credit beside a debit of 0 isn't half of an amount" {
  expect rows_in("Date,Payee,Debit,Credit\nDec 3,PAYMENT,0,500.00") == ["3|PAYMENT|-500.00||"]
}

test "a stray quotation mark doesn't swallow a row whose amount has a comma" {
  sheet = read("Date,Payee,Amount,Notes\nDec 3,\"Nopa,40.00\nDec 4,Dell 27\",\"1,299.00\"")
  expect sheet.rows.map(row => row.line) == [3]
  expect sheet.problems == [Problem { line: 2, fault: :bad_quote }]
}
