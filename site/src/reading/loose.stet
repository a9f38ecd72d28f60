// Reads a list with no headings, such as lines that were typed or copied from a PDF. A line has a
// date, a merchant and an amount, and may end with the cardholder.
import ../rules/rates { known_currencies }
import ./dates { WrittenDate, read_date }
import ./prices { Price, read_price }
import ./rows { Fault, Problem, Row, Sheet, cells_of }

// These have no built-in rate. Some are words too, so they only count in capitals.
const other_codes = "ARS CLP COP EGP IDR ILS ISK KES MAD MYR NGN PHP QAR SAR TRY TWD UAH VND"

pub fn read_loose(lines: [Text], card: Str) -> Sheet {
  var sheet = Sheet {}
  for index, written in lines {
    if written.is_blank() { continue }
    line = index + 1
    sheet.rows.push(read_line(written, line, card)) catch fault {
      sheet.problems.push(Problem { line, fault })
    }
  }

  sheet
}

pub fn read_line(text: Str, line: Int, card: Str) -> Row {
  if text.has('\t') { return read_cells(cells_of(text, '\t'), line, card) }
  if text.count(";") >= 2 { return read_cells(cells_of(text, ';'), line, card) }
  if text.count("|") >= 2 { return read_cells(cells_of(text, '|'), line, card) }

  // Commas come last, since they're also found inside dates and amounts.
  read_words(words_of(text), line, card) catch fault {
    if text.count(",") < 2 { fail fault }
    read_cells(cells_of(text, ','), line, card)
  }
}

fn read_cells(cells: [Text], line: Int, card: Str) -> Row {
  date = cells.filter_map(cell => read_date(cell)).first() else fail Fault.no_date
  rest = cells.filter(cell => not cell.is_empty() and read_date(cell) is none)
  found = find_prices(rest, card)
  last = found.last() else fail Fault.no_amount
  if found.size > 1 { fail Fault.two_amounts }

  names = rest[..last.start] + rest[last.end..]
  merchant = names.first() else fail Fault.no_merchant
  Row { line, date, merchant, price: last.price, cardholder: names.get(1) else "" }
}

fn read_words(take words: List<Text>, line: Int, card: Str) -> Row {
  date = take_date(edit words) else fail Fault.no_date
  found = find_prices(words, card)
  chosen = found.last_where(one => one.is_sure) else found.last() else fail Fault.no_amount

  // A second amount may be a running balance, unless it's the foreign one that was converted.
  if found.any(one => one != chosen and one.is_sure and not is_foreign(one.price, card)) {
    fail Fault.two_amounts
  }

  (before, after) = (words[..chosen.start].join(" "), words[chosen.end..].join(" "))
  (merchant, cardholder) = if before.is_empty() { (after, before) } else { (before, after) }
  if merchant.is_empty() { fail Fault.no_merchant }
  Row { line, date, merchant, price: chosen.price, cardholder }
}

// The foreign amount in a description such as "HOTEL LUTETIA EUR 412.00".
pub fn quoted_price(description: Str, card: Str) -> Price? {
  found = find_prices(words_of(description), card)
  (try found.last_where(one => is_foreign(one.price, card))).price
}

fn is_foreign(price: Price, card: Str) -> Bool { price.currency is some(code) and code != card }

fn words_of(text: Str) -> List<Text> {
  words = text.words().list().map(word => Text(word.trim_suffix(",")))
  words.filter(word => word is not "" | "-" | "–" | "—")
}

// Removes the first date from the words, along with a posting date that comes straight after it.
fn take_date(edit words: List<Text>) -> WrittenDate? {
  for start in 0..words.size {
    (date, end) = date_at(words, start) else continue
    words.remove_range(start, date_at(words, end)?.1 else end)
    return date
  }

  none
}

// The longest date that begins at this word, and where it ends.
fn date_at(words: [Text], start: Int) -> (WrittenDate, Int)? {
  for size in reverse 1..=3 {
    run = words.slice(start, start + size) else continue

    // In "Dec 3 24 Hour Fitness", 24 isn't the year.
    if size == 3 and run[2].size != 4 { continue }
    if size > 1 and run.any(word => word.has('/') or word.has('-')) { continue }
    if read_date(run.join(" ")) is some(date) { return (date, start + size) }
  }

  none
}

// A price and the words that it takes up. One that isn't sure could be a store's number.
type Found { price: Price, start: Int, end: Int, is_sure: Bool }

fn find_prices(words: [Text], card: Str) -> List<Found> {
  var found = List<Found>()
  for at in 0..words.size {
    alone = price_in(words, at, at + 1, card) else continue
    is_previous_free = at > (found.last()?.end else 0)
    with_previous = if is_previous_free { price_in(words, at - 1, at + 1, card) } else { none }

    // In "PARIS 06 EUR 412.00", the code goes with the amount after it. But yen and won have no
    // cents.
    is_next_free = alone.is_sure
      or (words.get(at + 1) else "") is "JPY" | "KRW"
      or price_in(words, at + 1, at + 3, card) is none
    with_next = if is_next_free { price_in(words, at, at + 2, card) } else { none }
    found.push(with_previous else with_next else alone)
  }

  found
}

fn price_in(words: [Text], start: Int, end: Int, card: Str) -> Found? {
  run = try words.slice(start, end)
  if run.count(word => word.bytes.any(c => c.is_digit())) != 1 { return none }

  text = run.join(" ")
  price = try read_price(text, card)

  // Any three letters could be a code, and "Sam" isn't one.
  if price.currency is some(code) and not is_currency(code, text) { return none }
  Found { price, start, end, is_sure: price.currency is not none or text.has('.') or text.has(',') }
}

fn is_currency(code: Str, written: Str) -> Bool {
  known_currencies.has(code) or (other_codes.contains(code) and written.contains(code))
}
