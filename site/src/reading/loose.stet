// Reads a list with no headings, such as lines that were typed or copied from a PDF. A line has a
// date, a merchant and an amount, and may end with the cardholder.
import unicode
import ./currencies { has_symbol }
import ./dashes { is_dash, is_dash_or_minus, is_dashed_out, long_dash }
import ./dates { WrittenDate, is_posting_date, read_date }
import ./loose/amounts { Found, find_prices, has_digit, plain_price }
import ./prices { Price, could_be_thousands, digit_pattern, read_price }
import ./rows { Fault, ListKind, Problem, Row, Sheet, cells_of, tidy }

// These may come between an amount and the next word, as in "VAT:4.09".
const joiners = ascii_set(" :;/+=*!?[]")
const stops = ascii_set(".,")

pub fn read_loose(lines: [Text], kind: ListKind, card: Str) -> Sheet {
  var sheet = Sheet {}
  for index, written in lines {
    if written.is_blank() { continue }
    line = index + 1
    sheet.rows.push(read_line(written, line, kind, card)) catch fault {
      sheet.problems.push(Problem { line, fault })
    }
  }

  sheet
}

pub fn read_line(text: Str, line: Int, kind: ListKind, card: Str) -> Row {
  if text.has('\t') { return read_cells(cells_of(text, '\t'), line, kind, card) }
  if text.count(";") >= 2 { return read_cells(cells_of(text, ';'), line, kind, card) }
  if text.count("|") >= 2 { return read_cells(cells_of(text, '|'), line, kind, card) }
  if text.contains(`","`) or begins_as_csv(text) {
    return read_cells(cells_of(text, ','), line, kind, card)
  }

  // Other commas come last, since they're also found inside dates and amounts.
  unmarked = without_marks(text.split(',').list().map(cell => Text(cell)), card).join(",")
  read_words(unmarked, line, kind, card) catch fault {
    if fault == :split_amount or text.count(",") < 2 { fail fault }

    // As cells, "Bistro 45,00 (VAT 4,09)" would be a receipt for 9.00.
    cuts_amount =
      unpunctuated(text).any(word => word.has(',') and plain_price(word, card) is not none)
    if kind == :receipts and fault != :no_date and cuts_amount { fail fault }
    read_cells(cells_of(text, ','), line, kind, card)
  }
}

// As in "12/03/2026,NOPA,48.00" or "Dec 3,76 GAS,9.00", a comma joins a date to the next cell.
fn begins_as_csv(text: Str) -> Bool {
  (first, some(rest)) = text.trim().cut(',') else return false
  next = rest.cut(' ').0

  // After a spelled date, the comma may come before its year, or be in the words that follow a
  // time.
  is_cut_short = first.has(':') or (next.size == 4 and read_date("{first} {next}") is not none)
  if first.has(' ') and is_cut_short { return false }
  not next.is_empty() and read_date(first) is not none and text.count(",") >= 2
}

fn read_cells(cells: [Text], line: Int, kind: ListKind, card: Str) -> Row {
  (date, dates) = dates_among(cells) else fail Fault.no_date
  var rest = without_marks(cells.filter(cell => not cell.is_empty() and not dates.has(cell)), card)
  if kind == :statement and has_dash_after(dates, cells) { rest.retain(cell => not is_dash(cell)) }

  found = find_prices(rest, kind, card)
  last = found.last() else fail Fault.no_amount
  if not last.is_sure and has_unread_amount(rest, found) { fail Fault.no_amount }
  if found.size > 1 { fail Fault.two_amounts }

  (merchant, cardholder) = names_among(rest[..last.start], rest[last.end..])
  if not is_merchant(merchant, date) { fail Fault.no_merchant }

  others = rest[..last.start] + rest[last.end..]
  if kind == :receipts and has_other_amount(others, merchant, card) { fail Fault.two_amounts }

  has_minus = kind == :statement and is_dash(rest.get(last.start - 1) else "")
  price = if has_minus { last.price.as_credit() } else { last.price }
  Row { line, date, merchant, price, cardholder }
}

// The line's date, and the cells that aren't names: that one, a posting date, and any with a year.
fn dates_among(cells: [Text]) -> (WrittenDate, List<Text>)? {
  all = cells.filter(cell => read_date(cell) is not none)
  first = try all.first()
  posted = all[1..].first_where(cell => is_posting_date(cell, first))
  dates = all.filter(cell => cell == first or cell == posted or read_date(cell)?.year is not none)
  (try read_date(first), dates)
}

// The merchant and the cardholder, from the cells on each side of the amount. One that looks like a
// date is part of the merchant's name.
fn names_among(before: [Text], after: [Text]) -> (Text, Text) {
  names = (before + after).filter(cell => has_letter_or_digit(cell))
  first = names.first() else return ("", "")

  // In "24/7,PARKING,8.00,Sam", the name goes on up to the amount.
  leading = before.count(cell => has_letter_or_digit(cell))
  size = if read_date(first) is not none and 1 < leading < names.size { 2 } else { 1 }
  merchant = names[..size] + names[size..].filter(cell => read_date(cell) is not none)
  (merchant.join(" "), names[size..].first_where(cell => read_date(cell) is none) else "")
}

// In "7-11 Dec 3 12.00", what was taken for the date is the merchant, and the other way round.
fn is_merchant(name: Str, date: WrittenDate) -> Bool {
  could_be_name = date.is_swappable and date.year is none
  not name.is_empty() and not (could_be_name and read_date(name)?.is_swappable == false)
}

// Leaves out each cell, such as "*", that could be neither a name nor part of an amount. One that's
// beside a dash stays for now, so that the dash doesn't move up to the amount and become its sign.
fn without_marks(cells: [Text], card: Str) -> List<Text> {
  var kept = List<Text>()
  for at, cell in cells {
    is_mark = not has_letter_or_digit(cell) and not is_sign_or_symbol(cell.trim(), card)
    is_by_dash = [at - 1, at + 1].any(other => is_dash((cells.get(other) else "").trim()))
    if is_mark and not is_by_dash { continue }

    // A hyphen after an amount would be read as its sign, and a long dash never is.
    is_trailing_dash =
      is_dashed_out(cell.trim()) and plain_price((kept.last() else "").trim(), card) is not none
    kept.push(if is_trailing_dash { cell.replace(cell.trim(), long_dash) } else { cell })
  }

  kept
}

fn is_sign_or_symbol(text: Str, card: Str) -> Bool {
  is_dash_or_minus(text)
    or text is "+" | "(" | ")"
    or read_price("{text} 1", card)?.currency is not none
}

fn has_letter_or_digit(text: Str) -> Bool {
  text.chars.any(c => unicode.is_letter(c) or unicode.is_digit(c))
}

fn has_dash_after(dates: [Text], cells: [Text]) -> Bool {
  pieces = pieces_of(cells)
  any at in 1..pieces.size { pieces[at].follows_dash and dates.has(pieces[at - 1].text) }
}

fn read_words(text: Str, line: Int, kind: ListKind, card: Str) -> Row {
  var pieces = words_of(text)
  (date, has_separators) = take_date(edit pieces) else fail Fault.no_date
  words = texts(pieces)
  found = find_prices(words, kind, card)
  chosen = found.last_where(one => one.is_sure)
    else found.last_where(one => one.price.currency is not none)
    else found.last()
    else fail Fault.no_amount
  if not chosen.is_sure and has_unread_amount(words, found) { fail Fault.no_amount }
  if may_have_lost_thousands(words, chosen.number, text, card) { fail Fault.split_amount }

  // In "5 Dollar Pizza 12" and "45 euros Pier 39", either number could be part of the name.
  if not chosen.is_sure and chosen.start == 0 and found.size > 1 { fail Fault.two_amounts }

  // A second amount may be a running balance, unless it's the foreign one that was converted.
  if found.any(one => one != chosen and one.is_sure and not is_foreign(one.price, card)) {
    fail Fault.two_amounts
  }

  (before, after) = (name_in(words[..chosen.start]), name_in(words[chosen.end..]))
  (merchant, cardholder) = if before.is_empty() { (after, before) } else { (before, after) }
  if not is_merchant(merchant, date) { fail Fault.no_merchant }

  // A receipt quotes no foreign amount, so a second one may be its tax or its tip.
  if kind == :receipts {
    if has_other_amount([before, after], merchant, card) or chosen.is_owner_in_doubt(words, card) {
      fail Fault.two_amounts
    }
  }

  has_dash = pieces[chosen.start..=chosen.number].any(piece => piece.follows_dash)
  has_minus = kind == :statement and has_dash and not has_separators
  price = if has_minus { chosen.price.as_credit() } else { chosen.price }
  Row { line, date, merchant, price, cardholder }
}

// Whether the rest of a receipt has a number with cents or a currency, even one that can't be read.
fn has_other_amount(others: [Text], merchant: Str, card: Str) -> Bool {
  for text in others {
    words = unpunctuated(text)
    if words.any(word => has_digit(word) and has_symbol(word)) { return true }

    for one in find_prices(words, :receipts, card) {
      // A name may begin as "5 Dollar Pizza" does.
      is_name = text == merchant and one.start == 0 and not one.is_sure
      has_currency = one.price.currency is not none and not is_name
      if has_currency or has_cents(words[one.number]) { return true }
    }
  }

  false
}

fn unpunctuated(text: Str) -> List<Text> {
  parts = text.split_in(joiners).map(part => Text(part.trim_end_chars(stops)))
  parts.filter(word => not word.is_empty())
}

fn has_cents(word: Str) -> Bool { digit_pattern(word).last_bytes(3) is ".99" | ",99" }

// In "Hotel 1 234,50", the 1 could be part of the name or of the amount. It isn't in doubt if a
// date, a dash, a comma or a symbol comes between them in the line.
fn may_have_lost_thousands(words: [Text], at: Int, line: Str, card: Str) -> Bool {
  (number, before) = (words[at], words.get(at - 1) else return false)
  digit_pattern(number) == "999,99"
    and number[0].is_digit()
    and could_be_thousands(before)
    and plain_price(before, card) is not none
    and " {tidy(line)}".contains(" {before} {number}")
}

fn name_in(words: [Text]) -> Text {
  if words.any(word => has_letter_or_digit(word)) { words.join(" ") } else { "" }
}

// The foreign amount in a description such as "HOTEL LUTETIA EUR 412.00".
pub fn quoted_price(description: Str, card: Str) -> Price? {
  found = find_prices(texts(words_of(description)), :statement, card)
  (try found.last_where(one => is_foreign(one.price, card))).price
}

fn is_foreign(price: Price, card: Str) -> Bool { price.currency is some(code) and code != card }

// A word or a cell, and whether a lone dash came just before it. Before a statement's amount that's
// a minus sign, unless one after the date shows that the line uses dashes as separators.
type Piece { text: Text, follows_dash: Bool }

fn words_of(text: Str) -> List<Piece> {
  pieces_of(text.words().list().map(word => Text(word.trim_suffix(","))))
}

fn pieces_of(written: [Text]) -> List<Piece> {
  var pieces = List<Piece>(), follows_dash = false
  for text in written {
    if text.is_empty() { continue }
    if not is_dash(text) { pieces.push(Piece { text, follows_dash }) }
    follows_dash = is_dash(text)
  }

  pieces
}

fn texts(pieces: [Piece]) -> List<Text> { pieces.map(piece => piece.text) }

// Removes the first date from the words, along with a posting date that comes straight after it.
// Also says whether a dash followed either.
fn take_date(edit pieces: List<Piece>) -> (WrittenDate, Bool)? {
  words = texts(pieces)
  for start in 0..words.size {
    (date, end) = date_at(words, start) else continue
    next_end = date_at(words, end)?.1 else end
    is_posted = is_posting_date(words[end..next_end].join(" "), words[start..end].join(" "))
    posted_end = if is_posted { next_end } else { end }
    has_dash = [end, posted_end].any(at => pieces.get(at) is some(next) and next.follows_dash)
    pieces.remove_range(start, posted_end)
    return (date, has_dash)
  }

  none
}

// The longest date that begins at this word, and where it ends.
fn date_at(words: [Text], start: Int) -> (WrittenDate, Int)? {
  for size in reverse 1..=3 {
    run = words.slice(start, start + size) else continue

    // In "Dec 3 24 Hour Fitness", 24 isn't the year.
    if size == 3 and run[2].size != 4 { continue }
    if size > 1 and run.any(word => word.has('/') or word.has('-')) { continue }
    if read_date(run.join(" ")) is some(date) { return (date, start + size) }
  }

  none
}

// Whether a word has decimals but wasn't found to be a price, as with "48.0O". A bare number is
// then likelier to be a store's or a card's than the amount.
fn has_unread_amount(words: [Text], found: [Found]) -> Bool {
  any at, word in words {
    not word.has(' ') and has_decimals(word) and not found.any(one => one.number == at)
  }
}

fn has_decimals(word: Str) -> Bool {
  any at in 2..word.size {
    word[at - 2].is_digit() and word[at - 1] is '.' | ',' and word[at].is_digit()
  }
}
