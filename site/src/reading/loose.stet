// Reads a list with no headings, such as lines that were typed or copied from a PDF. A line has a
// date, a merchant and an amount, and may end with the cardholder.
import csv
import unicode
import ./dashes { is_dash, is_dash_or_minus, is_dashed_out, long_dash }
import ./dates { WrittenDate, is_posting_date, read_date }
import ./loose/amounts { Found, find_prices, plain_price }
import ./loose/checks { Unchecked, unpunctuated }
import ./prices { Price, could_be_thousands, digit_pattern, read_price }
import ./rows { Fault, ListKind, Problem, Row, Sheet, cells_of, tidy }

pub fn read_loose(lines: [Text], kind: ListKind, card: Str) -> Sheet {
  var sheet = Sheet {}
  for index, written in lines {
    if written.is_blank() { continue }
    line = index + 1
    sheet.rows.push(read_line(written, line, kind, card)) catch fault {
      sheet.problems.push(Problem { line, fault })
    }
  }

  sheet
}

pub fn read_line(text: Str, line: Int, kind: ListKind, card: Str) -> Row {
  if separator_of(text) is some(separator) {
    return read_cells(cells_of(text, separator), kind, card).to_row(line, kind, card)
  }

  // Other commas come last, since they're also found inside dates and amounts.
  unmarked = without_marks(text.split(',').list().map(cell => Text(cell)), card).join(",")
  read_words(unmarked, kind, card).to_row(line, kind, card) catch fault {
    if fault == :split_amount or text.count(",") < 2 { fail fault }

    // As cells, "Bistro 45,00 (VAT 4,09)" would be a receipt for 9.00.
    cuts_amount =
      unpunctuated(text).any(word => word.has(',') and plain_price(word, card) is not none)
    if kind == :receipts and fault != :no_date and cuts_amount { fail fault }
    read_cells(cells_of(text, ','), kind, card).to_row(line, kind, card)
  }
}

// What's between a line's cells, if it plainly has cells.
fn separator_of(text: Str) -> csv.Separator? {
  if text.has('\t') { return '\t' }
  if text.count(";") >= 2 { return ';' }
  if text.count("|") >= 2 { return '|' }
  if text.contains(`","`) or begins_as_csv(text) { ',' } else { none }
}

// As in "12/03/2026,NOPA,48.00" or "Dec 3,76 GAS,9.00", a comma joins a date to the next cell.
fn begins_as_csv(text: Str) -> Bool {
  (first, some(rest)) = text.trim().cut(',') else return false
  next = rest.cut(' ').0

  // After a spelled date, the comma may come before its year, or be in the words that follow a
  // time.
  is_cut_short = first.has(':') or (next.size == 4 and read_date("{first} {next}") is not none)
  if first.has(' ') and is_cut_short { return false }
  not next.is_empty() and read_date(first) is not none and text.count(",") >= 2
}

fn read_cells(cells: [Text], kind: ListKind, card: Str) -> Unchecked {
  (date, dates) = dates_among(cells) else fail Fault.no_date
  var rest = without_marks(cells.filter(cell => not cell.is_empty() and not dates.has(cell)), card)
  if kind == :statement and has_dash_after(dates, cells) { rest.retain(cell => not is_dash(cell)) }

  prices = find_prices(rest, kind, card)
  amount = prices.last() else fail Fault.no_amount
  (before, after) = (rest[..amount.start], rest[amount.end..])
  (merchant, cardholder) = names_among(before, after)
  Unchecked {
    date,
    words: rest,
    prices,
    amount,
    merchant,
    cardholder,
    rest: before + after,
    // A number that has a cell to itself is no part of a name, so any other could be the amount.
    has_rival: prices.size > 1,
    follows_dash: is_dash(before.last() else ""),
  }
}

// The line's date, and the cells that aren't names: that one, a posting date, and any with a year.
fn dates_among(cells: [Text]) -> (WrittenDate, List<Text>)? {
  all = cells.filter(cell => read_date(cell) is not none)
  first = try all.first()
  posted = all[1..].first_where(cell => is_posting_date(cell, first))
  dates = all.filter(cell => cell == first or cell == posted or read_date(cell)?.year is not none)
  (try read_date(first), dates)
}

// The merchant and the cardholder, from the cells on each side of the amount. One that looks like a
// date is part of the merchant's name.
fn names_among(before: [Text], after: [Text]) -> (Text, Text) {
  names = (before + after).filter(cell => has_letter_or_digit(cell))
  first = names.first() else return ("", "")

  // In "24/7,PARKING,8.00,Sam", the name goes on up to the amount.
  leading = before.count(cell => has_letter_or_digit(cell))
  size = if read_date(first) is not none and 1 < leading < names.size { 2 } else { 1 }
  merchant = names[..size] + names[size..].filter(cell => read_date(cell) is not none)
  (merchant.join(" "), names[size..].first_where(cell => read_date(cell) is none) else "")
}

// Leaves out each cell, such as "*", that could be neither a name nor part of an amount. One that's
// beside a dash stays for now, so that the dash doesn't move up to the amount and become its sign.
fn without_marks(cells: [Text], card: Str) -> List<Text> {
  var kept = List<Text>()
  for at, cell in cells {
    is_mark = not has_letter_or_digit(cell) and not is_sign_or_symbol(cell.trim(), card)
    is_by_dash = [at - 1, at + 1].any(other => is_dash((cells.get(other) else "").trim()))
    if is_mark and not is_by_dash { continue }

    // A hyphen after an amount would be read as its sign, and a long dash never is.
    is_trailing_dash =
      is_dashed_out(cell.trim()) and plain_price((kept.last() else "").trim(), card) is not none
    kept.push(if is_trailing_dash { cell.replace(cell.trim(), long_dash) } else { cell })
  }

  kept
}

fn is_sign_or_symbol(text: Str, card: Str) -> Bool {
  is_dash_or_minus(text)
    or text is "+" | "(" | ")"
    or read_price("{text} 1", card)?.currency is not none
}

fn has_letter_or_digit(text: Str) -> Bool {
  text.chars.any(c => unicode.is_letter(c) or unicode.is_digit(c))
}

fn has_dash_after(dates: [Text], cells: [Text]) -> Bool {
  pieces = pieces_of(cells)
  any at in 1..pieces.size { pieces[at].follows_dash and dates.has(pieces[at - 1].text) }
}

fn read_words(text: Str, kind: ListKind, card: Str) -> Unchecked {
  var pieces = words_of(text)
  (date, has_separators) = take_date(edit pieces) else fail Fault.no_date
  words = texts(pieces)
  prices = find_prices(words, kind, card)

  // A name's numbers are among the words too, so the last that looks most like an amount is taken.
  amount = prices.last_where(one => one.is_sure)
    else prices.last_where(one => one.price.currency is not none)
    else prices.last()
    else fail Fault.no_amount
  (before, after) = (name_in(words[..amount.start]), name_in(words[amount.end..]))
  (merchant, cardholder) = if before.is_empty() { (after, before) } else { (before, after) }
  has_dash = pieces[amount.start..=amount.number].any(piece => piece.follows_dash)
  Unchecked {
    date,
    words,
    prices,
    amount,
    merchant,
    cardholder,
    rest: [before, after],
    has_rival: has_rival(amount, prices, card),
    may_be_split: may_have_lost_thousands(words, amount.number, text, card),
    follows_dash: has_dash and not has_separators,
  }
}

fn has_rival(amount: Found, prices: [Found], card: Str) -> Bool {
  // In "5 Dollar Pizza 12" and "45 euros Pier 39", either number could be part of the name.
  if not amount.is_sure and amount.start == 0 and prices.size > 1 { return true }

  // A second amount may be a running balance, unless it's the foreign one that was converted.
  prices.any(one => one != amount and one.is_sure and not is_foreign(one.price, card))
}

// In "Hotel 1 234,50", the 1 could be part of the name or of the amount. It isn't in doubt if a
// date, a dash, a comma or a symbol comes between them in the line.
fn may_have_lost_thousands(words: [Text], at: Int, line: Str, card: Str) -> Bool {
  (number, before) = (words[at], words.get(at - 1) else return false)
  digit_pattern(number) == "999,99"
    and number[0].is_digit()
    and could_be_thousands(before)
    and plain_price(before, card) is not none
    and " {tidy(line)}".contains(" {before} {number}")
}

fn name_in(words: [Text]) -> Text {
  if words.any(word => has_letter_or_digit(word)) { words.join(" ") } else { "" }
}

// The foreign amount in a description such as "HOTEL LUTETIA EUR 412.00".
pub fn quoted_price(description: Str, card: Str) -> Price? {
  found = find_prices(texts(words_of(description)), :statement, card)
  (try found.last_where(one => is_foreign(one.price, card))).price
}

fn is_foreign(price: Price, card: Str) -> Bool { price.currency is some(code) and code != card }

// A word or a cell, and whether a lone dash came just before it. Before a statement's amount that's
// a minus sign, unless one after the date shows that the line uses dashes as separators.
type Piece { text: Text, follows_dash: Bool }

fn words_of(text: Str) -> List<Piece> {
  pieces_of(text.words().list().map(word => Text(word.trim_suffix(","))))
}

fn pieces_of(written: [Text]) -> List<Piece> {
  var pieces = List<Piece>(), follows_dash = false
  for text in written {
    if text.is_empty() { continue }
    if not is_dash(text) { pieces.push(Piece { text, follows_dash }) }
    follows_dash = is_dash(text)
  }

  pieces
}

fn texts(pieces: [Piece]) -> List<Text> { pieces.map(piece => piece.text) }

// Removes the first date from the words, along with a posting date that comes straight after it.
// Also says whether a dash followed either.
fn take_date(edit pieces: List<Piece>) -> (WrittenDate, Bool)? {
  words = texts(pieces)
  for start in 0..words.size {
    (date, end) = date_at(words, start) else continue
    next_end = date_at(words, end)?.1 else end
    is_posted = is_posting_date(words[end..next_end].join(" "), words[start..end].join(" "))
    posted_end = if is_posted { next_end } else { end }
    has_dash = [end, posted_end].any(at => pieces.get(at) is some(next) and next.follows_dash)
    pieces.remove_range(start, posted_end)
    return (date, has_dash)
  }

  none
}

// The longest date that begins at this word, and where it ends.
fn date_at(words: [Text], start: Int) -> (WrittenDate, Int)? {
  for size in reverse 1..=3 {
    run = words.slice(start, start + size) else continue

    // In "Dec 3 24 Hour Fitness", 24 isn't the year.
    if size == 3 and run[2].size != 4 { continue }
    if size > 1 and run.any(word => word.has('/') or word.has('-')) { continue }
    if read_date(run.join(" ")) is some(date) { return (date, start + size) }
  }

  none
}
