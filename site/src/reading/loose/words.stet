// Reads a line of words, such as "Dec 3 Pier 39 48.00 Dana". Nothing shows where the merchant's
// name ends, and it may have numbers of its own.
import ../dashes { long_dash }
import ../dates { WrittenDate, is_posting_date, read_date }
import ../prices { Price, could_be_thousands, digit_pattern }
import ../rows { Fault, ListKind, tidy }
import ./amounts { Found, find_prices, plain_price }
import ./checks { Unchecked }
import ./marks { Piece, has_letter_or_digit, pieces_of, without_marks }

pub fn read_words(line: Str, kind: ListKind, card: Str) -> Unchecked {
  text = unmarked(line, card)
  var pieces = words_of(text)
  (date, has_separators) = take_date(edit pieces) else fail Fault.no_date
  words = texts(pieces)
  prices = find_prices(words, kind, card)

  // A name's numbers are among the words too, so the last that looks most like an amount is taken.
  amount = prices.last_where(one => one.is_sure)
    else prices.last_where(one => one.price.currency is not none)
    else prices.last()
    else fail Fault.no_amount
  (before, after) = (name_in(words[..amount.start]), name_in(words[amount.end..]))
  (merchant, cardholder) = if before.is_empty() { (after, before) } else { (before, after) }
  has_dash = pieces[amount.start..=amount.number].any(piece => piece.follows_dash)
  Unchecked {
    date,
    words,
    prices,
    amount,
    merchant,
    cardholder,
    rest: [before, after],
    has_rival: has_rival(amount, prices, card),
    may_be_split: may_have_lost_thousands(words, amount.number, text, card),
    follows_dash: has_dash and not has_separators,
  }
}

// The line without the marks that stand alone between its commas. A filler becomes a lone dash,
// however it was typed. One that has no spaces round it may end up in a name, and saved months have
// a long dash there, so any other would make them read differently.
fn unmarked(line: Str, card: Str) -> Text {
  without_marks(line.split(',').list().map(cell => Text(cell)), card)
    .map(cell => if cell.is_filler {
      cell.text.replace(cell.text.trim(), long_dash)
    } else {
      cell.text
    })
    .join(",")
}

fn has_rival(amount: Found, prices: [Found], card: Str) -> Bool {
  // In "5 Dollar Pizza 12" and "45 euros Pier 39", either number could be part of the name.
  if not amount.is_sure and amount.start == 0 and prices.size > 1 { return true }

  // A second amount may be a running balance, unless it's the foreign one that was converted.
  prices.any(one => one != amount and one.is_sure and not is_foreign(one.price, card))
}

// In "Hotel 1 234,50", the 1 could be part of the name or of the amount. It isn't in doubt if a
// date, a dash, a comma or a symbol comes between them in the line.
fn may_have_lost_thousands(words: [Text], at: Int, line: Str, card: Str) -> Bool {
  (number, before) = (words[at], words.get(at - 1) else return false)
  digit_pattern(number) == "999,99"
    and number[0].is_digit()
    and could_be_thousands(before)
    and plain_price(before, card) is not none
    and " {tidy(line)}".contains(" {before} {number}")
}

fn name_in(words: [Text]) -> Text {
  if words.any(word => has_letter_or_digit(word)) { words.join(" ") } else { "" }
}

// The foreign amount in a description such as "HOTEL LUTETIA EUR 412.00".
pub fn quoted_price(description: Str, card: Str) -> Price? {
  found = find_prices(texts(words_of(description)), :statement, card)
  (try found.last_where(one => is_foreign(one.price, card))).price
}

fn is_foreign(price: Price, card: Str) -> Bool { price.currency is some(code) and code != card }

fn words_of(text: Str) -> List<Piece> {
  pieces_of(text.words().list().map(word => Text(word.trim_suffix(","))))
}

fn texts(pieces: [Piece]) -> List<Text> { pieces.map(piece => piece.text) }

// Removes the first date from the words, along with a posting date that comes straight after it.
// Also says whether a dash followed either.
fn take_date(edit pieces: List<Piece>) -> (WrittenDate, Bool)? {
  words = texts(pieces)
  for start in 0..words.size {
    (date, end) = date_at(words, start) else continue
    next_end = date_at(words, end)?.1 else end
    is_posted = is_posting_date(words[end..next_end].join(" "), words[start..end].join(" "))
    posted_end = if is_posted { next_end } else { end }
    has_dash = [end, posted_end].any(at => pieces.get(at) is some(next) and next.follows_dash)
    pieces.remove_range(start, posted_end)
    return (date, has_dash)
  }

  none
}

// The longest date that begins at this word, and where it ends.
fn date_at(words: [Text], start: Int) -> (WrittenDate, Int)? {
  for size in reverse 1..=3 {
    run = words.slice(start, start + size) else continue

    // In "Dec 3 24 Hour Fitness", 24 isn't the year.
    if size == 3 and run[2].size != 4 { continue }
    if size > 1 and run.any(word => word.has('/') or word.has('-')) { continue }
    if read_date(run.join(" ")) is some(date) { return (date, start + size) }
  }

  none
}
