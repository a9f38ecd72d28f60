// Reads a line whose cells are parted by tabs, commas or the like. Each cell is one thing: a date,
// a name, an amount or a part of the amount.
import ../dashes { is_dash }
import ../dates { WrittenDate, is_posting_date, read_date }
import ../rows { Fault, ListKind }
import ./amounts { find_prices }
import ./checks { Unchecked }
import ./marks { has_letter_or_digit, pieces_of, without_marks }

pub fn read_cells(cells: [Text], kind: ListKind, card: Str) -> Unchecked {
  (date, dates) = dates_among(cells) else fail Fault.no_date
  var kept = without_marks(cells.filter(cell => not cell.is_empty() and not dates.has(cell)), card)

  // A dash after the date shows that a statement's dashes are separators, and not minus signs.
  if kind == :statement and has_dash_after(dates, cells) {
    kept.retain(cell => not cell.is_filler and not is_dash(cell.text))
  }

  words = kept.map(cell => cell.text)
  fillers = List.filled_by(kept.size, at => Int(at)).filter(at => kept[at].is_filler)
  prices = find_prices(words, kind, card, fillers: fillers)
  amount = prices.last() else fail Fault.no_amount
  (before, after) = (words[..amount.start], words[amount.end..])
  (merchant, cardholder) = names_among(before, after)
  Unchecked {
    date,
    words,
    prices,
    amount,
    merchant,
    cardholder,
    rest: before + after,
    // A number that has a cell to itself is no part of a name, so any other could be the amount.
    has_rival: prices.size > 1,
    follows_dash: is_dash(before.last() else ""),
  }
}

// The line's date, and the cells that aren't names: that one, a posting date, and any with a year.
fn dates_among(cells: [Text]) -> (WrittenDate, List<Text>)? {
  all = cells.filter(cell => read_date(cell) is not none)
  first = try all.first()
  posted = all[1..].first_where(cell => is_posting_date(cell, first))
  dates = all.filter(cell => cell == first or cell == posted or read_date(cell)?.year is not none)
  (try read_date(first), dates)
}

// The merchant and the cardholder, from the cells on each side of the amount. One that looks like a
// date is part of the merchant's name.
fn names_among(before: [Text], after: [Text]) -> (Text, Text) {
  names = (before + after).filter(cell => has_letter_or_digit(cell))
  first = names.first() else return ("", "")

  // In "24/7,PARKING,8.00,Sam", the name goes on up to the amount.
  leading = before.count(cell => has_letter_or_digit(cell))
  size = if read_date(first) is not none and 1 < leading < names.size { 2 } else { 1 }
  merchant = names[..size] + names[size..].filter(cell => read_date(cell) is not none)
  (merchant.join(" "), names[size..].first_where(cell => read_date(cell) is none) else "")
}

fn has_dash_after(dates: [Text], cells: [Text]) -> Bool {
  pieces = pieces_of(cells)
  any at in 1..pieces.size { pieces[at].follows_dash and dates.has(pieces[at - 1].text) }
}
