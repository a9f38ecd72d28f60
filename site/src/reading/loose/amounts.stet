// Finds the prices among a line's words or cells, each with its sign and its currency.
import ../currencies { counts_on_either_side, mark_after_amount }
import ../dashes { is_dashed_out }
import ../prices { Price, read_price }
import ../rows { ListKind }

// A price, the words that it takes up, and which of them is its number. It's sure if the number has
// a point, a comma, a symbol or a well-known code. Otherwise it could be a store's number, or part
// of a name such as "5 Dollar Pizza".
pub data Found { price: Price, start: Int, number: Int, end: Int, is_sure: Bool }

// No price takes in a word whose position is among the `fillers`.
pub fn find_prices(words: [Text], kind: ListKind, card: Str, fillers: [Int] = []) -> List<Found> {
  search = Search { words, fillers, kind, card }
  var found = List<Found>()
  for at in 0..words.size {
    alone = search.price_in(at, at + 1) else continue
    is_previous_free = at > (found.last()?.end else 0)
    found.push(search.with_cr_or_dr(search.with_neighbors(alone, is_previous_free)))
  }

  found
}

type Search { words: [Text], fillers: [Int], kind: ListKind, card: Str }

// Takes in the word before a number or the one after it, if that's its sign or its currency.
fn Search.with_neighbors(self, alone: Found, is_previous_free: Bool) -> Found {
  at = alone.number
  with_previous = if is_previous_free { @price_in(at - 1, at + 1) } else { none }
  owner = @owner_of_next(alone)
  if owner == :second_number { return with_previous else alone }

  begun = with_previous else return @price_in(at, at + 2) else alone

  // As in "− 5.00 €" or "$ 5.00 CAD", there may be a part of the amount on each side.
  is_previous_a_sign = begun.price.currency is none
  is_named_next = owner == :undisputed and @mark_after(@words.get(at + 1) else "") is not none
  if is_previous_a_sign or is_named_next { @price_in(at - 1, at + 2) else begun } else { begun }
}

// Which number the word between two numbers belongs to. It's undisputed if there's no second number
// that it could go with.
type Owner = undisputed | first_number | second_number

fn Search.owner_of_next(self, first: Found) -> Owner {
  (between, second) = (first.end, first.end + 1)
  if @price_in(between, second + 1) is none { return :undisputed }

  // Yen and won have no cents to show that their number is an amount.
  mark = @words[between]
  if mark is "JPY" | "KRW" { return :first_number }

  // A receipt that has two amounts is pointed out, so neither may lose its currency to the other.
  if @kind == :receipts {
    if @stands_alone(second, mark) { return :first_number }
    if @cannot_take(first, mark) { return :second_number }
  }

  // It's the first's in "45.00 EUR 4421", and the second's in "Pier 39 EUR 45.00".
  if first.is_sure { :first_number } else { :second_number }
}

// The second number doesn't need the mark before it in "45 EUR (4.09" or "45 EUR 52 USD", but does
// in "39 $ 45 CAD".
fn Search.stands_alone(self, second: Int, mark: Str) -> Bool {
  last_end = second + if mark == "$" { 1 } else { 2 }
  has_currency = any end in second + 1..=last_end {
    @price_in(second, end)?.price.currency is not none
  }

  has_currency or @words[second].starts_with("(")
}

// The first number can't have the mark after it in "45.00 (EUR 39" or "€45.00 USD 52", but can in
// "$45.00 CAD 4421".
fn Search.cannot_take(self, first: Found, mark: Str) -> Bool {
  code = mark.upper_ascii()
  opens_aside = mark.starts_with("(") and not mark.ends_with(")")
  opens_aside or (read_price(@words[first.number], code)?.currency is some(own) and own != code)
}

// Whether it was only a guess which number a price's currency belongs to, since both are bare, as
// in "Taxi 45 EUR 4421" and "Pier 39 EUR 45".
pub fn Found.is_owner_in_doubt(self, words: [Text], card: Str) -> Bool {
  if @price.currency is none or @end - @start != 2 { return false }

  (mark, other) = if @start < @number {
    (words[@start], @start - 1)
  } else {
    (words[@number + 1], @end)
  }

  // A currency's name, such as "euros", only ever follows its number.
  is_name = mark_after_amount(mark) is some(meant) and meant != mark
  not is_name
    and [@number, other].all(at => plain_price(words.get(at) else "", card)?.is_sure == false)
}

// Takes in the CR or DR that follows a price, even past a code, as in "$ 24.99 USD CR".
fn Search.with_cr_or_dr(self, found: Found) -> Found {
  // In "Dr Lee", it's a title.
  at = @words[found.number..].first_items(3)
      .find_where(word => word == "DR" or word.upper_ascii() == "CR")
      .map(offset => found.number + offset)
    else return found
  if @words[found.number..at].any(word => is_dashed_out(word)) { return found }

  before = @price_in(found.start, at) else return found
  price = if @words[at] == "DR" { before.price } else { before.price.as_marked_credit() }
  Found { ..before, price, end: at + 1 }
}

// The price that just these words make, if they do.
fn Search.price_in(self, start: Int, end: Int) -> Found? {
  run = try @words.slice(start, end)
  if run.count(has_digit) != 1 or @fillers.any(at => start <= at < end) { return none }
  number = start + (try run.find_where(has_digit))

  text = run.join(" ")
  if plain_price(text, @card) is some(plain) {
    return Found { price: plain.price, start, number, end, is_sure: plain.is_sure }
  }

  figure = text.first_bytes((try text.bytes.find_last_where(c => c.is_digit())) + 1)
  mark = try @mark_after(text.trim_prefix(figure))
  is_sure = (try plain_price(figure, @card)).is_sure
  Found { price: try read_price("{figure} {mark}", @card), start, number, end, is_sure }
}

// Only a receipt's amount may be followed by a currency's name, or by a rare code.
fn Search.mark_after(self, word: Str) -> Text? {
  if @kind == :receipts { mark_after_amount(word) } else { none }
}

// A price that has nothing but signs, symbols and well-known codes. `is_sure` is as in `Found`.
pub data PlainPrice { price: Price, is_sure: Bool }

pub fn plain_price(text: Str, card: Str) -> PlainPrice? {
  price = try read_price(text, card)

  // Any three letters could be a code, and "Sam" isn't one.
  if price.currency is some(code) and not counts_on_either_side(code, text) { return none }
  PlainPrice { price, is_sure: price.currency is not none or text.has('.') or text.has(',') }
}

pub fn has_digit(word: Text) -> Bool { word.bytes.any(c => c.is_digit()) }
