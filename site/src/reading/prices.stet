// Reads an amount as people and banks write it, such as "$1,299.00", "42,50 €" or "(8.00)".
import ../rules/money { Amount, Currency, Money }
import ./currencies { currency_of, is_code }
import ./dashes { minus_sign }

// `currency` is none if the text doesn't say. A marked credit is one that says so in words, and not
// just by its sign, which some banks write the other way round.
pub data Price { amount: Amount, currency: Currency? = none, is_marked_credit: Bool = false }

// It stays a credit if it was one already.
pub fn Price.as_credit(self) -> Price { Price { ..self, amount: min(@amount, -@amount) } }

pub fn Price.as_marked_credit(self) -> Price { Price { ..@as_credit(), is_marked_credit: true } }

const signs = ascii_set("-+() ")
const group_marks = ascii_set(".,' ")

// `card` is the card's currency, which settles what a shared symbol such as "$" means.
pub fn read_price(written: Str, card: Str) -> Price? {
  text =
    written.replace(minus_sign, "-").replace("\u{a0}", " ").replace("\u{202f}", " ").upper_ascii()
  first_digit = try text.bytes.find_where(c => c.is_digit())
  start = if text.get(first_digit - 1) == '.' { first_digit - 1 } else { first_digit }
  end = (try text.bytes.find_last_where(c => c.is_digit())) + 1
  size = try read_number(try text.slice(start, end))

  before = try text.slice(0, start)
  around = "{before} {try text.slice(end, text.size)}"
  marks = around.split_in(signs).filter(mark => not mark.is_empty())
  is_credit = around.has('-') or before.has('(') or marks.has("CR")
  amount = try Amount.of(if is_credit { -size } else { size })

  var currency: Currency? = none
  for mark in marks {
    if mark is "CR" | "DR" and not before.contains(mark) { continue }
    named = try currency_of(mark, card)

    // A code outranks a symbol, as in "$12.00 CAD".
    if currency is none or is_code(mark) { currency = named }
  }

  Price { amount, currency, is_marked_credit: marks.has("CR") }
}

// Whether an amount is a whole number of one to three digits, as the thousands of a larger one are.
pub fn could_be_thousands(written: Str) -> Bool { digit_pattern(written) is "9" | "99" | "999" }

// An amount's digits, as nines, with its points and commas. That of "€1,299.00" is "9,999.99".
pub fn digit_pattern(written: Str) -> Text {
  var pattern = ""
  for c in written.bytes {
    if c.is_digit() { pattern.push('9') } else if c is '.' | ',' { pattern.push(c) }
  }

  pattern
}

fn read_number(text: Str) -> Money? {
  point = text.bytes.find_last_where(c => c is '.' | ',')
  if point is some(at) and text.size - at <= 3 {
    whole = try text.slice(0, at)
    if whole.has(text[at]) { return none }
    return Money.read("0{try ungroup(whole)}.{try text.slice(at + 1, text.size)}")
  }

  // "1.250" could be one and a quarter, or a thousand times that.
  if text.count(".") == 1 { none } else { Money.read(try ungroup(text)) }
}

// Takes the thousands marks out of a whole number, if they're in the right places.
fn ungroup(text: Str) -> Text? {
  groups = text.split_in(group_marks).map(group => Text(group))
  digits = groups.join("")
  is_grouped =
    groups.size <= 1 or (1 <= groups[0].size <= 3 and groups[1..].all(group => group.size == 3))
  if is_grouped and digits.bytes.all(c => c.is_digit()) { digits } else { none }
}
