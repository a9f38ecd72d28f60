// The checks that every line without headings goes through, whether it was read as cells or as
// words.
import ../currencies { has_symbol }
import ../dates { WrittenDate, read_date }
import ../prices { digit_pattern }
import ../rows { Fault, ListKind, Row }
import ./amounts { Found, find_prices, has_digit }

// What a line seems to say. Cells and words differ only in how they fill this in.
pub data Unchecked {
  date: WrittenDate,
  // The words or cells that are left without the date, all their prices, and the line's own.
  words: List<Text>,
  prices: List<Found>,
  amount: Found,
  merchant: Text,
  cardholder: Text,
  // The text on both sides of the amount, in the pieces that a second amount is looked for in.
  rest: List<Text>,
  // Another of the prices could as well be the line's amount.
  has_rival: Bool,
  // A space may have cut the thousands off the amount.
  may_be_split: Bool = false,
  // A lone dash that's no separator comes before the amount.
  follows_dash: Bool,
}

// Fails with the first fault that the line has.
pub fn Unchecked.to_row(self, line: Int, kind: ListKind, card: Str) -> Row {
  if not @amount.is_sure and @has_unread_amount() { fail Fault.no_amount }
  if @may_be_split { fail Fault.split_amount }
  if @has_rival { fail Fault.two_amounts }
  if not @has_merchant() { fail Fault.no_merchant }

  // A receipt quotes no foreign amount, so a second one may be its tax or its tip.
  if kind == :receipts and (@has_other_amount(card) or @amount.is_owner_in_doubt(@words, card)) {
    fail Fault.two_amounts
  }

  has_minus = kind == :statement and @follows_dash
  price = if has_minus { @amount.price.as_credit() } else { @amount.price }
  Row { line, date: @date, merchant: @merchant, price, cardholder: @cardholder }
}

// Whether a word has decimals but wasn't found to be a price, as with "48.0O". A bare number is
// then likelier to be a store's or a card's than the amount.
fn Unchecked.has_unread_amount(self) -> Bool {
  any at, word in @words {
    not word.has(' ') and has_decimals(word) and not @prices.any(one => one.number == at)
  }
}

fn has_decimals(word: Str) -> Bool {
  any at in 2..word.size {
    word[at - 2].is_digit() and word[at - 1] is '.' | ',' and word[at].is_digit()
  }
}

// In "7-11 Dec 3 12.00", what was taken for the date is the merchant, and the other way round.
fn Unchecked.has_merchant(self) -> Bool {
  could_be_name = @date.is_swappable and @date.year is none
  not @merchant.is_empty() and not (could_be_name and read_date(@merchant)?.is_swappable == false)
}

// Whether the rest of a receipt has a number with cents or a currency, even one that can't be read.
fn Unchecked.has_other_amount(self, card: Str) -> Bool {
  for text in @rest {
    words = unpunctuated(text)
    if words.any(word => has_digit(word) and has_symbol(word)) { return true }

    for one in find_prices(words, :receipts, card) {
      // A name may begin as "5 Dollar Pizza" does.
      is_name = text == @merchant and one.start == 0 and not one.is_sure
      has_currency = one.price.currency is not none and not is_name
      if has_currency or has_cents(words[one.number]) { return true }
    }
  }

  false
}

// These may come between an amount and the next word, as in "VAT:4.09".
const joiners = ascii_set(" :;/+=*!?[]")
const stops = ascii_set(".,")

pub fn unpunctuated(text: Str) -> List<Text> {
  parts = text.split_in(joiners).map(part => Text(part.trim_end_chars(stops)))
  parts.filter(word => not word.is_empty())
}

fn has_cents(word: Str) -> Bool { digit_pattern(word).last_bytes(3) is ".99" | ",99" }
