// The codes, symbols and names of currencies, and which of them count where.
//
// Under headings, any three letters in an amount's cell or a currency's are a code. Without
// headings they may as well be a name, such as "Sam" or "Pen", so it depends on the code:
//
//   - One of `known_currencies`, which have built-in rates, counts on either side of an amount, in
//     any case.
//   - One of `common_codes` counts on either side too, but only in capitals.
//   - Any other of `iso_codes` only counts in capitals, straight after a receipt's amount.
//
// A symbol counts everywhere, and its name only straight after a receipt's amount.
import ../rules/money { Currency }
import ../rules/rates { known_currencies }

const common_codes = codes_in("""
  ARS CLP COP EGP IDR ILS ISK KES MAD MYR NGN PHP QAR SAR TRY TWD UAH VND
  """)

// ISO 4217's current codes, and the three that were withdrawn in 2025 and 2026.
const iso_codes = codes_in("""
  AED AFN ALL AMD ANG AOA ARS AUD AWG AZN BAM BBD BDT BGN BHD BIF BMD BND BOB BOV BRL BSD BTN BWP
  BYN BZD CAD CDF CHE CHF CHW CLF CLP CNY COP COU CRC CUC CUP CVE CZK DJF DKK DOP DZD EGP ERN ETB
  EUR FJD FKP GBP GEL GHS GIP GMD GNF GTQ GYD HKD HNL HTG HUF IDR ILS INR IQD IRR ISK JMD JOD JPY
  KES KGS KHR KMF KPW KRW KWD KYD KZT LAK LBP LKR LRD LSL LYD MAD MDL MGA MKD MMK MNT MOP MRU MUR
  MVR MWK MXN MXV MYR MZN NAD NGN NIO NOK NPR NZD OMR PAB PEN PGK PHP PKR PLN PYG QAR RON RSD RUB
  RWF SAR SBD SCR SDG SEK SGD SHP SLE SOS SRD SSP STN SVC SYP SZL THB TJS TMT TND TOP TRY TTD TWD
  TZS UAH UGX USD USN UYI UYU UYW UZS VED VES VND VUV WST XAD XAF XAG XAU XBA XBB XBC XBD XCD XCG
  XDR XOF XPD XPF XPT XSU XTS XUA XXX YER ZAR ZMW ZWG
  """)

fn codes_in(text: Str) -> List<Text> { text.words().list().map(code => Text(code)) }

// A symbol means `currency`, unless the card's own currency is one that it's `shared_with`.
table Symbol | written: Str | currency: Str | shared_with: Str {
  dollar     | "$"          | "USD"         | "CAD AUD NZD SGD HKD MXN"
  euro       | "€"          | "EUR"         | ""
  pound      | "£"          | "GBP"         | ""
  yen        | "¥"          | "JPY"         | "CNY"
  rupee      | "₹"          | "INR"         | ""
  won        | "₩"          | "KRW"         | ""
}

const letters = ascii_set_where(c => c is 'A'..='Z')
const punctuation = ascii_set("(). ")

// Reads a symbol, or any three capitals as a code. `card` is the card's currency.
pub fn currency_of(mark: Str, card: Str) -> Currency? {
  if is_code(mark) { return mark }
  for symbol in Symbol.all {
    if symbol.written != mark { continue }
    return if symbol.shared_with.contains(card) { card } else { symbol.currency }
  }

  // These have letters to say which currency they are.
  match mark {
    "KR" if card is "SEK" | "NOK" | "DKK" => card
    "US$" => "USD"
    "C$" | "CA$" => "CAD"
    "A$" | "AU$" => "AUD"
    "MX$" => "MXN"
    "R$" => "BRL"
    else => none
  }
}

pub fn is_code(mark: Str) -> Bool { mark.size == 3 and mark.bytes.all(c => letters.has(c)) }

pub fn has_symbol(word: Str) -> Bool { Symbol.all.any(symbol => word.contains(symbol.written)) }

// The currency that's in a heading's brackets, as in "Amount (eur)". "Total (net)" has none.
pub fn currency_in_heading(note: Str, card: Str) -> Currency? {
  code = note.upper_ascii()
  if known_currencies.has(code) { code } else { currency_of(note, card) }
}

// Whether a code counts on either side of an amount, in a list that has no headings. `written` is
// the amount with its code, as it was typed.
pub fn counts_on_either_side(code: Str, written: Str) -> Bool {
  known_currencies.has(code) or (common_codes.has(code) and written.contains(code))
}

// The symbol or the code that a word stands for, when it comes straight after a receipt's amount.
pub fn mark_after_amount(written: Str) -> Text? {
  word = written.trim_chars(punctuation)
  match word.lower_ascii().trim_suffix("s") {
    "euro" => Symbol.euro.written
    "pound" => Symbol.pound.written
    "yen" => Symbol.yen.written
    "dollar" => Symbol.dollar.written
    else => if iso_codes.has(word) { word } else { none }
  }
}
