// The reference rates that foreign receipts are valued at. What the bank charged beyond that is
// the exchange difference.
import json { Json }
import ./entries { Receipt }
import ./money { Currency, Rate, Ratio }

// Rough values in US dollars. The page can't look rates up, so these only have to be near enough
// to recognize a charge.
const rough_dollars: List<(Currency, Ratio)> = [
  ("USD", 1), ("EUR", 1.15), ("GBP", 1.32), ("CAD", 0.73), ("AUD", 0.67), ("NZD", 0.59),
  ("CHF", 1.2), ("JPY", 0.0066), ("CNY", 0.14), ("HKD", 0.128), ("SGD", 0.77), ("KRW", 0.00071),
  ("INR", 0.0115), ("THB", 0.03), ("SEK", 0.1), ("NOK", 0.098), ("DKK", 0.154), ("PLN", 0.27),
  ("CZK", 0.046), ("HUF", 0.0029), ("MXN", 0.055), ("BRL", 0.185), ("ZAR", 0.057), ("AED", 0.272),
]

pub const known_currencies: List<Currency> = rough_dollars.map(pair => pair.0)

// `entered` has the rates that the user gave in place of the rough ones.
pub data Rates is Json { card: Currency = "USD", entered: Map<Currency, Rate> = Map() }

pub fn Rates.of(self, currency: Str) -> Rate? {
  if @entered.get(currency) is some(rate) { return rate }
  Rate.of(
    try Ratio.from_ratio((try dollars(currency)).units, (try dollars(@card)).units, :half_even)
  )
}

pub fn Rates.for_receipt(self, receipt: Receipt) -> Rate? { @of(receipt.currency else return 1) }

fn dollars(currency: Str) -> Ratio? {
  (try rough_dollars.first_where(pair => pair.0 == currency)).1
}

test "an entered rate is used before a rough one" {
  var rates = Rates { card: "GBP" }
  expect rates.of("EUR") == 0.871212 and rates.of("KES") is none
  rates.entered["EUR"] = 0.85
  expect rates.of("EUR") == 0.85
}
