// Amounts, currencies and exchange rates.

pub type Money = Decimal(2)

// What one line of a list can be for. The limit is far above any card's, even in rupiah, and keeps
// a month's totals from overflowing.
pub type Amount = Money where -10_000_000_000 <= it <= 10_000_000_000

// An ISO code, such as "EUR".
pub type Currency = Text

// What one unit of a currency is worth in the card's currency.
pub type Ratio = Decimal(6)
pub type Rate = Ratio where 0 < it <= 10_000, "Enter a rate above 0, and up to 10,000."

// Converts an amount, to the nearest cent. A half goes up, as it does in a spreadsheet.
pub fn convert(amount: Amount, rate: Rate) -> Money {
  claim -500_000 <= result.units * 1_000_000 - amount.units * rate.units <= 500_000
  claim if amount >= 0 {
    result.units == (amount.units * rate.units + 500_000) / 1_000_000
  }

  Money(amount).mul(Ratio(rate), :half_up) else panic("amounts and rates are limited")
}

expect convert(412.00, 1.15) == 473.80
expect convert(3200, 0.006512) == 20.84
expect convert(-0.99, 1) == -0.99
