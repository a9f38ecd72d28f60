// The lines of the two lists. A line is known by what it says, so it keeps its match when the list
// is pasted again with other lines added. `repeat` tells identical lines apart: it's 0 for the
// first of them, 1 for the second, and so on.
import json { Json }
import time { Date }
import ./money { Amount, Currency, Money }

// `months_carried` is 0 for a line of this month's statement. So a charge that was carried over is
// never equal to a new one, even if they say the same.
pub data Charge is Json {
  date: Date,
  merchant: Text,
  amount: Amount,
  cardholder: Text = "",
  quote: Quote? = none,
  months_carried: Months = 0,
  repeat: Int = 0,
}

pub type Months = Int where it >= 0

pub fn Charge.is_carried(self) -> Bool {
  claim result == (@months_carried != 0)

  @months_carried > 0
}

// The foreign amount that a statement says a charge was converted from.
pub data Quote is Json { amount: Amount, currency: Currency }

// `currency` is none for a receipt that's in the card's own currency.
pub data Receipt is Json {
  date: Date,
  merchant: Text,
  amount: Amount,
  currency: Currency? = none,
  cardholder: Text = "",
  repeat: Int = 0,
}

pub fn total(charges: [Charge]) -> Money {
  claim result.units == charges.sum(charge => charge.amount.units)

  charges.sum(charge => charge.amount)
}

// A receipt and some charges that are put forward together, whether or not they balance.
pub data Pairing is Json { receipt: Receipt, charges: List<Charge> }

// A text that differs for any two lines of a list, and sorts them by date.
pub fn Charge.key(self) -> Text { json.encode(self) }
pub fn Receipt.key(self) -> Text { json.encode(self) }
