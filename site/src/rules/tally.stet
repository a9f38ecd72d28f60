// What the month adds up to: the matches' totals, and the receipts that are still missing.
import ./balance { Match }
import ./book { Book }
import ./entries { Charge }
import ./money { Money }
import ./repeats { are_told_apart }

pub data Totals { value: Money = 0, tip: Money = 0, exchange: Money = 0, charged: Money = 0 }

pub fn add_up(matches: [Match]) -> Totals {
  claim result.charged == result.value + result.tip + result.exchange
  claim result.charged == matches.sum(made => made.charges.sum(charge => charge.amount))
  claim result.tip == matches.sum(made => made.tip)
  claim result.exchange == matches.sum(made => made.exchange)

  var totals = Totals {}
  for made in matches {
    totals.value += made.value
    totals.tip += made.tip
    totals.exchange += made.exchange
    totals.charged += made.charged()
  }

  totals
}

// Refunds and payments need no receipt, and nor does a charge that the user has waived.
pub fn needs_receipt(charge: Charge, waived: [Charge]) -> Bool {
  charge.amount > 0 and not waived.has(charge)
}

// The charges that a cardholder still owes a receipt for.
pub fn missing_for(cardholder: Str, book: Book, waived: [Charge]) -> List<Charge> {
  // No purchase slips through unaccounted for.
  claim every charge in book.charges {
    if charge.cardholder == cardholder and charge.amount > 0 {
      result.has(charge) or waived.has(charge) or book.matches.any(made => made.charges.has(charge))
    }
  }

  // Nobody is chased for another's charge, or for a receipt that's been matched.
  claim every charge in result {
    charge.cardholder == cardholder and not book.matches.any(made => made.charges.has(charge))
  }

  // Nor is anyone chased twice for one charge.
  claim are_told_apart(result)

  book.open_charges()
    .filter(charge => charge.cardholder == cardholder and needs_receipt(charge, waived))
}
