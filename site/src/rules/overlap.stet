// Exports overlap, so a statement may begin with lines that the month before has dealt with.
import json { Json }
import time { Date }
import ./entries { Charge }
import ./money { Amount, Currency }
import ./repeats { are_told_apart }

// Every charge of the month just closed, and the currency that they were in.
pub data Closed is Json { charges: List<Charge> = [], card: Currency = "USD" }

pub data Sifted { counted: List<Charge> = [], left_out: List<Charge> = [] }

// Leaves out a line for each closed charge that says the same. `card` is the lines' currency.
pub fn Closed.sift(self, lines: [Charge], card: Str) -> Sifted {
  // No line is lost or changed.
  claim is_permutation(result.counted + result.left_out, lines)
  claim every line in result.counted { lines.has(line) }
  claim if are_told_apart(lines) { are_told_apart(result.counted) }

  // A line is only left out for a charge of its own, so a second purchase is never lost.
  claim every one: Charge {
    count_like(one, result.left_out) <= count_like(one, @charges)
  }

  // And it's left out whenever there's such a charge.
  claim every one: Charge {
    count_like(one, result.left_out)
      == if card == @card { min(count_like(one, lines), count_like(one, @charges)) } else { 0 }
  }

  if card != @card { return Sifted { counted: lines } }

  var unused = Map<Particulars, Int>(), sifted = Sifted {}
  for at, charge in @charges {
    invariant every one: Charge {
      (unused.get(Particulars.of(one)) else 0) == count_like(one, @charges[..at])
    }

    unused.get_or_insert(Particulars.of(charge), 0) += 1
  }

  for at, line in lines {
    invariant every one: Charge {
      count_like(one, sifted.left_out)
        == min(count_like(one, lines[..at]), count_like(one, @charges))
    }

    invariant every one: Charge {
      (unused.get(Particulars.of(one)) else 0)
        == count_like(one, @charges) - count_like(one, sifted.left_out)
    }

    prove every one: Charge {
      if Particulars.of(one) == Particulars.of(line) {
        count_like(one, lines[..at + 1]) == count_like(one, lines[..at]) + 1
      } else {
        count_like(one, lines[..at + 1]) == count_like(one, lines[..at])
      }
    }

    particulars = Particulars.of(line)
    left = unused.get(particulars) else 0
    if left > 0 {
      unused[particulars] = left - 1
      sifted.left_out.push(line)
    } else {
      sifted.counted.push(line)
    }
  }

  sifted
}

data Particulars { date: Date, merchant: Text, amount: Amount, cardholder: Text }

fn Particulars.of(charge: Charge) -> Particulars {
  Particulars {
    date: charge.date,
    merchant: charge.merchant,
    amount: charge.amount,
    cardholder: charge.cardholder,
  }
}

// How many of the charges have this one's date, description, amount and cardholder.
pub spec fn count_like(one: Charge, charges: [Charge]) -> Int {
  charges.count(
    other => other.date == one.date
      and other.merchant == one.merchant
      and other.amount == one.amount
      and other.cardholder == one.cardholder
  )
}
