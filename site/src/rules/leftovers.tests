import ./money { Money }
import ./search { Knowledge, find_fits }
import ./advice { advise }
import ./entries { total }
import ./examples { charge, euro_receipt, receipt, sample_month }

const chair = receipt(1, "Herman Miller", 695.00)
const deposit = charge(2, "MLKN", 420.00)
const rest = charge(9, "MLKN", 275.00)

fn begun() -> Pick { Pick {}.after_drag(chair, deposit, Rates {}) }

test "a line that's proposed or asked about isn't left over" {
  month = sample_month()
  left = Leftovers.of(month.book, month.advice())
  expect left.receipts.map(one => one.amount) == [46.00, 32.00, 112.50, 695.00]
  expect left.charges.map(one => one.amount)
    == [54.00, 18.99, 28.86, 32.00, 132.00, -24.99, 420.00, 275.00, 58.03]
}

test "dragging gathers an order's parts, each once" {
  expect begun().plain_match(Rates {}) is none
  expect begun().after_drag(chair, deposit, Rates {}) == begun()
  expect begun().after_drag(chair, rest, Rates {}).plain_match(Rates {})?.charges == [deposit, rest]
}

test "a drag starts afresh for other lines, or for the whole amount" {
  (whole, lamp) = (charge(3, "DWR", 695.00), receipt(8, "Flos", 250.00))
  expect begun().after_drag(chair, whole, Rates {}).charges == [whole]
  expect begun().after_drag(lamp, rest, Rates {}) == Pick { receipt: lamp, charges: [rest] }
}

test "only a close charge for the rest of the amount is hinted at" {
  expect begun().is_completed_by(:charge(rest), Rates {})
  expect not begun().is_completed_by(:charge(charge(16, "MLKN", 275.00)), Rates {})
  expect not begun().is_completed_by(:charge(charge(9, "MLKN", 280.00)), Rates {})
}

test "a charge that was dragged by mistake isn't matched along with the right one" {
  bill = euro_receipt(3, "Flore", 100.00)
  pick = Pick {}
    .after_drag(bill, charge(5, "PEETS", 6.00), Rates {})
    .after_drag(bill, charge(5, "JKL", 113.50), Rates {})
  expect pick.plain_match(Rates {}) is none
}

// The bill is worth 115.00, and many sets of these come within a tenth of that.
const drawn_dollars = [3, 6, 30, 50, 58, 108]

type Draw = Int where 0 <= it <= 5
type Draws = List<Draw> where it.size <= 5

test "converted parts are a plain match, or proposed together, just when each is needed" (
  drawn: Draws,
) {
  bill = euro_receipt(1, "Flore", 100.00)
  day = each(2, 12)
  parts = List.filled_by(drawn.size, at => Charge {
    ..charge(day, "FLORE", Money(1) * drawn_dollars[drawn[at]]),
    repeat: at,
  })

  sum = total(parts)
  is_right = 103.50 <= sum <= 126.50 and parts.all(part => sum - part.amount < 103.50)
  plain = Pick { receipt: bill, charges: parts }.plain_match(Rates {})
  proposals = advise(find_fits(parts, [bill], Knowledge {})).proposals
  expect (plain is not none) == is_right

  // A lone charge that isn't exact has only a week to post.
  is_in_time = parts.size > 1 or day == 2
  expect proposals.any(fit => fit.made.charges.size == parts.size) == (is_right and is_in_time)
}
