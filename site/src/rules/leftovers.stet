// The lines that the page has no advice on, and how the user puts them together by hand.
import ./advice { Advice }
import ./amounts { is_exact, usual_match }
import ./balance { Match }
import ./book { Book }
import ./entries { Charge, Receipt }
import ./fit { delay }
import ./rates { Rates }

const hint_days = 14

pub type Line = charge(Charge) | receipt(Receipt)

pub fn Line.key(self) -> Text {
  match self {
    :charge(charge) => "charge {charge.key()}"
    :receipt(receipt) => "receipt {receipt.key()}"
  }
}

pub data Leftovers { charges: List<Charge>, receipts: List<Receipt> }

pub fn Leftovers.of(book: Book, advice: Advice) -> Leftovers {
  claim every charge: Charge {
    result.charges.has(charge)
      == (book.open_charges().has(charge) and not is_advised(charge, advice))
  }

  fits = advice.offered()
  advised_charges = Set.of(fits.flat_map(fit => fit.made.charges))
  advised_receipts = Set.of(fits.map(fit => fit.made.receipt))
  Leftovers {
    charges: book.open_charges().filter(charge => not advised_charges.has(charge)),
    receipts: book.open_receipts().filter(receipt => not advised_receipts.has(receipt)),
  }
}

// Whether a charge is in a proposal or a close call.
pub spec fn is_advised(charge: Charge, advice: Advice) -> Bool {
  (any fit in advice.proposals { fit.made.charges.has(charge) })
    or any question in advice.questions {
      any fit in question.options { fit.made.charges.has(charge) }
    }
}

// The lines that the user has picked so far.
pub data Pick { receipt: Receipt? = none, charges: List<Charge> = [] }

pub fn Pick.has(self, line: Line) -> Bool {
  match line {
    :charge(charge) => @charges.has(charge)
    :receipt(receipt) => @receipt == receipt
  }
}

// A second receipt takes the place of the first.
pub fn Pick.plus(self, line: Line) -> Pick {
  if @has(line) { return self }
  match line {
    :charge(charge) => Pick { ..self, charges: (@charges + [charge]).sorted_by(one => one.date) }
    :receipt(receipt) => Pick { ..self, receipt }
  }
}

pub fn Pick.toggled(self, line: Line) -> Pick {
  if not @has(line) { return @plus(line) }
  match line {
    :charge(charge) => Pick { ..self, charges: @charges.filter(other => other != charge) }
    :receipt(_) => Pick { ..self, receipt: none }
  }
}

// Leaves out the lines that have been matched or removed since they were picked.
pub fn Pick.still_open(self, book: Book) -> Pick {
  open = book.open_charges()
  Pick {
    receipt: book.open_receipts().first_where(receipt => @receipt == receipt),
    charges: @charges.filter(charge => open.has(charge)),
  }
}

// The pick once a receipt and a charge have been dragged together. Dragging more charges to the
// same receipt gathers an order's parts, unless the new one is the whole amount by itself.
pub fn Pick.after_drag(self, receipt: Receipt, charge: Charge, rates: Rates) -> Pick {
  alone = Pick { receipt, charges: [charge] }
  is_whole = alone.plain_match(rates) is some(made) and is_exact(made)
  is_continued = @receipt == receipt or @charges.has(charge)
  if is_continued and not is_whole { @plus(:receipt(receipt)).plus(:charge(charge)) } else { alone }
}

// The match, if its figures need no second look. A tip on several parts may well be a wrong part,
// and so may one that a rough conversion could do without.
pub fn Pick.plain_match(self, rates: Rates) -> Match? {
  receipt = try @receipt
  made = try usual_match(receipt, @charges, try rates.for_receipt(receipt))
  if made.charges.size == 1 or is_exact(made) { return made }

  has_spare_part = @charges.any(
    spare => usual_match(receipt, @charges.filter(part => part != spare), made.rate) is not none
  )
  if made.tip > 0 or has_spare_part { none } else { made }
}

// Whether adding this line would give a plain match between dates that are close.
pub fn Pick.is_completed_by(self, line: Line, rates: Rates) -> Bool {
  if @has(line) { return false }
  made = @plus(line).plain_match(rates) else return false
  made.charges.all(charge => delay(made.receipt, charge).abs() <= hint_days)
}
