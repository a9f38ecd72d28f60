// Where each of a month's charges stands: matched, missing or excused. The report's lists and
// figures come from here.
part of month

// A cardholder, and the charges that they owe a receipt for.
pub data Owing { cardholder: Text, charges: List<Charge> }

pub fn Month.owing(self) -> List<Owing> {
  // Each cardholder on the statement has one list, even if it's empty, and nobody else has any.
  claim every charge in @book.charges { result.any(list => list.cardholder == charge.cardholder) }
  claim every list in result {
    @book.charges.any(charge => charge.cardholder == list.cardholder)
  }

  claim result.all_distinct(list => list.cardholder)

  // A list has just that person's purchases that are neither matched nor waived, each once.
  claim every list in result {
    every charge: Charge {
      list.charges.has(charge)
        == (charge.cardholder == list.cardholder
          and @is_open(charge)
          and charge.amount > 0
          and not @waived.has(charge))
    }
  }

  claim every list in result { are_told_apart(list.charges) }

  @cardholders()
    .map(cardholder => Owing { cardholder, charges: missing_for(cardholder, @book, @waived) })
}

pub fn Month.matched(self) -> List<Charge> {
  claim every charge: Charge {
    result.has(charge) == @book.matches.any(made => made.charges.has(charge))
  }

  claim are_told_apart(result)

  @book.matches.flat_map(made => made.charges)
}

// The charges on all of the missing lists.
pub fn Month.missing(self) -> List<Charge> {
  claim every charge: Charge { result.has(charge) == @is_missing(charge) }
  claim are_told_apart(result)

  @book.open_charges().filter(charge => needs_receipt(charge, @waived))
}

// The charges that have no match, and don't need one.
pub fn Month.excused(self) -> List<Charge> {
  claim every charge: Charge {
    result.has(charge) == (@is_open(charge) and (charge.amount <= 0 or @waived.has(charge)))
  }

  claim are_told_apart(result)

  @book.open_charges().filter(charge => not needs_receipt(charge, @waived))
}

spec fn Month.is_open(self, charge: Charge) -> Bool {
  @book.charges.has(charge) and not @book.matches.any(made => made.charges.has(charge))
}

spec fn Month.is_missing(self, charge: Charge) -> Bool {
  @is_open(charge) and charge.amount > 0 and not @waived.has(charge)
}

// Each charge, carried or new, is in exactly one place: a match, a missing list or "No receipt
// needed". Those places have nothing else.
pub proof fn each_charge_has_one_place(month: Month, charge: Charge) {
  claim month.book.matches.count(made => made.charges.has(charge))
      + month.owing().count(list => list.charges.has(charge))
      + Int(month.excused().has(charge))
    == Int(month.book.charges.has(charge))

  prove month.book.matches.count(made => made.charges.has(charge)) <= 1
  prove month.owing().count(list => list.charges.has(charge)) <= 1
}

// The report's "On the statement" and "Carried over" add up to its other three figures.
pub proof fn figures_add_up(month: Month) {
  claim cents(month.new_charges()) + cents(month.carried())
    == cents(month.matched()) + cents(month.missing()) + cents(month.excused())

  spec in_a_match =
    month.book.charges.filter(charge => month.book.matches.any(made => made.charges.has(charge)))
  same_lines_same_cents(month.matched(), in_a_match)
  prove cents(month.matched()) + cents(month.book.open_charges()) == cents(month.book.charges)
  prove cents(month.missing()) + cents(month.excused()) == cents(month.book.open_charges())
  prove cents(month.new_charges()) + cents(month.carried()) == cents(month.book.charges)
}

proof fn same_lines_same_cents(a: [Charge], b: [Charge]) {
  require are_told_apart(a) and are_told_apart(b)
  require every charge: Charge { a.has(charge) == b.has(charge) }
  claim cents(a) == cents(b)

  prove every charge in a + b { a.count_of(charge) == 1 and b.count_of(charge) == 1 }

  permutation_sum(a, b, charge => charge.amount.units)
}

spec fn cents(charges: [Charge]) -> Int { charges.sum(charge => charge.amount.units) }
