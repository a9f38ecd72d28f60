// What the page suggests for a month: proposals, close calls, and tips to add to its matches.
part of month

pub fn Month.advice(self) -> Advice {
  // Each proposal, and each option of a close call, is within the limits and tips no ticket.
  claim every fit in result.proposals { may_be_offered(fit) }
  claim every question in result.questions {
    every fit in question.options { may_be_offered(fit) }
  }

  // Each proposal says if it's somebody else's receipt, or comes from a search that was cut short.
  claim every fit in result.proposals {
    fit.is_someone_elses == crosses_people(fit.made.receipt, fit.made.charges, @knowledge())
      and fit.is_cut_short
        == has_parts_left_out(fit.made, @book.open_charges(), @book.open_receipts(), @knowledge())
  }

  // No receipt is proposed if another fits its charges as well, or if another charge fits it as
  // well.
  claim every fit in result.proposals {
    is_unrivaled(fit, @book.open_charges(), @book.open_receipts(), @knowledge())
  }

  // A receipt that fits a charge is only passed over for a better fit.
  claim every receipt in @book.open_receipts() {
    every charge in @book.open_charges() {
      if is_a_fit(receipt, [charge], @knowledge()) {
        is_considered(
          receipt,
          charge,
          result,
          @book.open_charges(),
          @book.open_receipts(),
          @knowledge(),
        )
      }
    }
  }

  (charges, receipts, known) = (@book.open_charges(), @book.open_receipts(), @knowledge())
  fits = find_fits(charges, receipts, known)
  advice = advise(fits)
  prove every at in 0..fits.size {
    if is_ahead(fits, at) { is_unrivaled(fits[at], charges, receipts, known) }
  } by {
    leader_is_unrivaled(fits, at, charges, receipts, known)
  }

  prove every receipt in receipts {
    every charge in charges {
      if is_a_fit(receipt, [charge], known) {
        is_considered(receipt, charge, advice, charges, receipts, known)
      }
    }
  } by {
    found_is_considered(fits, receipt, charge, advice, charges, receipts, known)
  }

  advice
}

fn Month.knowledge(self) -> Knowledge {
  Knowledge {
    rates: @rates,
    nicknames: @nicknames,
    cardholders: @cardholders(),
    declined: @declined,
  }
}

// The matches that each missing charge could join as its tip. `advice` is the month's own, which
// takes long enough to be worth passing in.
pub fn Month.tip_offers(self, advice: Advice) -> Map<Charge, List<Match>> {
  claim every tip: Charge {
    every made: Match { has_offer(result, tip, made) == @may_join(tip, made, advice) }
  }

  unadvised = Leftovers.of(@book, advice).charges
  unexplained = unadvised.filter(charge => needs_receipt(charge, @waived))
  prove every tip: Charge {
    unexplained.has(tip) == (@is_missing(tip) and not is_advised(tip, advice))
  }

  find_tips(unexplained, @book.matches, @knowledge())
}

spec fn Month.may_join(self, tip: Charge, made: Match, advice: Advice) -> Bool {
  @is_missing(tip)
    and @book.matches.has(made)
    and could_be_tip(tip, made, @knowledge())
    and not is_advised(tip, advice)
}
