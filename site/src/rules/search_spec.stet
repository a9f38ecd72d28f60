// What it means for a receipt to fit some charges, however they were found. Nothing here runs: the
// claims that judge search.stet are in these terms. They have their own copies of its limits, so
// that one slip can't change both, and share with it the comparing of names, which is only tested.
part of search

pub spec fn is_a_fit(receipt: Receipt, charges: [Charge], known: Knowledge) -> Bool {
  Sought.of(receipt, known) is some(one)
    and one.is_paid_by(charges)
    and not is_declined(receipt, charges, known.declined)
}

// The evidence for a receipt and some charges. It's none if the receipt's currency has no rate.
pub spec fn evidence_for(receipt: Receipt, charges: [Charge], known: Knowledge) -> Evidence? {
  opaque

  one = try Sought.of(receipt, known)
  one.evidence(charges)
}

// Whether a person's receipt is put with a charge of a person whom it doesn't name.
pub spec fn crosses_people(receipt: Receipt, charges: [Charge], known: Knowledge) -> Bool {
  Sought.of(receipt, known) is some(one) and one.crosses_people(charges)
}

// Whether its lines do fit, and it has their evidence and says if they're different people's.
pub spec fn is_true_to_its_lines(fit: Fit, known: Knowledge) -> Bool {
  is_a_fit(fit.made.receipt, fit.made.charges, known)
    and evidence_for(fit.made.receipt, fit.made.charges, known) == fit.evidence()
    and crosses_people(fit.made.receipt, fit.made.charges, known) == fit.is_someone_elses
}

// Whether a match is in parts, and more than 14 charges could be parts of its receipt.
pub spec fn has_parts_left_out(
  made: Match,
  charges: [Charge],
  receipts: [Receipt],
  known: Knowledge,
) -> Bool {
  opaque

  made.charges.size > 1
    and Sought.of(made.receipt, known) is some(one)
    and one.possible_parts(charges, receipts, known) > 14
}

spec fn Sought.possible_parts(
  self,
  charges: [Charge],
  receipts: [Receipt],
  known: Knowledge,
) -> Int {
  opaque

  charges.count(charge => @may_have_part(charge) and is_loose(charge, receipts, known))
}

// Whether no receipt is for just this charge's merchant and amount.
spec fn is_loose(charge: Charge, receipts: [Receipt], known: Knowledge) -> Bool {
  opaque

  every receipt in receipts {
    not (is_a_fit(receipt, [charge], known)
      and evidence_for(receipt, [charge], known) is some(shown)
      and shown.is_named
      and shown.agreement == :exact)
  }
}

pub spec fn is_among(fits: [Fit], receipt: Receipt, charges: [Charge]) -> Bool {
  any fit in fits { fit.made.receipt == receipt and fit.made.charges == charges }
}

pub spec fn may_be_offered(fit: Fit) -> Bool {
  opaque

  keeps_limits(fit.made) and not tips_a_ticket(fit)
}

spec fn tips_a_ticket(fit: Fit) -> Bool {
  fit.made.tip != 0 and any charge in fit.made.charges { has_ticket_number(charge.merchant) }
}

spec fn has_exact_receipt(charge: Charge, fits: [Fit]) -> Bool {
  opaque

  any fit in fits {
    fit.made.charges.has(charge) and fit.evidence().is_named and fit.evidence().agreement == :exact
  }
}

spec fn is_declined(receipt: Receipt, charges: [Charge], declined: [Pairing]) -> Bool {
  any pairing in declined { pairing.receipt == receipt and pairing.charges == charges }
}

spec fn Sought.is_paid_by(self, charges: [Charge]) -> Bool {
  opaque

  @balances(charges)
    and keeps_day_limits(@receipt, charges)
    and charges.all(charge => @is_their_card(charge))
    and if charges.size == 1 { @is_likely_whole(charges) } else { @are_likely_parts(charges) }
}

spec fn Sought.balances(self, charges: [Charge]) -> Bool {
  charges.size > 0
    and are_told_apart(charges)
    and amounts_fit(@receipt, charges, @rate)
    and (tip_cents(@receipt, charges, @rate) == 0 or @may_be_tipped(charges))
}

spec fn Sought.may_be_tipped(self, charges: [Charge]) -> Bool {
  @name.takes_tips() and every charge in charges { may_have_tip(charge) }
}

spec fn may_have_tip(charge: Charge) -> Bool {
  opaque

  Name(charge.merchant).takes_tips() and not has_ticket_number(charge.merchant)
}

spec fn Sought.is_their_card(self, charge: Charge) -> Bool {
  @holders.size == 0 or charge.cardholder == "" or @holders.has(charge.cardholder)
}

spec fn Sought.crosses_people(self, charges: [Charge]) -> Bool {
  is_person(@receipt.cardholder) and any charge in charges {
    is_person(charge.cardholder) and not @holders.has(charge.cardholder)
  }
}

spec fn Sought.is_likely_whole(self, charges: [Charge]) -> Bool {
  shown = @evidence(charges)
  shown.is_named
    or (shown.agreement == :exact and shown.is_prompt and @receipt.amount.units % 50 != 0)
}

spec fn Sought.are_likely_parts(self, charges: [Charge]) -> Bool {
  charges.size <= 6
    and (agree_exactly(@receipt, charges) or not are_stated(@receipt, charges))
    and every part in charges { @is_likely_part(part) }
}

spec fn Sought.is_likely_part(self, part: Charge) -> Bool {
  part.amount > 0
    and @recognizes(part)
    and (not is_stated(@receipt, part) or stated_cents(@receipt, part) < @receipt.amount.units)
}

spec fn Sought.may_have_part(self, charge: Charge) -> Bool {
  @is_likely_part(charge) and @is_their_card(charge) and post_within(@receipt, [charge], -2, 21)
}

spec fn Sought.recognizes(self, charge: Charge) -> Bool {
  likeness(Name(charge.merchant), @name) != :unlike or @stems.has(Name(charge.merchant).stem())
}

spec fn Sought.evidence(self, charges: [Charge]) -> Evidence {
  Evidence {
    is_named: every charge in charges { @recognizes(charge) },
    agreement: agreement(@receipt, charges),
    is_prompt: post_within(@receipt, charges, 0, 4),
    names_cardholder: every charge in charges { @holders.has(charge.cardholder) },
  }
}

// Whether this is a fit of the receipt's, with the right evidence.
spec fn Sought.vouches_for(self, fit: Fit) -> Bool {
  opaque

  fit.made.receipt == @receipt
    and @is_paid_by(fit.made.charges)
    and fit.evidence() == @evidence(fit.made.charges)
    and fit.is_someone_elses == @crosses_people(fit.made.charges)
}

// Whether this is a fit of the receipt's, and says if its parts were sought among too many.
spec fn Sought.marks(self, fit: Fit, pool: [Posted]) -> Bool {
  fit.made.receipt == @receipt
    and fit.is_cut_short == (fit.made.charges.size > 1 and @parts_among(pool) > 14)
}

spec fn Sought.parts_among(self, pool: [Posted]) -> Int {
  pool.count(line => @may_have_part(line.charge))
}

spec fn comes_from(groups: [List<Posted>], fit: Fit, declined: [Pairing]) -> Bool {
  not is_declined(fit.made.receipt, fit.made.charges, declined)
    and any lines in groups { fit.made.charges == charges_of(lines) }
}

spec fn are_all_tried(
  fits: [Fit],
  sought: [Sought],
  charges: [Charge],
  declined: [Pairing],
) -> Bool {
  every one in sought { one.is_tried(fits, charges, declined) }
}

spec fn Sought.is_tried(self, fits: [Fit], charges: [Charge], declined: [Pairing]) -> Bool {
  not @is_paid_by(charges)
    or is_declined(@receipt, charges, declined)
    or is_among(fits, @receipt, charges)
}

spec fn has_all_but_one(pool: [Posted], parts: [Posted]) -> Bool {
  every a in parts {
    every b in parts { a == b or pool.has(a) or pool.has(b) }
  }
}

spec fn charges_of(lines: [Posted]) -> [Charge] { lines.map(line => line.charge) }
