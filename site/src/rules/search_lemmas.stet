// The lemmas that the proofs about the search use. Their terms are in search_spec.stet.
part of search

proof fn vouched_is_true(fit: Fit, sought: [Sought], known: Knowledge) {
  require every one in sought { identical(Sought.of(one.receipt, known), some(one)) }
  require any one in sought { one.vouches_for(fit) }
  require not is_declined(fit.made.receipt, fit.made.charges, known.declined)
  claim is_true_to_its_lines(fit, known)
}

proof fn exact_receipts_are_found(
  charge: Charge,
  wholes: [Fit],
  receipts: [Receipt],
  known: Knowledge,
) {
  require every fit in wholes {
    fit.made.charges.size == 1
      and receipts.has(fit.made.receipt)
      and is_true_to_its_lines(fit, known)
  }

  require every receipt in receipts {
    if is_a_fit(receipt, [charge], known) { is_among(wholes, receipt, [charge]) }
  }

  claim is_loose(charge, receipts, known) == not has_exact_receipt(charge, wholes)

  prove every fit in wholes {
    fit.made.charges.has(charge) == (fit.made.charges == [charge])
  }
}

// The search counts a receipt's possible parts among its own lines, and gets the same number.
proof fn choices_are_counted(
  one: Sought,
  posted: [Posted],
  wholes: [Fit],
  receipts: [Receipt],
  known: Knowledge,
) {
  require every line in posted {
    is_loose(line.charge, receipts, known) == not has_exact_receipt(line.charge, wholes)
  }

  claim posted
      .filter(line => not has_exact_receipt(line.charge, wholes))
      .count(line => one.may_have_part(line.charge))
    == one.possible_parts(charges_of(posted), receipts, known)

  if posted.size > 0 {
    choices_are_counted(one, posted[..posted.size - 1], wholes, receipts, known)
  }
}

proof fn mark_changes_nothing_else(one: Sought, fit: Fit, is_cut_short: Bool) {
  require one.vouches_for(fit) and may_be_offered(fit)
  claim one.vouches_for(Fit { ..fit, is_cut_short }) and may_be_offered(Fit { ..fit, is_cut_short })
}

proof fn mark_is_true(
  fit: Fit,
  sought: [Sought],
  loose: [Posted],
  charges: [Charge],
  receipts: [Receipt],
  known: Knowledge,
) {
  require every one in sought { identical(Sought.of(one.receipt, known), some(one)) }
  require every one in sought {
    one.parts_among(loose) == one.possible_parts(charges, receipts, known)
  }

  require if fit.made.charges.size == 1 {
    not fit.is_cut_short
  } else {
    any one in sought { one.marks(fit, loose) }
  }

  claim fit.is_cut_short == has_parts_left_out(fit.made, charges, receipts, known)
}

pub proof fn twins_fit_alike(receipt: Receipt, twin: Receipt, charges: [Charge], known: Knowledge) {
  require twin == Receipt { ..receipt, repeat: twin.repeat }
  require every pairing in known.declined { pairing.receipt != twin }
  claim if is_a_fit(receipt, charges, known) {
    is_a_fit(twin, charges, known)
      and evidence_for(twin, charges, known) == evidence_for(receipt, charges, known)
  }

  if Sought.of(receipt, known) is some(one) {
    prove known.rates.for_receipt(twin) == known.rates.for_receipt(receipt)
    prove Sought.of(twin, known) is not none
    if Sought.of(twin, known) is some(other) {
      prove other.rate == one.rate
      prove identical(other.name, one.name)
      prove other.stems == one.stems
      prove other.holders == one.holders
      prove extra_cents(twin, charges) == extra_cents(receipt, charges)
      prove are_stated(twin, charges) == are_stated(receipt, charges)
      prove other.evidence(charges) == one.evidence(charges)
      prove other.balances(charges) == one.balances(charges)
      prove if one.is_paid_by(charges) { other.is_paid_by(charges) }
    }
  }
}
