// The rule about ties, in terms of the lines themselves, and not of fits and their scores.
import ./advice { Advice, is_offered }
import ./contest { are_rivals, have_scores, is_ahead, is_behind }
import ./entries { Charge, Receipt }
import ./fit { Fit, scores_follow_the_evidence }
import ./search {
  Knowledge, evidence_for, is_a_fit, is_among, is_true_to_its_lines, twins_fit_alike,
}

// Whether a fit has better evidence than each other receipt that fits its charges or any one of
// them, and than each other charge that fits its receipt.
pub spec fn is_unrivaled(
  fit: Fit,
  charges: [Charge],
  receipts: [Receipt],
  known: Knowledge,
) -> Bool {
  opaque

  made = fit.made
  is_true_to_its_lines(fit, known)
    and (every other in receipts {
      other == made.receipt
        or (beats(fit, other, made.charges, known)
          and every part in made.charges { beats(fit, other, [part], known) })
    })
    and every other in charges {
      made.charges == [other] or beats(fit, made.receipt, [other], known)
    }
}

spec fn beats(fit: Fit, receipt: Receipt, charges: [Charge], known: Knowledge) -> Bool {
  opaque

  not is_a_fit(receipt, charges, known)
    or (evidence_for(receipt, charges, known) is some(rival) and fit.evidence().outweighs(rival))
}

// Whether a receipt and a charge are proposed, are in a close call, or lose to a better fit of the
// open lines.
pub spec fn is_considered(
  receipt: Receipt,
  charge: Charge,
  advice: Advice,
  charges: [Charge],
  receipts: [Receipt],
  known: Knowledge,
) -> Bool {
  opaque

  any fit: Fit {
    fit.made.receipt == receipt
      and fit.made.charges == [charge]
      and is_true_to_its_lines(fit, known)
      and (advice.proposals.has(fit)
        or is_offered(fit, advice.questions)
        or is_outdone(fit, charges, receipts, known))
  }
}

spec fn is_outdone(fit: Fit, charges: [Charge], receipts: [Receipt], known: Knowledge) -> Bool {
  any rival: Fit {
    is_made_of(rival, charges, receipts)
      and is_true_to_its_lines(rival, known)
      and are_rivals(fit, rival)
      and rival.evidence().outweighs(fit.evidence())
  }
}

pub spec fn is_made_of(fit: Fit, charges: [Charge], receipts: [Receipt]) -> Bool {
  receipts.has(fit.made.receipt) and every charge in fit.made.charges { charges.has(charge) }
}

// Whatever counts as fitting, the page never picks between two receipts that say the same thing,
// unless the user has turned one down.
pub proof fn a_twin_is_always_a_rival(
  fit: Fit,
  twin: Receipt,
  charges: [Charge],
  receipts: [Receipt],
  known: Knowledge,
) {
  require receipts.has(twin) and twin != fit.made.receipt
  require twin == Receipt { ..fit.made.receipt, repeat: twin.repeat }
  require every pairing in known.declined { pairing.receipt != twin }
  claim not is_unrivaled(fit, charges, receipts, known)

  twins_fit_alike(fit.made.receipt, twin, fit.made.charges, known)
  prove if is_true_to_its_lines(fit, known) { not beats(fit, twin, fit.made.charges, known) }
}

// The search finds each of those rivals, so a fit that's ahead of what was found is ahead of them.
pub proof fn leader_is_unrivaled(
  fits: [Fit],
  at: Int,
  charges: [Charge],
  receipts: [Receipt],
  known: Knowledge,
) {
  require 0 <= at < fits.size and is_ahead(fits, at) and have_scores(fits)
  require every fit in fits { is_true_to_its_lines(fit, known) }
  require receipts.has(fits[at].made.receipt)
    and every charge in fits[at].made.charges { charges.has(charge) }
  require every receipt in receipts {
    every charge in charges {
      if is_a_fit(receipt, [charge], known) { is_among(fits, receipt, [charge]) }
    }
  }

  require every receipt in receipts {
    if is_a_fit(receipt, fits[at].made.charges, known) {
      is_among(fits, receipt, fits[at].made.charges)
    }
  }

  claim is_unrivaled(fits[at], charges, receipts, known)

  made = fits[at].made
  prove every other in receipts {
    if other != made.receipt { beats(fits[at], other, made.charges, known) }
  } by {
    leader_beats(fits, at, other, made.charges, known)
  }

  prove every other in receipts {
    every part in made.charges {
      if other != made.receipt { beats(fits[at], other, [part], known) }
    }
  } by {
    leader_beats(fits, at, other, [part], known)
  }

  // The other charges that fit its receipt were found too, so it beats them in the same way.
  prove every other in charges {
    if made.charges != [other] { beats(fits[at], made.receipt, [other], known) }
  } by {
    // The prover can find this by itself, but it's the reason why.
    leader_beats(fits, at, made.receipt, [other], known)
  }
}

proof fn leader_beats(fits: [Fit], at: Int, receipt: Receipt, charges: [Charge], known: Knowledge) {
  require 0 <= at < fits.size and is_ahead(fits, at) and have_scores(fits)
  require every fit in fits { is_true_to_its_lines(fit, known) }
  require if is_a_fit(receipt, charges, known) { is_among(fits, receipt, charges) }
  require receipt != fits[at].made.receipt or charges != fits[at].made.charges
  require receipt == fits[at].made.receipt
    or (charges.size > 0 and fits[at].made.charges.has(charges[0]))
  claim beats(fits[at], receipt, charges, known)

  if fits.find_where(fit => fit.made.receipt == receipt and fit.made.charges == charges)
      is some(rival) {
    prove are_rivals(fits[at], fits[rival])
    scores_follow_the_evidence(fits[at], fits[rival])
  }
}

pub proof fn found_is_considered(
  fits: [Fit],
  receipt: Receipt,
  charge: Charge,
  advice: Advice,
  charges: [Charge],
  receipts: [Receipt],
  known: Knowledge,
) {
  require is_among(fits, receipt, [charge]) and have_scores(fits)
  require every fit in fits {
    is_true_to_its_lines(fit, known) and is_made_of(fit, charges, receipts)
  }

  require every at in 0..fits.size {
    advice.proposals.has(fits[at]) or is_offered(fits[at], advice.questions) or is_behind(fits, at)
  }

  claim is_considered(receipt, charge, advice, charges, receipts, known)

  if fits.find_where(fit => fit.made.receipt == receipt and fit.made.charges == [charge])
      is some(at) {
    prove if is_behind(fits, at) { is_outdone(fits[at], charges, receipts, known) }
  }
}
