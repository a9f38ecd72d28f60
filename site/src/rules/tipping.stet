// Finds the matches that a charge could join, as a tip that was charged on its own.
part of search

const latest_tip_delay = 7

// A match that has room for a tip, and its receipt as the search knows it.
type Untipped { made: Match, sought: Sought }

// The matches that each charge could be the tip of, with the latest receipt first. It doesn't
// choose among them, and leaves out a charge that has none.
pub fn find_tips(
  charges: [Charge],
  matches: [Match],
  known: Knowledge,
) -> Map<Charge, List<Match>> {
  claim every charge: Charge {
    every made: Match {
      has_offer(result, charge, made)
        == (charges.has(charge) and matches.has(made) and could_be_tip(charge, made, known))
    }
  }

  untipped = untipped_among(matches, known)
  var offers = Map<Charge, List<Match>>()
  for at, charge in charges {
    // The charges so far have all of their offers, and no other charge has any.
    invariant every tip: Charge {
      every made: Match {
        has_offer(offers, tip, made)
          == (charges[..at].has(tip) and matches.has(made) and could_be_tip(tip, made, known))
      }
    }

    line = Posted(charge)
    joinable = joinable_by(line, untipped)
    prove every made in matches {
      could_be_tip(charge, made, known)
        == (line.takes_tips() and Untipped.of(made, known) is some(one) and one.could_take(line))
    } by {
      terms_are_kept(line, made, known)
    }

    prove every made in matches {
      if could_be_tip(charge, made, known) { joinable.has(made) }
    }

    prove every made in joinable { matches.has(made) and could_be_tip(charge, made, known) }

    if not joinable.is_empty() { offers[charge] = joinable }
  }

  offers
}

fn untipped_among(matches: [Match], known: Knowledge) -> List<Untipped> {
  claim every one in result {
    matches.has(one.made) and identical(Untipped.of(one.made, known), some(one))
  }

  claim every made in matches {
    if Untipped.of(made, known) is some(one) { result.has(one) }
  }

  matches
    .filter_map(made => Untipped.of(made, known))
    .sorted_by(one => one.made.receipt.date)
    .reversed()
}

fn joinable_by(line: Posted, untipped: [Untipped]) -> List<Match> {
  claim every made: Match {
    result.has(made)
      == (line.takes_tips() and untipped.any(one => one.made == made and one.could_take(line)))
  }

  if not line.takes_tips() { return [] }
  untipped.filter_map(one => if one.could_take(line) { one.made } else { none })
}

fn Untipped.of(made: Match, known: Knowledge) -> Untipped? {
  claim if result is some(one) { one.made == made }

  [fare] = made.charges else return none
  if made.tip != 0 or made.receipt.currency is not none { return none }

  sought = try Sought.of(made.receipt, known)
  if sought.name.takes_tips() and Posted(fare).takes_tips() {
    Untipped { made, sought }
  } else {
    none
  }
}

fn Untipped.could_take(self, line: Posted) -> Bool {
  line.charge.cardholder == @made.charges[0].cardholder
    and line.charge.amount > 0
    and is_usual_tip(line.charge.amount, @made.receipt.amount)
    and 0 <= delay(@made.receipt, line.charge) <= latest_tip_delay
    and @sought.naming(line) != :unlike
}

pub spec fn has_offer(offers: Map<Charge, List<Match>>, tip: Charge, made: Match) -> Bool {
  offers.get(tip) is some(joinable) and joinable.has(made)
}

// README.md's terms for a tip and its match, with their own copies of the limits.
pub spec fn could_be_tip(tip: Charge, made: Match, known: Knowledge) -> Bool {
  opaque

  made.charges.size == 1
    and made.tip == 0
    and made.receipt.currency is none
    and tip.cardholder == made.charges[0].cardholder
    and post_within(made.receipt, [tip], 0, 7)
    and tip.amount > 0
    and is_everyday_tip(tip.amount.units, made.receipt.amount.units)
    and Sought.of(made.receipt, known) is some(one)
    and one.recognizes(tip)
    and one.may_be_tipped([made.charges[0], tip])
}

proof fn terms_are_kept(line: Posted, made: Match, known: Knowledge) {
  claim could_be_tip(line.charge, made, known)
    == (line.takes_tips() and Untipped.of(made, known) is some(one) and one.could_take(line))
}
