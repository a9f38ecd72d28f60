// Finds the matches that a charge could join, as a tip that was charged on its own.
part of search

const latest_tip_delay = 7

// A match that has room for a tip, and its receipt as the search knows it.
type Untipped { made: Match, sought: Sought }

// The matches that each charge could be the tip of, with the latest receipt first. It doesn't
// choose among them, and leaves out a charge that has none.
pub fn find_tips(
  charges: [Charge],
  matches: [Match],
  known: Knowledge,
) -> Map<Charge, List<Match>> {
  untipped = matches
    .filter_map(made => Untipped.of(made, known))
    .sorted_by(one => one.made.receipt.date)
    .reversed()

  var offers = Map<Charge, List<Match>>()
  for charge in charges {
    line = Posted(charge)
    if not line.takes_tips() { continue }
    joinable = untipped.filter_map(one => if one.could_take(line) { one.made } else { none })
    if not joinable.is_empty() { offers[charge] = joinable }
  }

  offers
}

fn Untipped.of(made: Match, known: Knowledge) -> Untipped? {
  [fare] = made.charges else return none
  if made.tip != 0 or made.receipt.currency is not none { return none }

  sought = try Sought.of(made.receipt, known)
  if sought.name.takes_tips() and Posted(fare).takes_tips() {
    Untipped { made, sought }
  } else {
    none
  }
}

fn Untipped.could_take(self, line: Posted) -> Bool {
  line.charge.cardholder == @made.charges[0].cardholder
    and line.charge.amount > 0
    and is_usual_tip(line.charge.amount, @made.receipt.amount)
    and 0 <= delay(@made.receipt, line.charge) <= latest_tip_delay
    and @sought.naming(line) != :unlike
}
