// How well a receipt fits some charges. The grades are coarse on purpose. A receipt that's a day
// nearer, is spelled more like the charge, or gives a rounder tip doesn't win over another.
import time
import ./amounts { is_exact }
import ./balance { Match }
import ./entries { Charge, Receipt }
import ./terms { Evidence, agreement, post_within }

pub const usual_delay_days = 4

// How the names compare, from the least alike to the most.
pub type Naming = unlike | similar | nickname | same

// A match that might be right, and the evidence for it.
pub data Fit {
  made: Match,
  naming: Naming,
  is_same_person: Bool = false,
  // The receipt names someone who isn't on the statement, and a charge names a person.
  is_someone_elses: Bool = false,
  // It's in parts, and the receipt could have more parts than the search looked at.
  is_cut_short: Bool = false,
}

// A higher score is a better fit. Each kind of evidence outweighs all of those after it.
pub fn Fit.score(self) -> Int {
  is_named = @naming != :unlike
  amount_grade = if not is_exact(@made) { 0 } else if @made.charges.size > 1 { 1 } else { 2 }
  is_prompt = @made.charges.all(charge => 0 <= delay(@made.receipt, charge) <= usual_delay_days)

  points(is_named) * 1000 + amount_grade * 100 + points(is_prompt) * 10 + points(@is_same_person)
}

pub spec fn Fit.evidence(self) -> Evidence {
  Evidence {
    is_named: @naming is :similar | :nickname | :same,
    agreement: agreement(@made.receipt, @made.charges),
    is_prompt: post_within(@made.receipt, @made.charges, 0, 4),
    names_cardholder: @is_same_person,
  }
}

pub proof fn scores_follow_the_evidence(a: Fit, b: Fit) {
  // Two fits score the same just when they're alike in all four ways.
  claim (a.score() == b.score()) == (a.evidence() == b.evidence())
  claim (a.score() > b.score()) == a.evidence().outweighs(b.evidence())
}

// Whether the whole name was recognized, and not just a part of it.
pub fn Fit.is_confident(self) -> Bool { @naming is :same | :nickname }

pub fn Fit.needs_second_look(self) -> Bool {
  not @is_confident() or @is_someone_elses or @is_cut_short
}

fn points(is_so: Bool) -> Int {
  if is_so { 1 } else { 0 }
}

// How many days after the receipt's date a charge was posted.
pub fn delay(receipt: Receipt, charge: Charge) -> Int {
  time.days_between(receipt.date, charge.date)
}
