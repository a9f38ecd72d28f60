// How well a receipt fits some charges. The grades are coarse on purpose. A receipt that's a day
// nearer, or whose tip would be rounder, is no better a fit, and so it doesn't win over another.
import time
import ./amounts { is_exact }
import ./balance { Match }
import ./entries { Charge, Receipt }

pub const usual_delay_days = 4

pub table Naming | grade: Int {
  unlike         | 0
  similar        | 1
  nickname       | 2
  same           | 2
}

// A match that might be right, and the evidence for it.
pub data Fit { made: Match, naming: Naming, is_same_person: Bool = false }

// A higher score is a better fit. Each kind of evidence outweighs all of those after it.
pub fn Fit.score(self) -> Int {
  is_named = @naming != :unlike
  amount_grade = if not is_exact(@made) { 0 } else if @made.charges.size > 1 { 1 } else { 2 }
  is_prompt = @made.charges.all(charge => 0 <= delay(@made.receipt, charge) <= usual_delay_days)

  points(is_named) * 10_000
    + amount_grade * 1000
    + @naming.grade * 100
    + points(is_prompt) * 10
    + points(@is_same_person)
}

// Only a fit whose merchant was recognized may be accepted without a look at it.
pub fn Fit.is_confident(self) -> Bool { @naming is :same | :nickname }

fn points(is_so: Bool) -> Int {
  if is_so { 1 } else { 0 }
}

// How many days after the receipt's date a charge was posted.
pub fn delay(receipt: Receipt, charge: Charge) -> Int {
  time.days_between(receipt.date, charge.date)
}
