// README.md's terms for amounts and days, for claims to use. So that one slip can't change both,
// they share nothing with the code that they judge but `convert`, which has its own claims.
import time
import ./balance { Match }
import ./entries { Charge, Receipt }
import ./money { Rate, convert }

// Whether the statement says what each charge was for in the receipt's currency.
pub spec fn are_stated(receipt: Receipt, charges: [Charge]) -> Bool {
  every charge in charges { is_stated(receipt, charge) }
}

pub spec fn is_stated(receipt: Receipt, charge: Charge) -> Bool {
  receipt.currency is none or charge.quote?.currency == receipt.currency
}

pub spec fn stated_cents(receipt: Receipt, charge: Charge) -> Int {
  if receipt.currency is not none and charge.quote is some(quote) {
    quote.amount.units
  } else {
    charge.amount.units
  }
}

// How much more than the receipt was paid. It only means something if the charges `are_stated`.
pub spec fn extra_cents(receipt: Receipt, charges: [Charge]) -> Int {
  charges.sum(charge => stated_cents(receipt, charge)) - receipt.amount.units
}

pub spec fn agree_exactly(receipt: Receipt, charges: [Charge]) -> Bool {
  are_stated(receipt, charges) and extra_cents(receipt, charges) == 0
}

// Whether each charge posted from `first` to `last` days after the receipt.
pub spec fn post_within(receipt: Receipt, charges: [Charge], first: Int, last: Int) -> Bool {
  every charge in charges {
    first <= time.days_between(receipt.date, charge.date) <= last
  }
}

// The limits on what's proposed.
pub spec fn keeps_limits(made: Match) -> Bool {
  keeps_tip_limit(made)
    and keeps_conversion_limit(made)
    and keeps_day_limits(made.receipt, made.charges)
    and keeps_part_limits(made)
}

// Up to 30%, or 2.00 on a small bill, though never more than the bill. Both are in cents.
pub spec fn is_everyday_tip(tip: Int, bill: Int) -> Bool {
  tip == 0 or (tip > 0 and (tip * 10 <= bill * 3 or tip <= min(200, bill)))
}

// A tip is judged in the receipt's currency. The one that's shown is at most that, converted.
pub spec fn keeps_tip_limit(made: Match) -> Bool {
  bill = made.receipt.amount.units
  if made.receipt.currency is none { return is_everyday_tip(made.tip.units, bill) }
  if not are_stated(made.receipt, made.charges) { return made.tip == 0 }

  extra = extra_cents(made.receipt, made.charges)
  is_everyday_tip(extra, bill) and made.tip.units * 1_000_000 <= extra * made.rate.units + 500_000
}

pub spec fn keeps_conversion_limit(made: Match) -> Bool {
  are_stated(made.receipt, made.charges) or is_within(10, made.exchange.units, made.value.units)
}

pub spec fn is_within(percent: Int, gap: Int, value: Int) -> Bool {
  max(gap, -gap) * 100 <= max(value, -value) * percent
}

pub spec fn keeps_day_limits(receipt: Receipt, charges: [Charge]) -> Bool {
  last = if charges.size > 1 { 21 } else if agree_exactly(receipt, charges) { 14 } else { 7 }
  post_within(receipt, charges, -2, last)
}

// An order has up to six parts, with no tip and no refund among them.
pub spec fn keeps_part_limits(made: Match) -> Bool {
  made.charges.size == 1
    or (made.charges.size <= 6 and made.tip == 0 and made.charges.all(part => part.amount > 0))
}

// Whether an everyday tip or exchange difference explains all that's between these amounts.
pub spec fn amounts_fit(receipt: Receipt, charges: [Charge], rate: Rate) -> Bool {
  value = convert(receipt.amount, rate).units
  gap = charges.sum(charge => charge.amount.units) - value
  if not are_stated(receipt, charges) { return is_within(10, gap, value) }

  is_everyday_tip(extra_cents(receipt, charges), receipt.amount.units)
    and (receipt.currency is none or is_within(20, gap - tip_cents(receipt, charges, rate), value))
}

// The tip that amounts which fit show, in the card's currency.
pub spec fn tip_cents(receipt: Receipt, charges: [Charge], rate: Rate) -> Int {
  if not are_stated(receipt, charges) { return 0 }
  extra = extra_cents(receipt, charges)
  if receipt.currency is none { return extra }

  // No tip is larger than a line can be.
  converted = (extra * rate.units + 500_000) / 1_000_000
  if converted <= 1_000_000_000_000 { converted } else { 0 }
}

pub type Agreement = tipped_or_rough | exact_in_parts | exact

// The four ways in which two fits can be alike, from the weightiest to the lightest.
pub data Evidence { is_named: Bool, agreement: Agreement, is_prompt: Bool, names_cardholder: Bool }

pub spec fn agreement(receipt: Receipt, charges: [Charge]) -> Agreement {
  if not agree_exactly(receipt, charges) { return :tipped_or_rough }
  if charges.size == 1 { :exact } else { :exact_in_parts }
}

// The first of the four ways in which they differ decides.
pub spec fn Evidence.outweighs(self, other: Evidence) -> Bool {
  if @is_named != other.is_named { return @is_named }
  if @agreement != other.agreement {
    return @agreement == :exact or other.agreement == :tipped_or_rough
  }

  if @is_prompt != other.is_prompt { return @is_prompt }
  @names_cardholder and not other.names_cardholder
}
