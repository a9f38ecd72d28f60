// Explains how some charges could come from a receipt's amount.
import ./balance { Match }
import ./entries { Charge, Receipt, total }
import ./money { Amount, Money, Rate, convert }
import ./repeats { are_told_apart }
import ./terms {
  agree_exactly, amounts_fit, tip_cents, are_stated, extra_cents, is_stated, keeps_conversion_limit,
  keeps_tip_limit, stated_cents,
}

pub const usual_tip_percent = 30
pub const usual_exchange_percent = 10

// People tip a dollar or two on a coffee, whatever share of it that is.
const small_tip: Money = 2.00

// The tip that the figures show. Abroad, that's only known if the statement quotes the foreign
// amount, since otherwise a tip looks just like a poor exchange rate.
pub fn evident_tip(receipt: Receipt, charges: [Charge], rate: Rate) -> Amount {
  claim if not are_stated(receipt, charges)
      or 0 <= extra_cents(receipt, charges) <= max(0, receipt.amount.units) {
    result.units == tip_cents(receipt, charges, rate)
  }

  paid = paid_in_receipt_currency(receipt, charges) else return 0
  extra = Amount.of(paid - receipt.amount) else return 0
  if extra <= 0 or extra > receipt.amount { return 0 }
  if receipt.currency is none { extra } else { Amount.of(convert(extra, rate)) else 0 }
}

// What a charge was for in the receipt's currency, if the statement says.
pub fn in_receipt_currency(receipt: Receipt, charge: Charge) -> Amount? {
  claim (result is not none) == is_stated(receipt, charge)
  claim if result is some(paid) { paid.units == stated_cents(receipt, charge) }

  currency = receipt.currency else return charge.amount
  quote = try charge.quote
  if quote.currency == currency { quote.amount } else { none }
}

fn paid_in_receipt_currency(receipt: Receipt, charges: [Charge]) -> Money? {
  claim (result is not none) == are_stated(receipt, charges)
  claim if result is some(sum) {
    sum.units == charges.sum(charge => stated_cents(receipt, charge))
  }

  var paid: Money = 0
  for charge in charges { paid += try in_receipt_currency(receipt, charge) }
  paid
}

// Whether the figures agree to the cent, with nothing left to a guess.
pub fn is_exact(made: Match) -> Bool {
  claim result == agree_exactly(made.receipt, made.charges)

  paid_in_receipt_currency(made.receipt, made.charges) == made.receipt.amount
}

// Whether the receipt is foreign, and some charge doesn't quote an amount in its currency.
pub fn is_rough(made: Match) -> Bool {
  claim result == not are_stated(made.receipt, made.charges)

  paid_in_receipt_currency(made.receipt, made.charges) is none
}

// The match of these lines, if their amounts differ by no more than an everyday tip or exchange
// difference. Anything beyond that is for a person to judge.
pub fn usual_match(receipt: Receipt, charges: [Charge], rate: Rate) -> Match? {
  claim if result is some(made) { made.receipt == receipt and made.charges == charges }
  claim if result is some(made) { keeps_tip_limit(made) and keeps_conversion_limit(made) }
  claim if result is some(made) { made.tip.units == tip_cents(receipt, charges, rate) }
  claim (result is not none)
    == (charges.size > 0 and are_told_apart(charges) and amounts_fit(receipt, charges, rate))

  if paid_in_receipt_currency(receipt, charges) is some(paid) {
    if not is_usual_tip(paid - receipt.amount, receipt.amount) { return none }
  } else {
    value = convert(receipt.amount, rate)
    if (total(charges) - value).abs() * 100 > value.abs() * usual_exchange_percent { return none }
  }

  Match(receipt, charges, tip: evident_tip(receipt, charges, rate), rate: rate) catch _ {
    return none
  }
}

pub fn is_usual_tip(tip: Money, bill: Money) -> Bool {
  tip == 0 or (0 < tip <= bill and (tip <= small_tip or tip * 100 <= bill * usual_tip_percent))
}
