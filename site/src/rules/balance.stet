// A match, and the rule that every match balances to the cent.
import json { Json }
import ./entries { Charge, Pairing, Receipt, total }
import ./money { Amount, Money, Rate, convert }

// One receipt and the charges that paid for it. `value` is what the receipt is worth in the card's
// currency. Only `Match.new` can make one, and nothing can change one.
pub type Match {
  pub readonly receipt: Receipt,
  pub readonly charges: List<Charge>,
  pub readonly rate: Rate,
  pub readonly value: Money,
  pub readonly tip: Money,
  pub readonly exchange: Money,
}
  claim @charges.sum(charge => charge.amount) == @value + @tip + @exchange
  claim @charges.size > 0 and has_no_repeats(@charges)
  claim @value == convert(@receipt.amount, @rate)
  claim if @receipt.currency is none { @value == @receipt.amount and @exchange == 0 }
  // Without limits, anything could be made to balance by calling the gap a tip or an exchange
  // difference. A tip is at most the receipt's value, and an exchange difference a fifth of it.
  claim @tip == 0 or 0 < @tip <= @value
  claim max(@exchange, -@exchange) * 5 <= max(@value, -@value)

pub Match is Json

// Why some charges don't balance against a receipt.
pub type Imbalance = no_charges | repeated_charge | unlikely_tip | short(Money) | over(Money)

// `rate` is used only if the receipt is in a foreign currency.
pub fn Match.new(receipt: Receipt, charges: [Charge], tip: Amount = 0, rate: Rate = 1) -> Match {
  claim if succeeds {
    result.receipt == receipt and result.charges == charges and result.tip == tip
  }

  claim if succeeds and receipt.currency is not none { result.rate == rate }

  // In the card's currency, charges that add up to the receipt and a tip are never refused.
  spec adds_up = total(charges) == receipt.amount + tip and 0 <= tip <= receipt.amount
  spec is_whole = charges.size > 0 and has_no_repeats(charges)
  claim if receipt.currency is none and adds_up and is_whole { never fails }

  // Nor are foreign ones, if the tip and the exchange difference are within a match's limits.
  spec worth = convert(receipt.amount, rate)
  spec left = total(charges) - worth - tip
  spec is_near = (tip == 0 or 0 < tip <= worth) and max(left, -left) * 5 <= max(worth, -worth)
  claim if receipt.currency is not none and is_near and is_whole { never fails }

  if charges.is_empty() { fail Imbalance.no_charges }
  if not has_no_repeats(charges) { fail Imbalance.repeated_charge }

  is_foreign = receipt.currency is not none
  used_rate: Rate = if is_foreign { rate } else { 1 }
  value = convert(receipt.amount, used_rate)
  if tip != 0 and not (0 < tip <= value) { fail Imbalance.unlikely_tip }

  gap = total(charges) - value - tip
  is_explained = gap == 0 or (is_foreign and gap.abs() * 5 <= value.abs())
  if not is_explained {
    fail if gap < 0 { Imbalance.short(-gap) } else { Imbalance.over(gap) }
  }

  Match { receipt, charges, rate: used_rate, value, tip, exchange: gap }
}

pub fn Match.charged(self) -> Money { total(@charges) }

pub fn Match.pairing(self) -> Pairing { Pairing { receipt: @receipt, charges: @charges } }

fn has_no_repeats(charges: [Charge]) -> Bool {
  every later in 0..charges.size {
    every earlier in 0..later { charges[earlier] != charges[later] }
  }
}
