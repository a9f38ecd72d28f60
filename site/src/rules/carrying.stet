// What passes from one month to the next.
import ./entries { Charge, Pairing, Receipt }
import ./repeats { are_told_apart, number_receipts }

// The charges as the next month has them.
pub fn carry(charges: [Charge]) -> List<Charge> {
  claim if are_told_apart(charges) { are_told_apart(result) }

  charges.map(charge => Charge { ..charge, months_carried: charge.months_carried + 1 })
}

// A month's charges, in the order that every screen shows them.
pub fn carried_first(carried: [Charge], counted: [Charge]) -> List<Charge> {
  proved require are_told_apart(carried) and carried.all(charge => charge.is_carried())
  proved require are_told_apart(counted) and counted.all(charge => not charge.is_carried())
  claim are_told_apart(result)
  claim identical(result.filter(charge => charge.is_carried()), carried)
  claim identical(result.filter(charge => not charge.is_carried()), counted)

  carried + counted
}

// The refusals whose lines are all among those that are carried, as the next month has them.
pub fn carry_refusals(
  declined: [Pairing],
  charges: [Charge],
  receipts: [Receipt],
) -> List<Pairing> {
  // Identical receipts are numbered afresh when they're read back, without those that were matched.
  renumbered = number_receipts(receipts.map(receipt => Receipt { ..receipt, repeat: 0 }))
  declined
    .filter(pairing => pairing.charges.all(charge => charges.has(charge)))
    .filter_map(pairing => some(Pairing {
      receipt: renumbered[try receipts.find(pairing.receipt)],
      // The search puts an order's parts in this order, which another month can change.
      charges: carry(pairing.charges).sorted_by(charge => charge.key()),
    }))
}
