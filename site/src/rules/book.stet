// A month's two lists and its matches, and the rule that nothing belongs to two matches.
import json { Json }
import ./balance { Match }
import ./entries { Charge, Receipt }
import ./repeats { are_told_apart }

pub type Book {
  pub readonly charges: List<Charge> = [],
  pub readonly receipts: List<Receipt> = [],
  pub readonly matches: List<Match> = [],
}
  // No two lines of a list are equal, so a match or a waiver is for just one of them.
  // allow(slow-guard): Loading tests this, and a month has some hundreds of lines at most.
  claim are_told_apart(@charges) and are_told_apart(@receipts)
  // No receipt or charge belongs to two matches.
  // allow(slow-guard): Loading tests this, and a month has some hundreds of matches at most.
  claim every later in 0..@matches.size {
    every earlier in 0..later { are_apart(@matches[earlier], @matches[later]) }
  }
  // A match never outlives one of its lines.
  // allow(slow-guard): The same goes for its lines.
  claim every made in @matches { is_listed(made, @charges, @receipts) }

pub Book is Json

pub type Refusal = already_matched | not_listed

pub fn Book.new() -> Book { Book {} }

fn are_apart(a: Match, b: Match) -> Bool {
  claim result
    == (a.receipt != b.receipt and every x in a.charges {
      every y in b.charges { x != y }
    })

  a.receipt != b.receipt and not a.charges.any(charge => b.charges.has(charge))
}

fn is_listed(made: Match, charges: [Charge], receipts: [Receipt]) -> Bool {
  receipts.has(made.receipt) and made.charges.all(charge => charges.has(charge))
}

pub fn Book.add(edit self, made: Match) {
  spec is_free = every other in old @matches { are_apart(other, made) }
  claim succeeds == (is_free and is_listed(made, old @charges, old @receipts))
  claim @matches == if succeeds { old @matches + [made] } else { old @matches }
  claim @charges == old @charges and @receipts == old @receipts

  if not is_listed(made, @charges, @receipts) { fail Refusal.not_listed }
  if not @matches.all(other => are_apart(other, made)) { fail Refusal.already_matched }
  @matches.push(made)
}

// Adds a free charge to a match, as its tip. The match keeps its place in the book, and has its
// charges in date order, as one that's made by hand does.
pub fn Book.add_tip(edit self, made: Match, tip: Charge) {
  spec is_free = (old @charges).has(tip) and not (old @matches).any(other => other.charges.has(tip))
  spec has_room = made.charges.size == 1 and made.tip == 0 and made.receipt.currency is none
  claim if is_free and has_room and 0 < tip.amount <= made.value and (old @matches).has(made) {
    never fails
  }

  claim if fails { identical(self, old self) } else { is_free and (old @matches).has(made) }
  claim @charges == old @charges and @receipts == old @receipts
  claim if succeeds { has_gained_tip(@matches, old @matches, made, tip) }

  at = @matches.find(made) else fail Refusal.not_listed
  if not @charges.has(tip) { fail Refusal.not_listed }
  if @matches.any(other => other.charges.has(tip)) { fail Refusal.already_matched }

  charges = (made.charges + [tip]).sorted_by(charge => charge.date)
  @matches[at] = Match(made.receipt, charges, tip: tip.amount)
}

// Whether this match has kept its receipt and its charges, and gained one that's exactly its tip,
// while every other match is as it was.
pub spec fn has_gained_tip(after: [Match], before: [Match], made: Match, tip: Charge) -> Bool {
  after.size == before.size and every at, earlier in before {
    if earlier == made {
      after[at].receipt == made.receipt and after[at].tip == tip.amount and every charge: Charge {
        after[at].charges.has(charge) == (made.charges.has(charge) or charge == tip)
      }
    } else {
      after[at] == earlier
    }
  }
}

// Undoes this receipt's match, if it has one.
pub fn Book.remove(edit self, receipt: Receipt) {
  claim @matches == (old @matches).filter(made => made.receipt != receipt)
  claim @charges == old @charges and @receipts == old @receipts

  @matches.retain(made => made.receipt != receipt)
}

// Replaces both lists, and keeps each match whose lines are all still there.
pub fn Book.relist(edit self, charges: [Charge], receipts: [Receipt]) {
  proved require are_told_apart(charges) and are_told_apart(receipts)
  claim @charges == charges and @receipts == receipts
  claim @matches == (old @matches).filter(made => is_listed(made, charges, receipts))

  @matches.retain(made => is_listed(made, charges, receipts))
  @charges = charges
  @receipts = receipts
}

pub fn Book.open_charges(self) -> List<Charge> {
  claim result == @charges.filter(charge => not @matches.any(made => made.charges.has(charge)))

  var matched = Set<Charge>()
  for made in @matches {
    for charge in made.charges { matched.add(charge) }
  }

  prove every charge in @charges {
    matched.has(charge) == @matches.any(made => made.charges.has(charge))
  }

  @charges.filter(charge => not matched.has(charge))
}

pub fn Book.open_receipts(self) -> List<Receipt> {
  claim result == @receipts.filter(receipt => not @matches.any(made => made.receipt == receipt))

  matched = Set.of(@matches.map(made => made.receipt))
  prove every receipt in @receipts {
    matched.has(receipt) == @matches.any(made => made.receipt == receipt)
  }

  @receipts.filter(receipt => not matched.has(receipt))
}
