// Everything that the page saves, and each change that the user can make to it. What follows from a
// month, and changes nothing, is in its two parts.
import json { Json }
import time { Date }
import ../reading/lists { Pasted, Source, read_lists }
import ./advice { Advice, advise }
import ./balance { Match }
import ./book { Book, has_gained_tip }
import ./carrying { carried_first, carry, carry_refusals }
import ./contest { is_ahead }
import ./entries { Charge, Pairing, Receipt }
import ./fit { Fit }
import ./leftovers { Leftovers, is_advised }
import ./money { Rate }
import ./nicknames { Nickname, lessons }
import ./overlap { Closed }
import ./rates { Rates }
import ./repeats { are_told_apart }
import ./search {
  Knowledge, could_be_tip, crosses_people, find_fits, find_tips, has_offer, has_parts_left_out,
  is_a_fit, may_be_offered,
}
import ./sheets { receipts_sheet }
import ./tally { missing_for, needs_receipt }
import ./ties { found_is_considered, is_considered, is_unrivaled, leader_is_unrivaled }

part month_advice
part month_report

pub data Month is Json {
  pasted: Pasted = Pasted {},
  book: Book = Book(),
  rates: Rates = Rates {},
  nicknames: List<Nickname> = [],
  declined: List<Pairing> = [],
  waived: List<Charge> = [],
  // Why each carried charge among those was waived.
  reasons: Map<Charge, Text> = Map(),
  closed: Closed = Closed {},
}

// The charges that came from earlier months, and those of this month's statement.
pub fn Month.carried(self) -> List<Charge> { @book.charges.filter(charge => charge.is_carried()) }

pub fn Month.new_charges(self) -> List<Charge> {
  @book.charges.filter(charge => not charge.is_carried())
}

pub fn Month.has_carried(self) -> Bool { @book.charges.any(charge => charge.is_carried()) }

pub fn Month.cardholders(self) -> List<Text> {
  claim every charge in @book.charges { result.has(charge.cardholder) }
  claim every name in result { @book.charges.any(charge => charge.cardholder == name) }
  claim result.all_distinct(name => name)

  @book.charges.group_by(charge => charge.cardholder).keys().sorted()
}

pub fn Month.foreign_currencies(self) -> List<Text> {
  @book.receipts.group_by(receipt => receipt.currency).keys().filter_map(code => code).sorted()
}

// The lists as this month would take them. Carried charges are in the card's currency, so that
// can't be changed while there are any.
pub fn Month.as_allowed(self, pasted: Pasted) -> Pasted {
  if @has_carried() { Pasted { ..pasted, card: @rates.card } } else { pasted }
}

pub fn Month.paste(edit self, typed: Pasted, today: Date) {
  // No edit to the lists removes, adds or changes a carried charge, or the currency that it's in.
  claim @carried() == old @carried()
  claim @rates.card == if (old @carried()).is_empty() { typed.card } else { old @rates.card }
  claim @pasted == Pasted { ..typed, card: @rates.card }

  // The new charges are the statement's lines, but for those that the month just closed had.
  claim identical(@closed, old @closed)
  claim @new_charges() == @closed.sift(read_lists(@pasted, today).charges, @rates.card).counted

  // A waiver never outlives its charge.
  claim every charge in @waived { @book.charges.has(charge) }

  pasted = @as_allowed(typed)

  // Matches and rates are in the card's currency, so they mean nothing in another.
  if pasted.card != @rates.card { (@book, @rates) = (Book(), Rates { card: pasted.card }) }

  lists = read_lists(pasted, today)
  charges = carried_first(@carried(), @closed.sift(lists.charges, pasted.card).counted)
  @book.relist(charges, lists.receipts)
  @waived.retain(charge => charges.has(charge))
  @pasted = pasted
}

// The decisions that new lists would undo.
pub data Undone { matches: List<Match> = [], waivers: List<Charge> = [] }

// Pastes the lists, unless that would undo more than was agreed. It then fails with all that it
// would undo.
pub fn Month.revise(edit self, pasted: Pasted, today: Date, agreed: Undone) {
  // Nothing is undone without the user's leave.
  claim every made in old @book.matches { @book.matches.has(made) or agreed.matches.has(made) }
  claim every charge in old @waived {
    if old @is_open(charge) {
      (@waived.has(charge) and @book.charges.has(charge)) or agreed.waivers.has(charge)
    }
  }

  // The lists are taken as they're given, but carried charges stay, and so does their currency.
  spec card = if (old @carried()).is_empty() { pasted.card } else { old @rates.card }
  claim if fails { identical(self, old self) } else { @pasted == Pasted { ..pasted, card } }
  claim if succeeds { @rates.card == card }
  claim @carried() == old @carried()

  // The user is only asked about decisions that stand, and not if there's nothing new to ask.
  claim if fails undone {
    undone.matches.all(made => @book.matches.has(made))
      and undone.waivers.all(charge => @waived.has(charge) and @is_open(charge))
      and (undone.matches.any(made => not agreed.matches.has(made))
        or undone.waivers.any(charge => not agreed.waivers.has(charge)))
  }

  var revised = copy self
  revised.paste(pasted, today)
  undone = Undone {
    matches: @book.matches.filter(made => not revised.book.matches.has(made)),
    waivers: @book.open_charges()
      .filter(charge => @waived.has(charge) and not revised.waived.has(charge)),
  }

  is_agreed = undone.matches.all(made => agreed.matches.has(made))
    and undone.waivers.all(charge => agreed.waivers.has(charge))
  if not is_agreed { fail undone }
  self = revised
}

// A receipt with no match is carried over, since its charge may only post on the next statement.
pub fn Month.start_next(edit self, today: Date, carries_missing: Bool = true) {
  // The new month has every charge that was missing, with just its months changed, and no other.
  // A book has no charge twice.
  claim every charge in old @book.charges {
    if carries_missing and old @is_missing(charge) {
      any kept in @book.charges { is_a_month_on(kept, charge) }
    }
  }

  claim every kept in @book.charges {
    carries_missing and any charge in old @book.charges {
      old @is_missing(charge) and is_a_month_on(kept, charge)
    }
  }

  // So nobody stops being chased because a month has ended.
  claim every kept in @book.charges { @is_missing(kept) }

  // It remembers just the charges of the month that it follows.
  claim if carries_missing {
    @closed.charges == old @book.charges and @closed.card == old @rates.card
  } else {
    @closed.charges.is_empty()
  }

  closed = if carries_missing {
    Closed { charges: @book.charges, card: @rates.card }
  } else {
    Closed {}
  }

  unmatched = @book.open_receipts()
  missing = if carries_missing { @missing() } else { List<Charge>() }
  declined = carry_refusals(@declined, missing, unmatched)
  receipts = if unmatched.is_empty() { Text() } else { receipts_sheet(unmatched) }
  @start_over(carry(missing), receipts, today)
  (@declined, @closed) = (declined, closed)
}

spec fn is_a_month_on(kept: Charge, charge: Charge) -> Bool {
  kept.months_carried == charge.months_carried + 1
    and Charge { ..kept, months_carried: charge.months_carried } == charge
}

// Clears the month, along with the nicknames that it taught.
pub fn Month.discard(edit self, today: Date) {
  claim @book.charges.is_empty() and @closed.charges.is_empty()

  for receipt in copy @book.receipts { @unmatch(receipt) }
  @start_over([], "", today)
}

fn Month.start_over(edit self, carried: [Charge], receipts: Str, today: Date) {
  proved require are_told_apart(carried)

  @pasted = Pasted { receipts: Source { text: receipts }, card: @rates.card }
  @book = Book()
  @book.relist(carried, read_lists(@pasted, today).receipts)
  @declined.clear()
  @waived.clear()
  @reasons.clear()
  @closed = Closed {}
}

pub fn Month.accept(edit self, made: Match) {
  @book.add(made)
  @nicknames.append(lessons(made, @nicknames))
}

// What's been turned down isn't offered again, until the user asks to reconsider.
pub fn Month.decline(edit self, matches: [Match]) {
  @declined.append(matches.map(made => made.pairing()))
}

pub fn Month.reconsider(edit self) { @declined.clear() }

pub fn Month.forget(edit self, nickname: Nickname) { @nicknames.retain(other => other != nickname) }

pub fn Month.set_rate(edit self, currency: Str, rate: Rate) { @rates.entered[currency] = rate }

pub data NotOffered {}

pub fn Month.add_tip(edit self, made: Match, tip: Charge) {
  // Just what's on offer can be added.
  claim succeeds == old @may_join(tip, made, @advice())
  claim if fails { identical(self, old self) }

  // The match keeps its receipt and its first charge, and its tip is exactly the added amount.
  claim if succeeds { has_gained_tip(@book.matches, old @book.matches, made, tip) }

  // That charge moves from missing to matched, and nothing else changes.
  claim if succeeds { old @is_missing(tip) and not @is_open(tip) }
  claim every charge: Charge {
    if charge != tip {
      @is_missing(charge) == old @is_missing(charge) and @is_open(charge) == old @is_open(charge)
    }
  }

  claim @book.charges == old @book.charges and @book.receipts == old @book.receipts
  claim identical(self, Month { ..old self, book: @book })

  // Nobody stops being chased for a charge because of a colleague's receipt, or a smaller one.
  claim if succeeds {
    tip.amount <= made.receipt.amount
      and every fare in made.charges { fare.cardholder == tip.cardholder }
  }

  is_offered = @tip_offers(@advice()).get(tip) is some(joinable) and joinable.has(made)
  if not is_offered { fail NotOffered {} }
  @book.add_tip(made, tip)
}

// A match that was a mistake shouldn't leave its nicknames behind, unless another shows them too.
pub fn Month.unmatch(edit self, receipt: Receipt) {
  @book.remove(receipt)
  lost = @nicknames.filter(nickname => nickname.taught_by == receipt).map(nickname => nickname.stem)
  if lost.is_empty() { return }

  @nicknames.retain(nickname => nickname.taught_by != receipt)
  for made in @book.matches {
    @nicknames.append(lessons(made, @nicknames).filter(nickname => lost.has(nickname.stem)))
  }
}

pub data NoReason {}

pub fn Month.set_waived(edit self, charge: Charge, is_waived: Bool, reason: Str = "") {
  // A carried charge is only waived with a reason, which it keeps until it's restored.
  spec takes_reason = is_waived and charge.months_carried > 0
  claim fails == (takes_reason and reason.is_blank())
  claim if fails { identical(self, old self) } else { @waived.has(charge) == is_waived }
  claim if succeeds and takes_reason { @reasons.get(charge) == reason }
  claim if not takes_reason { not @reasons.has(charge) }
  claim identical(@book, old @book)

  if is_waived and charge.is_carried() {
    if reason.is_blank() { fail NoReason {} }
    @reasons[charge] = reason
  } else {
    _ = @reasons.swap_remove(charge)
  }

  @waived.retain(other => other != charge)
  if is_waived { @waived.push(charge) }
}
