// Finds every way that the open receipts could fit the open charges. It doesn't choose among them.
import ./amounts { in_receipt_currency, is_exact, is_rough, is_usual_tip, usual_match }
import ./balance { Match }
import ./entries { Charge, Pairing, Receipt }
import ./fit { Fit, Naming, delay, usual_delay_days }
import ./merchants { Name, has_ticket_number, likeness }
import ./money { Amount, Rate }
import ./nicknames { Nickname, stems_for }
import ./parts { find_parts, max_parts, shortlist }
import ./people { is_person, named_by }
import ./rates { Rates }
import ./repeats { are_told_apart }
import ./terms {
  Evidence, agree_exactly, agreement, amounts_fit, are_stated, extra_cents, is_everyday_tip,
  is_stated, keeps_conversion_limit, keeps_day_limits, keeps_limits, keeps_tip_limit, post_within,
  stated_cents, tip_cents,
}

part search_lemmas
part search_spec
part tipping

// How long after its receipt a charge may post. It can come first, as when an invoice is sent
// later, and the last parcel of an order can take weeks.
const earliest_delay = -2
const latest_inexact_delay = 7
const latest_exact_delay = 14
const latest_part_delay = 21

// Among more charges than this, some set would add up to a receipt by chance.
const max_part_choices = 14

// Each line, with what's worked out once for all of its comparisons.
type Posted { charge: Charge, name: Name, stem: Text }
  claim @name == Name(@charge.merchant) and @stem == @name.stem()

type Sought { receipt: Receipt, rate: Rate, name: Name, stems: List<Text>, holders: List<Text> }

pub data Knowledge {
  rates: Rates = Rates {},
  nicknames: List<Nickname> = [],
  cardholders: List<Text> = [],
  declined: List<Pairing> = [],
}

pub fn find_fits(charges: [Charge], receipts: [Receipt], known: Knowledge) -> List<Fit> {
  // 1. Each fit is within the limits, and doesn't suggest that a ticket was tipped, whoever sold
  //    it.
  claim every fit in result { may_be_offered(fit) }

  // 2. It uses only the lines that it's given.
  claim every fit in result { receipts.has(fit.made.receipt) }
  claim every fit in result {
    every charge in fit.made.charges { charges.has(charge) }
  }

  // 3. Every receipt that fits a single charge is found.
  claim every receipt in receipts {
    every charge in charges {
      if is_a_fit(receipt, [charge], known) { is_among(result, receipt, [charge]) }
    }
  }

  // 4. So is every receipt that fits the charges, or the parts, that were found for another.
  claim every fit in result {
    every receipt in receipts {
      if is_a_fit(receipt, fit.made.charges, known) { is_among(result, receipt, fit.made.charges) }
    }
  }

  // 5. Each fit's lines do fit, and it has their evidence.
  claim every fit in result { is_true_to_its_lines(fit, known) }

  // 6. Parts are marked just if the limit of 14 left out a charge that could be one of their
  // receipt's.
  claim every fit in result {
    fit.is_cut_short == has_parts_left_out(fit.made, charges, receipts, known)
  }

  posted = charges.map(charge => Posted(charge))
  sought = receipts.filter_map(receipt => Sought.of(receipt, known))
  singles: List<List<Posted>> = posted.map(line => [line])
  wholes = try_all(sought, singles, [], known.declined)

  // Whichever receipt led to some parts, every receipt is tried on them, since it may fit as well.
  loose = loose_lines(posted, wholes)
  orders = find_orders(loose, sought, wholes)
  splits = try_all(sought, orders, loose, known.declined)

  // The work is done, and the rest is proof. Claim 1 is try_all's own, and the others all use this:
  // `sought` has just the receipts that have a rate.
  prove every receipt in receipts {
    if Sought.of(receipt, known) is some(one) { sought.has(one) }
  }

  prove every one in sought {
    receipts.has(one.receipt) and identical(Sought.of(one.receipt, known), some(one))
  }

  // For claim 2: no group has a charge from anywhere else.
  prove every lines in singles + orders {
    every charge in charges_of(lines) { charges.has(charge) }
  }

  // For claim 3: each charge is a group by itself, so every receipt was tried on it.
  prove every at, charge in charges { charges_of(singles[at]) == [charge] }
  prove every at in 0..charges.size {
    are_all_tried(wholes, sought, charges_of(singles[at]), known.declined)
  }

  prove every charge in charges {
    are_all_tried(wholes + splits, sought, [charge], known.declined)
  }

  // For claim 4: each fit comes from a group, and every receipt was tried on that group.
  prove every fit in wholes {
    are_all_tried(wholes, sought, fit.made.charges, known.declined)
  }

  prove every fit in splits {
    are_all_tried(splits, sought, fit.made.charges, known.declined)
  }

  prove every fit in wholes + splits {
    are_all_tried(wholes + splits, sought, fit.made.charges, known.declined)
  }

  // For claim 5: each fit was made by its own receipt.
  prove every fit in wholes + splits {
    any one in sought { one.vouches_for(fit) }
  }

  prove every fit in wholes + splits { is_true_to_its_lines(fit, known) } by {
    vouched_is_true(fit, sought, known)
  }

  // For claim 6: `wholes` has every exact receipt, so `loose` has just the charges that have none.
  prove every fit in wholes { fit.made.charges.size == 1 and not fit.is_cut_short }
  prove every fit in wholes {
    receipts.has(fit.made.receipt) and is_true_to_its_lines(fit, known)
  }

  prove every line in posted { are_all_tried(wholes, sought, [line.charge], known.declined) }
  prove every line in posted {
    every receipt in receipts {
      if is_a_fit(receipt, [line.charge], known) { is_among(wholes, receipt, [line.charge]) }
    }
  }

  prove every line in posted {
    is_loose(line.charge, receipts, known) == not has_exact_receipt(line.charge, wholes)
  } by {
    exact_receipts_are_found(line.charge, wholes, receipts, known)
  }

  // For claim 6 too: the parts that were counted in `loose` are then all that a receipt could have.
  prove charges_of(posted) == charges
  prove every one in sought {
    one.parts_among(loose) == one.possible_parts(charges, receipts, known)
  } by {
    choices_are_counted(one, posted, wholes, receipts, known)
  }

  prove every fit in wholes + splits {
    fit.is_cut_short == has_parts_left_out(fit.made, charges, receipts, known)
  } by {
    mark_is_true(fit, sought, loose, charges, receipts, known)
  }

  wholes + splits
}

// Tries every receipt on every group of charges. If the groups are parts, `pool` has the charges
// that they were sought among.
fn try_all(
  sought: [Sought],
  groups: [List<Posted>],
  pool: [Posted],
  declined: [Pairing],
) -> List<Fit> {
  claim every lines in groups { are_all_tried(result, sought, charges_of(lines), declined) }
  claim every fit in result { comes_from(groups, fit, declined) and may_be_offered(fit) }
  claim every fit in result {
    any one in sought { one.vouches_for(fit) and one.marks(fit, pool) }
  }

  var fits = List<Fit>()
  for one in sought { fits.append(one.try_on(groups, pool, declined)) }

  fits
}

fn Sought.try_on(self, groups: [List<Posted>], pool: [Posted], declined: [Pairing]) -> List<Fit> {
  claim every lines in groups { @is_tried(result, charges_of(lines), declined) }
  claim every fit in result { comes_from(groups, fit, declined) and may_be_offered(fit) }
  claim every fit in result { @vouches_for(fit) and @marks(fit, pool) }

  var fits = List<Fit>(), is_crowded = false
  for done, lines in groups {
    invariant every tried in groups[..done] { @is_tried(fits, charges_of(tried), declined) }
    invariant fits.is_empty() or is_crowded == (@parts_among(pool) > 14)

    found = if lines is [line] { @whole_fit(line) } else { @split_fit(lines) }
    if found is some(fit) and not declined.has(fit.made.pairing()) {
      // Most receipts have no parts, so the pool is only counted once some are found.
      if fits.is_empty() { is_crowded = @has_too_many_choices(pool) }
      is_cut_short = is_crowded and fit.made.charges.size > 1
      proof mark_changes_nothing_else(self, fit, is_cut_short)
      fits.push(Fit { ..fit, is_cut_short })
    }
  }

  fits
}

fn exact_matches(wholes: [Fit]) -> List<Match> {
  wholes.filter(fit => is_exact(fit.made) and fit.naming != :unlike).map(fit => fit.made)
}

// The charges that have no exact receipt, among which parts are looked for.
fn loose_lines(posted: [Posted], wholes: [Fit]) -> List<Posted> {
  proved require every fit in wholes { fit.made.charges.size == 1 }
  claim result == posted.filter(line => not has_exact_receipt(line.charge, wholes))

  exact = exact_matches(wholes)
  paired = Set.of(exact.flat_map(made => made.charges))
  prove every fit in wholes {
    if fit.evidence().is_named and fit.evidence().agreement == :exact { exact.has(fit.made) }
  }

  prove every made in exact {
    every charge in made.charges { paired.has(charge) and has_exact_receipt(charge, wholes) }
  }

  prove every line in posted {
    paired.has(line.charge) == has_exact_receipt(line.charge, wholes)
  }

  posted.filter(line => not paired.has(line.charge))
}

// Each set of charges that may be one order's parts, once. A receipt that has an exact charge isn't
// a reason to look for any.
fn find_orders(loose: [Posted], sought: [Sought], wholes: [Fit]) -> List<List<Posted>> {
  proved require every line in loose { not has_exact_receipt(line.charge, wholes) }
  claim every parts in result {
    every line in parts {
      loose.has(line) and not has_exact_receipt(line.charge, wholes)
    }
  }

  paired_receipts = Set.of(exact_matches(wholes).map(made => made.receipt))
  var orders = Set<List<Posted>>()
  for one in sought {
    invariant every parts in orders {
      every line in parts { loose.has(line) }
    }

    if not paired_receipts.has(one.receipt) { orders.extend(one.orders_among(loose)) }
  }

  orders.keys()
}

fn Posted.new(charge: Charge) -> Posted {
  name = Name(charge.merchant)
  Posted { charge, stem: name.stem(), name }
}

fn Posted.takes_tips(self) -> Bool {
  claim result == may_have_tip(@charge)

  @name.takes_tips() and not has_ticket_number(@charge.merchant)
}

// Returns none for a receipt in a currency that has no rate yet.
fn Sought.of(receipt: Receipt, known: Knowledge) -> Sought? {
  claim result?.rate == known.rates.for_receipt(receipt)
  claim if result is some(one) { one.receipt == receipt }

  name = Name(receipt.merchant)
  Sought {
    receipt,
    rate: try known.rates.for_receipt(receipt),
    stems: stems_for(name, known.nicknames),
    holders: named_by(receipt.cardholder, known.cardholders),
    name,
  }
}

// A receipt that names one cardholder isn't offered for another's charge.
fn Sought.could_cover(self, charge: Charge, latest_delay: Int) -> Bool {
  is_their_card =
    @holders.is_empty() or charge.cardholder.is_empty() or @holders.has(charge.cardholder)
  is_their_card and earliest_delay <= delay(@receipt, charge) <= latest_delay
}

fn Sought.naming(self, line: Posted) -> Naming {
  claim (result != :unlike) == @recognizes(line.charge)

  match likeness(line.name, @name) {
    :same => :same
    _ if @stems.has(line.stem) => :nickname
    :similar => :similar
    :unlike => :unlike
  }
}

fn Sought.whole_fit(self, line: Posted) -> Fit? {
  claim (result is not none) == @is_paid_by([line.charge])
  claim if result is some(found) { @vouches_for(found) and found.made.charges == [line.charge] }
  claim if result is some(found) { may_be_offered(found) }

  if not @could_cover(line.charge, latest_exact_delay) { return none }

  fit = try @fit([line])
  days = delay(@receipt, line.charge)
  is_likely = if fit.naming == :unlike {
    // With no name to go by, it takes a prompt charge for an amount that's no round number.
    is_exact(fit.made) and 0 <= days <= usual_delay_days and @receipt.amount.units % 50 != 0
  } else {
    is_exact(fit.made) or days <= latest_inexact_delay
  }

  if is_likely { fit } else { none }
}

fn Sought.orders_among(self, lines: [Posted]) -> List<List<Posted>> {
  claim every parts in result {
    every line in parts { lines.has(line) }
  }

  claim every parts in result { has_all_but_one(@nearest(lines), parts) }

  // Each set is tried on every receipt, and may be drawn, so no receipt leads to many.
  claim result.size <= 40

  choices = @nearest(lines).sorted_by(line => line.charge.key())
  exact = @exact_orders(choices.filter(line => @paid(line) is not none))
  best = exact.first() else return @rough_orders(choices)
  farther = lines.filter(line => @could_be_part(line) and not choices.has(line))
  rivals = @with_stand_ins(best, farther)
  prove every parts in exact {
    every line in parts { @nearest(lines).has(line) }
  }

  exact + rivals
}

// The sets that have one of `others` in the place of a part for the same amount. The best two are
// enough to show a tie.
fn Sought.with_stand_ins(self, parts: [Posted], others: [Posted]) -> List<List<Posted>> {
  claim result.size <= 2
  claim every set in result {
    has_all_but_one(parts, set) and set.all(line => parts.has(line) or others.has(line))
  }

  var sets = List<List<Posted>>()
  for other in others {
    for part in parts {
      if @paid(part) == @paid(other) { sets.push(parts.filter(line => line != part) + [other]) }
    }
  }

  sets.sort_by(set => -(@split_fit(set)?.score() else 0))
  sets.first_items(2).map(set => set.sorted_by(line => line.charge.key()))
}

fn Sought.paid(self, line: Posted) -> Amount? { in_receipt_currency(@receipt, line.charge) }

fn Sought.exact_orders(self, choices: [Posted]) -> List<List<Posted>> {
  claim every parts in result { parts.all(line => choices.has(line)) }
  claim result.size <= max(36, 2 + choices.size)

  sets = find_parts(choices.filter_map(line => @paid(line)), @receipt.amount)
  shortlist(@best_first(sets, choices), choices.size).map(set => set.map(at => choices[at]))
}

// Converted parts only add up roughly, so they're only offered if all that the merchant charged
// does. A small one may be another purchase, so they're also tried without each in turn.
fn Sought.rough_orders(self, choices: [Posted]) -> List<List<Posted>> {
  claim every parts in result { parts.all(line => choices.has(line)) }
  claim result.size <= 1 + choices.size

  if @split_fit(choices) is none { return [] }
  if choices.size > 2 {
    return [choices] + choices.map(spare => choices.filter(line => line != spare))
  }

  // One of a pair has been tried by itself already, but it's no rival if it posted too late.
  has_late_whole = choices.any(
    line => usual_match(@receipt, [line.charge], @rate) is not none and @whole_fit(line) is none
  )
  if has_late_whole { [] } else { [choices] }
}

// Sets of exact parts can only differ in being prompt and in naming the cardholder, so they're
// ranked without the cost of making each a fit.
fn Sought.best_first(self, take sets: List<List<Size>>, choices: [Posted]) -> List<List<Size>> {
  is_late = choices.map(line => not (0 <= delay(@receipt, line.charge) <= usual_delay_days))
  is_unnamed = choices.map(line => not @holders.has(line.charge.cardholder))
  sets.sort_by(set => (set.any(at => is_late[at]), set.any(at => is_unnamed[at])))
  sets
}

// The 14 charges that are nearest to the receipt's date, of those that could be its parts.
fn Sought.nearest(self, lines: [Posted]) -> List<Posted> {
  claim result.size <= 14 and every line in result { lines.has(line) }
  claim every line in lines {
    if @could_be_part(line) and not result.has(line) {
      result.size == 14 and every chosen in result { @distance(chosen) <= @distance(line) }
    }
  }

  // The key has the whole line, so that the choice doesn't depend on the list's order.
  var choices = lines.filter(line => @could_be_part(line))
  choices.sort_by(line => (@distance(line), line.charge.key()))
  choices.truncate(max_part_choices)
  choices
}

fn Sought.has_too_many_choices(self, lines: [Posted]) -> Bool {
  claim result == (@parts_among(lines) > 14)

  lines.count(line => @could_be_part(line)) > max_part_choices
}

fn Sought.distance(self, line: Posted) -> Int { delay(@receipt, line.charge).abs() }

fn Sought.split_fit(self, parts: [Posted]) -> Fit? {
  claim (result is not none) == (parts.size > 1 and @is_paid_by(charges_of(parts)))
  claim if result is some(found) {
    @vouches_for(found) and found.made.charges == charges_of(parts)
  }

  claim if result is some(found) { may_be_offered(found) }

  if not (2 <= parts.size <= max_parts and parts.all(line => @could_be_part(line))) { return none }

  // A tip on several parts may well be a wrong part, so only a conversion can be inexact.
  fit = try @fit(parts)
  prove every part in charges_of(parts) { @is_likely_part(part) and @is_their_card(part) }
  prove keeps_day_limits(@receipt, charges_of(parts))
  prove if is_rough(fit.made) or is_exact(fit.made) { fit.made.tip == 0 }
  if is_rough(fit.made) or is_exact(fit.made) { fit } else { none }
}

fn Sought.could_be_part(self, line: Posted) -> Bool {
  claim result == @may_have_part(line.charge)

  is_too_large = @paid(line) is some(paid) and paid >= @receipt.amount
  line.charge.amount > 0
    and not is_too_large
    and @could_cover(line.charge, latest_part_delay)
    and @naming(line) != :unlike
}

fn Sought.fit(self, lines: [Posted]) -> Fit? {
  claim (result is not none) == @balances(charges_of(lines))
  claim if result is some(fit) {
    fit.made.receipt == @receipt and fit.made.charges == charges_of(lines)
  }

  claim if result is some(fit) { fit.evidence() == @evidence(fit.made.charges) }
  claim if result is some(fit) and fit.made.charges.all(charge => @is_their_card(charge)) {
    fit.is_someone_elses == @crosses_people(fit.made.charges)
  }

  claim if result is some(fit) { not tips_a_ticket(fit) }
  claim if result is some(fit) {
    keeps_tip_limit(fit.made) and keeps_conversion_limit(fit.made)
  }

  made = try usual_match(@receipt, lines.map(line => line.charge), @rate)
  if made.tip > 0 and not (@name.takes_tips() and lines.all(line => line.takes_tips())) {
    return none
  }

  Fit {
    naming: try lines.map(line => @naming(line)).min_by(naming => Int(naming)),
    is_same_person: made.charges.all(charge => @holders.has(charge.cardholder)),
    is_someone_elses: is_person(@receipt.cardholder)
      and @holders.is_empty()
      and made.charges.any(charge => is_person(charge.cardholder)),
    made,
  }
}
