import ./entries { total }
import ./examples { charge, december, month_of, receipt, sample_month }
import ./leftovers { Pick }
import ./money { Amount }
import ./sheets { matches_sheet, missing_sheet }
import ./tally { add_up }

fn Month.proposed(self) -> List<Text> { @advice().proposals.map(fit => fit.made.receipt.merchant) }

fn breakfast() -> Match {
  charged = charge(4, "SQ *JKL HOSPITALITY 0098", 54.00, who: "Dana Whitfield")
  Match(receipt(3, "Tartine", 46.00, who: "Dana"), [charged], tip: 8.00)
}

test "the sample month gets the advice that a person would give" {
  month = sample_month()
  expect month.proposed().sorted() == [
    "Amazon", "Blue Bottle Coffee", "Café de Flore", "Google Workspace", "Heathrow Express",
    "Hôtel Lutetia", "Nopa", "Sketch", "Staples", "United Airlines", "Vistaprint",
    "Whole Foods Market",
  ]
  expect month.advice().questions.map(question => question.asks_for) == [:receipt, :charge]
}

test "a match teaches a nickname until it's undone" {
  var month = sample_month()
  month.accept(breakfast())
  expect month.proposed().has("Tartine")
  month.unmatch(breakfast().receipt)
  expect month == sample_month()
}

test "pasting again keeps the matches, unless the card's currency changes" {
  var month = sample_month()
  month.accept(breakfast())
  var pasted = copy month.pasted
  pasted.receipts.text.add("Dec 27,Shell,58.03,Marcus")
  month.paste(pasted, december(31))
  expect month.book.matches.size == 1 and month.proposed().has("Shell")

  month.paste(Pasted { ..pasted, card: "CAD" }, december(31))
  expect month.book.matches.is_empty()
}

expect json.try_decode<Month>(json.encode(sample_month())) == sample_month()

test "a receipt stays with its cardholder, even once all their charges are matched" {
  var month =
    month_of("Dec 2 LYFT 18.00 Dana\nDec 2 LYFT 18.00 Sam", "Dec 1 Lyft 18.00 Sam\n".repeat(2))
  options = month.advice().questions.flat_map(question => question.options)
  expect options.map(fit => fit.made.charges[0].cardholder) == ["Sam", "Sam"]
  month.accept(options[0].made)
  expect month.advice() == Advice { proposals: [], questions: [] }
}

test "a conversion is judged by the rate that was entered" {
  var month = month_of("Dec 2 FLORE 133.00", "Dec 1 Flore €100")
  expect month.proposed().is_empty()
  month.set_rate("EUR", 1.3)
  expect month.advice().proposals.map(fit => (fit.made.rate, fit.made.exchange)) == [(1.3, 3.00)]
}

test "identical receipts are matched one at a time, and the rest are all carried over" {
  var month = month_of("Dec 5 BART 2.90", "Dec 5 Bart 2.90\n".repeat(3))
  month.accept(Match(month.book.receipts[each(0..3)], month.book.charges))
  month.start_next(december(31))
  expect month.book.receipts.map(one => (one.amount, one.repeat)) == [(2.90, 0), (2.90, 1)]
}

// There are so few lines that they're often identical, or fit each other.
table Typed  | text: Str {
  fare       | "Dec 5 BART 2.90 Sam"
  other_fare | "Dec 5 BART 2.90 DANA"
  bare_fare  | "Dec 5 BART 2.90"
  two_fares  | "Dec 5 BART 5.80"
  tip        | "Dec 6 BART 0.50 Sam"
  refund     | "Dec 6 BART -2.90 Sam"
  free       | "Dec 6 TRIAL 0.00 Lee"
}

type Move =
  | add_charge(Typed)
  | add_receipt(Typed)
  | add_both(Typed)
  | drop_charge
  | accept(u8)
  | add_tip(u8, u8)
  | unmatch(u8)
  | waive(u8, Bool)
  | reload

type Moves = List<Move> where it.size <= 14

fn one_of<T: Copy + Owned>(items: [T], at: u8) -> T? {
  if items.is_empty() { none } else { items[at % items.size] }
}

fn Month.make(edit self, move: Move) {
  var pasted = copy @pasted
  if move is :add_charge(line) | :add_both(line) { pasted.charges.text.add("{line.text}\n") }
  if move is :add_receipt(line) | :add_both(line) { pasted.receipts.text.add("{line.text}\n") }
  if move is :drop_charge {
    pasted.charges.text = @pasted.charges.text.cut('\n').1 else ""
  }

  match move {
    :accept(at) => if one_of(@advice().offered(), at) is some(fit) { @accept(fit.made) }
    :add_tip(at, choice) => {
      offers = @tip_offers(@advice())
      tip = one_of(offers.keys(), at) else return
      if one_of(offers[tip], choice) is some(made) { @add_tip(made, tip) }
    }
    :unmatch(at) => if one_of(@book.matches, at) is some(made) { @unmatch(made.receipt) }
    :waive(at, is_waived) => if one_of(@book.charges, at) is some(one) {
      @set_waived(one, is_waived, reason: "Lost")
    }
    :reload => self = json.decode<Month>(json.encode(self))
    else => @paste(pasted, december(31))
  }
}

test "whatever the user does, the totals and the downloads account for each pasted charge" (
  moves: Moves,
) {
  var month = Month {}
  for move in moves {
    month.make(move)
    missing = month.owing().flat_map(list => list.charges)
    expect add_up(month.book.matches).charged + total(missing) + total(month.excused())
      == total(month.book.charges)

    rows = [matches_sheet(month), missing_sheet(month)].sum(sheet => sheet.lines().size - 1)
    expect rows + month.excused().size == month.pasted.charges.text.lines().size
  }
}

test "an invoice for six of many equal charges is a question of a size that can be answered" {
  daily = List.filled_by(28, n => "Dec {n + 1} FACEBK ADS 25.00").join("\n")
  advice = month_of(daily, "Dec 1 Facebook 150.00").advice()
  expect advice.proposals.is_empty() and advice.questions.size == 1
  expect advice.questions[0].options.size <= 40
}

test "another purchase isn't proposed as part of a foreign bill's exchange difference" {
  month = month_of(
    "Dec 2 LUTETIA 116.00\nDec 3 LUTETIA 349.00\nDec 4 LUTETIA 30.00",
    "Dec 1 Lutetia €400",
  )
  expect month.proposed().is_empty()
  expect month.advice().questions[0].options.map(fit => fit.made.exchange).sorted() == [5.00, 35.00]
}

test "quoted parts are found beside a charge that has no quote" {
  other = each("30.00", "90.00")
  month = month_of(
    "Dec 2 LUTETIA EUR 100.00 116.00\nDec 3 LUTETIA EUR 300.00 349.00\nDec 4 LUTETIA {other}",
    "Dec 1 Lutetia €400",
  )
  expect month.advice().proposals.map(fit => fit.made.charged()) == [465.00]
}

test "the alphabet doesn't choose between a merchant's 14th and 15th nearest charges" {
  nearer = "Dec 2 AMZN 1.01\n".repeat(12) + "Dec 2 AMZN 60.00"
  month = month_of("{nearer}\nDec 3 AMZN 40.00 Al\nDec 3 AMZN 40.00 Bo", "Dec 1 Amazon 100.00")
  expect month.proposed().is_empty()
  expect month.advice().questions[0].options.map(fit => fit.made.charges[1].cardholder)
    == ["Al", "Bo"]
}

test "a bank's own wording isn't learned as a merchant's nickname" {
  var month = month_of(
    "Dec 4 PURCHASE AUTHORIZED ON 12/03 JKL 54.00\nDec 18 PURCHASE AUTHORIZED ON 12/17 SHELL 50.00",
    "Dec 3 Tartine 54.00\nDec 17 Tartine 50.00",
  )
  month.accept(Match(month.book.receipts[0], month.book.charges[..1]))
  expect month.proposed().is_empty()
}

test "undoing one match keeps a nickname that another match shows too" {
  var month =
    month_of("Dec 4 JKL 54.00\nDec 18 JKL 60.00", "Dec 3 Tartine 54.00\nDec 17 Tartine 60.00")
  for at in 0..2 {
    month.accept(Match(month.book.receipts[at], [month.book.charges[at]]))
  }

  month.unmatch(copy month.book.receipts[0])
  expect month.nicknames.map(nickname => nickname.stem) == ["jkl"]
}

type Pair = Int where 0 <= it <= 4
type Toggles = List<Pair> where it.size <= 12

test "in whatever order lines are matched and unmatched, the nicknames are those of the matches" (
  toggles: Toggles,
) {
  var month = month_of(
    "Dec 1 JKL 1.00\nDec 2 JKL 2.00\nDec 3 JKL 3.00\nDec 4 JKL 4.00\nDec 5 MLKN 5.00",
    "Dec 1 Nopa 1.00\nDec 2 Nopa 2.00\nDec 3 Nopa 3.00\nDec 4 Zuni 4.00\nDec 5 Zuni 5.00",
  )
  for at in toggles {
    made = Match(month.book.receipts[at], [month.book.charges[at]])
    if month.book.matches.has(made) { month.unmatch(made.receipt) } else { month.accept(made) }

    known = month.nicknames.map(one => (one.printed(), one.taught_by.merchant))
    shown = month.book.matches.map(one => (one.charges[0].merchant, one.receipt.merchant))
    expect known.sorted() == Set.of(shown).keys().sorted()
  }
}

test "euros aren't proposed as dollars with a tip" {
  receipts = each(
    "Date,Vendor,Amount,Currency Code\nDec 2,Flore,100.00,EUR",
    "date,vendor,amount (eur)\nDec 2,Flore,100.00",
  )
  proposals = month_of("Dec 3 FLORE 116.00", receipts).advice().proposals
  expect proposals.map(fit => (fit.made.tip, fit.made.exchange)) == [(0.00, 1.00)]
}

test "a tip that the statement's foreign amount shows isn't an exchange difference" {
  charges = each(
    "Date,Description,Amount,Foreign amount (EUR)\nDec 3,FLORE,126.00,110.00",
    "Date,Description,Amount,Foreign amount\nDec 3,FLORE EUR 110.00,126.00,110.00",
  )
  proposals = month_of(charges, "Dec 2 Flore €100").advice().proposals
  expect proposals.map(fit => (fit.made.tip, fit.made.exchange)) == [(11.50, -0.50)]
}

// A quoted cell, which can have any text.
fn cell(text: Str) -> Text { "\"{text.replace("\"", "\"\"")}\"" }

test "a receipt that was read is carried over unchanged, whatever it says" (
  merchant: Text,
  who: Text,
  amount: Amount,
) {
  row = "Dec 3\t{cell(merchant)}\t{amount} {each("", "EUR", "KES")}\t{cell(who)}"
  var month = month_of("", "Date\tVendor\tTotal\tWho\n{row}")
  before = copy month.book.receipts
  month.start_next(december(31))
  expect month.book.receipts == before
}

// The waivers that stand, which are those under "No receipt needed".
fn Month.waivers(self) -> List<Charge> { @excused().filter(charge => @waived.has(charge)) }

test "new lists are refused just if they'd undo something, and the refusal says exactly what" (
  moves: Moves,
  charges: [Typed; 3],
  receipts: [Typed; 3],
) {
  var month = month_of("Dec 5 BART 2.90 Sam\nDec 5 BART 5.80\n", "Dec 5 BART 2.90 Sam\n")
  for move in moves { month.make(move) }

  pasted = Pasted {
    charges: Source { text: charges.map(line => line.text).join("\n") },
    receipts: Source { text: receipts.map(line => line.text).join("\n") },
    card: each("USD", "CAD"),
  }

  before = copy month
  var asked: Undone? = none
  month.revise(pasted, december(31), Undone {}) catch undone { asked = undone }
  if asked is some(undone) {
    expect month == before and undone != Undone {}
    month.revise(pasted, december(31), undone)
  }

  expect month.pasted == pasted
  expect (asked else Undone {}) == Undone {
    matches: before.book.matches.filter(made => not month.book.matches.has(made)),
    waivers: before.waivers().filter(charge => not month.waivers().has(charge)),
  }
}

test "a waiver that was undone doesn't come back with its line" {
  var month = month_of("Dec 6 LYFT 24.60", "")
  original = copy month.pasted
  month.set_waived(copy month.book.charges[0], true)
  month.paste(Pasted { charges: Source { text: "Dec 6 LYFT 25.60" } }, december(31))
  month.paste(original, december(31))
  expect month.waivers().is_empty()
}

test "a receipt is still carried over after three years" {
  var month = month_of("", "2026-12-02 Taxi Lima 100.00 PEN Dana")
  before = copy month.book.receipts
  for later in 1..=36 {
    month.start_next(december(31).plus_months(later) else panic("it's soon"))
  }

  expect before.size == 1 and month.book.receipts == before
}

type Months = List<(Moves, Bool)> where it.size <= 4

fn says(charge: Charge) -> Text {
  "{charge.date} {charge.merchant} {charge.amount} {charge.cardholder}"
}

// The statement's lines, read by themselves, with one crossed off for each closed charge.
fn lines_that_count(month: Month, closed: [Charge]) -> List<Text> {
  var lines = month_of(month.pasted.charges.text, month.pasted.receipts.text).book.charges.map(says)
  for one in closed {
    if lines.find(says(one)) is some(at) { lines.remove(at) }
  }

  lines
}

test "month after month, each charge that counts is kept, and is in the totals and the downloads" (
  months: Months,
) {
  var month = Month {}, carried = List<Charge>(), closed = List<Charge>()
  for (moves, is_ticked) in months {
    for move in moves {
      month.make(move)
      expect month.carried() == carried
      expect month.new_charges().map(says) == lines_that_count(month, closed)
      expect total(month.new_charges()) + total(carried)
        == add_up(month.book.matches).charged + total(month.missing()) + total(month.excused())

      rows = [matches_sheet(month), missing_sheet(month)].sum(sheet => sheet.lines().size - 1)
      expect rows + month.excused().size == month.new_charges().size + carried.size
    }

    chased = month.owing().flat_map(list => list.charges)
    closed = month.book.charges.filter(_ => is_ticked)
    carried = closed
      .filter(one => chased.has(one))
      .map(one => Charge { ..one, months_carried: one.months_carried + 1 })
    month.start_next(december(31), carries_missing: is_ticked)
    expect month.book.charges == carried and month.missing() == carried
  }
}

fn Month.accept_proposals(edit self) {
  for fit in @advice().proposals { @accept(fit.made) }
}

// The amounts of the charges that could be added as tips.
fn Month.offered_tips(self) -> List<Amount> { @tip_offers(@advice()).keys().map(tip => tip.amount) }

fn Month.charge_for(self, amount: Amount) -> Charge {
  @book.charges.first_where(one => one.amount == amount) else panic("it's on the statement")
}

fn one_ride(others: Str, receipts: Str = "") -> Month {
  var month = month_of("Dec 4 UBER 24.00\n{others}", "Dec 3 Uber 24.00\n{receipts}")
  month.accept(Match(receipt(3, "Uber", 24.00), [charge(4, "UBER", 24.00)]))
  month
}

test "adding a tip gives the match that's made by hand, even if it posted before the fare" {
  var month = one_ride("Dec {each(3, 4, 5)} UBER 3.00")
  (made, tip) = (copy month.book.matches[0], month.charge_for(3.00))
  picked = Pick { receipt: made.receipt, charges: made.charges }.plus(:charge(tip))
  var by_hand = copy month
  by_hand.unmatch(made.receipt)
  by_hand.accept(Match(made.receipt, picked.charges, tip: 3.00))

  month.add_tip(made, tip)
  expect month == by_hand and month.missing().is_empty()
  expect json.try_decode<Month>(json.encode(month)) == month
}

test "a match takes one tip, and the other charge stays missing" {
  var month = one_ride("Dec 5 UBER 3.00\nDec 5 UBER 2.00")
  expect month.offered_tips().sorted() == [2.00, 3.00]
  made = copy month.book.matches[0]
  month.add_tip(made, month.charge_for(3.00))
  expect month.offered_tips().is_empty() and month.missing() == [month.charge_for(2.00)]

  stale = each(made, copy month.book.matches[0])
  expect month.add_tip(stale, month.charge_for(2.00)) fails NotOffered {}
}

test "a charge isn't a tip while it's in a proposal or a close call" {
  copies = each(1, 2)
  var month = one_ride("Dec 5 UBER 3.00", receipts: "Dec 5 Uber 3.00\n".repeat(copies))
  advice = month.advice()
  expect (advice.proposals.size, advice.questions.size) == (2 - copies, copies - 1)
  expect month.offered_tips().is_empty()
  expect month.add_tip(copy month.book.matches[0], month.charge_for(3.00)) fails NotOffered {}

  month.decline(advice.offered().map(fit => fit.made))
  expect month.offered_tips() == [3.00]
}

test "a charge isn't a tip while it's proposed as a part" {
  month = one_ride("Dec 5 UBER 3.00\nDec 6 UBER 50.00", receipts: "Dec 5 Uber 53.00")
  expect month.proposed() == ["Uber"] and month.offered_tips().is_empty()
}

test "a waived charge isn't a tip" {
  var month = one_ride("Dec 5 UBER 3.00")
  month.set_waived(month.charge_for(3.00), true)
  expect month.offered_tips().is_empty()
  expect month.add_tip(copy month.book.matches[0], month.charge_for(3.00)) fails NotOffered {}
}

test "a carried tip can join a fare that only posted in the new month" {
  var month = month_of("Dec 3 UBER 3.00", "Dec 3 Uber 24.00")
  month.start_next(december(31))
  month.paste(Pasted { ..month.pasted, charges: Source { text: "Dec 6 UBER 24.00" } }, december(31))
  month.accept_proposals()
  month.add_tip(copy month.book.matches[0], month.charge_for(3.00))
  expect month.matched().map(one => (one.amount, one.months_carried)) == [(3.00, 1), (24.00, 0)]
}

test "adding a tip teaches no nickname, and brings back none that was forgotten" {
  var month = month_of("Dec 4 JKL 24.00\nDec 5 UBER TIP 3.00", "Dec 3 Uber Eats 24.00")
  month.accept(Match(month.book.receipts[0], [month.charge_for(24.00)]))
  if each(false, true) { month.nicknames.clear() }
  known = copy month.nicknames
  month.add_tip(copy month.book.matches[0], month.charge_for(3.00))
  expect month.nicknames == known
}

// A plain model of README.md's conditions under "A tip that was charged on its own", for lines that
// are all from one merchant that takes tips. It doesn't call `Advice.offered`, since the code that
// it checks does.
fn plain_offers(month: Month) -> List<(Charge, Match)> {
  advice = month.advice()
  advised = advice.proposals + advice.questions.flat_map(question => question.options)
  var offers = List<(Charge, Match)>()
  for tip in month.owing().flat_map(list => list.charges) {
    for made in month.book.matches {
      (cents, bill) = (tip.amount.units, made.receipt.amount.units)
      is_offered = made.charges.size == 1
        and made.tip == 0
        and tip.cardholder == made.charges[0].cardholder
        and 0 <= tip.date.day - made.receipt.date.day <= 7
        and cents <= max(bill * 30 / 100, min(200, bill))
        and advised.all(fit => not fit.made.charges.has(tip))
      if is_offered { offers.push((tip, made)) }
    }
  }

  offers
}

test "whatever the user does, just the offered tips can be added, and each moves one charge" (
  moves: Moves,
) {
  var month = month_of(
    "Dec 5 BART 2.90 Sam\nDec 5 BART 5.80\nDec 6 BART 0.50 Sam\nDec 6 BART 1.00\n",
    "Dec 5 BART 2.90 Sam\nDec 5 BART 5.80\n",
  )
  month.accept_proposals()
  expect plain_offers(month).size == 2

  for move in moves {
    month.make(move)
    (offers, shown) = (plain_offers(month), month.tip_offers(month.advice()))
    for tip in month.book.charges {
      for made in month.book.matches {
        var after = copy month
        after.add_tip(made, tip) catch _ {}
        expect (after != month) == offers.has((tip, made))
        expect (after != month) == (shown.get(tip) is some(joinable) and joinable.has(made))
        if after == month { continue }

        expect after.missing() == month.missing().filter(other => other != tip)
        expect add_up(after.book.matches).tip == add_up(month.book.matches).tip + tip.amount
        expect add_up(after.book.matches).value == add_up(month.book.matches).value
      }
    }
  }
}
