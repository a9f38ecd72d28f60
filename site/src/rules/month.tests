import ./entries { total }
import ./examples { charge, december, month_of, proposed_merchants, receipt, sample_month }
import ./leftovers { Pick }
import ./money { Amount }
import ./moves { Moves, Typed, make_move }
import ./sheets { matches_sheet, missing_sheet }
import ./tally { add_up }

fn breakfast() -> Match {
  charged = charge(4, "SQ *JKL HOSPITALITY 0098", 54.00, who: "Dana Whitfield")
  Match(receipt(3, "Tartine", 46.00, who: "Dana"), [charged], tip: 8.00)
}

test "the sample month gets the advice that a person would give" {
  month = sample_month()
  expect proposed_merchants(month).sorted() == [
    "Amazon", "Blue Bottle Coffee", "Café de Flore", "Google Workspace", "Heathrow Express",
    "Hôtel Lutetia", "Nopa", "Sketch", "Staples", "United Airlines", "Vistaprint",
    "Whole Foods Market",
  ]
  expect month.advice().questions.map(question => question.asks_for) == [:receipt, :charge]
}

test "a match teaches a nickname until it's undone" {
  var month = sample_month()
  month.accept(breakfast())
  expect proposed_merchants(month).has("Tartine")
  month.unmatch(breakfast().receipt)
  expect month == sample_month()
}

test "pasting again keeps the matches, unless the card's currency changes" {
  var month = sample_month()
  month.accept(breakfast())
  var pasted = copy month.pasted
  pasted.receipts.text.add("Dec 27,Shell,58.03,Marcus")
  month.paste(pasted, december(31))
  expect month.book.matches.size == 1 and proposed_merchants(month).has("Shell")

  month.paste(Pasted { ..pasted, card: "CAD" }, december(31))
  expect month.book.matches.is_empty()
}

expect json.try_decode<Month>(json.encode(sample_month())) == sample_month()

test "a receipt stays with its cardholder, even once all their charges are matched" {
  var month =
    month_of("Dec 2 LYFT 18.00 Dana\nDec 2 LYFT 18.00 Sam", "Dec 1 Lyft 18.00 Sam\n".repeat(2))
  options = month.advice().questions.flat_map(question => question.options)
  expect options.map(fit => fit.made.charges[0].cardholder) == ["Sam", "Sam"]
  month.accept(options[0].made)
  expect month.advice() == Advice { proposals: [], questions: [] }
}

test "a conversion is judged by the rate that was entered" {
  var month = month_of("Dec 2 FLORE 133.00", "Dec 1 Flore €100")
  expect proposed_merchants(month).is_empty()
  month.set_rate("EUR", 1.3)
  expect month.advice().proposals.map(fit => (fit.made.rate, fit.made.exchange)) == [(1.3, 3.00)]
}

test "whatever the user does, the totals and the downloads account for each pasted charge" (
  moves: Moves,
) {
  var month = Month {}
  for move in moves {
    make_move(edit month, move)
    missing = month.owing().flat_map(list => list.charges)
    expect add_up(month.book.matches).charged + total(missing) + total(month.excused())
      == total(month.book.charges)

    rows = [matches_sheet(month), missing_sheet(month)].sum(sheet => sheet.lines().size - 1)
    expect rows + month.excused().size == month.pasted.charges.text.lines().size
  }
}

test "an invoice for six of many equal charges is a question of a size that can be answered" {
  daily = List.filled_by(28, n => "Dec {n + 1} FACEBK ADS 25.00").join("\n")
  advice = month_of(daily, "Dec 1 Facebook 150.00").advice()
  expect advice.proposals.is_empty() and advice.questions.size == 1
  expect advice.questions[0].options.size <= 40
}

test "another purchase isn't proposed as part of a foreign bill's exchange difference" {
  month = month_of(
    "Dec 2 LUTETIA 116.00\nDec 3 LUTETIA 349.00\nDec 4 LUTETIA 30.00",
    "Dec 1 Lutetia €400",
  )
  expect proposed_merchants(month).is_empty()
  expect month.advice().questions[0].options.map(fit => fit.made.exchange).sorted() == [5.00, 35.00]
}

test "quoted parts are found beside a charge that has no quote" {
  other = each("30.00", "90.00")
  month = month_of(
    "Dec 2 LUTETIA EUR 100.00 116.00\nDec 3 LUTETIA EUR 300.00 349.00\nDec 4 LUTETIA {other}",
    "Dec 1 Lutetia €400",
  )
  expect month.advice().proposals.map(fit => fit.made.charged()) == [465.00]
}

test "the alphabet doesn't choose between a merchant's 14th and 15th nearest charges" {
  nearer = "Dec 2 AMZN 1.01\n".repeat(12) + "Dec 2 AMZN 60.00"
  month = month_of("{nearer}\nDec 3 AMZN 40.00 Al\nDec 3 AMZN 40.00 Bo", "Dec 1 Amazon 100.00")
  expect proposed_merchants(month).is_empty()
  expect month.advice().questions[0].options.map(fit => fit.made.charges[1].cardholder)
    == ["Al", "Bo"]
}

test "a bank's own wording isn't learned as a merchant's nickname" {
  var month = month_of(
    "Dec 4 PURCHASE AUTHORIZED ON 12/03 JKL 54.00\nDec 18 PURCHASE AUTHORIZED ON 12/17 SHELL 50.00",
    "Dec 3 Tartine 54.00\nDec 17 Tartine 50.00",
  )
  month.accept(Match(month.book.receipts[0], month.book.charges[..1]))
  expect proposed_merchants(month).is_empty()
}

test "undoing one match keeps a nickname that another match shows too" {
  var month =
    month_of("Dec 4 JKL 54.00\nDec 18 JKL 60.00", "Dec 3 Tartine 54.00\nDec 17 Tartine 60.00")
  for at in 0..2 {
    month.accept(Match(month.book.receipts[at], [month.book.charges[at]]))
  }

  month.unmatch(copy month.book.receipts[0])
  expect month.nicknames.map(nickname => nickname.stem) == ["jkl"]
}

type Pair = Int where 0 <= it <= 4
type Toggles = List<Pair> where it.size <= 12

test "in whatever order lines are matched and unmatched, the nicknames are those of the matches" (
  toggles: Toggles,
) {
  var month = month_of(
    "Dec 1 JKL 1.00\nDec 2 JKL 2.00\nDec 3 JKL 3.00\nDec 4 JKL 4.00\nDec 5 MLKN 5.00",
    "Dec 1 Nopa 1.00\nDec 2 Nopa 2.00\nDec 3 Nopa 3.00\nDec 4 Zuni 4.00\nDec 5 Zuni 5.00",
  )
  for at in toggles {
    made = Match(month.book.receipts[at], [month.book.charges[at]])
    if month.book.matches.has(made) { month.unmatch(made.receipt) } else { month.accept(made) }

    known = month.nicknames.map(one => (one.printed(), one.taught_by.merchant))
    shown = month.book.matches.map(one => (one.charges[0].merchant, one.receipt.merchant))
    expect known.sorted() == Set.of(shown).keys().sorted()
  }
}

test "euros aren't proposed as dollars with a tip" {
  receipts = each(
    "Date,Vendor,Amount,Currency Code\nDec 2,Flore,100.00,EUR",
    "date,vendor,amount (eur)\nDec 2,Flore,100.00",
  )
  proposals = month_of("Dec 3 FLORE 116.00", receipts).advice().proposals
  expect proposals.map(fit => (fit.made.tip, fit.made.exchange)) == [(0.00, 1.00)]
}

test "a tip that the statement's foreign amount shows isn't an exchange difference" {
  charges = each(
    "Date,Description,Amount,Foreign amount (EUR)\nDec 3,FLORE,126.00,110.00",
    "Date,Description,Amount,Foreign amount\nDec 3,FLORE EUR 110.00,126.00,110.00",
  )
  proposals = month_of(charges, "Dec 2 Flore €100").advice().proposals
  expect proposals.map(fit => (fit.made.tip, fit.made.exchange)) == [(11.50, -0.50)]
}

// The waivers that stand, which are those under "No receipt needed".
fn Month.waivers(self) -> List<Charge> { @excused().filter(charge => @waived.has(charge)) }

test "new lists are refused just if they'd undo something, and the refusal says exactly what" (
  moves: Moves,
  charges: [Typed; 3],
  receipts: [Typed; 3],
) {
  var month = month_of("Dec 5 BART 2.90 Sam\nDec 5 BART 5.80\n", "Dec 5 BART 2.90 Sam\n")
  for move in moves { make_move(edit month, move) }

  pasted = Pasted {
    charges: Source { text: charges.map(line => line.text).join("\n") },
    receipts: Source { text: receipts.map(line => line.text).join("\n") },
    card: each("USD", "CAD"),
  }

  before = copy month
  var asked: Undone? = none
  month.revise(pasted, december(31), Undone {}) catch undone { asked = undone }
  if asked is some(undone) {
    expect month == before and undone != Undone {}
    month.revise(pasted, december(31), undone)
  }

  expect month.pasted == pasted
  expect (asked else Undone {}) == Undone {
    matches: before.book.matches.filter(made => not month.book.matches.has(made)),
    waivers: before.waivers().filter(charge => not month.waivers().has(charge)),
  }
}

test "a waiver that was undone doesn't come back with its line" {
  var month = month_of("Dec 6 LYFT 24.60", "")
  original = copy month.pasted
  month.set_waived(copy month.book.charges[0], true)
  month.paste(Pasted { charges: Source { text: "Dec 6 LYFT 25.60" } }, december(31))
  month.paste(original, december(31))
  expect month.waivers().is_empty()
}
