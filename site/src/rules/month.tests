import ./examples { breakfast, december, month_of, proposed_merchants, sample_month }
import ./moves { Moves, Typed, make_move }

test "pasting again keeps the matches, unless the card's currency changes" {
  var month = sample_month()
  month.accept(breakfast())
  var pasted = copy month.pasted
  pasted.receipts.text.add("Dec 27,Shell,58.03,Marcus")
  month.paste(pasted, december(31))
  expect month.book.matches.size == 1 and proposed_merchants(month).has("Shell")

  month.paste(Pasted { ..pasted, card: "CAD" }, december(31))
  expect month.book.matches.is_empty()
}

expect json.try_decode<Month>(json.encode(sample_month())) == sample_month()

// The waivers that stand, which are those under "No receipt needed".
fn Month.waivers(self) -> List<Charge> { @excused().filter(charge => @waived.has(charge)) }

test "new lists are refused just if they'd undo something, and the refusal says exactly what" (
  moves: Moves,
  charges: [Typed; 3],
  receipts: [Typed; 3],
) {
  var month = month_of("Dec 5 BART 2.90 Sam\nDec 5 BART 5.80\n", "Dec 5 BART 2.90 Sam\n")
  for move in moves { make_move(edit month, move) }

  pasted = Pasted {
    charges: Source { text: charges.map(line => line.text).join("\n") },
    receipts: Source { text: receipts.map(line => line.text).join("\n") },
    card: each("USD", "CAD"),
  }

  before = copy month
  var asked: Undone? = none
  month.revise(pasted, december(31), Undone {}) catch undone { asked = undone }
  if asked is some(undone) {
    expect month == before and undone != Undone {}
    month.revise(pasted, december(31), undone)
  }

  expect month.pasted == pasted
  expect (asked else Undone {}) == Undone {
    matches: before.book.matches.filter(made => not month.book.matches.has(made)),
    waivers: before.waivers().filter(charge => not month.waivers().has(charge)),
  }
}

test "a waiver that was undone doesn't come back with its line" {
  var month = month_of("Dec 6 LYFT 24.60", "")
  original = copy month.pasted
  month.set_waived(copy month.book.charges[0], true)
  month.paste(Pasted { charges: Source { text: "Dec 6 LYFT 25.60" } }, december(31))
  month.paste(original, december(31))
  expect month.waivers().is_empty()
}
