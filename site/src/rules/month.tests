import ./examples { charge, december, receipt, sample_month }

fn Month.proposed(self) -> List<Text> { @advice().proposals.map(fit => fit.made.receipt.merchant) }

fn breakfast() -> Match {
  charged = charge(4, "SQ *JKL HOSPITALITY 0098", 54.00, who: "Dana Whitfield")
  Match(receipt(3, "Tartine", 46.00, who: "Dana"), [charged], tip: 8.00)
}

test "the sample month gets the advice that a person would give" {
  month = sample_month()
  expect month.proposed().sorted() == [
    "Amazon", "Blue Bottle Coffee", "Café de Flore", "Google Workspace", "Heathrow Express",
    "Hôtel Lutetia", "Nopa", "Sketch", "Staples", "United Airlines", "Vistaprint",
    "Whole Foods Market",
  ]
  expect month.advice().questions.map(question => question.asks_for) == [:receipt, :charge]
}

test "a match teaches a nickname until it's undone" {
  var month = sample_month()
  month.accept(breakfast())
  expect month.proposed().has("Tartine")
  month.unmatch(breakfast().receipt)
  expect month == sample_month()
}

test "pasting again keeps the matches, unless the card's currency changes" {
  var month = sample_month()
  month.accept(breakfast())
  var pasted = copy month.pasted
  pasted.receipts.text.add("Dec 27,Shell,58.03,Marcus")
  month.paste(pasted, december(31))
  expect month.book.matches.size == 1 and month.proposed().has("Shell")

  month.paste(Pasted { ..pasted, card: "CAD" }, december(31))
  expect month.book.matches.is_empty()
}

expect json.try_decode<Month>(json.encode(sample_month())) == sample_month()

test "identical receipts are matched one at a time, and the rest are all carried over" {
  var month = Month {}
  fare = "Dec 5 BART 2.90\n"
  month.paste(
    Pasted { charges: Source { text: fare }, receipts: Source { text: fare.repeat(3) } },
    december(31),
  )
  month.accept(Match(month.book.receipts[each(0..3)], month.book.charges))
  month.start_next(december(31))
  expect month.book.receipts.map(one => (one.amount, one.repeat)) == [(2.90, 0), (2.90, 1)]
}
