import ./examples { month_of, proposed_merchants, sample_month }

test "the sample month gets the advice that a person would give" {
  month = sample_month()
  expect proposed_merchants(month).sorted() == [
    "Amazon", "Blue Bottle Coffee", "Café de Flore", "Google Workspace", "Heathrow Express",
    "Hôtel Lutetia", "Nopa", "Sketch", "Staples", "United Airlines", "Vistaprint",
    "Whole Foods Market",
  ]
  expect month.advice().questions.map(question => question.asks_for) == [:receipt, :charge]
}

test "a receipt stays with its cardholder, even once all their charges are matched" {
  var month =
    month_of("Dec 2 LYFT 18.00 Dana\nDec 2 LYFT 18.00 Sam", "Dec 1 Lyft 18.00 Sam\n".repeat(2))
  options = month.advice().questions.flat_map(question => question.options)
  expect options.map(fit => fit.made.charges[0].cardholder) == ["Sam", "Sam"]
  month.accept(options[0].made)
  expect month.advice() == Advice { proposals: [], questions: [] }
}

test "a conversion is judged by the rate that was entered" {
  var month = month_of("Dec 2 FLORE 133.00", "Dec 1 Flore €100")
  expect proposed_merchants(month).is_empty()
  month.set_rate("EUR", 1.3)
  expect month.advice().proposals.map(fit => (fit.made.rate, fit.made.exchange)) == [(1.3, 3.00)]
}

test "an invoice for six of many equal charges is a question of a size that can be answered" {
  daily = List.filled_by(28, n => "Dec {n + 1} FACEBK ADS 25.00").join("\n")
  advice = month_of(daily, "Dec 1 Facebook 150.00").advice()
  expect advice.proposals.is_empty() and advice.questions.size == 1
  expect advice.questions[0].options.size <= 40
}

test "another purchase isn't proposed as part of a foreign bill's exchange difference" {
  month = month_of(
    "Dec 2 LUTETIA 116.00\nDec 3 LUTETIA 349.00\nDec 4 LUTETIA 30.00",
    "Dec 1 Lutetia €400",
  )
  expect proposed_merchants(month).is_empty()
  expect month.advice().questions[0].options.map(fit => fit.made.exchange).sorted() == [5.00, 35.00]
}

test "quoted parts are found beside a charge that has no quote" {
  other = each("30.00", "90.00")
  month = month_of(
    "Dec 2 LUTETIA EUR 100.00 116.00\nDec 3 LUTETIA EUR 300.00 349.00\nDec 4 LUTETIA {other}",
    "Dec 1 Lutetia €400",
  )
  expect month.advice().proposals.map(fit => fit.made.charged()) == [465.00]
}

test "the alphabet doesn't choose between a merchant's 14th and 15th nearest charges" {
  nearer = "Dec 2 AMZN 1.01\n".repeat(12) + "Dec 2 AMZN 60.00"
  month = month_of("{nearer}\nDec 3 AMZN 40.00 Al\nDec 3 AMZN 40.00 Bo", "Dec 1 Amazon 100.00")
  expect proposed_merchants(month).is_empty()
  expect month.advice().questions[0].options.map(fit => fit.made.charges[1].cardholder)
    == ["Al", "Bo"]
}
