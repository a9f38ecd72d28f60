fn amount_in(text: Str) -> Amount? { read_price(text, "USD")?.amount }
fn currency_in(text: Str, card: Str = "USD") -> Currency? { (try read_price(text, card)).currency }

test "either mark can be the decimal point" {
  expect amount_in(each("1234.5", "$1,234.50", "1.234,50 €", "1\u{a0}234,50", "CHF 1'234.50"))
    == 1234.50
  expect amount_in("¥3,200") == 3200 and amount_in("$.99") == 0.99 and amount_in("0.05") == 0.05
}

test "a credit is negative" {
  expect amount_in(each("-8.00", "−$8", "$-8.00", "(8.00)", "8.00-", "8.00 CR")) == -8.00
  expect amount_in(each("+8.00", "8.00 DR", "8.00 (EUR)")) == 8.00
}

test "what isn't plainly an amount is refused" {
  expect amount_in(
    each(
      "",
      "free",
      "1.250",
      "1.2.3",
      "12,34,56",
      "2026-12-03",
      "#552",
      "1e5",
      "12/03",
      "99999999999999999999",
    )
  ) is none
}

test "symbols and codes name the currency" {
  expect currency_in("42.00") is none
  expect currency_in(each("€42", "42,00 eur", "EUR42.00")) == "EUR"
  expect currency_in(each("$12.00 CAD", "CAD $12.00", "C$12")) == "CAD"
  expect currency_in("$12", card: "AUD") == "AUD" and currency_in("$12", card: "EUR") == "USD"
}

test "any amount reads back" (amount: Amount) {
  expect amount_in("{amount}") == amount and amount_in("{amount}".with_commas()) == amount
}

test "no text makes it panic" (text: Text) { _ = read_price(text, "USD") }
