// What was read from a line, as "day|merchant|amount|currency|cardholder", for tests to compare.
import ../rules/entries { Receipt }
import ../rules/money { Amount, Currency }
import ./rows { Row }

pub fn of_row(row: Row) -> Text {
  summary(row.date.day, row.merchant, row.price.amount, row.price.currency, row.cardholder)
}

pub fn of_receipt(one: Receipt) -> Text {
  summary(one.date.day, one.merchant, one.amount, one.currency, one.cardholder)
}

fn summary(day: Int, merchant: Str, amount: Amount, currency: Currency?, who: Str) -> Text {
  "{day}|{merchant}|{amount}|{currency else ""}|{who}"
}
