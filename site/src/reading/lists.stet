// Turns the two pasted texts into charges and receipts.
import json { Json }
import time { Date }
import unicode
import ../rules/entries { Charge, Quote, Receipt }
import ../rules/money { Currency }
import ../rules/repeats { are_told_apart, number_charges, number_receipts }
import ./dates { Order }
import ./headed { read_sheet }
import ./loose/words { quoted_price }
import ./rows { Headings, Problem, Row, Sheet }

pub data Pasted is Json {
  charges: Source = Source {},
  receipts: Source = Source {},
  card: Currency = "USD",
}

// `order` is none if the page is to work out how the dates are written.
pub data Source is Json { text: Text = "", order: Order? = none }

pub data Lists {
  charges: List<Charge>,
  receipts: List<Receipt>,
  charge_notes: Notes,
  receipt_notes: Notes,
}

// How a list was read. `order` is none if no date depended on it.
pub data Notes {
  problems: List<Problem>,
  headings: List<Headings>,
  order: Order?,
  is_negated: Bool = false,
}

pub fn read_lists(pasted: Pasted, today: Date) -> Lists {
  claim are_told_apart(result.charges) and are_told_apart(result.receipts)
  claim every charge in result.charges { charge.months_carried == 0 }

  var statement = read_sheet(pasted.charges.text, :statement, pasted.card)
  refuse_other_currencies(edit statement, pasted.card)
  is_negated = make_purchases_positive(edit statement)
  pile = read_sheet(pasted.receipts.text, :receipts, pasted.card)

  (charge_order, receipt_order) = likely_orders(pasted, statement, pile, today)
  near = likely_period(statement, pile, (charge_order, receipt_order), today)
  (charge_rows, charge_notes) = with_dates(statement, charge_order, near)
  (receipt_rows, receipt_notes) = with_dates(pile, receipt_order, near)

  Lists {
    charges: to_charges(charge_rows, pasted.card),
    receipts: to_receipts(receipt_rows, pasted.card),
    charge_notes: Notes { ..charge_notes, is_negated },
    receipt_notes,
  }
}

pub fn Lists.problem_count(self) -> Int {
  @charge_notes.problems.size + @receipt_notes.problems.size
}

fn refuse_other_currencies(edit sheet: Sheet, card: Str) {
  refused = sheet.rows.filter(row => (row.price.currency else card) != card).map(row => row.line)
  sheet.rows.retain(row => not refused.has(row.line))
  sheet.problems.append(refused.map(line => Problem { line, fault: :wrong_currency }))
}

// Some banks write purchases as negative, and a statement is mostly purchases. Each bank's rows are
// known by their headings. Returns whether any were turned round.
fn make_purchases_positive(edit statement: Sheet) -> Bool {
  var negative_lead = Map<List<Text>, Int>()
  for row in statement.rows {
    if row.price.is_marked_credit { continue }
    negative_lead.get_or_insert(row.headings, 0) += if row.price.amount < 0 { 1 } else { -1 }
  }

  negative_lead.retain((_, lead) => lead > 0)
  for edit row in statement.rows {
    if negative_lead.has(row.headings) and not row.price.is_marked_credit {
      row.price.amount = -row.price.amount
    }
  }

  not negative_lead.is_empty()
}

// Dates with no year are taken to be near the most recent one that has a year, or else in the past
// eleven months. A receipt may have been carried over for months, so it only counts if one of those
// dates could be within a month of it.
fn likely_period(statement: Sheet, pile: Sheet, orders: (Order, Order), today: Date) -> Date {
  if most_recent_with_year(statement, orders.0, today) is some(date) { return date }

  lately = today.plus_months(-5) else today
  recent = most_recent_with_year(pile, orders.1, today) else return lately
  is_of_the_month =
    has_yearless_near(statement, orders.0, recent) or has_yearless_near(pile, orders.1, recent)
  if is_of_the_month { recent } else { lately }
}

fn most_recent_with_year(sheet: Sheet, order: Order, today: Date) -> Date? {
  sheet.rows
    .filter(row => row.date.year is not none)
    .filter_map(row => row.date.resolve(order, today))
    .min_by(date => time.days_between(today, date).abs())
}

fn has_yearless_near(sheet: Sheet, order: Order, near: Date) -> Bool {
  sheet.rows.any(
    row => row.date.year is none
      and row.date.resolve(order, near) is some(date)
      and time.days_between(near, date).abs() <= 31
  )
}

// The lists cover about a month, so the right reading is the one that packs their dates closest.
fn likely_orders(pasted: Pasted, statement: Sheet, pile: Sheet, today: Date) -> (Order, Order) {
  guesses: List<(Order, Order)> = [
    (:month_first, :month_first), (:day_first, :day_first), (:month_first, :day_first),
    (:day_first, :month_first),
  ]
  allowed = guesses.map(
    ((first, second)) => (pasted.charges.order else first, pasted.receipts.order else second)
  )
  best = allowed.min_by(((first, second)) => {
    near = likely_period(statement, pile, (first, second), today)
    days = day_numbers(statement, first, near) + day_numbers(pile, second, near)
    (-days.size, (days.max() else 0) - (days.min() else 0))
  })

  best else panic("there are four guesses")
}

fn day_numbers(sheet: Sheet, order: Order, near: Date) -> List<Int> {
  sheet.rows.filter_map(row => some(Int((try row.date.resolve(order, near)).day_number())))
}

fn with_dates(sheet: Sheet, order: Order, near: Date) -> (List<(Date, Row)>, Notes) {
  var dated = List<(Date, Row)>(), problems = sheet.problems
  for row in sheet.rows {
    match row.date.resolve(order, near) {
      some(date) => dated.push((date, row))
      none => problems.push(Problem { line: row.line, fault: :no_date })
    }
  }

  dated.sort_by(pair => pair.0)
  problems.sort_by(problem => problem.line)
  has_order = sheet.rows.any(row => row.date.is_swappable)
  (dated, Notes { problems, headings: sheet.headings, order: if has_order { order } else { none } })
}

fn to_charges(rows: [(Date, Row)], card: Str) -> List<Charge> {
  charges = rows.map(((date, row)) => Charge {
    date,
    merchant: row.merchant,
    amount: row.price.amount,
    cardholder: capitalized(row.cardholder),
    quote: quote_of(row, card),
  })

  number_charges(charges)
}

fn quote_of(row: Row, card: Str) -> Quote? {
  price = try (row.original else quoted_price(row.merchant, card))
  currency = try price.currency
  size = max(price.amount, -price.amount)
  if currency == card {
    none
  } else {
    Quote { amount: if row.price.amount < 0 { -size } else { size }, currency }
  }
}

fn to_receipts(rows: [(Date, Row)], card: Str) -> List<Receipt> {
  receipts = rows.map(((date, row)) => {
    currency = if row.price.currency == card { none } else { row.price.currency }
    Receipt {
      date,
      merchant: row.merchant,
      amount: row.price.amount,
      currency,
      cardholder: capitalized(row.cardholder),
    }
  })

  number_receipts(receipts)
}

// "DANA WHITFIELD" and "dana whitfield" are one cardholder.
fn capitalized(name: Str) -> Text {
  var written = "", is_in_word = false
  for c in name.chars {
    written.push_char(if is_in_word { unicode.lower_char(c) } else { unicode.upper_char(c) })
    is_in_word = c is not ' ' | '-' | '\'' | '’' | '.'
  }

  written
}
