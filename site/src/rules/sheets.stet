// A month's lists as CSV.
import csv
import ./balance { Match }
import ./entries { Receipt }
import ./month { Month }

// There's a row for each charge. A receipt's figures are on the row of its first charge alone, so
// that each column can be added up.
pub fn matches_sheet(month: Month) -> Text {
  card = month.rates.card
  var sheet = csv.Writer.for_people(',')
  sheet.write_row([
    "Match",
    "Cardholder",
    "Charge date",
    "Description",
    "Charged ({card})",
    "Receipt date",
    "Merchant",
    "Receipt amount",
    "Currency",
    "Rate",
    "Value ({card})",
    "Tip ({card})",
    "Exchange difference ({card})",
    "Months carried",
  ])

  for index, made in month.book.matches.sorted_by(
    one => (one.charges[0].cardholder[..], one.receipt.date)
  ) {
    for part, charge in made.charges {
      names: List<Text> = [
        "{index + 1}",
        charge.cardholder,
        "{charge.date}",
        charge.merchant,
        "{charge.amount}",
        "{made.receipt.date}",
        made.receipt.merchant,
      ]
      shown = figures(made, card).map(cell => if part == 0 { cell } else { Text() })
      sheet.write_row(names + shown + ["{charge.months_carried}"])
    }
  }

  sheet.take_text()
}

fn figures(made: Match, card: Str) -> List<Text> {
  [
    "{made.receipt.amount}",
    made.receipt.currency else card,
    "{made.rate}".without_trailing_zeros(),
    "{made.value}",
    "{made.tip}",
    "{made.exchange}",
  ]
}

pub fn missing_sheet(month: Month) -> Text {
  var sheet = csv.Writer.for_people(',')
  sheet.write_row([
    "Cardholder",
    "Date",
    "Description",
    "Amount ({month.rates.card})",
    "Months carried",
  ])
  for charge in month.owing().flat_map(owing => owing.charges) {
    sheet.write_row([
      charge.cardholder,
      "{charge.date}",
      charge.merchant,
      "{charge.amount}",
      "{charge.months_carried}",
    ])
  }

  sheet.take_text()
}

// This one is for the page itself to read back.
pub fn receipts_sheet(receipts: [Receipt]) -> Text {
  var sheet = csv.Writer.for_programs(',', line_ending: :lf)
  sheet.write_row(["Date", "Merchant", "Amount", "Cardholder"])
  for receipt in receipts {
    price = "{receipt.amount} {receipt.currency else ""}"
    sheet.write_row(["{receipt.date}", receipt.merchant, price.trim(), receipt.cardholder])
  }

  sheet.take_text()
}
