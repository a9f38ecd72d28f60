// Short ways to write the lines that tests use, which are all from December 2026.
import time { Date }
import ../reading/lists { Pasted, Source }
import ./balance { Match }
import ./entries { Charge, Quote, Receipt }
import ./money { Amount }
import ./month { Month }
import ../sample/sample { sample_lists }

pub fn december(day: Int) -> Date { Date.of(2026, 12, day) else panic("December has 31 days") }

pub fn charge(
  day: Int,
  merchant: Str,
  amount: Amount,
  who: Str = "",
  euros: Amount? = none,
) -> Charge {
  quote = euros.map(quoted => Quote { amount: quoted, currency: "EUR" })
  Charge { date: december(day), merchant, amount, cardholder: who, quote }
}

pub fn receipt(day: Int, merchant: Str, amount: Amount, who: Str = "") -> Receipt {
  Receipt { date: december(day), merchant, amount, cardholder: who }
}

pub fn euro_receipt(day: Int, merchant: Str, amount: Amount) -> Receipt {
  Receipt { date: december(day), merchant, amount, currency: "EUR" }
}

pub fn sample_month() -> Month {
  var month = Month {}
  month.paste(sample_lists, december(31))
  month
}

// A match of the sample month's whose names are nothing alike.
pub fn breakfast() -> Match {
  charged = charge(4, "SQ *JKL HOSPITALITY 0098", 54.00, who: "Dana Whitfield")
  Match(receipt(3, "Tartine", 46.00, who: "Dana"), [charged], tip: 8.00)
}

pub fn month_of(charges: Str, receipts: Str) -> Month {
  var month = Month {}
  retype(edit month, charges, receipts)
  month
}

// Replaces the text of both lists.
pub fn retype(edit month: Month, charges: Str, receipts: Str) {
  month.paste(
    Pasted { charges: Source { text: charges }, receipts: Source { text: receipts } },
    december(31),
  )
}

// The merchants of the receipts that are proposed.
pub fn proposed_merchants(month: Month) -> List<Text> {
  month.advice().proposals.map(fit => fit.made.receipt.merchant)
}
