// How figures are written on the page.
import locale
import time { Date }
import ./rules/money { Money }

// Yen are shown whole, unless that would hide a part of one that a sum depends on.
pub fn money(amount: Money, currency: Str) -> Text {
  locale.money(amount, currency, decimals: if amount.units % 100 == 0 { none } else { 2 })
}

pub fn day(date: Date) -> Text { locale.date(date, :month_and_day) }
