// How figures are written on the page.
import locale
import time { Date }
import ./rules/money { Money, Rate }

// Yen are shown whole, unless that would hide a part of one that a sum depends on.
pub fn money(amount: Money, currency: Str) -> Text {
  locale.money(amount, currency, decimals: if amount.units % 100 == 0 { none } else { 2 })
}

pub fn day(date: Date) -> Text { locale.date(date, :month_and_day) }

pub fn signed(amount: Money, currency: Str) -> Text {
  "{if amount < 0 { "−" } else { "+" }}{money(amount.abs(), currency)}"
}

pub fn rate_text(rate: Rate) -> Text { "{rate}".without_trailing_zeros() }
