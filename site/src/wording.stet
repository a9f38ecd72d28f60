// How figures and news are written on the page.
import locale
import time { Date }
import ./rules/balance { Match }
import ./rules/entries { Charge }
import ./rules/money { Money, Rate }
import ./rules/month { Owing, Undone }
import ./rules/nicknames { Nickname }

// Yen are shown whole, unless that would hide a part of one that a sum depends on.
pub fn money_text(amount: Money, currency: Str) -> Text {
  locale.money(amount, currency, decimals: if amount.units % 100 == 0 { none } else { 2 })
}

pub fn day(date: Date) -> Text { locale.date(date, :month_and_day) }

pub fn signed(amount: Money, currency: Str) -> Text {
  "{if amount < 0 { "−" } else { "+" }}{money_text(amount.abs(), currency)}"
}

pub fn rate_text(rate: Rate) -> Text { "{rate}".without_trailing_zeros() }

// Says what has just been matched, and what was learned from it.
pub fn match_news(matches: [Match], learned: [Nickname], card: Str) -> Text {
  subject = match matches {
    [made] => describe_match(made, card)
    else => "{matches.size} receipts"
  }

  lessons = learned.map(
    nickname => " Learned that “{nickname.printed()}” is {nickname.taught_by.merchant}."
  )
  "Matched {subject}.{lessons.join("")}"
}

fn describe_match(made: Match, card: Str) -> Text {
  var extras = List<Text>()
  if made.tip != 0 { extras.push("a tip of {money_text(made.tip, card)}") }
  if made.exchange != 0 {
    extras.push("an exchange difference of {signed(made.exchange, card)}")
  }

  if extras.is_empty() { return made.receipt.merchant }
  "{made.receipt.merchant}, with {extras.join(" and ")}"
}

// As in "2 matches and 1 waiver".
pub fn undone_text(undone: Undone) -> Text {
  (matches, waivers) = (undone.matches.size, undone.waivers.size)
  var counts = List<Text>()
  if matches > 0 { counts.push(matches.with_noun("match", "matches")) }
  if waivers > 0 { counts.push(waivers.with_noun("waiver", "waivers")) }
  counts.join(" and ")
}

pub fn person(cardholder: Str) -> Text {
  if cardholder.is_empty() { "Company card" } else { cardholder }
}

// A message that asks a cardholder for their missing receipts.
pub fn reminder(owing: Owing, card: Str) -> Text {
  greeting = if owing.cardholder.is_empty() { "Hello," } else { "Hello {owing.cardholder}," }
  overdue = owing.charges.filter(charge => charge.is_carried())
  recent = owing.charges.filter(charge => not charge.is_carried())

  var paragraphs: List<Text> = [greeting]
  if not overdue.is_empty() {
    request = if overdue.size == 1 {
      "is overdue. Could you send it"
    } else {
      "are overdue. Could you send them"
    }

    paragraphs.push("The {wanted(overdue)} {request} to me?\n\n{listed(overdue, card)}")
  }

  if not recent.is_empty() {
    request = if overdue.is_empty() { "Could you send" } else { "Could you also send" }
    paragraphs.push("{request} me the {wanted(recent)}?\n\n{listed(recent, card)}")
  }

  "{paragraphs.join("\n\n")}\n\nThank you!"
}

fn wanted(charges: [Charge]) -> Str {
  if charges.size == 1 { "receipt for this charge" } else { "receipts for these charges" }
}

fn listed(charges: [Charge], card: Str) -> Text {
  charges
    .map(charge => "- {day(charge.date)}: {charge.merchant}, {money_text(charge.amount, card)}")
    .join("\n")
}

// A bill may have been split between two people's cards.
pub fn payers(made: Match) -> Text {
  made.charges.group_by(charge => person(charge.cardholder)).keys().sorted().join(" & ")
}

// How a foreign receipt was valued, as in "€47.50 at 1.15".
pub fn conversion(made: Match) -> Text? {
  "{money_text(made.receipt.amount, try made.receipt.currency)} at {rate_text(made.rate)}"
}
