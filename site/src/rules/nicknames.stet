// What the page has learned about names that it couldn't have guessed.
import json { Json }
import ./balance { Match }
import ./entries { Receipt }
import ./merchants { Name, is_one_merchant, likeness }

// Statement lines that begin with `stem` can be from the merchant of the receipt that taught this.
pub data Nickname is Json { stem: Text, taught_by: Receipt }

pub fn Nickname.printed(self) -> Text { @stem.upper_ascii() }

// The stems that a merchant is known to go by.
pub fn stems_for(merchant: Name, known: [Nickname]) -> List<Text> {
  known
    .filter(nickname => is_one_merchant(Name(nickname.taught_by.merchant), merchant))
    .map(nickname => nickname.stem)
}

// The nicknames that a match shows, apart from those that are known or plain to see.
pub fn lessons(made: Match, known: [Nickname]) -> List<Nickname> {
  merchant = Name(made.receipt.merchant)
  var stems = stems_for(merchant, known), learned = List<Nickname>()
  for charge in made.charges {
    printed = Name(charge.merchant)
    stem = printed.stem()
    if stem.is_empty() or stems.has(stem) or likeness(printed, merchant) == :same { continue }
    learned.push(Nickname { stem, taught_by: made.receipt })
    stems.push(stem)
  }

  learned
}
