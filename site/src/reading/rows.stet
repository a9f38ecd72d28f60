// What the readers make of a pasted list, before it's turned into charges or receipts.
import csv
import ./dates { WrittenDate }
import ./prices { Price }

pub type ListKind = statement | receipts

// `original` is the foreign amount, from a statement that has a column for it. `headings` are those
// that the row is under, if any.
pub data Row {
  line: Int,
  date: WrittenDate,
  merchant: Text,
  price: Price,
  cardholder: Text = "",
  original: Price? = none,
  headings: List<Text> = [],
}

pub table Fault  | wording: Str {
  no_date        | "has no date that can be read"
  no_amount      | "has no amount that can be read"
  no_merchant    | "has no merchant"
  two_amounts    | "has more than one amount, so the list needs column headings"
  extra_cells    | "has more cells than there are headings, perhaps from a comma that needs quotes"
  split_amount   | "may have an amount that's split in two, so write it with cents and no thousands mark"
  bad_quote      | "has a stray quotation mark"
  wrong_currency | "isn't in the card's currency"
}

// A line that was left out. Lines count from 1.
pub data Problem { line: Int, fault: Fault }

// The columns that were taken from a line of headings, as they're written there.
pub data Headings { line: Int, date: Text, merchant: Text, amount: Text, cardholder: Text? }

pub data Sheet { rows: List<Row> = [], problems: List<Problem> = [], headings: List<Headings> = [] }

pub fn lines_of(text: Str) -> List<Text> {
  text.replace("\r\n", "\n").replace("\r", "\n").lines().map(line => Text(line))
}

// Puts text on one line, with single spaces.
pub fn tidy(text: Str) -> Text { text.words().list().map(word => Text(word)).join(" ") }

const leniency = csv.Leniency { quotes: :allow_stray, trim_around_quotes: true }

// Returns no cells if the line's quotation marks don't pair up.
pub fn cells_of(line: Str, separator: csv.Separator) -> List<Text> {
  rows = csv.rows(csv.repair(line, separator, leniency), separator) catch _ { return [] }
  rows.flatten().map(cell => tidy(cell))
}
