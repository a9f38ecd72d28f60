// Reads a list with no headings, such as lines that were typed or copied from a PDF. A line has a
// date, a merchant and an amount, and may end with the cardholder. This file decides whether to
// read it as cells or as words, and loose/ has the rest.
import csv
import ./dates { read_date }
import ./loose/amounts { plain_price }
import ./loose/cells { read_cells }
import ./loose/checks { unpunctuated }
import ./loose/words { read_words }
import ./rows { ListKind, Problem, Row, Sheet, cells_of }

pub fn read_loose(lines: [Text], kind: ListKind, card: Str) -> Sheet {
  var sheet = Sheet {}
  for index, written in lines {
    if written.is_blank() { continue }
    line = index + 1
    sheet.rows.push(read_line(written, line, kind, card)) catch fault {
      sheet.problems.push(Problem { line, fault })
    }
  }

  sheet
}

pub fn read_line(text: Str, line: Int, kind: ListKind, card: Str) -> Row {
  if separator_of(text) is some(separator) {
    return read_cells(cells_of(text, separator), kind, card).to_row(line, kind, card)
  }

  // Other commas come last, since they're also found inside dates and amounts.
  read_words(text, kind, card).to_row(line, kind, card) catch fault {
    if fault == :split_amount or text.count(",") < 2 { fail fault }

    // As cells, "Bistro 45,00 (VAT 4,09)" would be a receipt for 9.00.
    cuts_amount =
      unpunctuated(text).any(word => word.has(',') and plain_price(word, card) is not none)
    if kind == :receipts and fault != :no_date and cuts_amount { fail fault }
    read_cells(cells_of(text, ','), kind, card).to_row(line, kind, card)
  }
}

// What's between a line's cells, if it plainly has cells.
fn separator_of(text: Str) -> csv.Separator? {
  if text.has('\t') { return '\t' }
  if text.count(";") >= 2 { return ';' }
  if text.count("|") >= 2 { return '|' }
  if text.contains(`","`) or begins_as_csv(text) { ',' } else { none }
}

// As in "12/03/2026,NOPA,48.00" or "Dec 3,76 GAS,9.00", a comma joins a date to the next cell.
fn begins_as_csv(text: Str) -> Bool {
  (first, some(rest)) = text.trim().cut(',') else return false
  next = rest.cut(' ').0

  // After a spelled date, the comma may come before its year, or be in the words that follow a
  // time.
  is_cut_short = first.has(':') or (next.size == 4 and read_date("{first} {next}") is not none)
  if first.has(' ') and is_cut_short { return false }
  not next.is_empty() and read_date(first) is not none and text.count(",") >= 2
}
