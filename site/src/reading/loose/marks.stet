// Sets aside the marks and dashes in a line that are no part of a name or an amount.
import unicode
import ../dashes { is_dash, is_dash_or_minus, is_dashed_out }
import ../prices { read_price }
import ./amounts { plain_price }

// A filler is a cell of dashes straight after an amount. It stands for an empty cell, so it's never
// that amount's sign.
pub data Cell { text: Text, is_filler: Bool }

// Leaves out each cell, such as "*", that could be neither a name nor part of an amount. One that's
// beside a dash stays for now, so that the dash doesn't move up to the amount and become its sign.
pub fn without_marks(cells: [Text], card: Str) -> List<Cell> {
  var kept = List<Cell>()
  for at, cell in cells {
    is_mark = not has_letter_or_digit(cell) and not is_sign_or_symbol(cell.trim(), card)
    is_by_dash = [at - 1, at + 1].any(other => is_dash((cells.get(other) else "").trim()))
    if is_mark and not is_by_dash { continue }

    is_filler = is_dashed_out(cell.trim())
      and kept.last() is some(previous)
      and plain_price(previous.text.trim(), card) is not none
    kept.push(Cell { text: cell, is_filler })
  }

  kept
}

fn is_sign_or_symbol(text: Str, card: Str) -> Bool {
  is_dash_or_minus(text)
    or text is "+" | "(" | ")"
    or read_price("{text} 1", card)?.currency is not none
}

pub fn has_letter_or_digit(text: Str) -> Bool {
  text.chars.any(c => unicode.is_letter(c) or unicode.is_digit(c))
}

// A word or a cell, and whether a lone dash came just before it. Before a statement's amount that's
// a minus sign, unless one after the date shows that the line uses dashes as separators.
pub data Piece { text: Text, follows_dash: Bool }

pub fn pieces_of(written: [Text]) -> List<Piece> {
  var pieces = List<Piece>(), follows_dash = false
  for text in written {
    if text.is_empty() { continue }
    if not is_dash(text) { pieces.push(Piece { text, follows_dash }) }
    follows_dash = is_dash(text)
  }

  pieces
}
