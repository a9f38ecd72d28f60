// The dashes that lists have, for a sign, a separator or an empty cell.

pub const long_dash = "—"

// This one is only ever a sign, and never a separator.
pub const minus_sign = "−"

// Whether a word or a cell is a lone dash, which may be a sign or a separator.
pub fn is_dash(text: Str) -> Bool { text is "-" | "–" or text == long_dash }

pub fn is_dash_or_minus(text: Str) -> Bool { is_dash(text) or text == minus_sign }

// Whether a cell has nothing but dashes of any kind, as an empty one often does.
pub fn is_dashed_out(cell: Str) -> Bool {
  not cell.is_empty() and cell.chars.all(c => is_dash_or_minus("{c}"))
}
