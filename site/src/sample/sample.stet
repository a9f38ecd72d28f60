// A made-up month that has one of everything, for trying the page out.
import ../reading/lists { Pasted, Source }

const charges: Str = embed "charges.csv"
const receipts: Str = embed "receipts.csv"

pub const sample_lists = Pasted {
  charges: Source { text: charges },
  receipts: Source { text: receipts },
}
