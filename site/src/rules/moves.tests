// The moves that generated tests make on a month, as a user might.
import json
import ./examples { december }
import ./month { Month }

// There are so few lines that they're often identical, or fit each other.
pub table Typed | text: Str {
  fare          | "Dec 5 BART 2.90 Sam"
  other_fare    | "Dec 5 BART 2.90 DANA"
  bare_fare     | "Dec 5 BART 2.90"
  two_fares     | "Dec 5 BART 5.80"
  tip           | "Dec 6 BART 0.50 Sam"
  refund        | "Dec 6 BART -2.90 Sam"
  free          | "Dec 6 TRIAL 0.00 Lee"
}

pub type Move =
  | add_charge(Typed)
  | add_receipt(Typed)
  | add_both(Typed)
  | drop_charge
  | accept(u8)
  | add_tip(u8, u8)
  | unmatch(u8)
  | waive(u8, Bool)
  | reload

pub type Moves = List<Move> where it.size <= 14

fn one_of<T: Copy + Owned>(items: [T], at: u8) -> T? {
  if items.is_empty() { none } else { items[at % items.size] }
}

pub fn make_move(edit month: Month, move: Move) {
  var pasted = copy month.pasted
  if move is :add_charge(line) | :add_both(line) { pasted.charges.text.add("{line.text}\n") }
  if move is :add_receipt(line) | :add_both(line) { pasted.receipts.text.add("{line.text}\n") }
  if move is :drop_charge {
    pasted.charges.text = month.pasted.charges.text.cut('\n').1 else ""
  }

  match move {
    :accept(at) => if one_of(month.advice().offered(), at) is some(fit) { month.accept(fit.made) }
    :add_tip(at, choice) => {
      offers = month.tip_offers(month.advice())
      tip = one_of(offers.keys(), at) else return
      if one_of(offers[tip], choice) is some(made) { month.add_tip(made, tip) }
    }
    :unmatch(at) => if one_of(month.book.matches, at) is some(made) { month.unmatch(made.receipt) }
    :waive(at, is_waived) => if one_of(month.book.charges, at) is some(one) {
      month.set_waived(one, is_waived, reason: "Lost")
    }
    :reload => month = json.decode<Month>(json.encode(month))
    else => month.paste(pasted, december(31))
  }
}
