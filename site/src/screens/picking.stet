// The lines that the user has picked or dragged together, until they become a match.
import ../desk
import ../rules/leftovers { Line, Pick }

var picked = Pick {}

pub live pick = @picked.still_open(desk.month.book)
pub live has_pick = @pick != Pick {}

pub fn toggle(line: Line) { @picked = @pick.toggled(line) }

pub fn clear() { @picked = Pick {} }

// What dropping one line on another would give. It's none if they're from the same list.
pub fn after_drop(held: Line, target: Line) -> Pick? {
  match (held, target) {
    (:receipt(receipt), :charge(charge)) | (:charge(charge), :receipt(receipt)) =>
      @pick.after_drag(receipt, charge, desk.month.rates)
    else => none
  }
}

// A plain match is made at once, and anything else waits in the tray.
pub fn drop(held: Line, target: Line) {
  @picked = after_drop(held, target) else return
  made = @pick.plain_match(desk.month.rates) else return
  desk.accept(made)
  clear()
}

// Whether to mark a line as fitting the one that's being dragged, or else those that are picked.
pub fn is_hinted(line: Line, held: Line?) -> Bool {
  begun = match held {
    some(dragged) => (after_drop(dragged, line) else return false).toggled(line)
    none => @pick
  }

  begun.is_completed_by(line, desk.month.rates)
}
