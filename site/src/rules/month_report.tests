import ./entries { total }
import ./moves { Moves, make_move }
import ./sheets { matches_sheet, missing_sheet }
import ./tally { add_up }

test "whatever the user does, the totals and the downloads account for each pasted charge" (
  moves: Moves,
) {
  var month = Month {}
  for move in moves {
    make_move(edit month, move)
    missing = month.owing().flat_map(list => list.charges)
    expect add_up(month.book.matches).charged + total(missing) + total(month.excused())
      == total(month.book.charges)

    rows = [matches_sheet(month), missing_sheet(month)].sum(sheet => sheet.lines().size - 1)
    expect rows + month.excused().size == month.pasted.charges.text.lines().size
  }
}
