// Finds the pieces that one purchase may have been billed in.
import ./money { Amount, Money }

pub const max_parts = 6
const max_sets = 36

// Every set of two to `max_parts` of the amounts that adds up to `whole`, each as a list of
// positions. Refunds aren't parts. The work doubles with each amount, so pass only a few.
pub fn find_parts(amounts: [Amount], whole: Amount) -> List<List<Size>> {
  var found = List<List<Size>>(), chosen = List<Size>()
  extend(amounts, 0, whole, edit chosen, edit found)
  found
}

fn extend(
  amounts: [Amount],
  from: Size,
  left: Money,
  edit chosen: List<Size>,
  edit found: List<List<Size>>,
) {
  if left == 0 and chosen.size >= 2 { found.push(chosen) }
  if chosen.size == max_parts { return }

  for next in from..amounts.size {
    if not (0 < amounts[next] <= left) { continue }
    chosen.push(next)
    extend(amounts, next + 1, left - amounts[next], edit chosen, edit found)
    chosen.pop()
  }
}

// Equal amounts add up in thousands of ways. Of so many sets, which come best first, this keeps
// enough to show each tie: the best two, and the best that has each of the first `count` positions.
pub fn shortlist(sets: [List<Size>], count: Size) -> List<List<Size>> {
  claim result.size <= max(36, 2 + count)
  claim every set in result { sets.has(set) }

  if sets.size <= max_sets { return sets }

  var kept: List<List<Size>> = sets[..2]
  for at in 0..count {
    if sets.first_where(set => set.has(at)) is some(best) and not kept.has(best) { kept.push(best) }
  }

  kept
}

expect find_parts([10.00, 30.00, 5.00, 20.00, 15.00], 30.00) == [[0, 2, 4], [0, 3]]

type Small = Int where -1 <= it <= 4

test "it finds what trying every set does" (cents: [Small; 8], whole: u8) {
  amounts = cents.map(n => Amount.of(Money.units(n)) else panic("it's small"))
  sought = Int(whole % 16)
  var expected = List<List<Size>>()
  for mask in 0..256 {
    var set = List<Size>()
    for at in 0..8 {
      if (mask >> at) & 1 == 1 { set.push(at) }
    }

    is_split = 2 <= set.size <= 6 and set.all(at => cents[at] > 0)
    if is_split and set.sum(at => cents[at]) == sought { expected.push(set) }
  }

  expect find_parts(amounts, Money.units(sought)).sorted() == expected.sorted()
}
