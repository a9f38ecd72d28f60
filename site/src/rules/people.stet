// Which cardholders are people, and which of them a receipt names.
import text_search
import unicode

// A cardholder that has a digit is a card's number, and one with no letter is an empty cell.
pub fn is_person(cardholder: Str) -> Bool {
  cardholder.chars.any(c => unicode.is_letter(c))
    and not cardholder.chars.any(c => unicode.is_digit(c))
}

// "Dana" and "D. Whitfield" could both be "Dana Whitfield". So could "Dan", unless there's a Dan.
pub fn named_by(written: Str, cardholders: [Text]) -> List<Text> {
  named = cardholders.filter(holder => could_be_one_person(holder, written, :to_an_initial))
  if not named.is_empty() { return named }
  cardholders.filter(holder => could_be_one_person(holder, written, :anywhere))
}

// Where a word of a name may have been cut short.
type Cut = to_an_initial | anywhere

fn could_be_one_person(a: Str, b: Str, cut: Cut) -> Bool {
  is_short_for(a, b, cut) or is_short_for(b, a, cut)
}

// Each word has to stand for a different one, so the longest choose first.
fn is_short_for(short: Str, full: Str, cut: Cut) -> Bool {
  starts = name_words(short).sorted_by(start => -start.size)
  var words = name_words(full)
  for start in starts {
    may_be_cut = cut == :anywhere or start.char_count() == 1
    at = words.find_where(word => word == start or (may_be_cut and word.starts_with(start)))
    words.remove(at else return false)
  }

  not starts.is_empty()
}

fn name_words(name: Str) -> List<Text> {
  text_search.fold(name).replace(".", " ").replace(",", " ").words().list().map(word => Text(word))
}
