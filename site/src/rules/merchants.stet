// Recognizes a receipt's merchant in the garbled name that a statement prints.
import text_search
import unicode

part merchant_names

// README.md calls these not recognized, partly recognized and fully recognized.
pub type Likeness = unlike | similar | same

pub fn likeness(printed: Name, merchant: Name) -> Likeness {
  shown = printed.telling_words
  if shown.is_empty() or merchant.telling_words.is_empty() { return :unlike }

  // The words that set a name apart are sought, or all its telling words if none does.
  distinctive = merchant.telling_words.filter(word => word.size > 1 and not generic.has(word))
  sought = if distinctive.is_empty() { merchant.telling_words } else { distinctive }
  found = sought.count(word => shown.any(one => stands_for(one, word)))
  has_all_sought = found == sought.size or merchant.is_run_together_in(shown)

  // For a name to be fully recognized, a description that lacks any of its words has to begin with
  // those that it does have. Part of a name that turns up later may be no more than its town.
  if has_all_sought and (merchant.is_all_in(printed) or merchant.opens(printed)) { return :same }

  has_half = found * 2 >= sought.size and not distinctive.is_empty()
  has_first_word = distinctive.any(word => stands_for(shown[0], word))
  if has_all_sought or has_half or has_first_word { :similar } else { :unlike }
}

// People write "Tartine" on one receipt and "Lunch at Tartine Manufactory" on the next.
pub fn is_one_merchant(a: Name, b: Name) -> Bool {
  likeness(a.without_note(), b) == :same or likeness(b.without_note(), a) == :same
}

fn Name.without_note(self) -> Name {
  Name { ..self, after_wording: @after_wording.filter(word => not generic.has(word)) }
}

// Whether a description has every word of this name, even "Taxi", "The" or "39".
fn Name.is_all_in(self, printed: Name) -> Bool {
  @all_words.all(
    word => printed.all_words.has(word)
      or @is_word_in(word, printed.telling_words)
      or (@telling_words.has(word) and @is_split_in(printed.telling_words))
  )
}

// Whether a description begins with all the words that it has of this name, in any order.
fn Name.opens(self, printed: Name) -> Bool {
  shown = printed.after_wording
  end = shown.find_where(one => not @all_words.any(word => @is_word_in(word, [one])))
    else shown.size
  (opening, rest) = (shown[..end], shown[end..])
  has_more_later =
    @telling_words.any(word => @is_word_in(word, rest) and not @is_word_in(word, opening))
  @is_split_in(shown) or (not opening.is_empty() and not has_more_later)
}

// How one word of a description may hold all of a name. For Whole Foods, "wholefoods" is `whole`,
// "wholefds" is `shortened` and "wholefoodsmkt" is `with_more`. Initials such as "aws" are `whole`.
type RunTogether = whole | shortened | with_more

fn Name.run_together_as(self, shown: Str) -> RunTogether? {
  if shown == @whole or (shown.size >= 3 and shown == @initials) { return :whole }
  if shown.size > @whole.size and shown.starts_with(@whole) { return :with_more }
  if is_most_of(shown, @whole) { :shortened } else { none }
}

// Whether the whole name is there with its spaces changed, as in "WHOLEFDS" and "WAL-MART".
fn Name.is_run_together_in(self, shown: [Text]) -> Bool {
  @is_split_in(shown) or shown.any(one => @run_together_as(one) is some(:whole | :shortened))
}

fn Name.is_split_in(self, shown: [Text]) -> Bool { shown.first_items(2).join("") == @whole }

// Whether one of this name's words is there, by itself or run together with the others.
fn Name.is_word_in(self, word: Str, shown: [Text]) -> Bool {
  if shown.any(one => stands_for(one, word)) { return true }

  @telling_words.has(word) and shown.any(one => match @run_together_as(one) {
    some(:whole | :with_more) => true
    // "philadelphia" is most of "philadelphiacab", but it has nothing of "cab".
    some(:shortened) =>
      not is_shortened(one, @telling_words.filter(other => other != word).join(""))
    none => false
  })
}

fn is_most_of(shown: Str, whole: Str) -> Bool {
  is_long_enough = shown.size >= 6 and shown.size * 4 >= whole.size * 3
  is_long_enough and not generic.has(shown) and is_shortened(shown, whole)
}

// Whether a statement's word is this word, perhaps cut off, joined to another or without vowels.
fn stands_for(shown: Str, word: Str) -> Bool {
  if shown == word { return true }
  if shown.size < 3 or generic.has(shown) { return false }

  is_cut_off = shown.size >= 4 and word.starts_with(shown)
  is_joined =
    (word.size >= 4 and shown.starts_with(word)) or (word.size >= 5 and shown.contains(word))
  has_vowels = shown.bytes[1..].any(c => c is 'a' | 'e' | 'i' | 'o' | 'u')
  is_cut_off or is_joined or (not has_vowels and is_shortened(shown, word))
}

// Whether `short` is `long` with some letters left out, though not the first.
fn is_shortened(short: Str, long: Str) -> Bool {
  var kept = 0
  for c in long.bytes {
    if short.get(kept) == c { kept += 1 }
  }

  kept == short.size and short.get(0) == long.get(0)
}
