// Recognizes a receipt's merchant in the garbled name that a statement prints.
import text_search
import unicode

// A name as the words that could identify a merchant, in lower case and without accents.
pub type Name { words: List<Text> }

pub type Likeness = unlike | similar | same

// Payment processors, legal forms and the like, which say nothing about who was paid.
const noise = word_set("""
  sq tst pp paypal sp zettle sumup pos purchase www com net inc llc ltd co corp gmbh the and of
  le la les de du at for from to with
  """)

// These are in so many names, or in notes on a receipt, that sharing one proves nothing.
const generic = word_set("""
  air airlines airways bakery bar cab cafe city coffee company foods grill group hotel inn kitchen
  lines market office parking pizza restaurant services shop store taxi
  airport breakfast client dinner lunch ride team trip
  """)

// Some banks begin every line with a few of these.
const bank_wording = word_set("""
  apple authorised authorized card check checkcard contactless credit debit google mastercard on
  online pay payment recurring transaction visa xxxx
  """)

// A larger charge from one of these is another purchase, and not a tip.
const never_tipped = word_set("""
  adobe air airlines airways amazon apple buy costco depot dropbox fedex figma github google
  hardware ikea microsoft parking pharmacy slack software staples supplies supply target
  uline ups usps walmart zoom chevron exxon fuel gas oil
  """)

fn word_set(text: Str) -> Set<Text> { Set.of(text.words().list().map(word => Text(word))) }

const numerals = ascii_set("0123456789")
const separators = ascii_set_where(c => c is not 'a'..='z' | '0'..='9')

pub fn Name.new(text: Str) -> Name {
  folded = text_search.fold(text).replace("'", "").replace("’", "").replace("&", "")
  all = folded.split_in(separators).filter(word => not word.is_empty()).map(word => Text(word))
  telling = all.filter_map(word => without_reference(word)).filter(word => not noise.has(word))
  Name { words: if telling.is_empty() { all } else { telling } }
}

// Drops a store's number or an order's code, but keeps a name that it's joined to. The single digit
// of "1password" is part of the name.
fn without_reference(word: Str) -> Text? {
  digits = word.bytes.count(c => c.is_digit())
  if digits <= 1 and digits < word.size { return word }

  letters = word.cut_in(numerals).0
  if letters.size >= 4 { letters } else { none }
}

// The start of a statement's name, which stays the same while the branch and the town change. It
// reaches past the bank's own wording, which other merchants' lines have too.
pub fn Name.stem(self) -> Text {
  first_own = @words.find_where(word => not bank_wording.has(word)) else @words.size
  @words.first_items(max(2, first_own + 1)).join(" ")
}

pub fn Name.takes_tips(self) -> Bool { not @words.any(word => never_tipped.has(word)) }

// An airline's name may be any word, but its charge gives the ticket's number.
pub fn has_ticket_number(description: Str) -> Bool {
  unicode.split_where(description, c => not c.is_digit()).any(run => run.size == 13)
}

pub fn likeness(printed: Name, merchant: Name) -> Likeness {
  if printed.words.is_empty() or merchant.words.is_empty() { return :unlike }
  if is_run_together(printed, merchant) { return :same }

  distinctive = merchant.words.filter(word => word.size > 1 and not generic.has(word))
  sought = if distinctive.is_empty() { merchant.words } else { distinctive }
  found = sought.count(word => printed.words.any(shown => stands_for(shown, word)))
  if found == sought.size { return :same }

  has_half = found * 2 >= sought.size and not distinctive.is_empty()
  has_first_word = distinctive.any(word => stands_for(printed.words[0], word))
  if has_half or has_first_word { :similar } else { :unlike }
}

// Whether the whole name is there with its spaces changed, or as initials, as in "WHOLEFDS",
// "WAL-MART" and "AWS".
fn is_run_together(printed: Name, merchant: Name) -> Bool {
  whole = merchant.words.join("")
  initials = merchant.words.map(word => Text(word.first_chars(1))).join("")
  printed.words.first_items(2).join("") == whole
    or printed.words.any(
      shown => shown == whole or (shown.size >= 3 and shown == initials) or is_most_of(shown, whole)
    )
}

fn is_most_of(shown: Str, whole: Str) -> Bool {
  is_long_enough = shown.size >= 6 and shown.size * 4 >= whole.size * 3
  is_long_enough and not generic.has(shown) and is_shortened(shown, whole)
}

// Whether a statement's word is this word, perhaps cut off, joined to another or without vowels.
fn stands_for(shown: Str, word: Str) -> Bool {
  if shown == word { return true }
  if shown.size < 3 or generic.has(shown) { return false }

  is_cut_off = shown.size >= 4 and word.starts_with(shown)
  is_joined =
    (word.size >= 4 and shown.starts_with(word)) or (word.size >= 5 and shown.contains(word))
  has_vowels = shown.bytes[1..].any(c => c is 'a' | 'e' | 'i' | 'o' | 'u')
  is_cut_off or is_joined or (not has_vowels and is_shortened(shown, word))
}

// Whether `short` is `long` with some letters left out, though not the first.
fn is_shortened(short: Str, long: Str) -> Bool {
  var kept = 0
  for c in long.bytes {
    if short.get(kept) == c { kept += 1 }
  }

  kept == short.size and short.get(0) == long.get(0)
}
