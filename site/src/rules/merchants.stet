// Recognizes a receipt's merchant in the garbled name that a statement prints.
import text_search
import unicode

// A name's words, in lower case and without accents.
pub type Name {
  written: List<Text>,
  // Those that could identify a merchant.
  words: List<Text>,
  // The same, from the first word that isn't a processor's or a bank's, even if that's a number.
  own: List<Text>,
  // The telling words with no spaces, and their first letters.
  whole: Text,
  initials: Text,
}

pub type Likeness = unlike | similar | same

// Payment processors, legal forms and the like, which say nothing about who was paid.
const noise = word_set("""
  sq tst pp paypal sp zettle sumup pos purchase www com net inc llc ltd co corp gmbh the and of
  le la les de du at for from to with
  """)

// These are in so many names, or in notes on a receipt, that sharing one proves nothing.
const generic = word_set("""
  air airlines airways bakery bar cab cafe city coffee company foods grill group hotel inn kitchen
  lines market office parking pizza restaurant services shop store taxi
  airport breakfast client dinner lunch ride team trip
  """)

// Some banks begin every line with a few of these.
const bank_wording = word_set("""
  apple authorised authorized card check checkcard contactless credit debit google mastercard on
  online pay payment recurring transaction visa xxxx
  """)

// Before "pay", these name the phone that paid. Anywhere else they're merchants.
const wallets = word_set("apple google")

// A larger charge from one of these is another purchase, and not a tip.
const never_tipped = word_set("""
  adobe air airlines airways amazon apple buy costco depot dropbox fedex figma github google
  hardware ikea microsoft parking pharmacy slack software staples supplies supply target
  uline ups usps walmart zoom chevron exxon fuel gas oil
  """)

fn word_set(text: Str) -> Set<Text> { Set.of(text.words().list().map(word => Text(word))) }

const numerals = ascii_set("0123456789")
const gaps = ascii_set(" #*")
const separators = ascii_set_where(c => c is not 'a'..='z' | '0'..='9')

pub fn Name.new(text: Str) -> Name {
  folded = text_search.fold(text).replace("'", "").replace("’", "").replace("&", "")
  written = words_in(folded)
  words = telling_words(without_wallets(written))
  Name {
    own: own_words(folded),
    whole: words.join(""),
    initials: words.map(word => Text(word.first_chars(1))).join(""),
    written,
    words,
  }
}

fn words_in(text: Str) -> List<Text> {
  text.split_in(separators).filter(word => not word.is_empty()).map(word => Text(word))
}

fn telling_words(all: [Text]) -> List<Text> {
  telling = all.filter_map(word => without_reference(word)).filter(word => not noise.has(word))
  if telling.is_empty() { all } else { telling }
}

fn without_wallets(words: [Text]) -> List<Text> {
  var kept = List<Text>()
  for word in words {
    letters = word.cut_in(numerals).0
    if letters == "pay" and wallets.has(kept.last() else "") {
      _ = kept.pop()
    } else if not wallets.has(letters.strip_suffix("pay") else "") {
      kept.push(word)
    }
  }

  kept
}

fn own_words(folded: Str) -> List<Text> {
  unnumbered = folded.split_in(gaps).filter(word => not is_bank_number(word))
  words = without_wallets(unnumbered.flat_map(word => words_in(word)))
  first = words.find_where(word => not is_wording(word)) else return []
  [without_reference(words[first]) else words[first]] + telling_words(words[first + 1..])
}

fn is_wording(word: Str) -> Bool {
  noise.has(word) or (bank_wording.has(word) and not wallets.has(word))
}

// A date or the end of a card's number, such as "12/03" or "xxxx0042". A shorter one may be a
// merchant, such as "7-11".
fn is_bank_number(word: Str) -> Bool {
  word.bytes.count(c => c.is_digit()) >= 4 and word.bytes.all(c => c == 'x' or c is not 'a'..='z')
}

// Drops a store's number or an order's code, but keeps a name that it's joined to. The single digit
// of "1password" is part of the name.
fn without_reference(word: Str) -> Text? {
  digits = word.bytes.count(c => c.is_digit())
  if digits <= 1 and digits < word.size { return word }

  letters = word.cut_in(numerals).0
  if letters.size >= 4 { letters } else { none }
}

// The start of a statement's name, which stays the same while the branch and the town change. It
// reaches past the bank's own wording, which other merchants' lines have too.
pub fn Name.stem(self) -> Text {
  words = telling_words(@written)
  first_own = words.find_where(word => not bank_wording.has(word)) else words.size
  words.first_items(max(2, first_own + 1)).join(" ")
}

pub fn Name.takes_tips(self) -> Bool { not @words.any(word => never_tipped.has(word)) }

// An airline's name may be any word, but its charge gives the ticket's number.
pub fn has_ticket_number(description: Str) -> Bool {
  unicode.split_where(description, c => not c.is_digit()).any(run => run.size == 13)
}

// Part of a name that turns up later in a description may be no more than its town.
pub fn likeness(printed: Name, merchant: Name) -> Likeness {
  found = likeness_anywhere(printed, merchant)
  if found != :same or merchant.is_all_in(printed) or merchant.opens(printed.own) {
    found
  } else {
    :similar
  }
}

// People write "Tartine" on one receipt and "Lunch at Tartine Manufactory" on the next.
pub fn is_one_merchant(a: Name, b: Name) -> Bool {
  likeness(a.without_note(), b) == :same or likeness(b.without_note(), a) == :same
}

fn Name.without_note(self) -> Name {
  Name { ..self, own: @own.filter(word => not generic.has(word)) }
}

fn likeness_anywhere(printed: Name, merchant: Name) -> Likeness {
  if printed.words.is_empty() or merchant.words.is_empty() { return :unlike }
  if is_run_together(printed, merchant) { return :same }

  distinctive = merchant.words.filter(word => word.size > 1 and not generic.has(word))
  sought = if distinctive.is_empty() { merchant.words } else { distinctive }
  found = sought.count(word => printed.words.any(shown => stands_for(shown, word)))
  if found == sought.size { return :same }

  has_half = found * 2 >= sought.size and not distinctive.is_empty()
  has_first_word = distinctive.any(word => stands_for(printed.words[0], word))
  if has_half or has_first_word { :similar } else { :unlike }
}

fn Name.is_all_in(self, printed: Name) -> Bool {
  @written.all(
    word => printed.written.has(word)
      or @is_word_in(word, printed.words)
      or (@words.has(word) and @is_split_in(printed.words))
  )
}

// Whether a description begins with all the words that it has of this name.
fn Name.opens(self, own: [Text]) -> Bool {
  end = own.find_where(shown => not @written.any(word => @is_word_in(word, [shown]))) else own.size
  (opening, rest) = (own[..end], own[end..])
  has_more_later = @words.any(word => @is_word_in(word, rest) and not @is_word_in(word, opening))
  @is_split_in(own) or (not opening.is_empty() and not has_more_later)
}

fn Name.is_word_in(self, word: Str, shown: [Text]) -> Bool {
  if shown.any(one => stands_for(one, word)) { return true }
  if not @words.has(word) { return false }

  // "philadelphia" is most of "philadelphiacab", but it has nothing of "cab".
  others = @words.filter(other => other != word).join("")
  shown.any(
    one => one.starts_with(@whole)
      or @has_initials(one)
      or (is_most_of(one, @whole) and not is_shortened(one, others))
  )
}

// Whether the whole name is there with its spaces changed, or as initials, as in "WHOLEFDS",
// "WAL-MART" and "AWS".
fn is_run_together(printed: Name, merchant: Name) -> Bool {
  merchant.is_split_in(printed.words)
    or printed.words.any(
      shown => shown == merchant.whole
        or merchant.has_initials(shown)
        or is_most_of(shown, merchant.whole)
    )
}

fn Name.is_split_in(self, shown: [Text]) -> Bool { shown.first_items(2).join("") == @whole }

fn Name.has_initials(self, shown: Str) -> Bool { shown.size >= 3 and shown == @initials }

fn is_most_of(shown: Str, whole: Str) -> Bool {
  is_long_enough = shown.size >= 6 and shown.size * 4 >= whole.size * 3
  is_long_enough and not generic.has(shown) and is_shortened(shown, whole)
}

// Whether a statement's word is this word, perhaps cut off, joined to another or without vowels.
fn stands_for(shown: Str, word: Str) -> Bool {
  if shown == word { return true }
  if shown.size < 3 or generic.has(shown) { return false }

  is_cut_off = shown.size >= 4 and word.starts_with(shown)
  is_joined =
    (word.size >= 4 and shown.starts_with(word)) or (word.size >= 5 and shown.contains(word))
  has_vowels = shown.bytes[1..].any(c => c is 'a' | 'e' | 'i' | 'o' | 'u')
  is_cut_off or is_joined or (not has_vowels and is_shortened(shown, word))
}

// Whether `short` is `long` with some letters left out, though not the first.
fn is_shortened(short: Str, long: Str) -> Bool {
  var kept = 0
  for c in long.bytes {
    if short.get(kept) == c { kept += 1 }
  }

  kept == short.size and short.get(0) == long.get(0)
}
