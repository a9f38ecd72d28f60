// Takes a merchant's name, or a statement's description, apart into the words that are compared.
part of merchants

// A name's words, in lower case and without accents. The examples are from "POS DEBIT 1204 7-11 THE
// LOOP".
pub type Name {
  // Every word: pos debit 1204 7 11 the loop.
  all_words: List<Text>,
  // Those that could identify a merchant, so no noise, number or wallet: debit loop.
  telling_words: List<Text>,
  // What a description begins with, once a processor's or a bank's wording is skipped. That's its
  // next word, even if it's a number, and then the telling ones: 7 loop.
  after_wording: List<Text>,
  // The telling words with no spaces, and their first letters.
  whole: Text,
  initials: Text,
}

// Payment processors, legal forms and the like, which say nothing about who was paid.
const noise = word_set("""
  sq tst pp paypal sp zettle sumup pos purchase www com net inc llc ltd co corp gmbh the and of
  le la les de du at for from to with
  """)

// These are in so many names, or in notes on a receipt, that sharing one proves nothing.
const generic = word_set("""
  air airlines airways bakery bar cab cafe city coffee company foods grill group hotel inn kitchen
  lines market office parking pizza restaurant services shop store taxi
  airport breakfast client dinner lunch ride team trip
  """)

// Some banks begin every line with a few of these.
const bank_wording = word_set("""
  authorised authorized card check checkcard contactless credit debit mastercard on online pay
  payment recurring transaction visa xxxx
  """)

// Before "pay", these name the phone that paid. Anywhere else they're merchants.
const wallets = word_set("apple google")

// A larger charge from one of these is another purchase, and not a tip.
const never_tipped = word_set("""
  adobe air airlines airways amazon apple buy costco depot dropbox fedex figma github google
  hardware ikea microsoft parking pharmacy slack software staples supplies supply target
  uline ups usps walmart zoom chevron exxon fuel gas oil
  """)

fn word_set(text: Str) -> Set<Text> { Set.of(text.words().list().map(word => Text(word))) }

const numerals = ascii_set("0123456789")
const gaps = ascii_set(" #*")
const separators = ascii_set_where(c => c is not 'a'..='z' | '0'..='9')

pub fn Name.new(text: Str) -> Name {
  folded = text_search.fold(text).replace("'", "").replace("’", "").replace("&", "")
  all_words = words_in(folded)
  telling_words = telling_among(without_wallets(all_words))
  Name {
    after_wording: words_after_wording(folded),
    whole: telling_words.join(""),
    initials: telling_words.map(word => Text(word.first_chars(1))).join(""),
    all_words,
    telling_words,
  }
}

fn words_in(text: Str) -> List<Text> {
  text.split_in(separators).filter(word => not word.is_empty()).map(word => Text(word))
}

fn telling_among(all: [Text]) -> List<Text> {
  telling = all.filter_map(word => without_reference(word)).filter(word => not noise.has(word))
  if telling.is_empty() { all } else { telling }
}

fn without_wallets(words: [Text]) -> List<Text> {
  var kept = List<Text>()
  for word in words {
    letters = word.cut_in(numerals).0
    if letters == "pay" and wallets.has(kept.last() else "") {
      _ = kept.pop()
    } else if not wallets.has(letters.strip_suffix("pay") else "") {
      kept.push(word)
    }
  }

  kept
}

fn words_after_wording(folded: Str) -> List<Text> {
  unnumbered = folded.split_in(gaps).filter(word => not is_bank_number(word))
  words = without_wallets(unnumbered.flat_map(word => words_in(word)))
  first =
    words.find_where(word => not noise.has(word) and not bank_wording.has(word)) else return []
  [without_reference(words[first]) else words[first]] + telling_among(words[first + 1..])
}

// A date or the end of a card's number, such as "12/03" or "xxxx0042". A shorter one may be a
// merchant, such as "7-11".
fn is_bank_number(word: Str) -> Bool {
  word.bytes.count(c => c.is_digit()) >= 4 and word.bytes.all(c => c == 'x' or c is not 'a'..='z')
}

// Drops a store's number or an order's code, but keeps a name that it's joined to. The single digit
// of "1password" is part of the name.
fn without_reference(word: Str) -> Text? {
  digits = word.bytes.count(c => c.is_digit())
  if digits <= 1 and digits < word.size { return word }

  letters = word.cut_in(numerals).0
  if letters.size >= 4 { letters } else { none }
}

// The start of a statement's name, which stays the same while the branch and the town change. It
// reaches past the bank's own wording, which other merchants' lines have too.
//
// Nicknames are saved as stems, so a name has to keep the stem that it's always had. That's why
// this doesn't use `telling_words`, which has no wallet: a saved nickname may be "apple pay jkl".
pub fn Name.stem(self) -> Text {
  words = telling_among(@all_words)
  first_own = words.find_where(word => not bank_wording.has(word) and not wallets.has(word))
  words.first_items(max(2, (first_own else words.size) + 1)).join(" ")
}

pub fn Name.takes_tips(self) -> Bool { not @telling_words.any(word => never_tipped.has(word)) }

// An airline's name may be any word, but its charge gives the ticket's number.
pub fn has_ticket_number(description: Str) -> Bool {
  unicode.split_where(description, c => not c.is_digit()).any(run => run.size == 13)
}
