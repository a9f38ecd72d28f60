fn compare(printed: Str, merchant: Str) -> Likeness { likeness(Name(printed), Name(merchant)) }

test "a name's three lists of words" {
  name = Name("POS DEBIT 1204 7-11 THE LOOP")
  expect name.all_words.join(" ") == "pos debit 1204 7 11 the loop"
  expect name.telling_words == ["debit", "loop"] and name.after_wording == ["7", "loop"]
}

test "garbled names are recognized" {
  expect compare("SQ *BLUE BTL COFFEE 0412 OAKLAND CA", "Blue Bottle Coffee") == :same
  expect compare("AMZN Mktp US*2K4LL90Q1", "Amazon.com") == :same
  expect compare("WHOLEFDS SOM 10151", "Whole Foods Market") == :same
  expect compare("TST* CAFE DE FLORE", "Café de Flore") == :same
  expect compare("TRADER JOES #552", "Trader Joe’s") == :same
  expect compare("PAYPAL *MOOPRINT", "Moo Print") == :same
  expect compare("WAL-MART #2280", "Walmart") == :same
  expect compare("CHEVRON0091234 RENO", "Chevron") == :same
  expect compare("AWS EMEA", "Amazon Web Services") == :same
  expect compare("SOUTHWES 5262241", "Southwest Airlines") == :same
  expect compare("ATT*BILL PAYMENT", "AT&T") == :same
  expect compare("1PASSWORD TORONTO", "1Password") == :same
  expect compare("すし大 築地", "すし大") == :same
}

test "half of a name makes it similar" { expect compare("UBER *TRIP", "Uber Eats") == :similar }

test "a note on the receipt doesn't hide its merchant" {
  expect compare("TST* NOPA", "Team lunch at Nopa") == :same
  expect compare("LYFT *RIDE", "Lyft from SFO to Moscone") == :similar
  expect compare("LYFT *RIDE", "Uber ride") == :unlike
}

test "a shared trade, processor or number isn't a likeness" {
  expect compare("PEETS COFFEE", "Philz Coffee") == :unlike
  expect compare("SQ *TARTINE", "SQ Souvla") == :unlike
  expect compare("SHELL 0412", "Store 0412") == :unlike
  expect compare("YELLOW CAB", "City Cab") == :unlike
  expect compare("ZUNI RESTAURANT", "Restaurant Ox") == :unlike
  expect compare("***", "---") == :unlike
}

test "a name that has any word is the same as itself" (text: Text) {
  if not Name(text).telling_words.is_empty() { expect compare(text, text) == :same }
}

expect Name("SQ *JKL HOSPITALITY 0412 OAKLAND").stem() == Name("JKL Hospitality #77 Reno").stem()
expect Name("IMPARK00270154U").stem() == "impark"
expect Name("Nopa").takes_tips() and not Name("Staples").takes_tips()

const wordings = [
  "",
  "TST* ",
  "PAYPAL *",
  "POS DEBIT ",
  "CHECKCARD 1204 ",
  "PURCHASE AUTHORIZED ON 12/03 ",
  "DEBIT CARD PURCHASE XXXX0042 ",
  "APPLE PAY SQ *",
]

test "a merchant that's named for a town is itself, and no other shop in that town" {
  (start, town) = (each(wordings), each("Reno", "Philadelphia", "San Francisco"))
  merchant = each("~ Taxi", "~ Cab", "Hotel ~", "~ Airport Parking", "Le ~", "~ 24", "~ L")
  other = each("WALGREENS #4410", "7-11", "76", "CVS0123", "APPLE", "GOOGLE", "PIZZA")
  name = merchant.replace("~", town)
  printed = each(town, town.replace(" ", ""))
  expect compare("{start}{other} {printed} US", name) != :same
  expect compare("{start}{town} 0412 US", name) == :same
}

// No word here could be another that's garbled. The last two are in many names.
const plain_words = ["HILTON", "CHICAGO", "NOPA", "ZUNI", "TAXI", "HOTEL"]

type Word = Int where 0 <= it < 6

test "a name is fully recognized just if it's all there, or what's there comes first" (
  in_description: List<Word>,
  in_name: [Word; 3],
) {
  (shown, name) = (in_description.first_items(5), in_name.first_items(each(1..=3)))
  printed = shown.map(word => Text(plain_words[word])).join(" ")
  merchant = name.map(word => Text(plain_words[word])).join(" ")
  found = compare("{each(wordings)}{printed}", merchant)

  has_all = name.all(word => shown.has(word))
  has_telling = name.any(word => word < 4) and name.all(word => word >= 4 or shown.has(word))
  opening = shown.first_items(shown.find_where(word => not name.has(word)) else shown.size)
  comes_first = name.all(word => opening.has(word) == shown.has(word))
  expect (found == :same) == (has_all or (has_telling and comes_first))

  // Any recognized name ranks alike, so one that's in doubt keeps its place.
  if has_telling { expect found != :unlike }
}

test "a garbled name that begins a description needs none of a note's words" {
  (printed, merchant) = each(
    ("BLUE BTL 0412 OAKLAND", "Blue Bottle Coffee"),
    ("WHOLEFDS SOM", "The Whole Foods Market"),
    ("WAL-MART #2280", "Walmart.com"),
    ("CHEVRON0091234 RENO", "Chevron trip"),
    ("AWS EMEA", "Amazon Web Services Inc"),
    ("99 RANCH #12", "99 Ranch Market"),
    ("CREDIT KARMA", "Credit Karma Services"),
    ("APPLE.COM/BILL", "Apple Store"),
    ("FLORE DE PARIS", "Café Flore Paris"),
  )
  expect compare("{each("", "SQ *")}{printed}", merchant) == :same
}

test "the phone that paid says nothing of who was paid" {
  wallet = each("APPLE PAY", "ApplePay", "APPLE PAY4421", "GOOGLE PAY")
  shop = each("LYFT", "WAL-MART", "APPLE STORE", "GOOGLE *CLOUD", "1204", "")
  printed = each("{wallet} {shop}", "{shop} - {wallet}")
  merchant = each("Apple", "Apple Store", "Google", "Lyft ride", "Walmart")
  expect compare(printed, merchant) == compare(shop, merchant)
  expect Name(printed).takes_tips() == Name(shop).takes_tips()
}
