fn compare(printed: Str, merchant: Str) -> Likeness { likeness(Name(printed), Name(merchant)) }

test "garbled names are recognized" {
  expect compare("SQ *BLUE BTL COFFEE 0412 OAKLAND CA", "Blue Bottle Coffee") == :same
  expect compare("AMZN Mktp US*2K4LL90Q1", "Amazon.com") == :same
  expect compare("WHOLEFDS SOM 10151", "Whole Foods Market") == :same
  expect compare("TST* CAFE DE FLORE", "Café de Flore") == :same
  expect compare("TRADER JOES #552", "Trader Joe’s") == :same
  expect compare("PAYPAL *MOOPRINT", "Moo Print") == :same
  expect compare("WAL-MART #2280", "Walmart") == :same
  expect compare("CHEVRON0091234 RENO", "Chevron") == :same
  expect compare("AWS EMEA", "Amazon Web Services") == :same
  expect compare("SOUTHWES 5262241", "Southwest Airlines") == :same
  expect compare("ATT*BILL PAYMENT", "AT&T") == :same
  expect compare("1PASSWORD TORONTO", "1Password") == :same
  expect compare("すし大 築地", "すし大") == :same
}

test "half of a name makes it similar" { expect compare("UBER *TRIP", "Uber Eats") == :similar }

test "a note on the receipt doesn't hide its merchant" {
  expect compare("TST* NOPA", "Team lunch at Nopa") == :same
  expect compare("LYFT *RIDE", "Lyft from SFO to Moscone") == :similar
  expect compare("LYFT *RIDE", "Uber ride") == :unlike
}

test "a shared trade, processor or number isn't a likeness" {
  expect compare("PEETS COFFEE", "Philz Coffee") == :unlike
  expect compare("SQ *TARTINE", "SQ Souvla") == :unlike
  expect compare("SHELL 0412", "Store 0412") == :unlike
  expect compare("YELLOW CAB", "City Cab") == :unlike
  expect compare("ZUNI RESTAURANT", "Restaurant Ox") == :unlike
  expect compare("***", "---") == :unlike
}

test "a name that has any word is the same as itself" (text: Text) {
  if not Name(text).words.is_empty() { expect compare(text, text) == :same }
}

expect Name("SQ *JKL HOSPITALITY 0412 OAKLAND").stem() == Name("JKL Hospitality #77 Reno").stem()
expect Name("IMPARK00270154U").stem() == "impark"
expect Name("Nopa").takes_tips() and not Name("Staples").takes_tips()
