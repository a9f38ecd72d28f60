// The words that name a currency when they come straight after a receipt's amount.

// ISO 4217's current codes, and the three that were withdrawn in 2025 and 2026.
const written_codes = """
  AED AFN ALL AMD ANG AOA ARS AUD AWG AZN BAM BBD BDT BGN BHD BIF BMD BND BOB BOV BRL BSD BTN BWP
  BYN BZD CAD CDF CHE CHF CHW CLF CLP CNY COP COU CRC CUC CUP CVE CZK DJF DKK DOP DZD EGP ERN ETB
  EUR FJD FKP GBP GEL GHS GIP GMD GNF GTQ GYD HKD HNL HTG HUF IDR ILS INR IQD IRR ISK JMD JOD JPY
  KES KGS KHR KMF KPW KRW KWD KYD KZT LAK LBP LKR LRD LSL LYD MAD MDL MGA MKD MMK MNT MOP MRU MUR
  MVR MWK MXN MXV MYR MZN NAD NGN NIO NOK NPR NZD OMR PAB PEN PGK PHP PKR PLN PYG QAR RON RSD RUB
  RWF SAR SBD SCR SDG SEK SGD SHP SLE SOS SRD SSP STN SVC SYP SZL THB TJS TMT TND TOP TRY TTD TWD
  TZS UAH UGX USD USN UYI UYU UYW UZS VED VES VND VUV WST XAD XAF XAG XAU XBA XBB XBC XBD XCD XCG
  XDR XOF XPD XPF XPT XSU XTS XUA XXX YER ZAR ZMW ZWG
  """

const iso_codes: List<Text> = written_codes.words().list().map(code => Text(code))
const punctuation = ascii_set("(). ")

// The symbol or the code that a word stands for. Codes only count in capitals, since some are
// names.
pub fn currency_mark(written: Str) -> Text? {
  word = written.trim_chars(punctuation)
  match word.lower_ascii().trim_suffix("s") {
    "euro" => "€"
    "pound" => "£"
    "yen" => "¥"
    "dollar" => "$"
    else => if iso_codes.has(word) { word } else { none }
  }
}
