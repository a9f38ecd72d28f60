import ./examples { month_of }

// The heading of each proposal that these lists lead to.
fn headings(charges: Str, receipts: Str) -> List<Heading> {
  month_of(charges, receipts).advice().proposals.map(heading_for)
}

test "a conversion is rough unless every charge quotes the receipt's currency" {
  (charges, heading) = each(
    ("Dec 3 LUTETIA EUR 100.00 116.00", Heading.bulk),
    ("Dec 3 LUTETIA EUR 40.00 46.50\nDec 4 LUTETIA EUR 60.00 69.50", :bulk),
    ("Dec 3 LUTETIA 115.00", :conversion),
    ("Dec 3 LUTETIA CHF 96.00 116.00", :conversion),
    ("Dec 3 LUTETIA EUR 40.00 46.50\nDec 4 LUTETIA 69.50", :conversion),
    ("Dec 3 LUTETIA EUR 110.00 126.50", :tip),
  )
  expect headings(charges, "Dec 2 Lutetia €100") == [heading]
}

test "a receipt is somebody else's if it names a stranger, and a charge names a person" {
  (payer, named, heading) = each(
    ("Dana", "Sam", Heading.second_look),
    ("Dana Smith", "Sam Smith", :second_look),
    ("Дана", "Иван", :second_look),
    ("Dana Smith", "D. Smith", :bulk),
    ("Dana", "", :bulk),
    ("Dana", "-", :bulk),
    ("Dana", "4421", :bulk),
    ("Dana", "Visa 4421", :bulk),
    ("", "Sam", :bulk),
    ("-", "Sam", :bulk),
    ("4421", "Sam", :bulk),
    ("Card x4421", "Sam", :bulk),
  )
  above = "Date,Merchant,Amount,Cardholder\n"
  charges = each("Dec 3,LYFT,24.60,{payer}", "Dec 3,LYFT,4.60,\nDec 3,LYFT,20.00,{payer}")
  expect headings("{above}{charges}", "{above}Dec 2,Lyft,24.60,{named}") == [heading]
}

test "parts need a second look just if a 15th charge could be one of them" {
  (last, receipts, heading) = each(
    ("", "", Heading.bulk),
    ("Dec 23 AMAZON 60.00 Dana", "", :second_look),
    ("Dec 24 AMAZON 60.00 Dana", "", :bulk),
    ("Dec 5 AMAZON 183.18 Dana", "", :bulk),
    ("Dec 5 AMAZON -60.00 Dana", "", :bulk),
    ("Dec 5 STAPLES 60.00 Dana", "", :bulk),
    ("Dec 5 AMAZON 60.00 Sam", "", :bulk),
    ("Dec 5 AMAZON 61.00 Dana", "Dec 5 Amazon 61.00", :bulk),
  )
  others = "Dec 3 AMAZON 60.00 Dana\n".repeat(12)
  month = month_of(
    "{others}Dec 2 AMAZON 31.07 Dana\nDec 2 AMAZON 52.11 Dana\n{last}",
    "Dec 2 Amazon 83.18 Dana\n{receipts}",
  )
  in_parts = month.advice().proposals.filter(fit => fit.made.charges.size > 1)
  expect in_parts.map(heading_for) == [heading]
}

test "a whole charge isn't in doubt, however many smaller ones its merchant has" {
  charges = "Dec 3 AMAZON 60.00\n".repeat(20) + "Dec 3 AMAZON 83.18"
  expect headings(charges, "Dec 2 Amazon 83.18") == [:bulk]
}

test "parts are in doubt by their own receipt's search, whichever receipt led to them" {
  // Only the later receipt finds the parts, and the earlier one fits them better.
  month = month_of(
    "Dec 23 AMAZON 31.07\nDec 23 AMAZON 52.11\n" + "Dec 21 AMAZON 60.00\n".repeat(14),
    "Dec 21 Amazon 83.18\nDec 25 Amazon 83.18",
  )
  proposals = month.advice().proposals
  expect proposals.map(fit => (fit.made.receipt.date.day, heading_for(fit))) == [(21, :second_look)]
}

test "part of a name only goes in bulk if the description begins with it" {
  (merchant, printed, heading) = each(
    ("Nopa Restaurant", "TST* NOPA SAN FRANCISCO CA", Heading.bulk),
    ("Amazon", "AMZN Mktp US", :bulk),
    ("Hilton Chicago", "HILTON HOTELS CHICAGO IL", :bulk),
    ("DoorDash", "DD *DOORDASH THAIHOUSE", :bulk),
    ("Lyft", "APPLE PAY LYFT", :bulk),
    ("Apple", "APPLE.COM/BILL", :bulk),
    ("Chicago Taxi", "WALGREENS CHICAGO IL", :second_look),
    ("San Francisco Parking", "WALGREENS SAN FRANCISCO CA", :second_look),
    ("Marriott Hotel", "COURTYARD BY MARRIOTT", :second_look),
    ("Apple", "APPLE PAY LYFT", :second_look),
  )
  expect headings("Dec 4 {printed} 21.37", "Dec 3 {merchant} 21.37") == [heading]
}

test "what was paid with Apple Pay isn't an order from Apple" {
  charges = "Dec 4 APPLE PAY LYFT 9.00\nDec 4 APPLE PAY SHELL 20.00"
  expect headings(charges, "Dec 3 Apple 29.00").is_empty()
}
