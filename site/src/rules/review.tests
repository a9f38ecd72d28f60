import ./examples { month_of }

// The heading of each proposal that these lists lead to.
fn headings(charges: Str, receipts: Str) -> List<Heading> {
  month_of(charges, receipts).advice().proposals.map(heading_for)
}

test "a conversion is rough unless every charge quotes the receipt's currency" {
  (charges, heading) = each(
    ("Dec 3 LUTETIA EUR 100.00 116.00", Heading.bulk),
    ("Dec 3 LUTETIA EUR 40.00 46.50\nDec 4 LUTETIA EUR 60.00 69.50", :bulk),
    ("Dec 3 LUTETIA 115.00", :conversion),
    ("Dec 3 LUTETIA CHF 96.00 116.00", :conversion),
    ("Dec 3 LUTETIA EUR 40.00 46.50\nDec 4 LUTETIA 69.50", :conversion),
    ("Dec 3 LUTETIA EUR 110.00 126.50", :tip),
  )
  expect headings(charges, "Dec 2 Lutetia €100") == [heading]
}

test "a receipt is somebody else's if it names a stranger, and a charge names a person" {
  (payer, named, heading) = each(
    ("Dana", "Sam", Heading.second_look),
    ("Dana Smith", "Sam Smith", :second_look),
    ("Дана", "Иван", :second_look),
    ("Dana Smith", "D. Smith", :bulk),
    ("Dana", "", :bulk),
    ("Dana", "-", :bulk),
    ("Dana", "4421", :bulk),
    ("Dana", "Visa 4421", :bulk),
    ("", "Sam", :bulk),
    ("-", "Sam", :bulk),
    ("4421", "Sam", :bulk),
    ("Card x4421", "Sam", :bulk),
  )
  above = "Date,Merchant,Amount,Cardholder\n"
  charges = each("Dec 3,LYFT,24.60,{payer}", "Dec 3,LYFT,4.60,\nDec 3,LYFT,20.00,{payer}")
  expect headings("{above}{charges}", "{above}Dec 2,Lyft,24.60,{named}") == [heading]
}
