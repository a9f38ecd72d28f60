import ./examples { charge, euro_receipt, receipt }

fn tip_on(bill: Amount, charged: Amount) -> Money? {
  usual_match(receipt(1, "Nopa", bill), [charge(2, "NOPA", charged)], 1)?.tip
}

// The tip and the exchange difference on a receipt for €100, which is worth $115.
fn abroad(charged: Amount, euros: Amount? = none) -> (Money, Money)? {
  bill = euro_receipt(1, "Flore", 100.00)
  made = try usual_match(bill, [charge(2, "FLORE", charged, euros: euros)], 1.15)
  (made.tip, made.exchange)
}

test "a usual tip is up to 30%, or up to 2.00 on a small bill" {
  expect tip_on(40.00, 40.00) == 0.00
  expect tip_on(40.00, 52.00) == 12.00 and tip_on(40.00, 52.01) is none
  expect tip_on(4.50, 6.50) == 2.00 and tip_on(4.50, 6.51) is none
  expect tip_on(40.00, 39.99) is none
  expect tip_on(-40.00, -39.00) is none
}

test "a usual exchange difference is up to 10% either way" {
  expect abroad(126.50) == (0.00, 11.50) and abroad(126.51) is none
  expect abroad(103.50) == (0.00, -11.50) and abroad(103.49) is none
}

test "a quoted foreign amount tells the tip from the exchange difference" {
  expect abroad(117.00, euros: 100.00) == (0.00, 2.00)
  expect abroad(128.70, euros: 110.00) == (11.50, 2.20)
  expect abroad(115.00, euros: 98.00) is none
}
