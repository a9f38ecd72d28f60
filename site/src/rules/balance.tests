import json
import ./examples { charge, euro_receipt, receipt }

test "a tip is kept apart from the receipt" {
  made = Match(receipt(1, "Nopa", 40.00), [charge(2, "NOPA", 48.00)], tip: 8.00)
  expect (made.value, made.tip, made.exchange, made.charged()) == (40.00, 8.00, 0.00, 48.00)
}

test "a foreign receipt has its tip and its exchange difference apart" {
  made = Match(euro_receipt(1, "Flore", 40.00), [charge(2, "FLORE", 50.07)], tip: 4.60, rate: 1.15)
  expect (made.value, made.tip, made.exchange) == (46.00, 4.60, -0.53)
}

test "the parts of an order have to add up to the cent" {
  parts = [charge(2, "AMZN", 10.01), charge(4, "AMZN", 19.99)]
  expect Match(receipt(1, "Amazon", 30.00), parts).charged() == 30.00
  expect Match(receipt(1, "Amazon", 30.01), parts) fails :short(0.01)
  expect Match(receipt(1, "Amazon", 29.99), parts) fails :over(0.01)
}

test "a charge can't be counted twice, and there has to be one" {
  half = charge(2, "AMZN", 15.00)
  expect Match(receipt(1, "Amazon", 30.00), [half, half]) fails :repeated_charge
  expect Match(receipt(1, "Amazon", 0.00), []) fails :no_charges
}

test "a large gap can't pass as a tip or an exchange difference" {
  expect Match(
    receipt(1, "Nopa", 40.00),
    [charge(2, "NOPA", 80.01)],
    tip: 40.01,
  ) fails :unlikely_tip
  expect Match(receipt(1, "Nopa", 40.00), [charge(2, "NOPA", 39.00)], tip: -1) fails :unlikely_tip

  hotel = euro_receipt(1, "Lutetia", 100.00)
  expect Match(hotel, [charge(2, "LUTETIA", 120.00)]).exchange == 20.00
  expect Match(hotel, [charge(2, "LUTETIA", 120.01)]) fails :over(20.01)
  expect Match(hotel, [charge(2, "LUTETIA", 79.99)]) fails :short(20.01)
}

test "a refund balances against its credit note" {
  expect Match(receipt(1, "Staples", -12.50), [charge(2, "STAPLES", -12.50)]).value == -12.50
}

test "a saved match that doesn't balance isn't loaded" {
  saved = json.encode(Match(receipt(1, "Nopa", 40.00), [charge(2, "NOPA", 48.00)], tip: 8.00))
  expect json.try_decode<Match>(saved) is not none
  expect json.try_decode<Match>(saved.replace("48.00", "48.01")) is none
}
