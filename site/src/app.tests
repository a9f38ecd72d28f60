import test_tabs { css }
import ./helpers {
  card_for, go_to, open_january, open_sample, open_saved, open_with, proposed, start_new_month,
}

with test_tabs

test "the sample month can be worked through to its report" {
  set_time_limit(3m)
  tab = open_sample()
  expect tab.texts(css(".steps .badge")) == ["12", "2", "4", "25"]
  tab.click("Accept these 7")
  for merchant in ["Blue Bottle Coffee", "Nopa", "Café de Flore", "Heathrow Express", "Sketch"] {
    tab.press_in("Accept {merchant}", "enter")
  }

  tab.click("Decide the close calls")
  tab.press_in(css("article:first-child .option:first-child button"), "enter")
  tab.press_in(css("article:first-child .option:first-child button"), "enter")

  tab.click("Match the leftovers")
  tab.drag(card_for("$46.00"), card_for("$54.00"))
  tab.drag(css(".receipts strong", text: "$32.00"), css(".charges strong", text: "$32.00"))
  tab.drag(card_for("$420.00"), card_for("$695.00"))
  tab.drag(card_for("$275.00"), card_for("$695.00"))
  tab.click("1 proposal")
  tab.click("Accept Tartine")

  // One Lyft receipt has no charge, and mustn't leave the user stuck.
  tab.click("Match the leftovers")
  tab.click("See what's missing")
  tab.click("Waive FOREIGN TRANSACTION FEE")
  expect tab.texts(css(".owed"))
    == ["1 missing, for $18.99", "1 missing, for $58.03", "1 missing, for $15.99"]
  expect tab.is_visible("23 of 26 settled") and tab.attribute(css("progress"), "max") == "26"

  go_to(tab, "Report")
  expect tab.texts(css(".stats dt + dd")) == ["$4,324.11", "$4,227.23", "$93.01", "$3.87"]
  expect tab.texts(css(".equation span")) == ["$72.96 of tips", "$14.95 of exchange differences"]
}

const example_charges = """
  Dec 3   STAPLES 00114            20.10  Dana
  Dec 5   TST* NOPA SAN FRANCISCO  48.00  Dana
  Dec 6   AMZN MKTP                24.99  Sam
  Dec 8   AMZN MKTP                35.01  Sam
  Dec 9   JKL HOSPITALITY          14.00  Sam
  Dec 10  SHELL OIL                31.50  Sam
  Dec 12  LYFT RIDE                18.40  Dana
  Dec 15  STAPLES REFUND           -5.00  Dana
  """

const example_receipts = """
  Dec 2   Staples  20.10
  Dec 3   Nopa     40.00
  Dec 5   Amazon   60.00
  Dec 8   Tartine  14.00
  """

test "README.md's example runs as it's shown" {
  set_time_limit(2m)
  tab = open_with(example_charges, example_receipts)
  expect proposed(tab) == ["Staples", "Amazon", "Nopa"] and tab.is_visible("Billed in 2 parts")
  tab.click("Accept these 2")
  expect proposed(tab) == ["Nopa"] and tab.texts(css("main h2")) == ["Check the tip"]
  tab.click("Accept Nopa")
  tab.click("Match the leftovers")
  tab.drag(css(".line .merchant", text: "Tartine"), css(".line .merchant", text: "JKL HOSPITALITY"))
  expect tab.has_text(css("body"), "Learned that “JKL HOSPITALITY” is Tartine.")

  go_to(tab, "Missing")
  expect tab.texts(css("article h2, article .figure, article .printed"))
    == ["Dana", "Dec 12", "LYFT RIDE", "$18.40", "Sam", "Dec 10", "SHELL OIL", "$31.50"]
  expect tab.texts(css("aside .printed")) == ["STAPLES REFUND"]

  go_to(tab, "Report")
  expect tab.texts(css(".equation"))
    == ["$134.10 of receipts, $8.00 of tips and $0.00 of exchange differences make $142.10."]
  expect tab.texts(css(".stats dt + dd")) == ["$187.00", "$142.10", "$49.90", "-$5.00"]
}

test "a line that couldn't be read is still mentioned on the later screens" {
  tab = open_with("Dec 5 NOPA 48.00\nDec 6 SHELL", "")
  expect tab.has_text(css(".alert"), "1 pasted line couldn't be read")
}

test "damaged storage gives an empty month, and says so" {
  tab = open_saved(`{"book":7}`)
  expect tab.has_text(css(".alert"), "saved month couldn't be read")
  expect tab.is_visible("Try a sample month")
}

test "every screen fits a phone" {
  set_time_limit(3m)
  tab = open_sample()
  tab.click("Accept Amazon")
  tab.resize(390, 800)
  for step in Step.all {
    go_to(tab, step.label)
    expect not tab.overflows_horizontally(css("html"))
  }
}

test "random use doesn't break the page" {
  set_time_limit(3m)
  open_sample().run_random_steps(80)
}

test "random use doesn't break a month that has carried charges" {
  set_time_limit(3m)
  open_january().run_random_steps(60)
}

test "a month of 600 charges is matched, and the rest are carried" {
  set_time_limit(3m)
  merchants = ["Amazon", "Staples", "United Airlines", "Google Cloud", "Target", "Nopa"]
  var charges = "", receipts = ""
  for n in 0..600 {
    amount = "{10 + n}.{(n * 37 % 100).zero_pad(2)}"
    merchant = merchants[n % 6]
    charges.add(
      "Dec {2 + n % 28} {merchant.upper_ascii()} {amount} {["Al", "Bo", "Cy", "Di", "Ed"][n % 5]}\n"
    )
    if n % 7 != 0 { receipts.add("Dec {1 + n % 28} {merchant} {amount}\n") }
  }

  tab = open_with(charges, receipts)
  tab.click("Accept these 514")
  expect tab.is_visible("514 of 600 settled")

  start_new_month(tab)
  tab.paste("Card charges", "{charges}Dec 31 SHELL 30.00 Al")
  expect tab.count(css(".left-out .charge")) == 600
  tab.click("Find matches")
  expect tab.is_visible("0 of 87 settled")
}

test "a month of identical fares is all left to the user" {
  set_time_limit(3m)
  fares = List.filled_by(120, n => "Dec {1 + n % 30} BART 2.90").join("\n")
  tab = open_with(fares, fares)
  expect tab.count(css("article")) == 10
    and tab.is_visible("110 more will follow as you answer these.")
  tab.click(css("article:first-child .option:first-child button"))
  expect tab.is_visible("1 of 120 settled")
}

test "a month of equal charges and weekly invoices is left to the user" {
  set_time_limit(3m)
  daily = List.filled_by(28, n => "Dec {n + 1} FACEBK ADS 25.00").join("\n")
  weekly = List.filled_by(4, n => "Dec {1 + 7 * n} Facebook 150.00").join("\n")
  tab = open_with(daily, weekly)
  tab.click(css("article:first-child .option:first-child button"))
  expect tab.is_visible("6 of 28 settled")
}
