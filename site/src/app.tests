import test_tabs { css, open_tab }
import ./helpers { card_for, go_to, open_sample, open_with }

with test_tabs

test "the sample month can be worked through to its report" {
  set_time_limit(3m)
  tab = open_sample()
  expect tab.texts(css(".steps .badge")) == ["12", "2", "4", "25"]
  tab.click("Accept these 11")
  tab.click("Accept Sketch")

  tab.click("Decide the close calls")
  tab.press_in(css("article:first-child .option:first-child button"), "enter")
  tab.press_in(css("article:first-child .option:first-child button"), "enter")

  tab.click("Match the leftovers")
  tab.drag(card_for("$46.00"), card_for("$54.00"))
  tab.drag(css(".receipts strong", text: "$32.00"), css(".charges strong", text: "$32.00"))
  tab.drag(card_for("$420.00"), card_for("$695.00"))
  tab.drag(card_for("$275.00"), card_for("$695.00"))
  tab.click("1 proposal")
  tab.click("Accept Tartine")

  // One Lyft receipt has no charge, and mustn't leave the user stuck.
  tab.click("Match the leftovers")
  tab.click("See what's missing")
  tab.click("Waive FOREIGN TRANSACTION FEE")
  expect tab.texts(css(".owed"))
    == ["1 missing, for $18.99", "1 missing, for $58.03", "1 missing, for $15.99"]
  expect tab.is_visible("23 of 26 settled") and tab.attribute(css("progress"), "max") == "26"

  go_to(tab, "Report")
  expect tab.texts(css(".stats dt + dd")) == ["$4,324.11", "$4,227.23", "$93.01", "$3.87"]
  expect tab.texts(css(".equation span")) == ["$72.96 of tips", "$14.95 of exchange differences"]
}

test "a line that couldn't be read is still mentioned on the later screens" {
  tab = open_with("Dec 5 NOPA 48.00\nDec 6 SHELL", "")
  expect tab.has_text(css(".alert"), "1 pasted line couldn't be read")
}

test "damaged storage gives an empty month, and says so" {
  tab = open_tab("/")
  tab.store(:local, "month", `{"book":7}`)
  tab.reload()
  expect tab.has_text(css(".alert"), "saved month couldn't be read")
  expect tab.is_visible("Try a sample month")
}

test "every screen fits a phone" {
  set_time_limit(3m)
  tab = open_sample()
  tab.click("Accept Amazon")
  tab.resize(390, 800)
  for step in Step.all {
    go_to(tab, step.label)
    expect not tab.overflows_horizontally(css("html"))
  }
}

test "random use doesn't break the page" {
  set_time_limit(3m)
  open_sample().run_random_steps(80)
}
