import test_tabs { css }
import ../helpers { add_receipt, december_statement, go_to, open_january, owed, type_statement }

with test_tabs

test "last month's lines are left out one for one, and a second purchase is a charge of its own" {
  set_time_limit(3m)
  tab = open_january()
  type_statement(tab, [
    "2026-12-05,STAPLES,20.10,Dana", "2026-12-20,PAYMENT,-500.00,Dana", "2026-12-30,LYFT,24.60,Sam",
    "2026-12-30,LYFT,24.60,Sam", "2027-01-04,SHELL,30.00,Dana",
  ])
  expect tab.texts(css(".left-out .merchant")) == ["STAPLES", "PAYMENT", "LYFT"]
  expect tab.texts(css(".found"))[0] == "2 charges for $54.60, Dec 30, 2026 to Jan 4, 2027"
  expect tab.count(css(".credits")) == 0

  tab.click("Find matches")
  expect owed(tab)[4..] == ["Sam", "2 missing, for $49.20"] and tab.count(css(".alert")) == 0
  tab.click("Copy reminder for Sam")
  expect tab.copied() == """
    Hello Sam,

    The receipt for this charge is overdue. Could you send it to me?

    - Dec 30: LYFT, $24.60

    Could you also send me the receipt for this charge?

    - Dec 30: LYFT, $24.60

    Thank you!
    """

  missing = css(".stats > div:nth-last-child(2) dt + dd")
  go_to(tab, "Report")
  expect tab.texts(missing) == ["$216.77"]

  add_receipt(tab, "2026-12-30,Lyft,24.60,Sam")
  tab.click("Find matches")
  expect tab.is_visible("Which charge paid this?") and tab.count(css(".option")) == 2
  expect tab.count(css(".months")) == 1
  tab.click(css(".option:has(.months) button"))

  go_to(tab, "Lists")
  tab.type("Card charges", "")
  tab.click("Find matches")
  expect tab.count(css("dialog")) == 0
  go_to(tab, "Report")
  expect tab.texts(css("td .merchant")) == ["Lyft"] and tab.texts(missing) == ["$137.57"]
}

test "last month's whole statement adds nothing if it's pasted again" {
  set_time_limit(2m)
  tab = open_january()
  tab.paste("Card charges", december_statement)
  expect tab.count(css(".left-out .charge")) == 7
  tab.click("Find matches")
  expect tab.is_visible("0 of 4 settled")
}
