import test_tabs { css, open_tab }
import ../helpers { card_for, go_to, open_with }

with test_tabs

test "an order can't be matched until all its parts are picked" {
  tab = open_with(
    "Dec 21 MLKN 420.00\nDec 22 MLKN 9.00\nDec 23 MLKN 275.00",
    "Dec 19 Herman Miller 695.00",
  )
  tab.click(card_for("$695.00"))
  tab.click(card_for("$420.00"))
  expect tab.has_text(css(".tray"), "$275.00 short") and tab.is_disabled("Match")
  expect tab.texts(css(".hinted strong")) == ["$275.00"]

  tab.click(card_for("$275.00"))
  expect tab.is_visible("Herman Miller, $695.00, against 2 charges for $695.00")
  tab.click("Match")
  expect tab.texts(css(".line strong")) == ["$9.00"] and tab.count(css(".tray")) == 0
}

test "a generous tip can be confirmed, but not one that's larger than the bill" {
  tab = open_with("Dec 5 JKL 60.00\nDec 5 XYZ 90.00", "Dec 3 Nopa 40.00")
  tab.click(card_for("$40.00"))
  tab.click(card_for("$90.00"))
  expect tab.has_text(css(".tray"), "$50.00 over") and tab.is_disabled("Match")
  tab.click(card_for("$60.00"))
  tab.click(card_for("$90.00"))
  expect tab.texts(css(".sum dd")) == ["$40.00", "+$20.00", "$60.00"] and tab.is_enabled("Match")
}

test "an unknown currency asks for its rate, and a tip comes out of the exchange difference" {
  tab = open_with(
    "Dec 5 TALISMAN 43.00",
    "Date,Merchant,Total\nDec 3,Talisman,KES 5000\nDec 3,Flore,€37",
  )
  tab.click(card_for("$43.00"))
  tab.click(css(".receipt .merchant", text: "Talisman"))
  expect tab.is_visible("Enter the exchange rate.")
  tab.type("USD per KES", "0.0077")
  tab.type("Tip in USD", "5")
  expect tab.texts(css(".sum dd")) == ["$38.50", "+$5.00", "−$0.50", "$43.00"]

  // Neither figure carries over to another receipt.
  tab.click(card_for("€37.00"))
  expect tab.texts(css(".sum dd")) == ["$42.55", "+$0.45", "$43.00"]
}

test "a match can be made or dropped by the keyboard alone" {
  tab = open_with("Dec 5 JKL 48.00", "Dec 3 Nopa 40.00")
  tab.press_in(css(".charges .line"), "enter")
  tab.press("escape")
  expect tab.count(css(".tray")) == 0
  tab.press("enter")
  tab.press_in(css(".receipts .line"), "enter")
  tab.press_in("Match", "enter")
  expect tab.is_visible("No charges are left over.")
}

test "a match teaches a nickname, which finds the next one" {
  tab = open_with(
    "Dec 4 SQ *JKL HOSP 01 54.00\nDec 18 JKL HOSP 02 132.00",
    "Dec 3 Tartine 46.00\nDec 17 Tartine 112.50",
  )
  tab.click(card_for("$54.00"))
  tab.click(card_for("$46.00"))
  tab.click("Match")
  expect tab.is_visible("Matched Tartine, with a tip of $8.00. Learned that “JKL HOSP” is Tartine.")
  tab.click("1 proposal")
  expect tab.is_visible("A nickname you taught")
    and tab.texts(css(".receipt strong")) == ["$112.50"]
}

test "two identical charges can be picked as an order's parts" {
  tab = open_with("Dec 5 MLKN 50.00\n".repeat(3), "Dec 3 Herman Miller 100.00\n".repeat(2))
  tab.click(css(".receipts .line:last-child"))
  tab.click(css(".charges .line:first-child"))
  tab.click(css(".charges .line:last-child"))
  tab.click("Match")
  expect tab.texts(css(".line strong")) == ["$50.00", "$100.00"]
}

test "a rate that's entered while lines are picked is used for them, and their tip stays" {
  tab = open_with("Dec 5 JKL 118.50", "Dec 3 Flore €100")
  tab.click(card_for("$118.50"))
  tab.click(card_for("€100.00"))
  tab.type("Tip in USD", "5")
  tab.click("Nicknames & rates")
  tab.type(css("dialog input"), "1.1")
  tab.click("Done")
  expect tab.texts(css(".sum dd")) == ["$110.00", "+$5.00", "+$3.50", "$118.50"]
}

test "the picked lines follow the month's rate, however that changes" {
  set_time_limit(2m)
  tab = open_with("Dec 5 JKL 113.50", "Dec 3 Flore €100")
  other = open_tab("/")
  tab.click("Nicknames & rates")
  tab.type("USD per EUR", "1.1")
  tab.click("Done")
  tab.click(card_for("$113.50"))
  tab.click(card_for("€100.00"))
  tab.click("Undo")
  expect tab.texts(css(".sum dd"))[0] == "$115.00"
  tab.click("Redo")
  expect tab.texts(css(".sum dd"))[0] == "$110.00"

  other.click("Nicknames & rates")
  other.type("USD per EUR", "1.2")
  other.click("Done")
  expect tab.texts(css(".sum dd"))[0] == "$120.00"
}

test "a rate that's typed in the tray stays as more parts are picked" {
  tab = open_with("Dec 5 JKL 60.00\nDec 6 JKL 53.50", "Dec 3 Flore €100")
  tab.click(card_for("€100.00"))
  tab.type("USD per EUR", "1.1")
  tab.click(card_for("$60.00"))
  tab.click(card_for("$53.50"))
  expect tab.texts(css(".sum dd")) == ["$110.00", "+$3.50", "$113.50"]
}

test "a notice moves to the top of the window while the picked lines are showing" {
  set_time_limit(2m)
  tab = open_with("Dec 4 AAAA 11.00\nDec 5 BBBB 12.00", "Dec 4 Nopa 11.00\nDec 5 Shell 12.00")
  tab.resize(1280, 800)
  tab.drag(css(".line .merchant", text: "Nopa"), css(".line .merchant", text: "AAAA"))
  expect tab.bounding_box(css(".toast")).y > 650.0

  tab.click(css(".line .merchant", text: "Shell"))
  notice = tab.bounding_box(css(".toast"))
  expect notice.y < 150.0 and not notice.overlaps(tab.bounding_box(css(".tray")))

  if each(true, false) { tab.click("Clear") } else { go_to(tab, "Missing") }
  expect tab.bounding_box(css(".toast")).y > 650.0
}
