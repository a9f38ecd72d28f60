import test_tabs { BrowserTab, css, open_blank_tab, wait }
import ../helpers { card_for, open_with }

with test_tabs

fn open_leftovers() -> BrowserTab {
  open_with(
    "Dec 4 JKL 54.00\nDec 21 MLKN 420.00\nDec 23 MLKN 275.00",
    "Dec 3 Tartine 46.00\nDec 19 Herman Miller 695.00",
  )
}

fn left_over(tab: BrowserTab) -> List<Text> { tab.texts(css(".line strong")) }

fn hold_over(tab: BrowserTab, from: Str, to: Str) {
  tab.point_at(card_for(from), 5.0, 5.0)
  tab.pointer_down()
  tab.point_at(card_for(to), 2.0, 2.0)
  tab.point_at(card_for(to), 20.0, 5.0)
}

test "a receipt and a charge can be dragged together from either side" {
  set_time_limit(2m)
  (from, to) = each(("$46.00", "$54.00"), ("$54.00", "$46.00"))
  tab = open_leftovers()
  tab.drag(card_for(from), card_for(to))
  expect left_over(tab) == ["$420.00", "$275.00", "$695.00"]
  expect tab.is_visible("Matched Tartine, with a tip of $8.00. Learned that “JKL” is Tartine.")
}

test "an order is matched when its last part is dragged on" {
  set_time_limit(2m)
  tab = open_leftovers()
  tab.drag(card_for("$420.00"), card_for("$695.00"))
  expect tab.has_text(css(".tray"), "$275.00 short") and left_over(tab).size == 5
  tab.drag(card_for("$275.00"), card_for("$695.00"))
  expect left_over(tab) == ["$54.00", "$46.00"] and tab.count(css(".tray")) == 0
}

test "Escape abandons a drag" {
  set_time_limit(2m)
  tab = open_leftovers()
  hold_over(tab, "$46.00", "$54.00")
  expect tab.texts(css(".target.hinted strong")) == ["$54.00"] and tab.count(css(".dragged")) == 1
  tab.press("escape")
  tab.pointer_up()
  expect left_over(tab).size == 5 and tab.count(css(".tray, .dragged, .target")) == 0
}

test "a drop on the same card or the same list does nothing" {
  set_time_limit(2m)
  tab = open_leftovers()
  hold_over(tab, "$46.00", each("$46.00", "$695.00"))
  tab.pointer_up()
  expect left_over(tab).size == 5 and tab.count(css(".tray, .dragged")) == 0
}

test "a finger drags a card after resting on it" {
  set_time_limit(2m)
  open_leftovers().close()
  tab = open_blank_tab()
  tab.add_touch_screen()
  tab.visit("/")
  tab.finger_down(card_for("$46.00"), 5.0, 5.0)
  wait(1s)
  tab.finger_move(card_for("$54.00"), 5.0, 5.0)
  tab.finger_up()
  expect left_over(tab) == ["$420.00", "$275.00", "$695.00"]
}
