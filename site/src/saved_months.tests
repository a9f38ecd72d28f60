// Months that earlier versions of the page saved, which have to go on opening.
import test_tabs { css }
import ./helpers { go_to, open_saved, owed, question }

with test_tabs

// The first version of the page saved this. It has a tip on an airfare, a receipt that was read
// without its tax, and charges that were read without their cardholders.
const earlier_month: Str = embed "../test_data/earlier_month.json"

test "a month that an earlier version saved opens with its matches" {
  set_time_limit(2m)
  tab = open_saved(earlier_month)
  expect tab.is_visible("2 of 3 settled")
  go_to(tab, "Report")
  expect tab.texts(css("td .merchant")).sorted() == ["Lowes", "United"]
  expect tab.has_text(css(".equation"), "$80.85 of tips")
}

test "a saved month that would now be read differently says so, until it's read again" {
  tab = open_saved(earlier_month)
  go_to(tab, "Lists")
  expect tab.has_text(css(".alert"), "now read differently")
  tab.click("Find matches")
  tab.click("Undo and go on")
  expect tab.count(css(".alert")) == 0 and tab.texts(css(".sum dd")) == ["$54.25", "$54.25"]
  tab.click("Undo")
  expect tab.is_visible("2 of 3 settled")
}

// This was saved before charges could be carried. Staples is matched, and PARKING is waived.
const december_month: Str = embed "../test_data/december_month.json"

test "a month from before charges were carried opens with its match and its waiver" {
  tab = open_saved(december_month)
  expect tab.is_visible("3 of 7 settled") and tab.count(css(".alert")) == 0
  go_to(tab, "Missing")
  expect tab.texts(css("article .printed")) == ["NOPA", "AMAZON", "SNCF", "LYFT"]
  expect tab.texts(css("aside .printed")) == ["PARKING", "PAYMENT"]
  expect not tab.has_text(css("main"), "Carried")
}

// This was saved when a town's name was enough for the bulk. Chicago Taxi is matched with Starbucks
// and Walgreens.
const taxi_month: Str = embed "../test_data/taxi_month.json"

test "a match that would now need a second look is kept, even by Find matches" {
  set_time_limit(2m)
  tab = open_saved(taxi_month)
  expect tab.is_visible("3 of 4 settled") and tab.count(css(".alert")) == 0
  go_to(tab, "Lists")
  tab.click("Find matches")
  expect question(tab).is_empty() and owed(tab) == ["Dana", "1 missing, for $36.00"]
  expect tab.texts(css("article .printed")) == ["CHICAGO TAXI"]
}

// This was saved when 7-11 was taken for a date. Its one charge, at "Dana", is waived.
const seven_eleven_month: Str = embed "../test_data/seven_eleven_month.json"

test "the waiver of a line that's now read differently lasts until the user agrees" {
  set_time_limit(2m)
  tab = open_saved(seven_eleven_month)
  expect owed(tab) == ["Company card", "Nothing missing"]
  expect tab.texts(css("aside .printed")) == ["Dana"]
  expect tab.has_text(css(".alert"), "now read differently")

  go_to(tab, "Lists")
  tab.click("Find matches")
  expect question(tab) == ["Undo 1 waiver?"]
  tab.click("Cancel")
  expect tab.stored(:local, "month") == seven_eleven_month

  tab.click("Find matches")
  tab.click("Undo and go on")
  expect owed(tab) == ["Dana", "1 missing, for $12.00"] and tab.count(css(".alert")) == 0
}
