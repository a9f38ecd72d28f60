import test_tabs { css }
import ../helpers { go_to, open_report }

with test_tabs

test "the report's sheet has a row for each charge, and counts each receipt once" {
  set_time_limit(2m)
  tab = open_report()
  tab.click("Download CSV")
  file = tab.downloads()[0]
  expect file.name == "matched-2026-12-09.csv"
  expect file.text().trim_prefix("\u{feff}").lines() == [
    "Match,Cardholder,Charge date,Description,Charged (USD),Receipt date,Merchant,Receipt amount,Currency,Rate,Value (USD),Tip (USD),Exchange difference (USD),Months carried",
    "1,Dana,2026-12-03,AMZN,20.00,2026-12-02,Amazon,30.01,USD,1,30.01,0.00,0.00,0",
    "1,Dana,2026-12-06,AMZN,10.01,2026-12-02,Amazon,,,,,,,0",
    "2,Sam,2026-12-05,NOPA,48.00,2026-12-03,Nopa,40.00,USD,1,40.00,8.00,0.00,0",
    `"3","Sam","2026-12-09","LUTETIA","113.50","2026-12-08","Lutetia","100.00","EUR","1.15","115.00","0.00","-1.50","0"`,
  ]
}

test "the sheet of missing receipts can't run a merchant's name as a formula" {
  set_time_limit(2m)
  tab = open_report()
  go_to(tab, "Missing")
  tab.click("Download CSV")
  expect tab.downloads()[0].text().lines()[1..] == [`"Dana","2026-12-07","'=SHELL","58.03","0"`]
}

test "a printout has the figures and none of the controls" {
  set_time_limit(2m)
  tab = open_report()
  tab.resize(720, 1000)
  tab.set_printing(true)
  expect tab.texts(css("td .merchant")) == ["Amazon", "Nopa", "Lutetia"]
  expect not ["Download CSV", "Undo", "Unmatch Nopa"].any(control => tab.is_visible(control))
  expect tab.bounding_boxes(css(".amount")).all(box => box.x + box.width <= 720.0)
}
