# Reviews

Each review tells what was seen at its commit. Since then, bugs 1 and 2 of the first and 1 to 3 of the second have been fixed, and so have the Type column's credits and the tip on `APPLE PAY NOPA`. README.md gives the limits that the rest leave.

## 2027-01-08, of 8ccbf01

I built the release, and worked it in Chromium with real clicks, drags and keys. I tried adding tips (the 30% limit, several matches, a double click, a second Enter, Undo, two tabs, a reload, a phone), three months of carrying with statements that overlap, odd lines with and without headings, Japanese and Russian names, full storage, the downloads, the printed report, and the gaps that are listed last. Adding a tip and carrying charges kept their rules, and I saw no proved rule broken. With 600 tipped rides, 300 equal fares or 200 orders in parts, no press took over 1.3 seconds.

### Bugs, worst first

1. **A receipt with two foreign amounts is read as the last one, with no warning.**
   - Input: the receipt `Dec 10 Bistro Paul €45.00 (VAT €4.09)` and the charge `Dec 11 BISTRO PAUL 51.75 Priya`.
   - Right: the line is pointed out for having more than one amount, as `Dec 10 Bistro Paul 45.00 (VAT 4.09)` is, or is read as €45.00. The bill wasn't for €4.09.
   - Seen: Lists says "1 receipt" and points out nothing. It's a receipt for €4.09 from "Bistro Paul €45.00 (VAT". Nothing is proposed, matching by hand is refused as "$47.05 over", and Priya is chased for a receipt that she handed in. Likewise `Dec 10 Bistro Paul €40.00 tip €5.00` is for €5.00, and `Dec 11 Dinner £120 (£20 tip)` is for minus £20.

2. **A merchant that looks like a date is dropped, and the charge leaves its cardholder's list.**
   - Input: the statement `2026-12-03,7-11,12.00,Dana` and `2026-12-04,NOPA,48.00,Dana`, with no headings, and the receipt `Dec 3 Nopa 48.00`. Accept Nopa.
   - Right: Dana is missing 12.00 at 7-11, or the line is pointed out. SPEC.md asks for each cardholder's missing receipts.
   - Seen: no warning, and Dana has "Nothing missing". "Company card" is missing 12.00 at a merchant called "Dana", and the download agrees. `Dec 5 7-11 9.00 Sam` goes the same way, as does a receipt from 7-11. `Dec 6 24/7 PARKING 8.00 Sam` loses the "24/7".

3. **A double click on Unmatch undoes two matches, and one on Forget drops two nicknames.**
   - Input: the charges `Dec 4 AAAA 11.00`, `Dec 5 BBBB 12.00` and `Dec 6 CCCC 13.00`, and the receipts `Dec 4 Nopa 11.00`, `Dec 5 Shell 12.00` and `Dec 6 Lyft 13.00`. Drag each pair together. Double-click Nopa's Unmatch under Report, or its Forget under Nicknames & rates.
   - Right: only Nopa is affected, since nobody chose Shell. A double click on Waive, Choose this one or Add as tip acts once.
   - Seen: Shell's match goes too, with its nickname. There's a toast for each match, and one Undo brings back only Shell. Forget drops Shell's nickname too, and says nothing. For Unmatch the rows have to stay put, so it doesn't happen if the first click makes "Still waiting for you" appear.

4. **A carried receipt changes currency when the card does.**
   - Input: with the card in USD, the charge `Dec 4 NOPA 48.00` and the receipts `Dec 3 Nopa 48.00` and `Dec 28 Zuni $40.00`. Accept Nopa, start a new month, set the card to EUR, and paste `Jan 2 ZUNI 34.78`.
   - Right: the receipt is still for $40.00, as it was typed, and is proposed as a conversion. That's what happens to the same two lines on a EUR card when nothing was carried.
   - Seen: the receipt is for €40.00, with no warning, and nothing is proposed. Against a charge of €40.00 it's proposed as an exact match, under no heading.

5. **A dash in a statement's Cardholder column is taken for somebody.**
   - Input: under `Date,Description,Amount,Cardholder`, the charges `2026-12-04,NOPA,48.00,-` and `2026-12-05,ZUNI,20.00,Sam`, and the receipt `Dec 3 Nopa 48.00 Sam`.
   - Right: Nopa is proposed, as it is when that cell is empty. README.md says that a cardholder with no letter is nobody, in either list.
   - Seen: nothing is proposed, and the 48.00 is on the missing list of a cardholder called "-".

6. **Any three capitals in an amount's heading become a currency.**
   - Input: the charge `Dec 3 NOPA 48.00`, and the receipt `2026-12-03,Nopa,48.00` under `Date,Merchant,Total (TTC)`.
   - Right: a receipt for 48.00 in the card's currency, or a warning. TTC means "tax included", and is no currency's code.
   - Seen: Lists gives no warning, the receipt is for "TTC 48.00", and nothing is proposed.

### For the owner to decide

I saw each of these. README.md didn't mention the first three.

- **One receipt can be matched in two months.** Match `2026-12-30,Lyft,20.00,Sam` in December, and paste it again in January, with a new 20.00 LYFT charge of January 2. It's proposed under no heading, so that ride would never be chased. Repeated statement lines are left out, but repeated receipts aren't.
- **Pasting over the Receipts box drops the carried receipts,** and Find matches doesn't ask.
- **A line that couldn't be read is lost with its month.** Lists points it out, but the question about a new month says only that unmatched receipts are kept.
- **Another purchase can be added as a tip.** `UBER *EATS` for 7.00, six days after a 24.00 Uber ride, gets the button.
- **A settled charge can be chased again.** That happens if the bank rewords it (`Uber Trip` for `UBER *TRIP`), or if it's repeated two statements later. A tip for a fare of a closed month can only be waived.
- **Guesses can still go in bulk:**
  - Dan's receipt goes with Dana's charge, if Dan isn't on the statement.
  - Matching `DBT CRD 1234 AAAA` with Nopa makes `DBT CRD 1234 SHELL` "a nickname you taught" for Nopa.
  - A 30.00 order goes with charges of 10.00 and 20.00, though 12.00 and 18.00 fit too, if a 12-day-old receipt is for 12.00.
- **Some amounts are misread with no warning.** An unquoted `1,299` before a Category or Notes column is 1.00, and `42,50` is 42.00. `Hotel 1 234.50` is 234.50. `Dec 7 Taxi 45 Dana 4421` is 4,421.00. A refund that's only marked by "Credit" in a Type column is a purchase.
- **Tax or a conversion can be proposed as a tip.** An Amount of 100.00 with a "Grand Total" of 108.00 has an 8% tip. Against a charge of 46.00, `2026-12-03,Bistro Paul,40.00,Dana,EUR` is $40.00 with a 15% tip. So is `2027-01-03,Bistro,40.00,EUR` under the headings that a new month writes for its carried receipts.

## 2027-01-08, a second review, of e834787

I worked the release build in Chromium, where the review above didn't look. I tried files (dropped, with a byte order mark, in other encodings, cut short), other layouts of a typed line, names that share a word, initials, the sample after a real month, bad rates and tips, Ctrl+Z in a box and in a dialog, dragging by touch, sorting and searching the report, printing 600 matches, and the years 0 and 9999. In 264 random presses over 12 months with many ties, no line was in two matches and every match balanced, and each month then carried just what it should. The slowest presses were 5.5 seconds to accept 1,500 proposals, and 4 to answer a close call among 400 Amazon charges. The code hasn't changed since the review above, so its bugs aren't repeated here.

### Bugs, worst first

1. **A town's name makes other merchants the "Same merchant", and their charges are accepted in bulk.**
   - Input: the charges `Dec 3 STARBUCKS CHICAGO IL 12.00 Dana`, `Dec 4 WALGREENS CHICAGO IL 18.00 Dana`, `Dec 4 CHICAGO TAXI 36.00 Dana` and `Dec 4 NOPA 48.00 Dana`, and the receipts `Dec 3 Chicago Taxi 30.00` and `Dec 3 Nopa 48.00`. Press "Accept these 2".
   - Right: the taxi's receipt goes with CHICAGO TAXI, with a tip of 6.00. At the least, Starbucks and Walgreens need a second look, since README.md keeps a partly recognized name out of the bulk.
   - Seen: the receipt is matched with Starbucks and Walgreens, as "Billed in 2 parts" and "Same merchant". Nobody is chased for those two, and Dana is chased for the taxi. Likewise, the receipt `Dec 3 Apple 29.00` is proposed under no heading for `APPLE PAY LYFT` 9.00 and `APPLE PAY SHELL` 20.00. And once a `Hilton Chicago` receipt is matched, a 6.00 charge at `STARBUCKS 0412 CHICAGO IL` is offered as its tip.

2. **Of two files that are dropped together, the second is ignored with no warning.**
   - Input: two files headed `Date,Description,Amount,Cardholder`, one with `2026-12-04,NOPA,48.00,Dana` and the other with `2026-12-05,ZUNI,20.00,Sam`. Drop both on Card charges at once, and press Find matches.
   - Right: both are read, or the page says that it took only one. SPEC.md asks for each cardholder's missing receipts.
   - Seen: "1 charge for $48.00", with no question or toast. Sam has no missing list.

3. **A refund that's marked CR is a purchase if its currency stands apart from the number.**
   - Input: the statement `Dec 4 NOPA $ 48.00 Dana`, `Dec 4 ZUNI $ 20.00 Dana` and `Dec 5 STAPLES $ 24.99 CR Dana`.
   - Right: Staples is a credit, as it is with `$24.99 CR` or `24.99 CR`, or the line is pointed out.
   - Seen: no warning. It's a purchase on the missing list of a cardholder called "Cr Dana", so the statement's total is 49.98 too high. `USD 24.99 CR` and `24.99 USD CR` are purchases too.

4. **A receipt in baht, lira or shekels is read as dollars if a space comes between the symbol and the number.**
   - Input: the charge `Dec 4 SOM TAM 13.50 Priya` and the receipt `Dec 3 Som Tam 450 ฿`.
   - Right: it's proposed as a conversion, as `450 THB` is, or the line is pointed out, as `฿450` is.
   - Seen: no warning, and the receipt is for $450.00. Nothing is proposed, and matching by hand is refused as "$436.50 short". `450,00 ₺` and `₪ 45.00` are dollars too. So is 40.00 under the heading `Amount (euros)`, which is then proposed for a charge of 46.00 with a 15% tip.

5. **Trying the sample loses the card's currency and your rates.**
   - Input: set the card to GBP, with the charge `Dec 4 BISTRO 90.00` and the receipt `Dec 3 Bistro €100.00`. Enter 0.9 for EUR, accept, and start a new month. Press Try a sample month, Find matches and Clear the sample.
   - Right: the card is in GBP again, with its rate, or the page asks first. A new month promises to keep the rates.
   - Seen: with no question or notice, the card is left in USD and the rate is gone. `Jan 4 BISTRO 90.00` is then $90.00, and isn't proposed for a receipt of €100.00. Choosing GBP again doesn't bring the rate back, and only Undo does.

6. **A number that ends a merchant's name is taken for the day, if the merchant comes first.**
   - Input: the charges `Dec 23 MOTEL 6 89.00 Sam` and `Dec 6 FOREVER 21 35.00 Sam`, and the receipts `Motel 6 Dec 22 89.00` and `Forever 21 Dec 5 35.00`.
   - Right: both are proposed, as `Nopa Dec 3 48.00` is for its charge, or the lines are pointed out.
   - Seen: no warning. They're receipts from "Motel 22" on December 6 and "Forever 5" on December 21, and neither is proposed.

7. **Initials without points name nobody.**
   - Input: on December 4, `NOPA` 48.00 for `DANA WHITFIELD` and `ZUNI` 20.00 for `SAM LEE`, and the receipts `Dec 3 Nopa 48.00 DW` and `Dec 3 Zuni 20.00 DW`.
   - Right: Nopa is proposed under no heading, and Zuni not at all, as with `D.W.` README.md says that a receipt names a cardholder "by any of their names or initials".
   - Seen: both are under "Worth a second look", each with "The receipt names Dw, who isn't on the statement".

### For the owner to decide

I saw each of these, and the review above doesn't list them.

- **Exports that overlap within a month count twice,** with no warning. With the same `NOPA` line in both, Dana is still chased for it once its receipt is matched.
- **A declined charge is chased,** since a Status column isn't read.
- **A PDF's summary lines become charges,** as `Statement closing date 12/31/2026 New balance 1,204.00` does.
- **A statement line with the card's amount first can be read backwards.** `Dec 11 HOTEL LUTETIA 961.94 EUR 824.00 Priya` is a charge of $824.00, with no warning. A line that ends `51.75 €45.00` is pointed out.
- **A purchase can be excused as a credit,** though Lists shows it. That happens to `Dec 9 SHELL 30.00` typed under an export whose purchases are negative. On a statement of just a purchase of -48.00 and a payment of 500.00, the payment is chased instead.
- **An old receipt can put the whole report in the wrong year.** With a receipt of `2025-12-20` still listed, the charge `Dec 4 NOPA 48.00` and its receipt are downloaded as December 2025.
- **Some good receipts aren't proposed.** Sam's doesn't fit a charge on card 4421 if another table names Sam. `APPLE PAY NOPA` gets no tip.
- **A wrong nickname outlives its match** if you undo the match by deleting the receipt's line, and is then trusted for the bulk.
- **A cardholder's matches are left off the printout if their group is folded.** Their count and subtotals are printed, but there's no warning, as there is for a search.
