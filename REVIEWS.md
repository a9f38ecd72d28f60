# Reviews

## 2027-01-08, of 8ccbf01

I built the release, and worked it in Chromium with real clicks, drags and keys. I tried adding tips (the 30% limit, several matches, a double click, a second Enter, Undo, two tabs, a reload, a phone), three months of carrying with statements that overlap, odd lines with and without headings, Japanese and Russian names, full storage, the downloads, the printed report, and the gaps that are listed last. Adding a tip and carrying charges kept their rules, and I saw no proved rule broken. With 600 tipped rides, 300 equal fares or 200 orders in parts, no press took over 1.3 seconds.

### Bugs, worst first

1. **A receipt with two foreign amounts is read as the last one, with no warning.**
   - Input: the receipt `Dec 10 Bistro Paul €45.00 (VAT €4.09)` and the charge `Dec 11 BISTRO PAUL 51.75 Priya`.
   - Right: the line is pointed out for having more than one amount, as `Dec 10 Bistro Paul 45.00 (VAT 4.09)` is, or is read as €45.00. The bill wasn't for €4.09.
   - Seen: Lists says "1 receipt" and points out nothing. It's a receipt for €4.09 from "Bistro Paul €45.00 (VAT". Nothing is proposed, matching by hand is refused as "$47.05 over", and Priya is chased for a receipt that she handed in. Likewise `Dec 10 Bistro Paul €40.00 tip €5.00` is for €5.00, and `Dec 11 Dinner £120 (£20 tip)` is for minus £20.

2. **A merchant that looks like a date is dropped, and the charge leaves its cardholder's list.**
   - Input: the statement `2026-12-03,7-11,12.00,Dana` and `2026-12-04,NOPA,48.00,Dana`, with no headings, and the receipt `Dec 3 Nopa 48.00`. Accept Nopa.
   - Right: Dana is missing 12.00 at 7-11, or the line is pointed out. SPEC.md asks for each cardholder's missing receipts.
   - Seen: no warning, and Dana has "Nothing missing". "Company card" is missing 12.00 at a merchant called "Dana", and the download agrees. `Dec 5 7-11 9.00 Sam` goes the same way, as does a receipt from 7-11. `Dec 6 24/7 PARKING 8.00 Sam` loses the "24/7".

3. **A double click on Unmatch undoes two matches, and one on Forget drops two nicknames.**
   - Input: the charges `Dec 4 AAAA 11.00`, `Dec 5 BBBB 12.00` and `Dec 6 CCCC 13.00`, and the receipts `Dec 4 Nopa 11.00`, `Dec 5 Shell 12.00` and `Dec 6 Lyft 13.00`. Drag each pair together. Double-click Nopa's Unmatch under Report, or its Forget under Nicknames & rates.
   - Right: only Nopa is affected, since nobody chose Shell. A double click on Waive, Choose this one or Add as tip acts once.
   - Seen: Shell's match goes too, with its nickname. There's a toast for each match, and one Undo brings back only Shell. Forget drops Shell's nickname too, and says nothing. For Unmatch the rows have to stay put, so it doesn't happen if the first click makes "Still waiting for you" appear.

4. **A carried receipt changes currency when the card does.**
   - Input: with the card in USD, the charge `Dec 4 NOPA 48.00` and the receipts `Dec 3 Nopa 48.00` and `Dec 28 Zuni $40.00`. Accept Nopa, start a new month, set the card to EUR, and paste `Jan 2 ZUNI 34.78`.
   - Right: the receipt is still for $40.00, as it was typed, and is proposed as a conversion. That's what happens to the same two lines on a EUR card when nothing was carried.
   - Seen: the receipt is for €40.00, with no warning, and nothing is proposed. Against a charge of €40.00 it's proposed as an exact match, under no heading.

5. **A dash in a statement's Cardholder column is taken for somebody.**
   - Input: under `Date,Description,Amount,Cardholder`, the charges `2026-12-04,NOPA,48.00,-` and `2026-12-05,ZUNI,20.00,Sam`, and the receipt `Dec 3 Nopa 48.00 Sam`.
   - Right: Nopa is proposed, as it is when that cell is empty. README.md says that a cardholder with no letter is nobody, in either list.
   - Seen: nothing is proposed, and the 48.00 is on the missing list of a cardholder called "-".

6. **Any three capitals in an amount's heading become a currency.**
   - Input: the charge `Dec 3 NOPA 48.00`, and the receipt `2026-12-03,Nopa,48.00` under `Date,Merchant,Total (TTC)`.
   - Right: a receipt for 48.00 in the card's currency, or a warning. TTC means "tax included", and is no currency's code.
   - Seen: Lists gives no warning, the receipt is for "TTC 48.00", and nothing is proposed.

### For the owner to decide

I saw each of these. README.md didn't mention the first three.

- **One receipt can be matched in two months.** Match `2026-12-30,Lyft,20.00,Sam` in December, and paste it again in January, with a new 20.00 LYFT charge of January 2. It's proposed under no heading, so that ride would never be chased. Repeated statement lines are left out, but repeated receipts aren't.
- **Pasting over the Receipts box drops the carried receipts,** and Find matches doesn't ask.
- **A line that couldn't be read is lost with its month.** Lists points it out, but the question about a new month says only that unmatched receipts are kept.
- **Another purchase can be added as a tip.** `UBER *EATS` for 7.00, six days after a 24.00 Uber ride, gets the button.
- **A settled charge can be chased again.** That happens if the bank rewords it (`Uber Trip` for `UBER *TRIP`), or if it's repeated two statements later. A tip for a fare of a closed month can only be waived.
- **Guesses can still go in bulk:**
  - Dan's receipt goes with Dana's charge, if Dan isn't on the statement.
  - Matching `DBT CRD 1234 AAAA` with Nopa makes `DBT CRD 1234 SHELL` "a nickname you taught" for Nopa.
  - A 30.00 order goes with charges of 10.00 and 20.00, though 12.00 and 18.00 fit too, if a 12-day-old receipt is for 12.00.
- **Some amounts are misread with no warning.** An unquoted `1,299` before a Category or Notes column is 1.00, and `42,50` is 42.00. `Hotel 1 234.50` is 234.50. `Dec 7 Taxi 45 Dana 4421` is 4,421.00. A refund that's only marked by "Credit" in a Type column is a purchase.
- **Tax or a conversion can be proposed as a tip.** An Amount of 100.00 with a "Grand Total" of 108.00 has an 8% tip. Against a charge of 46.00, `2026-12-03,Bistro Paul,40.00,Dana,EUR` is $40.00 with a 15% tip. So is `2027-01-03,Bistro,40.00,EUR` under the headings that a new month writes for its carried receipts.
