# Paperclip

Paperclip helps an office manager find a receipt for each charge on the company card. You paste the month's statement and your list of receipts, and it proposes which go together. It sees through garbled merchant names, posting delays, tips, foreign currency and orders that were billed in parts. You end up with a report of the matches, and a list for each cardholder of the receipts that are still missing.

It's a web page with no server, so your work stays in your browser. To start it, run this in the project's folder, and open the address that it prints. It has only been tried in Chromium.

    stet run --watch

## Working a month

Go through the tabs from left to right. To look around first, press **Try a sample month**.

1. Under **Lists**, paste the statement and the receipts, or drop their files. Each may be a bank's CSV, cells from a spreadsheet, or typed lines such as `Dec 10 Hôtel Lutetia €824.00 Priya`. The page points out any line that it can't read. It also lists the credits, the carried charges and the lines that last month had, for you to check. Then press **Find matches**.
2. Under **Proposals**, accept or turn down each match. You can accept the plain ones together, but one that rests on a guess takes a press of its own.
3. Under **Close calls**, choose wherever several fit equally well.
4. Under **Leftovers**, drag a receipt and its charges together, or click them. That teaches the page the merchant's nickname, for this month and later ones.
5. Under **Missing**, copy a reminder for each cardholder, and waive any charge that needs no receipt. If a tip was charged on its own, add it to its match here.
6. Under **Report**, print the matches or download them as CSV.

When the next statement comes, press **Start a new month** under Lists. **Undo** takes back a mistake at any step.

## An example

On an empty page, with the card billed in USD, paste this into **Card charges**:

    Dec 3   STAPLES 00114            20.10  Dana
    Dec 5   TST* NOPA SAN FRANCISCO  48.00  Dana
    Dec 6   AMZN MKTP                24.99  Sam
    Dec 8   AMZN MKTP                35.01  Sam
    Dec 9   JKL HOSPITALITY          14.00  Sam
    Dec 10  SHELL OIL                31.50  Sam
    Dec 12  LYFT RIDE                18.40  Dana
    Dec 15  STAPLES REFUND           -5.00  Dana

Paste this into **Receipts**:

    Dec 2   Staples  20.10
    Dec 3   Nopa     40.00
    Dec 5   Amazon   60.00
    Dec 8   Tartine  14.00

1. Press **Find matches**. The page proposes three matches.
2. Press **Accept these 2**. That takes Staples, and the Amazon order, which was billed in two parts.
3. Nopa is under "Check the tip", since its charge is $8.00 more than its receipt. Press its **Accept**.
4. Press **Match the leftovers**, and drag Tartine onto JKL HOSPITALITY. The page learns that they're the same merchant.
5. Open **Missing**. The refund is under "No receipt needed", and these two are still owed:

| Cardholder | Date | Charge | Amount |
|-|-|-|-|
| Dana | Dec 12 | LYFT RIDE | $18.40 |
| Sam | Dec 10 | SHELL OIL | $31.50 |

**Report** then says "$134.10 of receipts, $8.00 of tips and $0.00 of exchange differences make $142.10", and has these totals:

| On the statement | Matched | Missing a receipt | No receipt needed |
|-|-|-|-|
| $187.00 | $142.10 | $49.90 | -$5.00 |

## What's proved, and what's only tested

Paperclip is written in Stet, whose compiler proves rules for every input. These are proved of a month's lines, once they've been read:

- No receipt or charge belongs to two of the month's matches.
- Every match balances to the cent, with its tip and its exchange difference kept apart.
- A receipt isn't proposed if another unmatched receipt fits its charges equally well.
- Nothing that's accepted in bulk has a tip, a rough conversion or a name that's marked as in doubt.
- Each charge is in exactly one place: a match, its cardholder's missing list, or "No receipt needed".
- A new month carries each missing charge exactly once, unless you untick the box.
- **Find matches** undoes no match or waiver unless you agree.

Reading the lists is only tested. So are recognizing merchants and people, finding an order's parts, saving, Undo, and all that's drawn, printed or downloaded. A line that's misread still balances, and can land on the wrong person's list. [The proofs in detail](#the-proofs-in-detail) says just what each one covers.

## The rules

Each subject below has its rules and its known limits.

- **The lists:** [pasting](#pasting-the-lists), [headings](#column-headings), [dates](#dates), [amounts](#amounts), [currencies](#currencies), [refunds](#refunds-and-payments) and [editing](#editing-the-lists).
- **Matching:** [what's proposed](#whats-proposed), [accepting in bulk](#accepting-in-bulk), [close calls](#close-calls), [merchants](#merchants-names), [nicknames](#nicknames), [cardholders](#cardholders), [tips](#tips), [parts](#orders-billed-in-parts) and [foreign receipts](#foreign-receipts).
- **Finishing:** [the missing lists and the report](#the-missing-lists-and-the-report), [a new month](#a-new-month), and [Undo and saving](#undo-and-saving).

### Pasting the lists

- **Every line that isn't blank or a heading is read or pointed out.** Under headings, a row of empty cells counts as blank, and a quoted cell may run over several lines, which are read as one row. If two of those lines look like rows of their own, the quotation mark is pointed out as a stray.
- **Any line with a date, a merchant and an amount is a charge or a receipt,** even a PDF's closing balance, or a charge that a Status column says was declined.
- **Identical lines are separate lines.** So a line that's in two of a month's exports or files counts twice, with no warning, and its cardholder is still chased once the receipt is matched.
- **Every file that's dropped on a box is taken or named,** unless you cancel. If the box already has lines, you're asked once, for all of them, whether to add or replace. A file that's empty, or isn't plain text in UTF-8, is named in a notice that soon fades, and the others are taken. With nothing to take, the box is left alone. **Open a file** takes one at a time.
- **The files become one list.** Each starts on a new line under the one before, so a file with no headings is read by those of the file above it.
- **Without headings, a cell that has no letter or digit is skipped,** in any alphabet, unless it's a sign or a currency symbol next to the amount. The first cell that's left is the merchant and the second is the cardholder, so an export with other columns of text needs headings.

### Column headings

- **The page says which columns it took** for the date, merchant, amount and cardholder, under each list that has headings. A line only counts as headings if it names a date, a merchant and an amount.
- **The cardholder's column** is the first of these that a list has: Cardholder, Card Holder, Cardholder Name, Card Member, Employee, Person, Paid By, Submitted By, Who, Name (unless that's the merchant), Member Name, Card Member Name, Card Holder Name, Employee Name, User, and then a card's number. No other heading is guessed at. The page warns if a statement's headings have no cardholder, and heading a column "Cardholder" mends that.
- **A receipt is for its Total,** where the receipts have both an Amount and a Total column. If that cell can't be read, the line is pointed out. The Total is in the Amount's currency, unless its heading names another. Only those two headings count, so "Grand Total" doesn't, and a Tax column is never added on. The tax may then be proposed as a tip. In a statement, Amount comes before Total.

### Dates

- **The order of day and month** is worked out from both lists, and you can correct it under each box.
- **A date with no year** is put near the statement's most recent date that has one. Failing that, it goes by the most recent receipt that has one, if that's within a month of some date that has none. Otherwise it's in the past eleven months or the next one.
- **An old receipt can mislead both guesses.** It can sway the order of day and month, and one that's about a year old can lend its year to dates that have none, which puts the whole report in the wrong year.
- **Put the date before the merchant.** Otherwise a number that ends the name can be taken for the day, with no warning, so `Motel 6 Dec 22 89.00` is "Motel 22" on December 6. The line's first date is always its own, so a name that looks like a date can't come before it either. `7-11 Dec 3 12.00` is pointed out, like any merchant that's just a spelled date after a date such as `12/03`, but `24/7 Parking Dec 3 8.00` and `7-11,2026-12-03,12.00,Dana` are misread.
- **Without headings, a second date that has no year is only a posting date if it's written like the first,** as in `12/07 12/08` or `Dec 7 Dec 8`. Otherwise it belongs to the merchant's name, as `7-11` and `24/7` do after `Dec 5` or `2026-12-05`. Two dates are alike if both have slashes, both have dashes, or both spell the month on the same side of the day. After a date that ends with its year, the numbers also need two digits each, as in `12/07/2026 12/08`.
- **So a name that is written like the date is lost,** as in `12/06 24/7 PARKING` or `12-03,7-11,12.00,Dana`. Spell the month, or use headings.

### Amounts

- **Without headings, a bare whole number is only the amount** if no other word on the line has decimals. So `Dec 3 Pier 39 48.0O` is pointed out.
- **Without headings, a receipt that has more than one amount is pointed out,** whatever their currencies, as `€45.00 (VAT €4.09)` and `£120 (£20 tip)` are. So is one whose amount could be either of two bare whole numbers, with a currency's code or symbol between them. `Taxi 45 EUR 4421` and `Pier 39 EUR 45` both need their cents, unless the name has a cell of its own. The limits are:
  - A second number only counts if it has cents or a currency. So `Dinner £120 tip 20` is for £120, but `Dinner 120 tip £20` is for £20, and `Taxi 45 Dana 4421` is for 4,421.00.
  - A whole number and a currency's name that begin the merchant's name don't count, as in `5 Dollar Pizza 12.00`, though that's pointed out if the 12 has no cents. Later in the name they do, so `Joe's 5 Dollar Pizza` needs headings.
- **A statement's line may quote its foreign amount,** as in `824.00 EUR 961.94`. The card's amount has to come last, so `961.94 EUR 824.00` is a charge of 824.00, with no warning. Without headings, a foreign amount or a store's number that has a cell of its own is pointed out as a second amount.
- **In a line of words, `Hotel 1 234,50` is pointed out,** since the 1 could be part of the name. That's when the amount is three digits, a comma and two digits, and the word before is one to three digits, with or without a sign or a currency. Write `1234,50`, or `Pier 39 €234,50`. With a point, as in `Pier 39 234.50`, or in a foreign amount inside a description, the first number is taken for part of the name. So `Hotel 1 234.50` is for 234.50.
- **A comma in an amount needs quotes in a CSV.** The line is pointed out if the second half lands under the cardholder or the currency, or past the last heading. Under any other column, it's pointed out if the amount is a whole number of one to three digits, and the next cell is just three digits, a point and two digits. So 48 before a balance of 952.00 has to be written 48.00, and a split `1,299`, `42,50` or `1,299.00 EUR` goes unnoticed there.

### Currencies

- **A currency is a code or a common symbol,** beside the amount, in brackets in its heading, or under Currency, CCY or Currency Code. A charge that isn't in the card's currency is pointed out.
- **The symbols** are $, €, £, ¥, ₹, ₩ and a few such as C$. Any other is ignored if a space parts it from the number, so `450 ฿` is in the card's currency, with no warning. Write `450 THB`.
- **Without headings, about 40 codes are known on either side of the amount.** Those that have a built-in rate count in any case, and the others, such as KES, only in capitals.
- **In receipts without headings, a word straight after the amount can be its currency too:** euro, pound, yen or dollar, singular or plural and in any case, which mean what €, £, ¥ and $ do, or any current ISO code in capitals. ANG, BGN and CUC, which were only just withdrawn, count as well. So `20.10 BOB` is in bolivianos and `20.10 Bob` is Bob's, and `12.00 Dollar Tree` needs its merchant first. Any other word there, such as "pesos", is the cardholder, and so are these in a statement, apart from those 40 codes.
- **In a heading's brackets, any three capitals are taken for a code,** even `Total (TTC)`, and a name is ignored, as in `Amount (euros)`.
- **A currency anywhere else isn't read.** That goes for one in the Cardholder column or under any other heading, and for one that follows the cardholder, as in `2026-12-03,Bistro Paul,40.00,Dana,EUR`. The receipt is then in the card's currency, with no warning, and the conversion may be proposed as a tip. The headings that a new month writes for its carried receipts have no Currency, so there write `40.00 EUR` in one cell.

### Refunds and payments

- **Credits need no receipt, and are listed for a check.** Under the statement, Lists says how many lines were read as credits and for how much, and shows each. Those beyond five are behind a button. A line for 0.00 isn't a credit. Nothing makes you look, so a purchase that's read as a credit is excused until you mend its line.
- **If most of a statement's amounts are negative, those are read as its purchases.** Tables that have different headings are different statements, and so are the lines above the first table. What's in a Credit column, or is marked CR or Credit, is always a credit, and isn't counted toward that. The limits are:
  - A line that's typed under a table goes by that table. So `Dec 9 SHELL 30.00` is a credit under an export whose purchases are negative.
  - If a statement has no more purchases than other credits, its signs can be read the wrong way round. With just a purchase of -48.00 and a payment of 500.00, the payment is chased.
- **An amount that's followed by CR is a credit,** in any case and however its currency is spaced: `$24.99 CR`, `$ 24.99 CR`, `USD 24.99 CR` and `24.99 USD CR` are alike. A DR in capitals there is skipped. So a cardholder whose initials are CR or DR needs points, or a heading.
- **In a statement, a row that has just Credit or CR under Type or Transaction Type is a credit,** in any case and whatever its sign. No other word counts, such as Refund or Return, nor any other heading, and nor does "Credit" in a list with no headings. Those rows go by their signs.
- **In a statement, a lone dash just before the amount is a minus sign,** as in `Dec 8 PAYMENT - $500.00`. If a lone dash comes straight after the date or the posting date, the line's dashes are separators, even where that's its only one. The rule for a mostly negative statement applies after that. So a purchase that's typed as `Dec 3 NOPA - 48.00` is a credit, and a credit between separators needs its own sign, as in `Dec 8 - REFUND - -5.00`. In receipts, a dash between words is never a minus sign.
- **In a line of cells, a lone dash is one that has its own cell.** So without headings, a hyphen that stands for an empty cell is a minus sign just before the amount. A dash in a cell of its own after the amount is never a sign, and nor is one under a Currency heading.

### Editing the lists

- **Editing a line undoes its match or waiver.** Adding other lines doesn't, unless they change how it's read: the order of day and month, a missing year, or whether the statement is mostly negative. Changing the card's currency undoes every match. A waiver that's undone doesn't come back with its line.
- **Find matches asks first** if it would undo any match or waiver, and says how many. Cancelling leaves the month as it was, and your edits in the boxes. A charge that was waived and then matched counts as a match. If another tab adds to what would be undone while you're being asked, you're asked again.

### What's proposed

- **A receipt has to fit its charges.** They fit if the merchant's name is recognized, and the amounts agree exactly or within the limits for [tips](#tips), [parts](#orders-billed-in-parts) and [foreign receipts](#foreign-receipts). With no name to go by, it takes one exact charge within four days, for an amount that doesn't end in .00 or .50.
- **A charge may post from two days before its receipt to 7 days after,** or 14 if it's exact, or 21 if it's a part.
- **No receipt fits what you've turned down for it,** or anything at all while its currency has no rate. Nor does it fit [a colleague's charge](#cardholders).
- **You can go further by hand,** under Leftovers, but the match still has to balance.
- **A match has one receipt.** If one charge covers several, enter them as one line.
- **There's no "other difference".** If a gift card paid for part of a receipt, change that receipt's line to what the card paid.

### Accepting in bulk

No guess that the page knows of is accepted in bulk. Each proposal is shown once, under the first of these headings that applies, and is then accepted on its own. Only those under none go with **Accept these**. The headings don't affect ranking, close calls or matching by hand.

1. **Worth a second look** says what's in doubt about each:
   - The [merchant's name](#merchants-names) is only partly recognized, or not at all.
   - The receipt names someone who isn't on the statement, and one of its charges names [a person](#cardholders). Both names are given.
   - It's [in parts](#orders-billed-in-parts), and the limit of 14 left out a charge that could be one of that receipt's parts, so other charges might add up too.
2. **Check the tip** has any proposal with a tip.
3. **Check the conversion** has any foreign receipt, unless every one of its charges quotes an amount in the receipt's currency. The difference might be a tip or another purchase. Once it's accepted, all of it is reported as an exchange difference.

A guess that the page doesn't know of can still go in bulk. The limits under merchants' names, nicknames, cardholders and parts say how.

### Close calls

When two receipts fit a charge equally well, you choose. Two charges that fit one receipt are a question too. "Equally well" means alike in these four ways. Otherwise the first that differs decides.

1. Whether the name is recognized, even in part.
2. Whether the amount is exact, is exact in parts, or needs a tip or a rough conversion.
3. Whether the charge posted within four days after the receipt. Being a day nearer within those four doesn't win.
4. Whether the receipt names the cardholder.

### Merchants' names

- **For a name to be fully recognized, a description that lacks a word of it has to begin with the words that it does have,** in any order, after any processor's or bank's wording. Otherwise it's only partly recognized, and needs a second look. Every word of the receipt's name counts, even "Taxi", "The" or "39", and a garbled word is still there. So Nopa Restaurant goes in bulk with `TST* NOPA SAN FRANCISCO`, but Chicago Taxi doesn't with `WALGREENS CHICAGO IL`, and nor does Marriott Hotel with `COURTYARD BY MARRIOTT` until you've taught that nickname. The limits are:
  - The page knows no towns. Chicago Taxi is still the same merchant as `CHICAGO PIZZA`, which begins with its town, and as `YELLOW TAXI CHICAGO`, which has all its words. A receipt that says only "Chicago" is the same as any shop there.
  - The wording that's skipped is a fixed list, such as `SQ *`, `PAYPAL *` and `POS DEBIT`, and any date or number of four digits or more. After wording that the page doesn't know, such as `DD *`, it takes the whole name.
  - A partly recognized name ranks as high as a whole one. So another shop in town can be proposed ahead of the right charge until you turn it down, and can be offered as a tip.
  - A receipt from 7-11 isn't recognized in `7-11 CHICAGO IL`, since the numbers are dropped from a description that has other words. It's proposed as "Same amount, different name" if it's for 21.37, say, and not at all if it's for 12.00.
- **`APPLE PAY` never stands for Apple,** nor `GOOGLE PAY` for Google. `APPLE PAY LYFT` is recognized, and may be tipped, just as `LYFT` is.

### Nicknames

- **A nickname is the first two telling words of a charge,** or more if those are a bank's usual wording, such as "Purchase authorized on". If the page doesn't know your bank's wording, it may learn that as a nickname, and trust it for the bulk. So matching `DBT CRD 1234 AAAA` with Nopa makes `DBT CRD 1234 SHELL` Nopa too.
- **Two receipts share a nickname** if either name is fully recognized in the other, leaving out a note such as "Team lunch at". So what Hilton Chicago taught isn't used for Chicago Taxi.
- **You can forget a nickname** under **Nicknames & rates**. Unmatching forgets what a match taught, unless another match shows it too. Undoing a match by editing or deleting its line doesn't, so a wrong nickname is then still trusted.

### Cardholders

- **A receipt that names a cardholder on the statement doesn't fit another's charge.** One that names nobody on the statement may be for anyone's.
- **A receipt names a cardholder** by any of their names, or by initials with points or spaces, such as "D.W." but not "DW". A name that's cut short, such as "Chris", only counts if it's nobody's whole name. So Dan's receipt goes in bulk with Dana's charge, if Dan isn't on the statement.
- **A card's number isn't a person.** In deciding what needs a second look, a cardholder with a digit in it is a card's number, and one with no letter is nobody, in either list. So Sam's receipt still goes in bulk with a charge on card 4421. But if Sam is on the statement too, the receipt doesn't fit that charge at all, nor one that has a dash under Cardholder, which gets a missing list called "-".

### Tips

- **A tip that the page suggests may be up to 30%,** or 2.00 on a small bill, in the receipt's currency, and never more than the bill. By hand, it may be as much as the bill.
- **A ticket gets no tip.** None is suggested if the charge's description has a ticket number, which is a run of exactly 13 digits, or if either name has one of a few words, such as "airlines" or "Staples". A name can't settle who takes tips, so a grocer, or an airfare with no such number, may still be proposed with one. By hand you can tip anyone.
- **A tip abroad is only recognized if the statement quotes the foreign amount.** Otherwise you can enter it when matching by hand.

#### A tip that was charged on its own

- **A missing charge, carried or new, gets an Add as tip button,** beside the merchant, date and amount of the receipt that it would join, when all of these hold:
  - The match is one of this month's, with one charge and no tip, and its receipt is in the card's currency.
  - The two charges have the same cardholder, or both have none. The missing one's merchant is recognized as the receipt's, as it is for proposals, so part of the name or a nickname will do.
  - It posted on the receipt's date, or up to 7 days after.
  - It's within the limits above. A ticket number or one of those words rules it out on either charge.
  - It isn't in a proposal or a close call.
- **Another purchase can meet all five.** `UBER *EATS` for 7.00, six days after an Uber ride for 24.00, gets the button.
- **One press adds one charge to one match, as its tip.** Until then it's missing, in reminders and downloads too. The offer isn't printed. If another tab has just changed things so that the offer no longer stands, nothing is added, and the page says so.
- **If it could join several matches, you choose.** Each has its own button, with the latest receipt first. Those beyond three are behind a button.
- **The result is the match that you'd make by hand,** with its charges in date order, but it teaches no nickname. Undo takes back just the tip. Unmatch frees both charges, and so does editing either one's line, if you agree.
- **A tip can't join a match of a month that's been closed.** If the fare was matched in December and its tip is carried, or only posts in January, waive the tip.

### Orders billed in parts

- **A proposed order may have up to six parts, with no tip.** They're sought among the merchant's 14 nearest charges that have no exact receipt. If that limit left out a charge that could be a part, the proposal needs a second look. The limits are:
  - A charge beyond the nearest 14 is only tried in the place of a part for the same amount, in a receipt's best set. Any other set that needs it isn't a rival.
  - A charge that has an exact receipt of its own is neither tried nor counted as left out, so a rival set that needs one can be missed. An order of 30.00 goes in bulk with charges of 10.00 and 20.00, though 12.00 and 18.00 fit too, if there's a receipt for the 12.00.
- **Parts that are found for one receipt are tried on every other,** even one that has an exact charge, so a second receipt for the same parts is never missed.
- **If more than 36 sets of parts add up to a receipt,** as with many equal charges, only the best two are kept, and the best that has each charge. If none of those is right, turn them down and match by hand.
- **Converted parts are harder to find.** Unless the statement quotes their foreign amounts, they're only found if they're all of the merchant's charges within reach of some receipt. If the receipt could do without one of them, they aren't proposed, and dragging them together waits for you to press **Match**.

### Foreign receipts

- **The built-in exchange rates are rough,** since the page fetches nothing. Enter your own under **Nicknames & rates** before accepting, since a match keeps its rate.
- **A proposed conversion may be 10% off,** unless the statement quotes the foreign amount. No match has an exchange difference of more than a fifth of the receipt's value.

### The missing lists and the report

- **Carried charges come first** on their cardholder's missing list, with the longest carried at the top. The reminder asks for them in a paragraph that says they're overdue.
- **Waiving a carried charge takes a reason,** which can't be blank, and is shown and printed under "No receipt needed". Restoring the charge drops the reason and keeps its months.
- **The report has "Carried over"** beside "On the statement", if anything is carried. "On the statement" and the report's dates cover just the new lines that count. Both downloads end with "Months carried", which is 0 for a new charge.
- **A printout may not have every match.** It says if a search or a filter hides some, but not if a cardholder's group is folded, which hides them too. The download has them all.

### A new month

- **Start a new month keeps the nicknames, the rates and the unmatched receipts.** It drops any line that couldn't be read, without saying so. If another tab changes the month's charges while you're being asked, no new month is started.
- **It carries over every charge on a missing list,** even one with an undecided proposal, and no match, waived charge or credit. The question has a tick box for this, with their number and total. Unticked, it carries and remembers no charges, and nor does clearing the sample.
- **Carried charges are listed under the statement's box,** so no edit to the lists removes one. Each keeps all that its line said, counts the months that it's been carried, and is marked wherever it's shown. They don't affect how either list is read.
- **They're matched like any other charge,** may share a match with new ones, and keep their cardholders on the statement. What you turned down stays turned down while its receipt and all its charges are carried.
- **While a month has carried charges,** even matched or waived ones, the card's currency can't be changed, and the sample isn't offered.
- **Carried receipts never expire,** so delete their lines yourself, before they [mislead the dates](#dates). They're only lines in the box, so pasting over it drops them without a question, and one in the card's currency changes currency if the card does.
- **A statement line that the month just closed already had is left out,** and Lists shows it. It has to have the same date, description, amount and cardholder as one of that month's charges, whether that was carried, matched, waived or a credit. The limits are:
  - Each of those charges leaves out one line, the first. So a real second purchase is left out too if the statement doesn't also have the first, and you have to type it again. And deleting one of several identical lines can undo the match or waiver of the last.
  - Earlier months aren't remembered, apart from the charges that were carried into the month just closed. Nor is a line that was itself left out. So a settled charge that's repeated two statements later is chased again.
  - A line that the bank has reworded or redated, or that the page now reads differently, counts as a new charge. The foreign amount isn't compared.
  - Nothing is left out while the card's currency differs from that month's, since the amounts then aren't the same.
- **A repeated receipt isn't left out.** One that was matched last month and is pasted again can be matched again, even in bulk, and nobody is then chased for that charge.

### Undo and saving

- **Undo takes back any decision,** until the page is reloaded or another tab makes a change. A double click on **Unmatch** or **Forget** can act on the next row too, which takes a second Undo.
- **Trying the sample on a card that isn't in USD** leaves it in USD and drops your rates, unless you Undo.
- **A saved month opens as it was saved,** with all its matches, even a tip that wouldn't be proposed today. If its lists would now be read differently, the page says so. **Find matches** then reads them again, and asks before it undoes the match or waiver of a line that changes.
- **A very large month is slow.** Accepting 1,500 proposals, or answering a close call among 400 charges from one merchant, takes several seconds.

## The proofs in detail

The proofs are about one month's lines, as they were read. These are only tested, for every rule below:

- **Reading the lists:** taking each dropped file, each line's date, merchant, amount, currency and cardholder, and listing the credits.
- **Recognizing names:** whether two merchants or two people are the same, whether a name is fully or partly recognized, whether a cardholder is a person or a card's number, who takes tips, and what's a ticket number.
- **What the search is told:** that it gets the month's own rates, nicknames, cardholders and refusals.
- **The screens:** all that's drawn, printed, copied or downloaded, and that a button acts on just the lines that it shows.
- **Saving, Undo, Redo, and two tabs that act at once.**

| Rule | Proved | Also only tested |
|-|-|-|
| No receipt or charge belongs to two matches. | No two of a month's matches share a line, and a match of listed lines that are still free is never refused (`book.stet`). Closed months aren't covered, so a receipt that you paste again next month can be matched again. | |
| Identical lines are separate lines. | Identical lines are numbered, so a match or a waiver is for just one of them. Numbering drops no line and changes nothing else (`repeats.stet`, `book.stet`). | |
| Every match balances to the cent. | Its charges, each counted once, add up to the receipt's value, the tip and the exchange difference. The value is the receipt at the match's rate, to the nearest cent. A tip is at most the value. Only a foreign receipt has an exchange difference, which is at most a fifth of the value. Totals of matches are added up correctly (`balance.stet`, `money.stet`, `tally.stet`). | Choosing the rate, and how much of a foreign charge is the tip. |
| When two receipts fit a charge equally well, you choose. | A proposal beats every other unmatched receipt that fits its charges, or any one of them, and every other single unmatched charge that fits its receipt. So one of two identical receipts is never proposed, unless you've turned down a match for the other. A receipt that fits a single charge is proposed, is in a close call, or loses to a better fit (`month_advice.stet`, `ties.stet`). Among the fits that the search finds, each clear winner is proposed, and each tie for the lead is in a close call, which has every receipt that ties with its first option (`advice.stet`, `contest.stet`). | Finding an order's parts. A set of parts that isn't found is no rival, so a tie with it can be missed. |
| "Equally well" means the four ways under "Close calls". | Two fits tie just when their lines are alike in all four. Otherwise the first that differs decides (`fit.stet`, `search.stet`). | |
| What's offered keeps the limits under "What's proposed", "Tips", "Orders billed in parts" and "Foreign receipts". | Every proposal, and every option of a close call, keeps the limits on tips, conversions, days and the number of parts (`month_advice.stet`, `terms.stet`). A receipt leads to at most 40 sets of parts. They come from at most 14 charges, apart from one stand-in for each set, and no part has an exact receipt of its own (`search.stet`). | That those 14 are the nearest by date. That a converted bill isn't proposed with a part that it could do without. Which rate a conversion is judged by. |
| Nothing accepted in bulk has a tip, a rough conversion, somebody else's receipt, or parts from a search that was cut short. | A bulk accept takes only proposals that have none of those, and whose merchant is fully recognized (`app.stet`, `desk.stet`, `review.stet`). A proposal counts as somebody else's just if the receipt names one person and a charge is another's, so never for a charge that has only a card's number. It counts as cut short just if it's in parts, and more than 14 unmatched charges with no exact receipt could be its parts (`month_advice.stet`). | That the other buttons accept one match for each press. |
| Every proposal is shown exactly once. | Each is in just one group: under the first heading that applies, or in the bulk if none does (`review.stet`). | |
| Find matches undoes no match or waiver unless you agree. | New lists keep every match, and every waiver of an unmatched charge, except those that were agreed to. Without that agreement nothing changes (`month.stet`). The page only agrees after you've answered yes to a question. The only other ways to change the lists are clearing the month, Undo and Redo (`app.stet`). | That the question counts just what's then undone, and isn't asked if nothing would be. That Cancel keeps your edits. |
| No tip is suggested for a ticket. | No proposal, close call or **Add as tip** puts a tip on a charge with a ticket number (`search.stet`, `tipping.stet`). | |
| Every cardholder gets a complete missing list. | Each cardholder who has a charge, carried or new, has exactly one list. It has just their purchases that are neither matched nor waived, each once (`month_report.stet`, `tally.stet`). | |
| Each charge is in exactly one place. | Each of the month's charges, carried or new, is in one match, on one missing list or under "No receipt needed", and those have nothing else. The last has just the unmatched charges that are waived, or are for zero or less. The three places add up, to the cent, to the new and the carried charges (`month_report.stet`, `entries.stet`). | |
| A new month carries every missing charge exactly once, unchanged, and no other. | With the box ticked, it has just the charges that were missing, each once. They're one month older, otherwise unchanged, and still missing. Unticked, or once the sample is cleared, it has none (`month.stet`, `book.stet`). | Carrying the unmatched receipts, the nicknames, the rates and what was turned down. |
| No edit to the lists removes a carried charge. | New lists leave the carried charges as they were, and the card's currency too if there are any (`month.stet`). | That "Clear the sample" isn't offered while any is carried. |
| A statement line is only left out for a charge of its own in the month just closed. | Each of that month's charges leaves out one line with the same date, description, amount and cardholder, if there is one, and every other line counts. None is left out if the card's currency has changed, the box was unticked or the sample was cleared (`overlap.stet`, `month.stet`). | |
| Waiving a carried charge takes a reason. | A waiver is refused just if the charge is carried and the reason is blank. A carried charge's reason is saved with its waiver. Restoring the charge drops the reason and changes no charge (`month.stet`). | Keeping the reason through other changes. |
| A tip is offered just where the rules above allow it. | A charge is offered a match just if it's missing, and the two meet the conditions under "A tip that was charged on its own" (`month_advice.stet`, `tipping.stet`). | That the offers are checked against the month's current proposals and close calls, and their order. |
| Adding a tip moves just that charge from missing to matched. | A tip is added just if it's on offer, and otherwise nothing changes. The match keeps its receipt and its first charge, gains just that charge, and has exactly its amount as the tip. No other match, line, waiver or nickname changes. The tip is never more than the receipt, and has the first charge's cardholder (`month.stet`, `book.stet`). | The order of the two charges. |
| No tip is added without a press of its own. | Only that the page has one way to add a charge to a match, which adds one offered tip (`app.stet`). | That it takes a press, and that a double click or a second Enter adds no other. |

In this table, a receipt **fits** some charges as "What's proposed" says. The claims have their own copies of the limits, in `terms.stet`, `search_spec.stet` and `tipping.stet`.

**Checked at run time:** a saved month is only loaded if its lines are all different, and its matches balance, share no line and use only listed lines. The proofs don't rule out a panic, which stops an action with an error.

## The code

Stet's pages are experimental. These check a change, and some of the tests need Chromium:

    stet test
    stet prove

The program is in site/src, and each file's tests are beside it. `reading/` and `rules/` have no vars or views.

| Where | What it does |
|-|-|
| `reading/` | Turns pasted text into lines, starting from `lists.stet`. `headed.stet` reads a table, and `loose.stet` a line with no headings, as cells or as words. `currencies.stet` says which codes count where. |
| `rules/search.stet` | Finds what fits, with `merchants.stet` and `people.stet` to compare names. `fit.stet` scores each fit, and `advice.stet` makes proposals and close calls of them. |
| `rules/month.stet` | Has all that's saved, and each change that the user can make. `month_advice.stet` and `month_report.stet` have what follows from it. |
| `rules/terms.stet`, `rules/search_spec.stet` | State the rules again, for the claims that judge the code. Like the spec functions in `tipping.stet`, `count_like` and the tests' plain models, they're copies on purpose, so that one slip can't change both. |
| `desk.stet` | Keeps the saved state, which `screens/` and `parts/` draw. |
| `saved_months.tests` | Opens the months in site/test_data, which earlier versions saved. |

The page uses Stet's look, data table, tabs, dialogs, toasts, tooltips, shortcuts, uploads, avatars, icons and undo. It leaves out extra/sortable's lists, since a drag here pairs two cards and doesn't reorder them, and uses that package's `dragging` instead. It leaves out extra/panes, since the two columns of leftovers gain nothing from resizing. The missing receipts are plain lists and not data tables, since each is a few lines with nothing to sort. Carried charges, left-out lines and the receipts that a tip could join are drawn as the slips that the other screens use, for the same reason.
