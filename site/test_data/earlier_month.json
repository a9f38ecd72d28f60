{"pasted":{"charges":{"text":"Date,Description,Debit,Member Name\n12/03/2026,UNITED 0162447719035,489.20,PRIYA\n12/03/2026,LOWES,54.25,DANA\n12/04/2026,SHELL,30.00,DANA"},"receipts":{"text":"Date,Vendor,Amount,Tax,Total\n12/02/2026,United,412.60,0,412.60\n12/02/2026,Lowes,50.00,4.25,54.25"},"card":"USD"},"book":{"charges":[{"date":"2026-12-03","merchant":"UNITED 0162447719035","amount":489.20,"cardholder":"","repeat":0},{"date":"2026-12-03","merchant":"LOWES","amount":54.25,"cardholder":"","repeat":0},{"date":"2026-12-04","merchant":"SHELL","amount":30.00,"cardholder":"","repeat":0}],"receipts":[{"date":"2026-12-02","merchant":"United","amount":412.60,"cardholder":"","repeat":0},{"date":"2026-12-02","merchant":"Lowes","amount":50.00,"cardholder":"","repeat":0}],"matches":[{"receipt":{"date":"2026-12-02","merchant":"United","amount":412.60,"cardholder":"","repeat":0},"charges":[{"date":"2026-12-03","merchant":"UNITED 0162447719035","amount":489.20,"cardholder":"","repeat":0}],"rate":1.000000,"value":412.60,"tip":76.60,"exchange":0.00},{"receipt":{"date":"2026-12-02","merchant":"Lowes","amount":50.00,"cardholder":"","repeat":0},"charges":[{"date":"2026-12-03","merchant":"LOWES","amount":54.25,"cardholder":"","repeat":0}],"rate":1.000000,"value":50.00,"tip":4.25,"exchange":0.00}]},"rates":{"card":"USD","entered":{}},"nicknames":[],"declined":[],"waived":[]}
