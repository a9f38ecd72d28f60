{"pasted":{"charges":{"text":"Dec 3 STARBUCKS CHICAGO IL 12.00 Dana\nDec 4 WALGREENS CHICAGO IL 18.00 Dana\nDec 4 CHICAGO TAXI 36.00 Dana\nDec 4 NOPA 48.00 Dana"},"receipts":{"text":"Dec 3 Chicago Taxi 30.00\nDec 3 Nopa 48.00"},"card":"USD"},"book":{"charges":[{"date":"2026-12-03","merchant":"STARBUCKS CHICAGO IL","amount":12.00,"cardholder":"Dana","months_carried":0,"repeat":0},{"date":"2026-12-04","merchant":"WALGREENS CHICAGO IL","amount":18.00,"cardholder":"Dana","months_carried":0,"repeat":0},{"date":"2026-12-04","merchant":"CHICAGO TAXI","amount":36.00,"cardholder":"Dana","months_carried":0,"repeat":0},{"date":"2026-12-04","merchant":"NOPA","amount":48.00,"cardholder":"Dana","months_carried":0,"repeat":0}],"receipts":[{"date":"2026-12-03","merchant":"Chicago Taxi","amount":30.00,"cardholder":"","repeat":0},{"date":"2026-12-03","merchant":"Nopa","amount":48.00,"cardholder":"","repeat":0}],"matches":[{"receipt":{"date":"2026-12-03","merchant":"Nopa","amount":48.00,"cardholder":"","repeat":0},"charges":[{"date":"2026-12-04","merchant":"NOPA","amount":48.00,"cardholder":"Dana","months_carried":0,"repeat":0}],"rate":1.000000,"value":48.00,"tip":0.00,"exchange":0.00},{"receipt":{"date":"2026-12-03","merchant":"Chicago Taxi","amount":30.00,"cardholder":"","repeat":0},"charges":[{"date":"2026-12-03","merchant":"STARBUCKS CHICAGO IL","amount":12.00,"cardholder":"Dana","months_carried":0,"repeat":0},{"date":"2026-12-04","merchant":"WALGREENS CHICAGO IL","amount":18.00,"cardholder":"Dana","months_carried":0,"repeat":0}],"rate":1.000000,"value":30.00,"tip":0.00,"exchange":0.00}]},"rates":{"card":"USD","entered":{}},"nicknames":[],"declined":[],"waived":[],"reasons":[],"closed":{"charges":[],"card":"USD"}}
