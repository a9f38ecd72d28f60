{"pasted":{"charges":{"text":"2026-12-03,7-11,12.00,Dana"},"receipts":{"text":""},"card":"USD"},"book":{"charges":[{"date":"2026-12-03","merchant":"Dana","amount":12.00,"cardholder":"","months_carried":0,"repeat":0}],"receipts":[],"matches":[]},"rates":{"card":"USD","entered":{}},"nicknames":[],"declined":[],"waived":[{"date":"2026-12-03","merchant":"Dana","amount":12.00,"cardholder":"","months_carried":0,"repeat":0}],"reasons":[],"closed":{"charges":[],"card":"USD"}}
