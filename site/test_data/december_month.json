{"pasted":{"charges":{"text":"Date,Description,Amount,Cardholder,Foreign amount,Foreign currency\n2026-12-03,NOPA,48.00,Dana,,\n2026-12-05,STAPLES,20.10,Dana,,\n2026-12-09,SNCF,58.50,Priya,50.00,EUR\n2026-12-15,PARKING,6.00,Sam,,\n2026-12-20,PAYMENT,-500.00,Dana,,\n2026-12-29,AMAZON,31.07,Dana,,\n2026-12-30,LYFT,24.60,Sam,,"},"receipts":{"text":"Date,Merchant,Amount,Cardholder\n2026-12-04,Staples,20.10,Dana\n2026-12-28,Amazon,83.18,Dana"},"card":"USD"},"book":{"charges":[{"date":"2026-12-03","merchant":"NOPA","amount":48.00,"cardholder":"Dana","repeat":0},{"date":"2026-12-05","merchant":"STAPLES","amount":20.10,"cardholder":"Dana","repeat":0},{"date":"2026-12-09","merchant":"SNCF","amount":58.50,"cardholder":"Priya","quote":{"amount":50.00,"currency":"EUR"},"repeat":0},{"date":"2026-12-15","merchant":"PARKING","amount":6.00,"cardholder":"Sam","repeat":0},{"date":"2026-12-20","merchant":"PAYMENT","amount":-500.00,"cardholder":"Dana","repeat":0},{"date":"2026-12-29","merchant":"AMAZON","amount":31.07,"cardholder":"Dana","repeat":0},{"date":"2026-12-30","merchant":"LYFT","amount":24.60,"cardholder":"Sam","repeat":0}],"receipts":[{"date":"2026-12-04","merchant":"Staples","amount":20.10,"cardholder":"Dana","repeat":0},{"date":"2026-12-28","merchant":"Amazon","amount":83.18,"cardholder":"Dana","repeat":0}],"matches":[{"receipt":{"date":"2026-12-04","merchant":"Staples","amount":20.10,"cardholder":"Dana","repeat":0},"charges":[{"date":"2026-12-05","merchant":"STAPLES","amount":20.10,"cardholder":"Dana","repeat":0}],"rate":1.000000,"value":20.10,"tip":0.00,"exchange":0.00}]},"rates":{"card":"USD","entered":{}},"nicknames":[],"declined":[],"waived":[{"date":"2026-12-15","merchant":"PARKING","amount":6.00,"cardholder":"Sam","repeat":0}]}