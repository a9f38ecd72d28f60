// The top of the first screen, which shows what the page does with one dinner.
import icons { Icon }
import time { Date }
import ../parts/slips { ChargeSlips, ReceiptSlip, Sum }
import ../rules/balance { Match }
import ../rules/entries { Charge, Receipt }

const dinner = example_match()

fn example_match() -> Match {
  receipt = Receipt {
    date: Date { year: 2026, month: 12, day: 3 },
    merchant: "Nopa",
    amount: 186.40,
  }

  charge = Charge {
    date: Date { year: 2026, month: 12, day: 5 },
    merchant: "TST* NOPA SAN FRANC",
    amount: 223.68,
  }

  Match(receipt, [charge], tip: 37.28) catch _ { panic("the example balances") }
}

pub view Welcome(children: view()) {
  <div class="welcome">
    <div class="pitch">
      <h1>"Find the receipt for every charge."</h1>
      <p>
        "Paste the card statement and your list of receipts. Paperclip pairs them up through garbled "
        "names, tips, foreign currency and orders billed in pieces. Nothing leaves this browser."
      </p>
      <div class="offer">children()</div>
    </div>
    <div class="picture" aria-hidden="true">
      <div class="above"><ChargeSlips charges={dinner.charges}/></div>
      <span class="clip"><Icon name={icons.paperclip}/></span>
      <div class="below"><ReceiptSlip receipt={dinner.receipt}/></div>
      <div class="working panel"><Sum made={dinner}/></div>
    </div>
  </div>
}
