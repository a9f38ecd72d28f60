// The receipts whose match a missing charge could join, as its tip.
import ../desk
import ../parts/fold { Fold, ShowMore }
import ../parts/slips { ReceiptSlip }
import ../rules/balance { Match }
import ../rules/entries { Charge }
import ../wording { day, money_text }

pub view TipOffers(charge: Charge, matches: [Match]) {
  // Someone who rides every day has many, for each of their tips.
  var fold = Fold { shown_at_first: 3 }

  <div class="offers no-print" tabindex="-1">
    if matches.size > 1 {
      <small class="muted">"It could be the tip for any of {matches.size} receipts."</small>
    }
    for made in matches.first_items(@fold.shown(matches.size)) key made.receipt.key() {
      <Offer charge={charge} made={made}/>
    }
    <ShowMore class="ghost small more" fold={edit @fold} count={matches.size} noun="receipt"/>
  </div>
}

view Offer(charge: Charge, made: Match) {
  receipt = made.receipt
  bill = "{receipt.merchant}, {day(receipt.date)}, {money_text(receipt.amount, desk.card)}"

  <div class="offer">
    <ReceiptSlip receipt={receipt}/>
    <button
      class="small"
      aria-label="Add as tip: {money_text(charge.amount, desk.card)} for {bill}"
      on.click={desk.add_tip(made, charge)}
    >
      "Add as tip"
    </button>
  </div>
}
