// How a charge, a receipt and the sum between them are drawn, on every screen.
import ../desk
import ../rules/balance { Match }
import ../rules/entries { Charge, Receipt }
import ../wording { conversion, day, money_text, signed }

pub view ChargeSlip(charge: Charge) {
  <span class="slip charge">
    <span class="merchant printed">{charge.merchant}</span>
    <strong class="figure">{money_text(charge.amount, desk.card)}</strong>
    <small>"Charged {day(charge.date)}"</small>
    <small class="who">{charge.cardholder}</small>
    <CarriedMark charge={charge}/>
  </span>
}

pub view CarriedMark(charge: Charge) {
  if charge.is_carried() {
    <span class="badge warning months">
      "Carried {charge.months_carried.with_noun("month", "months")}"
    </span>
  }
}

pub view ReceiptSlip(receipt: Receipt) {
  <span class="slip receipt">
    <span class="merchant">{receipt.merchant}</span>
    <strong class="figure">{money_text(receipt.amount, receipt.currency else desk.card)}</strong>
    <small>"Receipt of {day(receipt.date)}"</small>
    <small class="who">{receipt.cardholder}</small>
  </span>
}

pub view ChargeSlips(charges: [Charge]) {
  <span class="pile">
    for charge in charges key charge.key() { <ChargeSlip charge={charge}/> }
  </span>
}

pub view Sum(made: Match) {
  <dl class="sum figure">
    <div>
      <dt>{conversion(made) else "Receipt"}</dt>
      <dd>{money_text(made.value, desk.card)}</dd>
    </div>
    if made.tip != 0 {
      <div class="tip"><dt>"Tip"</dt><dd>{signed(made.tip, desk.card)}</dd></div>
    }
    if made.receipt.currency is not none {
      <div class="exchange">
        <dt>"Exchange difference"</dt><dd>{signed(made.exchange, desk.card)}</dd>
      </div>
    }
    <div class="charged"><dt>"Charged"</dt><dd>{money_text(made.charged(), desk.card)}</dd></div>
  </dl>
}
