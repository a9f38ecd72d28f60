// The screen where the user matches what's left by hand.
import ../desk
import ../parts/slips { ChargeSlip, ReceiptSlip }
import ../rules/leftovers { Line, Pick }
import ../steps { WaitingNotice }
import ./tray { Tray }

var picked = Pick {}
live pick = @picked.still_open(desk.month.book)

pub view LeftoversScreen() {
  <header>
    <hgroup>
      <h1>"Clip the leftovers together"</h1>
      <p>"Click a receipt and its charges. Each match teaches the merchant's nickname."</p>
    </hgroup>
    <WaitingNotice/>
  </header>
  <div class="board panel" tabindex="-1" on.keydown.escape={@picked = Pick {}}>
    <div class="side charges">
      <h2>"Charges"</h2>
      <div class="lines">
        for charge in desk.leftovers.charges key charge.key() { <Card line={:charge(charge)}/> }
        if desk.leftovers.charges.is_empty() { <p class="muted">"No charges are left over."</p> }
      </div>
    </div>
    <div class="side receipts">
      <h2>"Receipts"</h2>
      <div class="lines">
        for receipt in desk.leftovers.receipts key receipt.key() {
          <Card line={:receipt(receipt)}/>
        }
        if desk.leftovers.receipts.is_empty() { <p class="muted">"No receipts are left over."</p> }
      </div>
    </div>
  </div>
  if @pick != Pick {} {
    <Tray key={@pick.receipt?.key() else ""} pick={@pick} on.done={@picked = Pick {}}/>
  }
}

view Card(line: Line) {
  is_hinted = @pick.is_completed_by(line, desk.month.rates)

  <button
    class="plain line"
    class.hinted={is_hinted}
    aria-pressed={@pick.has(line)}
    on.click={@picked = @pick.toggled(line)}
  >
    <Slip line={line}/>
    if is_hinted { <span class="hint">"Amount fits"</span> }
  </button>
}

view Slip(line: Line) {
  match line {
    :charge(charge) => <ChargeSlip charge={charge}/>
    :receipt(receipt) => <ReceiptSlip receipt={receipt}/>
  }
}
