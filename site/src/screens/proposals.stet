// The screen where proposed matches are accepted or turned down.
import icons { Icon }
import ../desk
import ../parts/reasons { Reasons }
import ../parts/slips { ChargeSlips, ReceiptSlip, Sum }
import ../rules/fit { Fit }
import ../steps { AllDone }

pub view ProposalsScreen() {
  live proposals = desk.advice.proposals.sorted_by(fit => fit.made.receipt.date)
  live plain = @proposals.filter(fit => fit.is_confident() and fit.made.tip == 0)
  live tipped = @proposals.filter(fit => fit.is_confident() and fit.made.tip != 0)
  live doubtful = @proposals.filter(fit => not fit.is_confident())

  <header>
    <hgroup>
      <h1>"Proposed matches"</h1>
      <p>"Each one balances to the cent. None counts until you accept it."</p>
    </hgroup>
    if @plain.size > 1 {
      <button class="primary" on.click={desk.accept(@plain.map(fit => fit.made))}>
        <Icon name={icons.check_check}/>
        "Accept these {@plain.size}"
      </button>
    }
  </header>
  if @proposals.is_empty() { <AllDone>"There are no proposals to review."</AllDone> }
  if not @plain.is_empty() { <ProposalList fits={@plain}/> }
  if not @tipped.is_empty() {
    <hgroup>
      <h2>"Check the tip"</h2>
      <p class="muted">
        "The charge is more than the receipt. That could be a tip, or the charge might be another purchase."
      </p>
    </hgroup>
    <ProposalList fits={@tipped}/>
  }
  if not @doubtful.is_empty() {
    <hgroup>
      <h2>"Worth a second look"</h2>
      <p class="muted">
        "The figures fit, but the names don't. Accepting one teaches its nickname."
      </p>
    </hgroup>
    <ProposalList fits={@doubtful}/>
  }
}

view ProposalList(fits: [Fit]) {
  <ul class="panel" tabindex="-1">
    for fit in fits key fit.made.receipt.key() { <Proposal fit={fit}/> }
  </ul>
}

view Proposal(fit: Fit) {
  merchant = fit.made.receipt.merchant

  <li class="proposal">
    <div class="pair">
      <ChargeSlips charges={fit.made.charges}/>
      <span class="clip"><Icon name={icons.paperclip}/></span>
      <ReceiptSlip receipt={fit.made.receipt}/>
      <div class="why"><Reasons fit={fit}/></div>
    </div>
    <Sum made={fit.made}/>
    <div class="verdict">
      <button aria-label="Accept {merchant}" on.click={desk.accept([fit.made])}>
        <Icon name={icons.check}/>
        "Accept"
      </button>
      <button
        class="ghost small"
        aria-label="Not a match: {merchant}"
        on.click={desk.decline([fit.made])}
      >
        "Not a match"
      </button>
    </div>
  </li>
}
