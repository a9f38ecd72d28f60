// The screen where proposed matches are accepted or turned down.
import icons { Icon }
import ../desk
import ../parts/reasons { Reasons }
import ../parts/slips { ChargeSlips, ReceiptSlip, Sum }
import ../rules/amounts { is_rough }
import ../rules/fit { Fit }
import ../rules/people { is_person }
import ../rules/review { Review }
import ../steps { AllDone }

const rough_conversion = "The statement doesn't give the amount in the receipt's currency, so the difference might be a tip or another purchase."

pub view ProposalsScreen() {
  live proposals = desk.advice.proposals.sorted_by(fit => fit.made.receipt.date)
  live review = Review.of(@proposals)

  <header>
    <hgroup>
      <h1>"Proposed matches"</h1>
      <p>"Each one balances to the cent. None counts until you accept it."</p>
    </hgroup>
    if @review.bulk.size > 1 {
      <button class="primary" on.click={desk.accept_in_bulk(@review.bulk)}>
        <Icon name={icons.check_check}/>
        "Accept these {@review.bulk.size}"
      </button>
    }
  </header>
  if @proposals.is_empty() { <AllDone>"There are no proposals to review."</AllDone> }
  if not @review.bulk.is_empty() { <ProposalList fits={@review.bulk}/> }
  <Section title="Check the tip" fits={@review.tipped}>
    "The charge is more than the receipt. That could be a tip, or the charge might be another purchase."
  </Section>
  <Section title="Check the conversion" fits={@review.converted}>{rough_conversion}</Section>
  <Section title="Worth a second look" fits={@review.doubtful}>
    "The figures fit, but something else is in doubt."
  </Section>
}

view Section(title: Str, fits: [Fit], children: view()) {
  if fits.is_empty() { return }

  <hgroup>
    <h2>{title}</h2>
    <p class="muted">children()</p>
  </hgroup>
  <ProposalList fits={fits}/>
}

view ProposalList(fits: [Fit]) {
  <ul class="panel" tabindex="-1">
    for fit in fits key fit.made.receipt.key() { <Proposal fit={fit}/> }
  </ul>
}

view Proposal(fit: Fit) {
  merchant = fit.made.receipt.merchant

  <li class="proposal">
    <div class="pair">
      <ChargeSlips charges={fit.made.charges}/>
      <span class="clip"><Icon name={icons.paperclip}/></span>
      <ReceiptSlip receipt={fit.made.receipt}/>
      <div class="why">
        <Reasons fit={fit}/>
        if fit.needs_second_look() { <Doubts fit={fit}/> }
      </div>
    </div>
    <Sum made={fit.made}/>
    <div class="verdict">
      <button aria-label="Accept {merchant}" on.click={desk.accept(fit.made)}>
        <Icon name={icons.check}/>
        "Accept"
      </button>
      <button
        class="ghost small"
        aria-label="Not a match: {merchant}"
        on.click={desk.decline([fit.made])}
      >
        "Not a match"
      </button>
    </div>
  </li>
}

view Doubts(fit: Fit) {
  people = fit.made.charges.map(charge => charge.cardholder).filter(name => is_person(name))
  payers = Set.of(people).keys().sorted().join(" and ")

  if not fit.is_confident() {
    <p class="doubt">"The merchant's names don't agree. Accepting this teaches its nickname."</p>
  }
  if fit.is_someone_elses {
    <p class="doubt">
      "The receipt names {fit.made.receipt.cardholder}, who isn't on the statement, but it was charged to {payers}."
    </p>
  }
  if fit.is_cut_short {
    <p class="doubt">
      "This merchant has too many charges to try them all, so other charges might add up too."
    </p>
  }
  if is_rough(fit.made) { <p class="doubt">{rough_conversion}</p> }
}
