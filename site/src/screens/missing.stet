// The screen with each cardholder's list of missing receipts.
import avatar { Avatar }
import icons { Icon }
import widgets/dialog
import widgets/toasts
import ../desk
import ../parts/slips { CarriedMark, ChargeSlip }
import ../parts/takeaway { Takeaway }
import ../rules/entries { Charge, total }
import ../rules/month { Owing }
import ../rules/sheets { missing_sheet }
import ../steps { WaitingNotice }
import ../wording { day, money_text, person, reminder }
import ./tip_offers { TipOffers }

pub view MissingScreen() {
  <header>
    <hgroup>
      <h1>"Missing receipts"</h1>
      <p>"Every purchase that has no match yet, by cardholder."</p>
    </hgroup>
    <Takeaway name="missing-receipts" sheet={missing_sheet(desk.month)}/>
  </header>
  <WaitingNotice/>
  if desk.owing.is_empty() {
    <p class="empty panel">"Paste the card's charges to see who owes what."</p>
  }
  <div class="people">
    for owing in desk.owing key owing.cardholder { <Cardholder owing={owing}/> }
    if not desk.excused.is_empty() { <Excused charges={desk.excused}/> }
  </div>
}

view Cardholder(owing: Owing) {
  // The carried charge that a reason is being asked for.
  var waiving: Charge? = none
  live name = person(owing.cardholder)

  fn waive(charge: Charge) {
    desk.set_waived(charge, true) catch _ { @waiving = charge }
  }

  action copy_reminder() {
    skip if running

    if await Clipboard.write(reminder(owing, desk.card)) {
      toasts.show("Copied a reminder to paste into a message.", kind: :success)
    } else {
      toasts.show("This browser wouldn't copy it.", kind: :error)
    }
  }

  <article class="panel">
    <div class="heading">
      <Avatar name={@name}/>
      <div class="grow">
        <h2>{@name}</h2>
        if owing.charges.is_empty() {
          <p class="owed success">"Nothing missing"</p>
        } else {
          <p class="owed muted">
            "{owing.charges.size} missing, for {money_text(total(owing.charges), desk.card)}"
          </p>
        }
      </div>
      if not owing.charges.is_empty() {
        <button class="no-print" aria-label="Copy reminder for {@name}" on.click={copy_reminder()}>
          <Icon name={icons.mail}/>"Copy reminder"
        </button>
      }
    </div>
    <ul>
      for charge in owing.charges key charge.key() {
        <ChargeItem charge={charge}>
          <button
            class="ghost small"
            aria-label="Waive {charge.merchant}"
            data-tip="It needs no receipt"
            on.click={waive(charge)}
          >
            "Waive"
          </button>
        </ChargeItem>
      }
    </ul>
  </article>
  if @waiving is some(charge) {
    <ReasonQuestion charge={charge} on.close={@waiving = none}/>
  }
}

view ReasonQuestion(charge: Charge, on.close) {
  var reason = ""
  var is_refused = false

  fn waive() {
    desk.set_waived(charge, true, reason: @reason.trim()) catch _ {
      @is_refused = true
      return
    }

    on.close()
  }

  <dialog.Dialog aria-label="Waive a carried charge" on.close={on.close()}>
    <form on.submit={waive()}>
      <h2>"Why does this need no receipt?"</h2>
      <ChargeSlip charge={charge}/>
      <label>"Reason" <input autofocus value={edit @reason}/></label>
      if @is_refused and @reason.is_blank() {
        <p class="danger" role="alert">"A carried charge can't be waived without a reason."</p>
      }
      <footer>
        <button type="button" on.click={on.close()}>"Cancel"</button>
        <button class="primary">"Waive it"</button>
      </footer>
    </form>
  </dialog.Dialog>
}

view Excused(charges: [Charge]) {
  <aside class="panel">
    <h2>"No receipt needed"</h2>
    <ul>
      for charge in charges key charge.key() {
        <ChargeItem charge={charge}>
          if charge.amount > 0 {
            <button
              class="ghost small"
              aria-label="Restore {charge.merchant}"
              data-tip="It does need a receipt"
              on.click={desk.set_waived(charge, false)}
            >
              "Restore"
            </button>
          } else {
            <span class="badge">"Credit"</span>
          }
        </ChargeItem>
      }
    </ul>
  </aside>
}

view ChargeItem(charge: Charge, children: view()) {
  <li>
    <span class="muted figure">{day(charge.date)}</span>
    <span class="printed">{charge.merchant}</span>
    <strong class="figure">{money_text(charge.amount, desk.card)}</strong>
    <span class="action no-print">children()</span>
    if charge.is_carried() {
      <span class="about">
        <CarriedMark charge={charge}/>
        if desk.month.reasons.get(charge) is some(reason) { <em class="reason">{reason}</em> }
      </span>
    }
    if desk.tip_offers.get(charge) is some(matches) {
      <TipOffers charge={charge} matches={matches}/>
    }
  </li>
}
