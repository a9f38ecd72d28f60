// Shows whether the picked lines balance, and makes their match once they do.
import icons { Icon }
import ../desk
import ../parts/slips { Sum }
import ../rules/amounts { evident_tip }
import ../rules/balance { Imbalance, Match }
import ../rules/entries { total }
import ../rules/leftovers { Pick }
import ../rules/money { Amount, Rate }
import ../wording { money_text }

type Verdict = balanced(Match) | not_yet(Text)

pub view Tray(pick: Pick, on.done) {
  live months_rate = if pick.receipt is some(receipt) {
    desk.month.rates.for_receipt(receipt)
  } else {
    none
  }

  var rate = @months_rate
  var tip: Amount? = none
  live verdict = weigh(pick, @rate, @tip, desk.card)

  task follow_months_rate {
    restart on @months_rate

    @rate = @months_rate
  }

  fn make_match() {
    :balanced(made) = @verdict else return
    desk.accept(made)
    on.done()
  }

  <form
    class="tray panel"
    aria-label="Picked lines"
    on.submit={make_match()}
    on.keydown.escape={on.done()}
  >
    <div class="summary" role="status">
      <strong>{describe(pick, desk.card)}</strong>
      match @verdict {
        :balanced(_) => <p class="success">"That balances to the cent."</p>
        :not_yet(advice) => <p>{advice}</p>
      }
    </div>
    if pick.receipt is some(receipt) and receipt.currency is some(code) {
      <label>"{desk.card} per {code}" <input inputmode="decimal" value={edit @rate}/></label>
      <label>"Tip in {desk.card}" <input inputmode="decimal" value={edit @tip}/></label>
    }
    if @verdict is :balanced(made) { <div class="working"><Sum made={made}/></div> }
    <div class="row">
      <button type="button" class="ghost" on.click={on.done()}>"Clear"</button>
      <button class="primary" disabled={@verdict is :not_yet(_)}>
        <Icon name={icons.paperclip}/>"Match"
      </button>
    </div>
  </form>
}

fn describe(pick: Pick, card: Str) -> Text {
  charged =
    "{pick.charges.size.with_noun("charge", "charges")} for {money_text(total(pick.charges), card)}"
  receipt = pick.receipt else return charged
  bill = "{receipt.merchant}, {money_text(receipt.amount, receipt.currency else card)}"
  if pick.charges.is_empty() { bill } else { "{bill}, against {charged}" }
}

fn weigh(pick: Pick, rate: Rate?, tip: Amount?, card: Str) -> Verdict {
  receipt = pick.receipt else return :not_yet("Now pick the receipt.")
  known_rate = rate else return :not_yet("Enter the exchange rate.")
  used_tip = tip else evident_tip(receipt, pick.charges, known_rate)
  made = Match(receipt, pick.charges, tip: used_tip, rate: known_rate) catch imbalance {
    return :not_yet(explain(imbalance, receipt.currency is not none, card))
  }

  :balanced(made)
}

fn explain(imbalance: Imbalance, is_foreign: Bool, card: Str) -> Text {
  match imbalance {
    :no_charges => "Now pick the charges that paid for it."
    :repeated_charge => "A charge can only be counted once."
    :unlikely_tip => "A tip can't be negative, or larger than the receipt."
    :short(gap) =>
      "That's {money_text(gap, card)} short. If it was billed in parts, add the others."
    :over(gap) if is_foreign =>
      "That's {money_text(gap, card)} over. Check the rate, or enter a tip."
    :over(gap) => "That's {money_text(gap, card)} over, which is too much to be a tip."
  }
}
