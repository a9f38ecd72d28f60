// What the statement's box has under it from earlier months.
import ../parts/slips { ChargeSlips }
import ../rules/entries { Charge, total }
import ../wording { money_text }

pub view CarriedOver(charges: [Charge], card: Str) {
  if charges.is_empty() { return }

  <div class="carried-over">
    <p>
      "{charges.size.with_noun("charge", "charges")} carried over, for {money_text(total(charges), card)}"
    </p>
    <div class="slips" role="group" aria-label="Carried charges" tabindex="0">
      <ChargeSlips charges={charges}/>
    </div>
  </div>
}
