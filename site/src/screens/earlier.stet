// What the statement's box has under it from earlier months.
import ../parts/slips { ChargeSlips }
import ../rules/entries { Charge, total }
import ../wording { money_text }

pub view CarriedOver(charges: [Charge], card: Str) {
  if charges.is_empty() { return }

  <div class="carried-over">
    <p>
      "{charges.size.with_noun("charge", "charges")} carried over, for {money_text(total(charges), card)}"
    </p>
    <Slips label="Carried charges" charges={charges}/>
  </div>
}

pub view LeftOut(lines: [Charge]) {
  if lines.is_empty() { return }

  <div class="left-out">
    <p>
      if lines.size == 1 {
        "1 line is left out, since last month had it. If it's really a second purchase, type it again."
      } else {
        "{lines.size} lines are left out, since last month had them. If one is really a second purchase, type it again."
      }
    </p>
    <Slips label="Lines that are left out" charges={lines}/>
  </div>
}

view Slips(label: Str, charges: [Charge]) {
  <div class="slips" role="group" aria-label={label} tabindex="0">
    <ChargeSlips charges={charges}/>
  </div>
}
