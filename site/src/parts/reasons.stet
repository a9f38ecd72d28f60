// Says why the page thinks that a receipt fits.
import ../rules/balance { Match }
import ../rules/fit { Fit, Naming, delay }

pub view Reasons(fit: Fit) {
  made = fit.made

  <span class="row reasons">
    if made.tip > 0 { <span class="badge tip">"{tip_percent(made)}% tip"</span> }
    if made.receipt.currency is some(code) {
      <span class="badge exchange">"Converted from {code}"</span>
    }
    if made.charges.size > 1 {
      <span class="badge primary">"Billed in {made.charges.size} parts"</span>
    }
    <span class="badge" class.warning={not fit.is_confident()}>{describe_naming(fit.naming)}</span>
    <span class="badge">{describe_timing(made)}</span>
  </span>
}

fn tip_percent(made: Match) -> Text {
  (F64(made.tip.units) * 100.0 / F64(made.value.units)).to_fixed(0)
}

table describe_naming(naming: Naming) -> Str {
  :same     => "Same merchant"
  :nickname => "A nickname you taught"
  :similar  => "Names only partly alike"
  :unlike   => "Same amount, different name"
}

fn describe_timing(made: Match) -> Text {
  days = made.charges.map(charge => delay(made.receipt, charge)).max() else 0
  posted = if made.charges.size > 1 { "Last part posted" } else { "Posted" }
  if days == 0 { return "{posted} the same day" }
  "{posted} {days.abs().with_noun("day", "days")} {if days < 0 { "earlier" } else { "later" }}"
}
