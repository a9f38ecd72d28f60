// The statement's credits, which are listed since a stray dash can make one of a purchase.
import ../rules/entries { Charge, total }
import ../wording { day, money_text }

const shown_at_first = 5

pub view Credits(charges: [Charge], card: Str) {
  var shows_all = false
  live credits = charges.filter(charge => charge.amount < 0)
  live shown = if @shows_all { @credits.size } else { shown_at_first }

  if @credits.is_empty() { return }

  sum = money_text(-total(@credits), card)

  <div class="credits">
    <p>
      if @credits.size == 1 {
        "1 line was read as a credit, for {sum}. It needs no receipt."
      } else {
        "{@credits.size} lines were read as credits, for {sum}. They need no receipt."
      }
    </p>
    <ul>
      for credit in @credits.first_items(@shown) key credit.key() {
        <li>
          <span class="muted figure">{day(credit.date)}</span>
          <span class="printed">{credit.merchant}</span>
          <span class="figure">{money_text(-credit.amount, card)}</span>
        </li>
      }
    </ul>
    if @credits.size > @shown {
      <button class="small" on.click={@shows_all = true}>
        "Show {(@credits.size - @shown).with_noun("more credit", "more credits")}"
      </button>
    }
  </div>
}
