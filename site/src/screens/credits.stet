// The statement's credits, which are listed since a stray dash can make one of a purchase.
import ../parts/fold { Fold, ShowMore }
import ../rules/entries { Charge, total }
import ../wording { day, money_text }

pub view Credits(charges: [Charge], card: Str) {
  var fold = Fold { shown_at_first: 5 }
  live credits = charges.filter(charge => charge.amount < 0)

  if @credits.is_empty() { return }

  sum = money_text(-total(@credits), card)

  <div class="credits">
    <p>
      if @credits.size == 1 {
        "1 line was read as a credit, for {sum}. It needs no receipt."
      } else {
        "{@credits.size} lines were read as credits, for {sum}. They need no receipt."
      }
    </p>
    <ul>
      for credit in @credits.first_items(@fold.shown(@credits.size)) key credit.key() {
        <li>
          <span class="muted figure">{day(credit.date)}</span>
          <span class="printed">{credit.merchant}</span>
          <span class="figure">{money_text(-credit.amount, card)}</span>
        </li>
      }
    </ul>
    <ShowMore class="small more" fold={edit @fold} count={@credits.size} noun="credit"/>
  </div>
}
