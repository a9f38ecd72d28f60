// The screen where the user chooses between fits that are equally good.
import ../desk
import ../parts/reasons { Reasons }
import ../parts/slips { ChargeSlips, ReceiptSlip, Sum }
import ../rules/advice { Question }
import ../steps { AllDone }

// Each answer changes the questions that are left, so only the first few are drawn.
const max_shown = 10

pub view CloseCallsScreen() {
  live questions = desk.advice.questions

  <header>
    <hgroup>
      <h1>"Too close to call"</h1>
      <p>"These fit equally well, so the choice is yours."</p>
    </hgroup>
  </header>
  if @questions.is_empty() { <AllDone>"There are no close calls."</AllDone> }
  <div class="stack" tabindex="-1">
    for question in @questions.first_items(max_shown) key question.key() {
      <CloseCall question={question}/>
    }
  </div>
  if @questions.size > max_shown {
    <p class="muted">"{@questions.size - max_shown} more will follow as you answer these."</p>
  }
}

view CloseCall(question: Question) {
  first = question.options[0].made
  is_about_receipts = question.asks_for == :receipt
  shares_charges = question.options.all(fit => fit.made.charges == first.charges)

  <article class="panel">
    <div class="stack subject">
      <h2>
        if is_about_receipts { "Which receipt is this?" } else { "Which charge paid this?" }
      </h2>
      if is_about_receipts {
        <ChargeSlips charges={first.charges}/>
      } else {
        <ReceiptSlip receipt={first.receipt}/>
      }
      <button class="ghost" on.click={desk.decline(question.options.map(fit => fit.made))}>
        "None of these"
      </button>
    </div>
    <div class="options">
      for at, fit in question.options key at {
        <div class="option">
          if is_about_receipts { <ReceiptSlip receipt={fit.made.receipt}/> }
          if not shares_charges { <ChargeSlips charges={fit.made.charges}/> }
          <Sum made={fit.made}/>
          <Reasons fit={fit}/>
          <button on.click={desk.accept(fit.made)}>"Choose this one"</button>
        </div>
      }
    </div>
  </article>
}
