// The drawer that shows what the page has learned, and lets the user correct it.
import icons { Icon }
import widgets/dialog
import ../desk
import ../rules/money { Rate, Ratio }
import ../wording { rate_text }

pub view Memory(on.close) {
  <dialog.Sheet side={:right} aria-label="Nicknames and rates" on.close={on.close()}>
    <div class="stack">
      <div class="row">
        <h2>"Nicknames"</h2>
        <button class="end" on.click={on.close()}>"Done"</button>
      </div>
      <Nicknames/>
      <h2>"Exchange rates"</h2>
      <Rates/>
      if not desk.month.declined.is_empty() {
        <h2>"Turned down"</h2>
        <p class="muted">"What you've turned down isn't offered again, unless you ask."</p>
        <button on.click={desk.reconsider()}>"Offer it all again"</button>
      }
    </div>
  </dialog.Sheet>
}

view Nicknames() {
  <p class="muted">
    "When you match names that don't look alike, the pair is kept here for every month to come."
  </p>
  <ul class="list" tabindex="-1">
    for at, nickname in desk.month.nicknames key at {
      <li>
        <div class="nickname">
          <span class="printed">{nickname.printed()}</span>
          " is "
          <strong>{nickname.taught_by.merchant}</strong>
        </div>
        <button
          class="ghost icon small"
          aria-label="Forget {nickname.printed()}"
          data-tip="Forget"
          on.click={desk.forget(nickname)}
        >
          <Icon name={icons.x}/>
        </button>
      </li>
    }
  </ul>
}

view Rates() {
  live currencies = desk.month.foreign_currencies()

  <p class="muted">
    if @currencies.is_empty() {
      "None of this month's receipts is in a foreign currency."
    } else {
      "Foreign receipts are valued at these rates, and the rest of the charge is the exchange difference. "
      "The built-in ones are rough, so enter your own. A match keeps the rate that it was made at."
    }
  </p>
  for code in @currencies { <RateField code={code}/> }
}

view RateField(code: Str) {
  var is_refused = false
  live rate = desk.month.rates.of(code)

  fn enter(typed: Str) {
    entered = read_rate(typed)
    @is_refused = entered is none
    if entered is some(valid) { desk.set_rate(code, valid) }
  }

  <label>
    "{desk.card} per {code}"
    <input
      inputmode="decimal"
      value={@rate.map(known => rate_text(known)) else ""}
      on.change={enter(value)}
    />
  </label>

  // It keeps its room while it's hidden, so that what's below doesn't move in the middle of a
  // click.
  <p class={if @is_refused { "danger" } else { "unseen" }} role="alert">
    "Enter a rate above zero and up to 10,000, with six decimals at most."
  </p>
}

fn read_rate(typed: Str) -> Rate? { Rate.of(try Ratio.read(typed.trim().replace(",", "."))) }
