// The question that's asked before a new month is started.
import widgets/dialog
import ../desk
import ../rules/entries { total }
import ../wording { money_text }

pub view NewMonthQuestion(on.close) {
  var closing = desk.month.book.charges
  var carries_missing = true
  live missing = desk.month.missing()

  fn start() {
    desk.start_next_month(@closing, @carries_missing)
    on.close()
  }

  <dialog.AlertDialog aria-label="Start a new month?" on.close={on.close()}>
    <div class="stack">
      <h2>"Start a new month?"</h2>
      <p class="muted">
        "This month's statement and matches will be cleared, so download the report first. Nicknames, rates and unmatched receipts are kept."
      </p>
      <label>
        <input type="checkbox" checked={edit @carries_missing}/>
        "Carry over {@missing.size.with_noun("missing charge", "missing charges")}, for {money_text(total(@missing), desk.card)}"
      </label>
      <p class="muted">
        if @carries_missing {
          "If the next statement repeats any of this month's lines, they'll be left out."
        } else {
          "All of this month's charges will be forgotten."
        }
      </p>
      <div class="row">
        <button class="end" autofocus on.click={on.close()}>"Cancel"</button>
        <button class="danger" on.click={start()}>"Clear this month"</button>
      </div>
    </div>
  </dialog.AlertDialog>
}
