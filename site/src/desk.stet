// The page's state: the month, which is saved in the browser, and what follows from it.
import json { Json }
import locale
import storage
import time
import extra/undo { History }
import widgets/toasts
import ./reading/lists { Pasted, read_lists }
import ./rules/balance { Match }
import ./rules/entries { Charge, Receipt }
import ./rules/fit { Fit }
import ./rules/leftovers { Leftovers }
import ./rules/money { Rate }
import ./rules/month { Month, Undone }
import ./rules/nicknames { Nickname }
import ./rules/review { has_no_guess }
import ./wording { match_news, money_text }

const max_undo_steps = 200

// Edits to the lists that aren't in use yet. They're kept apart from the month, so that a line
// that's half retyped doesn't lose its match.
data Draft is Json { lists: Pasted? = none }

var history = History<Month>.new(max_steps: max_undo_steps)

// Undo would erase what another tab has done, so its changes clear the history.
live saved = storage.slot("month", Month {}, on.outside_change: @history.clear())
live saved_draft = storage.slot("draft", Draft {})

pub var today = locale.local_date(Clock.now()) else time.date(Clock.now())

pub live month = @saved.value
pub live card = @month.rates.card
pub live advice = @month.advice()
pub live leftovers = Leftovers.of(@month.book, @advice)
pub live carried = @month.carried()
pub live owing = @month.owing()
pub live tip_offers = @month.tip_offers(@advice)
pub live excused = @month.excused()
live pasted = @month.pasted
live reread = read_lists(@pasted, @today)
live recounted = @month.closed.sift(@reread.charges, @card).counted
pub live unread_lines = @reread.problem_count()

// A saved month keeps its lines as they were read then, since its matches depend on them.
pub live is_read_differently =
  @recounted != @month.new_charges() or @reread.receipts != @month.book.receipts

pub live is_unreadable = @saved.is_unreadable
pub live draft = @month.as_allowed(@saved_draft.value.lists else @month.pasted)
pub live has_unused_draft = @draft != @month.pasted
pub live can_undo = @history.can_undo()
pub live can_redo = @history.can_redo()

// Makes a change as one step of Undo. If it fails, none of it is kept.
fn change<E>(make_change: pure fn(edit Month) fails E) fails E {
  before = @saved.change(it => {
    newest = copy it
    make_change(edit it)
    newest
  })

  if @month != before { @history.record(before) }
}

pub fn undo() {
  var shown = copy @month
  if @history.undo(edit shown) { @saved.set(shown) }
}

pub fn redo() {
  var shown = copy @month
  if @history.redo(edit shown) { @saved.set(shown) }
}

pub fn edit_draft(lists: Pasted) { @saved_draft.set(Draft { lists }) }

pub fn drop_draft() { @saved_draft.set(Draft {}) }

// Fails with all that the draft would undo, if that's more than was agreed.
pub fn use_draft(agreed: Undone) {
  (lists, day, matched) = (copy @draft, @today, @month.book.matches.size)
  change(it => it.revise(lists, day, agreed))
  drop_draft()

  undone = matched - @month.book.matches.size
  if undone > 0 {
    toasts.show("Your edits undid {undone.with_noun("match", "matches")}.", kind: :warning)
  }
}

data ChangedMeanwhile {}

// `closing` has the charges of the month that the user was asked about. Without that test, two tabs
// could both close it, and the second would close the new month unseen.
pub fn start_next_month(closing: [Charge], carries_missing: Bool) {
  day = @today
  change(it => {
    if it.book.charges != closing { fail ChangedMeanwhile {} }
    it.start_next(day, carries_missing: carries_missing)
  }) catch _ {
    toasts.show("The charges have just changed, so no new month was started.", kind: :error)
    return
  }

  drop_draft()
}

pub fn discard_month() {
  day = @today
  change(it => it.discard(day))
  drop_draft()
}

pub fn accept(made: Match) { add_matches([made]) }

pub fn accept_in_bulk(fits: [Fit]) {
  // A guess is only ever accepted on its own.
  proved require every fit in fits { has_no_guess(fit) }

  add_matches(fits.map(fit => fit.made))
}

fn add_matches(matches: [Match]) {
  known = copy @month.nicknames
  change(it => for made in matches { it.accept(made) }) catch _ {
    toasts.show("Another tab has just changed those lines, so nothing was matched.", kind: :error)
    return
  }

  learned = @month.nicknames.filter(nickname => not known.has(nickname))
  toasts.show(match_news(matches, learned, @card), kind: :success)
}

pub fn add_tip(made: Match, tip: Charge) {
  change(it => it.add_tip(made, tip)) catch _ {
    toasts.show("Another tab has just changed those lines, so no tip was added.", kind: :error)
    return
  }

  amount = money_text(tip.amount, @card)
  toasts.show("Added a tip of {amount} to {made.receipt.merchant}.", kind: :success)
}

pub fn decline(matches: [Match]) { change(it => it.decline(matches)) }

// Fails if a carried charge is to be waived, and the reason is blank.
pub fn set_waived(charge: Charge, is_waived: Bool, reason: Str = "") {
  change(it => it.set_waived(charge, is_waived, reason: reason))
}

pub fn unmatch(receipt: Receipt) {
  change(it => it.unmatch(receipt))
  toasts.show("Unmatched {receipt.merchant}.")
}

pub fn forget(nickname: Nickname) { change(it => it.forget(nickname)) }

pub fn set_rate(currency: Str, rate: Rate) { change(it => it.set_rate(currency, rate)) }

pub fn reconsider() { change(it => it.reconsider()) }
