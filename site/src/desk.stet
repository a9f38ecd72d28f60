// The page's state: the month, which is saved in the browser, and what follows from it.
import json { Json }
import locale
import storage
import time
import widgets/toasts
import ./reading/lists { Pasted }
import ./rules/balance { Match }
import ./rules/month { Month }

// Edits to the lists that aren't in use yet. They're kept apart from the month, so that a line
// that's half retyped doesn't lose its match.
data Draft is Json { lists: Pasted? = none }

live saved = storage.slot("month", Month {})
live saved_draft = storage.slot("draft", Draft {})

pub var today = locale.local_date(Clock.now()) else time.date(Clock.now())

pub live month = @saved.value
pub live card = @month.rates.card
pub live advice = @month.advice()
pub live draft = @saved_draft.value.lists else @month.pasted
pub live has_unused_draft = @draft != @month.pasted

pub fn edit_draft(lists: Pasted) { @saved_draft.set(Draft { lists }) }

pub fn use_draft() {
  (lists, day) = (copy @draft, @today)
  @saved.change(it => it.paste(lists, day))
  @saved_draft.set(Draft {})
}

pub fn accept(matches: [Match]) {
  @saved.change(it => for made in matches { it.accept(made) }) catch _ {
    toasts.show("Another tab has just changed those lines, so nothing was matched.", kind: :error)
  }
}

pub fn decline(matches: [Match]) {
  @saved.change(it => it.declined.append(matches.map(made => made.pairing())))
}
