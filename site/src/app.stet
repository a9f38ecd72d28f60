// Paperclip pairs a month of card charges with their receipts.
import icons { Icon }
import widgets/dialog
import widgets/shortcuts
import widgets/tabs
import widgets/toasts
import widgets/tooltips
import ./desk
import ./rules/book { Book }
import ./rules/month { Month }
import ./screens/close_calls { CloseCallsScreen }
import ./screens/leftovers { LeftoversScreen }
import ./screens/memory { Memory }
import ./screens/missing { MissingScreen }
import ./screens/paste { PasteScreen }
import ./screens/picking
import ./screens/proposals { ProposalsScreen }
import ./screens/report { ReportScreen }
import ./steps { Step }

// A screen can only make one match, or several that keep `accept_in_bulk`'s rule about guesses.
claim never uses Book.add except [desk.accept, desk.accept_in_bulk]

// A charge only joins a match if it's on offer as that match's tip.
claim never uses Book.add_tip except [Month.add_tip]
claim never uses Month.add_tip except [desk.add_tip]

// The lists only change through `revise`, which needs the user's leave to undo anything, or when
// the whole month is cleared.
claim never uses Book.relist except [Month.revise, Month.start_next, Month.discard]

claim before desk.use_draft(agreed) {
  (agreed.matches.is_empty() and agreed.waivers.is_empty()) or dialog.confirm returned true
}

type Command = undo | redo

const commands = [
  shortcuts.Command { id: Command.undo, label: "Undo", keys: "mod+z" },
  shortcuts.Command { id: Command.redo, label: "Redo", keys: "mod+shift+z" },
]

view Page() {
  var listener = shortcuts.Listener()
  live shows_tray = steps.current == :leftovers and picking.has_pick

  fn press(key: KeyEvent) {
    command = @listener.press(key, commands) else return
    match command {
      :undo => desk.undo()
      :redo => desk.redo()
    }
  }

  <div id="top" on.keydown={press(event)}>
    <TopBar/>
    <tabs.Panel id="steps">
      <main class="flow">
        <Warnings/>
        match steps.current {
          :lists => <PasteScreen/>
          :proposals => <ProposalsScreen/>
          :close_calls => <CloseCallsScreen/>
          :leftovers => <LeftoversScreen/>
          :missing => <MissingScreen/>
          :report => <ReportScreen/>
        }
      </main>
    </tabs.Panel>
    <dialog.ConfirmDialog/>
    <toasts.ToastList class.above-tray={@shows_tray}/>
    <tooltips.Tooltips/>
  </div>
}

view TopBar() {
  var shows_memory = false

  <header class="bar">
    <span class="name"><Icon name={icons.paperclip}/>"Paperclip"</span>
    <tabs.Tabs
      id="steps"
      class="steps"
      aria-label="Steps"
      items={Step.all}
      selected={steps.current}
      on.select={steps.go_to(value)}
    >
      view label(step) {
        waiting = steps.waiting_in(step)
        <span class="step-name">{step.label}</span>
        if waiting > 0 { <span class="badge">"{waiting}"</span> }
      }
    </tabs.Tabs>
    <div class="tools">
      <Progress/>
      <button class="ghost" aria-label="Nicknames & rates" on.click={@shows_memory = true}>
        <Icon name={icons.book_open}/>
        <span class="wide-only">"Nicknames & rates"</span>
      </button>
      <button
        class="ghost icon"
        aria-label="Undo"
        data-tip="Undo"
        disabled={not desk.can_undo}
        on.click={desk.undo()}
      >
        <Icon name={icons.undo_2}/>
      </button>
      <button
        class="ghost icon"
        aria-label="Redo"
        data-tip="Redo"
        disabled={not desk.can_redo}
        on.click={desk.redo()}
      >
        <Icon name={icons.redo_2}/>
      </button>
    </div>
  </header>
  if @shows_memory { <Memory on.close={@shows_memory = false}/> }
}

view Progress() {
  count = desk.month.book.charges.size
  settled = count - steps.waiting_in(:missing)

  if count > 0 {
    <label class="progress">
      "{settled} of {count} settled" <progress value={settled} max={count}></progress>
    </label>
  }
}

// Anything that makes the figures on the screen less than the whole story.
view Warnings() {
  if desk.is_unreadable {
    <p class="alert warning">"The saved month couldn't be read, so this one starts empty."</p>
  }
  if desk.is_read_differently {
    <p class="alert warning">
      "Some lines are now read differently than when this month was saved. “Find matches” under Lists reads them again, and asks before it undoes any match or waiver."
    </p>
  }
  if steps.current == :lists { return }
  if desk.has_unused_draft {
    <p class="alert warning">
      "Your edits to the lists don't count yet. Press “Find matches” under Lists to use them."
    </p>
  }
  if desk.unread_lines > 0 {
    <p class="alert warning">
      "{desk.unread_lines.with_noun("pasted line", "pasted lines")} couldn't be read. Lists shows what was left out."
    </p>
  }
}
