// Paperclip pairs a month of card charges with their receipts.
import icons { Icon }
import widgets/tabs
import widgets/toasts
import ./desk
import ./screens/close_calls { CloseCallsScreen }
import ./screens/paste { PasteScreen }
import ./screens/proposals { ProposalsScreen }
import ./steps { Step }

view Page() {
  <div id="top">
    <TopBar/>
    <tabs.Panel id="steps">
      <main class="flow">
        if desk.has_unused_draft and steps.current != :lists {
          <p class="alert warning">
            "Your edits to the lists don't count yet. Press “Find matches” under Lists to use them."
          </p>
        }
        match steps.current {
          :lists => <PasteScreen/>
          :proposals => <ProposalsScreen/>
          :close_calls => <CloseCallsScreen/>
        }
      </main>
    </tabs.Panel>
    <toasts.ToastList/>
  </div>
}

view TopBar() {
  <header class="bar">
    <span class="name"><Icon name={icons.paperclip}/>"Paperclip"</span>
    <tabs.Tabs
      id="steps"
      class="steps"
      aria-label="Steps"
      items={Step.all}
      selected={steps.current}
      on.select={steps.go_to(value)}
    >
      view label(step) {
        waiting = steps.waiting_in(step)
        <span class="step-name">{step.label}</span>
        if waiting > 0 { <span class="badge">"{waiting}"</span> }
      }
    </tabs.Tabs>
  </header>
}
