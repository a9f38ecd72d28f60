// The steps of the job, and which one is showing.
import icons { Icon }
import ./desk

pub table Step | label: Str    | invitation: Str {
  lists        | "Lists"       | "Paste the lists"
  proposals    | "Proposals"   | "Review the proposals"
  close_calls  | "Close calls" | "Decide the close calls"
}

pub var current = next_with_work()

pub fn go_to(step: Step) {
  @current = step
  Window.scroll_to("top")
}

pub fn next_with_work() -> Step {
  if desk.month.book.charges.is_empty() { return :lists }
  Step.all.first_where(step => waiting_in(step) > 0) else :proposals
}

// How many things a step has for the user to deal with.
pub fn waiting_in(step: Step) -> Int {
  match step {
    :lists => 0
    :proposals => desk.advice.proposals.size
    :close_calls => desk.advice.questions.size
  }
}

// What a step shows when it has nothing left.
pub view AllDone(children: view()) {
  live next = next_with_work()

  <div class="empty panel">
    <Icon name={icons.check_check}/>
    <p>children()</p>
    if @next != @current {
      <button class="primary" on.click={go_to(@next)}>{@next.invitation}</button>
    }
  </div>
}
