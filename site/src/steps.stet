// The steps of the job, and which one is showing.
import icons { Icon }
import ./desk

pub table Step | label: Str    | invitation: Str {
  lists        | "Lists"       | "Paste the lists"
  proposals    | "Proposals"   | "Review the proposals"
  close_calls  | "Close calls" | "Decide the close calls"
  leftovers    | "Leftovers"   | "Match the leftovers"
  missing      | "Missing"     | "See what's missing"
  report       | "Report"      | "See the report"
}

pub var current = next_with_work()

pub fn go_to(step: Step) {
  @current = step
  Window.scroll_to("top")
}

pub fn next_with_work() -> Step {
  if desk.month.book.charges.is_empty() { return :lists }
  Step.all.first_where(step => waiting_in(step) > 0) else :report
}

// How many things a step has for the user to deal with.
pub fn waiting_in(step: Step) -> Int {
  match step {
    :lists | :report => 0
    :proposals => desk.advice.proposals.size
    :close_calls => desk.advice.questions.size
    :leftovers => if desk.leftovers.charges.is_empty() { 0 } else { desk.leftovers.receipts.size }
    :missing => desk.owing.sum(owing => owing.charges.size)
  }
}

// What a step shows when it has nothing left.
pub view AllDone(children: view()) {
  live next = next_with_work()

  <div class="empty panel">
    <Icon name={icons.check_check}/>
    <p>children()</p>
    if @next != @current {
      <button class="primary" on.click={go_to(@next)}>{@next.invitation}</button>
    }
  </div>
}

// Points back to the proposals and close calls, whose lines are neither matched nor left over.
pub view WaitingNotice() {
  live proposals = waiting_in(:proposals)
  live close_calls = waiting_in(:close_calls)

  if @proposals + @close_calls > 0 {
    <p class="row waiting">
      <span class="muted">"Still waiting for you:"</span>
      if @proposals > 0 {
        <button class="small" on.click={go_to(:proposals)}>
          {@proposals.with_noun("proposal", "proposals")}
        </button>
      }
      if @close_calls > 0 {
        <button class="small" on.click={go_to(:close_calls)}>
          {@close_calls.with_noun("close call", "close calls")}
        </button>
      }
    </p>
  }
}
