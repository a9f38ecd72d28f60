// The screen where the user drags what's left together.
import browser
import markup
import extra/sortable/dragging
import ../desk
import ../parts/slips { ChargeSlip, ReceiptSlip }
import ../rules/leftovers { Line }
import ../steps { Step, WaitingNotice }
import ./picking
import ./tray { Tray }

// The line that's being dragged, and the one that it would be dropped on.
var held: Line? = none
var target: Line? = none

live drag =
  dragging.drag<Line>(on.lift: lift(value), on.follow: aim(), on.drop: drop(), on.cancel: let_go())

live charges = desk.leftovers.charges.map(charge => Line.charge(charge))
live receipts = desk.leftovers.receipts.map(receipt => Line.receipt(receipt))

fn lift(line: Line) {
  @held = line

  // Otherwise letting go over the same card would count as a click on it.
  if document.get_element_by_id("board")?.as<HTMLElement>() is some(board) {
    @drag.capture_in(board)
  }
}

fn aim() { @target = line_under_pointer() }

fn line_under_pointer() -> Line? {
  card = try (try element_under_pointer()).closest("[data-line]")
  key = try card.get_attribute("data-line")
  other_side = if (try @held) is :charge(_) { @receipts } else { @charges }
  other_side.first_where(line => line.key() == key)
}

fn element_under_pointer() -> HTMLElement? {
  (try document.element_from_point(@drag.pointer.x, @drag.pointer.y)).as<HTMLElement>()
}

fn drop() {
  if @held is some(held) and line_under_pointer() is some(other) { picking.drop(held, other) }
  let_go()
}

fn let_go() { (@held, @target) = (none, none) }

// Escape abandons the drag if there is one, and otherwise the pick.
fn abandon() {
  if @held is none { picking.clear() }
  @drag.stop()
  let_go()
}

task scroll_while_dragging {
  run while @drag.is_lifted

  var last_frame = await Window.next_frame()
  loop {
    now = await Window.next_frame()
    if element_under_pointer() is some(element) {
      @drag.scroll_near_edges(element, now - last_frame)
    }

    last_frame = now
    aim()
  }
}

pub view LeftoversScreen() {
  <header>
    <hgroup>
      <h1>"Clip the leftovers together"</h1>
      <p>
        "Drag a receipt onto its charge, or click both. Each match teaches the merchant's nickname."
      </p>
    </hgroup>
    <WaitingNotice/>
  </header>
  <div
    id="board"
    class="board panel"
    tabindex="-1"
    on.keydown.escape={abandon()}
    on.touchmove={if @drag.is_lifted { event.prevent_default() }}
  >
    <div class="charges">
      <h2>"Charges"</h2>
      <div class="lines"><Cards lines={@charges} empty="No charges are left over."/></div>
    </div>
    <div class="receipts">
      <h2>"Receipts"</h2>
      <div class="lines"><Cards lines={@receipts} empty="No receipts are left over."/></div>
    </div>
    if @held is some(held) {
      <div
        class="dragged"
        aria-hidden="true"
        style.left="{@drag.pointer.x}px"
        style.top="{@drag.pointer.y}px"
      >
        <Slip line={held}/>
      </div>
    }
  </div>
  if picking.has_pick {
    <Tray key={picking.pick.receipt?.key() else ""} pick={picking.pick} on.done={picking.clear()}/>
  } else {
    <p class="row">
      <span class="muted end">"Nothing else goes together?"</span>
      <button on.click={steps.go_to(:missing)}>{Step.missing.invitation}</button>
    </p>
  }
}

view Cards(lines: [Line], empty: Str) {
  for line in lines key line.key() { <Card line={line}/> }
  if lines.is_empty() { <p class="muted">{empty}</p> }
}

view Card(line: Line) {
  live is_hinted = picking.is_hinted(line, @held)

  <button
    class="plain line"
    class.hinted={@is_hinted}
    class.held={@held == line}
    class.target={@target == line}
    data-line={markup.attribute_text(line.key())}
    aria-pressed={picking.pick.has(line)}
    on.click={picking.toggle(line)}
    on.pointerdown={@drag.begin(line, event.handle)}
  >
    <Slip line={line}/>
    if @is_hinted { <span class="hint">"Amount fits"</span> }
  </button>
}

view Slip(line: Line) {
  match line {
    :charge(charge) => <ChargeSlip charge={charge}/>
    :receipt(receipt) => <ReceiptSlip receipt={receipt}/>
  }
}
