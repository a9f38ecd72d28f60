// The screen where the two lists are pasted.
import icons { Icon }
import widgets/dialog
import ../desk
import ../reading/lists { Notes, Pasted, Source, read_lists }
import ../rules/entries { total }
import ../rules/month { Undone }
import ../rules/rates { known_currencies }
import ../sample/sample { sample_lists }
import ../steps
import ../wording { money_text, undone_text }
import ./credits { Credits }
import ./earlier { CarriedOver, LeftOut }
import ./list_box { ListBox }
import ./new_month { NewMonthQuestion }
import ./welcome { Welcome }

const charges_example = """
  Paste from your bank's export, a spreadsheet or a PDF:

  12/05  TST* NOPA SAN FRANCISCO  223.68  Marcus
  12/11  HTL LUTETIA EUR 824.00   961.94  Priya
  """

const receipts_example = """
  Paste or type a line for each receipt:

  Dec 3   Nopa           186.40
  Dec 10  Hôtel Lutetia  €824.00
  """

pub view PasteScreen() {
  live lists = read_lists(desk.draft, desk.today)
  live sifted = desk.month.closed.sift(@lists.charges, desk.draft.card)
  live charges = @sifted.counted
  live is_blank = desk.draft.charges.text.is_blank() and desk.draft.receipts.text.is_blank()
  live charged = money_text(total(@charges), desk.draft.card)

  fn try_sample() {
    desk.edit_draft(sample_lists)
    Window.focus("find")
  }

  if desk.month.book.charges.is_empty() {
    <Welcome>
      if @is_blank {
        <button class="primary" on.click={try_sample()}>"Try a sample month"</button>
      }
    </Welcome>
  } else {
    <Heading/>
  }
  <div class="columns">
    <ListBox
      title="Card charges"
      kind={:statement}
      example={charges_example}
      source={desk.draft.charges}
      notes={@lists.charge_notes}
      found="{@charges.size.with_noun("charge", "charges")} for {@charged}"
      dates={@charges.map(charge => charge.date)}
      on.change={desk.edit_draft(Pasted { ..desk.draft, charges: value })}
    >
      <LeftOut lines={@sifted.left_out}/>
      <Credits charges={@charges} card={desk.draft.card}/>
      <CarriedOver charges={desk.carried} card={desk.card}/>
    </ListBox>
    <ListBox
      title="Receipts"
      kind={:receipts}
      example={receipts_example}
      source={desk.draft.receipts}
      notes={@lists.receipt_notes}
      found={@lists.receipts.size.with_noun("receipt", "receipts")}
      dates={@lists.receipts.map(receipt => receipt.date)}
      on.change={desk.edit_draft(Pasted { ..desk.draft, receipts: value })}
    />
  </div>
  <div class="row">
    <label class="inline">
      "The card is billed in"
      <select
        value={desk.draft.card}
        disabled={desk.month.has_carried()}
        on.change={desk.edit_draft(Pasted { ..desk.draft, card: value })}
      >
        for code in known_currencies { <option value={code}>{code}</option> }
      </select>
    </label>
    if desk.month.has_carried() {
      <p class="muted">"That can't be changed, since the carried charges are in {desk.card}."</p>
    }
    <button
      id="find"
      class="primary end"
      disabled={@charges.is_empty() and not desk.month.has_carried()}
      on.click={await find_matches()}
    >
      "Find matches"
      <Icon name={icons.arrow_right}/>
    </button>
  </div>
}

view Heading() {
  var is_asking = false

  <header>
    <hgroup>
      <h1>"The month's two lists"</h1>
      <p>"Add to them whenever another receipt turns up. A match stays as long as its lines do."</p>
    </hgroup>
    if desk.has_unused_draft {
      <button on.click={await discard_edits()}>"Discard my edits"</button>
    } else if desk.month.pasted == sample_lists and not desk.month.has_carried() {
      <button on.click={desk.discard_month()}>"Clear the sample"</button>
    } else {
      <button on.click={@is_asking = true}>
        <Icon name={icons.calendar_plus}/>"Start a new month"
      </button>
    }
  </header>
  if @is_asking { <NewMonthQuestion on.close={@is_asking = false}/> }
}

// Another tab may add to what would be undone while the question is open, so it can come again.
fn find_matches() {
  var agreed = Undone {}
  loop {
    desk.use_draft(agreed) catch undone {
      if not await may_undo(undone) { return }
      agreed = undone
      continue
    }

    return steps.go_to(steps.next_with_work())
  }
}

fn may_undo(undone: Undone) -> Bool {
  await dialog.confirm(
    "Undo {undone_text(undone)}?",
    detail: "A match or a waiver only lasts while its lines are read as they were. If you cancel, your edits stay in the boxes.",
    accept: "Undo and go on",
    is_destructive: true,
  )
}

fn discard_edits() {
  if await dialog.confirm(
    "Put the lists back as they were?",
    accept: "Discard",
    is_destructive: true,
  ) {
    desk.drop_draft()
  }
}
