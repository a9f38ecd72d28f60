// The screen with the matched report.
import fields
import icons { Icon }
import locale
import time { Date }
import extra/data_table
import ../desk
import ../parts/slips { CarriedMark }
import ../parts/takeaway { Takeaway }
import ../rules/balance { Match }
import ../rules/entries { Charge, total }
import ../rules/money { Money }
import ../rules/sheets { matches_sheet }
import ../rules/tally { Totals, add_up }
import ../steps { WaitingNotice }
import ../wording { conversion, day, money_text, payers, signed }

// The fields that the table sorts and searches by. `position` is the match's place in the book.
data Entry is fields.Fields {
  position: Int,
  cardholder: Text,
  date: Date,
  merchant: Text,
  charges: Text,
  value: Money,
  tip: Money,
  exchange: Money,
  charged: Money,
}

const columns = [
  data_table.column("merchant", "Receipt", width: 190, cell_class: "wrap"),
  data_table.column("cardholder", "Cardholder", filter: true, hidden: true),
  data_table.column("date", "Date", width: 80),
  data_table.column("charges", "On the statement", width: 360, cell_class: "wrap"),
  data_table.column("value", "Value", width: 105),
  data_table.column("tip", "Tip", width: 90),
  data_table.column("exchange", "Exchange", width: 100),
  data_table.column("charged", "Charged", width: 105),
  data_table.actions_column("Unmatch", width: 48),
]

fn Entry.of(made: Match, position: Int) -> Entry {
  Entry {
    position,
    cardholder: payers(made),
    date: made.receipt.date,
    merchant: made.receipt.merchant,
    charges: made.charges.map(charge => charge.merchant).join(" "),
    value: made.value,
    tip: made.tip,
    exchange: made.exchange,
    charged: made.charged(),
  }
}

pub view ReportScreen() {
  live matches = desk.month.book.matches.sorted_by(made => (payers(made), made.receipt.date))
  live totals = add_up(@matches)

  <header>
    <hgroup>
      <h1>"Matched report"</h1>
      <Period/>
      <p class="equation">
        "{figure(@totals, "value")} of receipts, "
        <span class="tip">"{money_text(@totals.tip, desk.card)} of tips"</span>
        " and "
        <span class="exchange">
          "{money_text(@totals.exchange, desk.card)} of exchange differences"
        </span>
        " make {figure(@totals, "charged")}."
      </p>
    </hgroup>
    <Takeaway name="matched" sheet={matches_sheet(desk.month)}/>
  </header>
  <WaitingNotice/>
  <dl class="stats panel">
    <Stat label="On the statement" charges={desk.month.new_charges()}/>
    if not desk.carried.is_empty() { <Stat label="Carried over" charges={desk.carried}/> }
    <Stat label="Matched" charges={desk.month.matched()}/>
    <Stat label="Missing a receipt" charges={desk.month.missing()}/>
    <Stat label="No receipt needed" charges={desk.excused}/>
  </dl>
  <div class="panel stack"><MatchTable matches={@matches}/></div>
}

view Period() {
  charges = desk.month.new_charges()
  first = charges.first() else return
  last = charges.last() else return

  <p>"Charges from {locale.date(first.date)} to {locale.date(last.date)}"</p>
}

view Stat(label: Str, charges: [Charge]) {
  <div>
    <dt>{label}</dt>
    <dd>{money_text(total(charges), desk.card)}</dd>
    <dd>{charges.size.with_noun("charge", "charges")}</dd>
  </div>
}

view MatchTable(matches: [Match]) {
  live rows = List.filled_by(matches.size, at => Entry.of(matches[at], at))
  live table = data_table.table(@rows, entry => "{entry.position}", columns, is_paged: false)
  live hidden = matches.size - @table.matching_rows().size

  <div class="no-print"><data_table.Toolbar table={@table}/></div>
  if @hidden > 0 {
    <p class="alert warning">
      "A search or a filter hides {@hidden} of the {matches.size.with_noun("match", "matches")} in these totals."
    </p>
  }
  <data_table.GroupedTable
    table={@table}
    label="Matches"
    group_by="cardholder"
    empty="Matches appear here once you accept them."
  >
    view cell(entry, field) {
      if matches.get(entry.position) is some(made) { <Cell made={made} field={field}/> }
    }
    view subtotal(group, field) {
      totals = add_up(group.positions.filter_map(at => matches.get(at)))
      <strong class="subtotal">{figure(totals, field)}</strong>
    }
  </data_table.GroupedTable>
}

view Cell(made: Match, field: Str) {
  match field {
    "cardholder" => "{payers(made)}"
    "date" => <span class="figure">{day(made.receipt.date)}</span>
    "merchant" => <div>
      <strong class="merchant">{made.receipt.merchant}</strong>
      if conversion(made) is some(text) { <small class="line muted">{text}</small> }
    </div>
    "charges" => <div>
      for charge in made.charges key charge.key() {
        part = if made.charges.size > 1 { ", {money_text(charge.amount, desk.card)}" } else { "" }
        <span class="line">
          <span class="printed">"{charge.merchant} "</span>
          <small class="muted figure">"{day(charge.date)}{part}"</small>
          <CarriedMark charge={charge}/>
        </span>
      }
    </div>
    "actions" => <button
      class="ghost icon small no-print"
      aria-label="Unmatch {made.receipt.merchant}"
      data-tip="Unmatch"
      on.click={desk.unmatch(made.receipt)}
    >
      <Icon name={icons.unlink}/>
    </button>
    else => <span class="amount" class.tip={field == "tip"} class.exchange={field == "exchange"}>
      {figure(add_up([made]), field)}
    </span>
  }
}

// What a column of money shows, for one match or for several.
fn figure(totals: Totals, field: Str) -> Text {
  match field {
    "value" => money_text(totals.value, desk.card)
    "tip" if totals.tip != 0 => signed(totals.tip, desk.card)
    "exchange" if totals.exchange != 0 => signed(totals.exchange, desk.card)
    "charged" => money_text(totals.charged, desk.card)
    else => ""
  }
}
