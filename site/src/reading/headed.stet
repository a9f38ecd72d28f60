// Reads a list that has column headings, such as a bank's export or cells from a spreadsheet.
import csv
import ./currencies { currency_in_heading }
import ./dashes { is_dashed_out }
import ./dates { read_date }
import ./loose { read_line, read_loose }
import ./prices { Price, could_be_thousands, digit_pattern, read_price }
import ./rows { Fault, Headings, ListKind, Problem, Row, Sheet, cells_of, lines_of, tidy }

// Each role goes to the column with the earliest of its headings, unless a role above has it.
table Role          | headings: Str {
  date              | "transaction date,trans date,purchase date,receipt date,date,post date,posted date,posting date,posted,day"
  merchant          | "merchant,merchant name,vendor,payee,supplier,store,description,transaction description,details,name,memo"
  amount            | "billed amount,amount,total,transaction amount,debit,money out,charge,cost,price"
  credit            | "credit,money in"
  cardholder        | "cardholder,card holder,cardholder name,card member,employee,person,paid by,submitted by,who,name,member name,card member name,card holder name,employee name,user,card,card no,card number"
  original          | "foreign amount,original amount,local amount"
  original_currency | "foreign currency,original currency,local currency"
  currency          | "currency,ccy,currency code"
}

const separators: List<csv.Separator> = ['\t', ';', ',', '|']

// A table's row has at least a date, a merchant and an amount.
const min_cells = 3

// `currency` is that of the whole amount column, if the headings give it. `types` are the columns
// in which a statement may say that a row is a credit.
type Columns {
  names: List<Text>,
  positions: Map<Role, Int>,
  separator: csv.Separator,
  kind: ListKind,
  card: Text,
  currency: Text? = none,
  types: List<Int> = [],
}

// A text may be several exports that were pasted one under another, so each line of headings
// begins a section. Whatever comes before the first has no headings.
pub fn read_sheet(text: Str, kind: ListKind, card: Str) -> Sheet {
  lines = lines_of(text)
  var sections = List<(Int, Columns)>()
  for at, line in lines {
    if Columns.of(line, kind, card) is some(columns) { sections.push((at, columns)) }
  }

  var sheet = read_loose(lines[..(sections.first()?.0 else lines.size)], kind, card)
  for index, (at, columns) in sections {
    end = sections.get(index + 1)?.0 else lines.size
    sheet.headings.push(columns.taken(at + 1))
    columns.read_section(lines[at + 1..end], at + 1, edit sheet)
  }

  sheet
}

// Returns none unless the line is a row of headings.
fn Columns.of(line: Str, kind: ListKind, card: Str) -> Columns? {
  // Most lines are ruled out without being split in four ways.
  lower = line.lower_ascii()
  if not Role.date.headings.split(',').any(heading => lower.contains(heading)) { return none }
  separators
    .filter_map(separator => Columns.find(cells_of(line, separator), separator, kind, card))
    .first()
}

fn Columns.find(names: [Text], separator: csv.Separator, kind: ListKind, card: Str) -> Columns? {
  plain = names.map(name => tidy(name.cut('(').0.lower_ascii().replace(".", "").replace("_", " ")))
  var positions = Map<Role, Int>()
  for role in Role.all {
    found = role.headings.split(',')
      .list()
      .filter_map(heading => plain.find_where(name => name == heading))
    if found.first_where(at => not positions.values().has(at)) is some(at) { positions[role] = at }
  }

  is_complete = positions.has(:date) and positions.has(:merchant) and positions.has(:amount)
  if not is_complete { return none }

  var columns = Columns { names, positions, separator, kind, card }
  columns.currency = columns.heading_currency(:amount)
  if kind == :receipts and plain.has("amount") and plain.find("total") is some(at) {
    columns.use_total(at)
  }

  for at, name in plain {
    if kind == :statement and name is "type" | "transaction type" { columns.types.push(at) }
  }

  columns
}

// A receipt's Amount leaves out the tax if there's a Total too, so the Total alone counts. It's in
// the Amount's currency, unless its own heading names one.
fn Columns.use_total(edit self, at: Int) {
  @positions[:amount] = at
  _ = @positions.swap_remove(:credit)
  if @heading_currency(:amount) is some(code) {
    @currency = code
    _ = @positions.swap_remove(:currency)
  }
}

fn Columns.taken(self, line: Int) -> Headings {
  Headings {
    line,
    date: @cell(@names, :date),
    merchant: @cell(@names, :merchant),
    amount: @cell(@names, :amount),
    cardholder: @positions.get(:cardholder).map(at => @names[at]),
  }
}

fn Columns.read_section(self, lines: [Text], lines_above: Int, edit sheet: Sheet) {
  var next = 0
  while next < lines.size {
    (start, line) = (next, lines_above + next + 1)
    (cells, size) = @first_row(lines[start..]) else {
      sheet.problems.push(Problem { line, fault: :bad_quote })
      next += 1
      continue
    }

    next += size
    if cells.all(cell => cell.is_empty()) { continue }

    row = @read_row_or_line(cells, lines[start], line) catch fault {
      for below, text in lines[start..next] {
        if not text.is_blank() { sheet.problems.push(Problem { line: line + below, fault }) }
      }

      continue
    }

    sheet.rows.push(Row { ..row, headings: @names })
  }
}

// A late receipt is often just typed under the table.
fn Columns.read_row_or_line(self, cells: [Text], text: Str, line: Int) -> Row {
  if cells.size < min_cells { read_line(text, line, @kind, @card) } else { @read_row(cells, line) }
}

// The first row's cells, and how many lines it takes, since a quoted cell may have line breaks.
// Returns none if its quotation mark is a stray: one that's never closed, or only in another row.
fn Columns.first_row(self, lines: [Text]) -> (List<Text>, Int)? {
  cells = cells_of(lines[0], @separator)
  if not cells.is_empty() or lines[0].is_blank() { return (cells, 1) }

  var rows = if read_date(@cell(@unquoted_cells(lines[0]), :date)) is none { 0 } else { 1 }
  for at in 1..lines.size {
    if @is_row_by_itself(lines[at]) { rows += 1 }
    if rows > 1 { return none }

    // It takes an odd number of quotation marks to close a cell and not open another.
    if lines[at].count("\"") % 2 == 0 { continue }
    joined = cells_of(lines[..=at].join("\n"), @separator)
    return if joined.size < min_cells { none } else { (joined, at + 1) }
  }

  none
}

fn Columns.is_row_by_itself(self, text: Str) -> Bool {
  // Taking out the quotation marks is enough to split "1,299.00".
  _ = @read_row(@unquoted_cells(text), 1) catch fault { return fault == :split_amount }
  true
}

fn Columns.unquoted_cells(self, text: Str) -> List<Text> {
  cells_of(text.replace("\"", ""), @separator)
}

fn Columns.read_row(self, cells: [Text], line: Int) -> Row {
  if cells.find_last_where(cell => not cell.is_empty()) is some(last) and last >= @names.size {
    fail Fault.extra_cells
  }

  split = @comma_split(cells)
  if split == :certain { fail Fault.extra_cells }

  date = read_date(@cell(cells, :date)) else fail Fault.no_date
  merchant = @cell(cells, :merchant)
  if merchant.is_empty() { fail Fault.no_merchant }

  price = @price(cells) else fail Fault.no_amount
  if split == :possible { fail Fault.split_amount }

  Row {
    line,
    date,
    merchant,
    price,
    cardholder: @cell(cells, :cardholder),
    original: @original(cells),
  }
}

// Whether a comma has split a row's amount. An unquoted 1,299.00 or 42,50 becomes two cells, which
// still fit under the headings if the row is short.
type Split = unlikely | possible | certain

fn Columns.comma_split(self, cells: [Text]) -> Split {
  if @separator != ',' { return :unlikely }

  // The end of an amount is no cardholder or currency, so there the row has a cell too many.
  if @positions.get(:amount) is some(at) and cells.get(at + 1) is some(next) {
    is_under_text = @positions.get(:cardholder) == at + 1 or @positions.get(:currency) == at + 1
    if is_under_text
        and next.get(0) is some('0'..='9')
        and read_price("{cells[at]},{next}", @card) is not none {
      return :certain
    }
  }

  // Under any other heading, the next cell may be a number of its own. It's only in doubt if it
  // looks just like the end of 1,299.00.
  at = @positions.get(if @is_under_credit(cells) { :credit } else { :amount }) else return :unlikely
  next = cells.get(at + 1) else return :unlikely
  if could_be_thousands(cells[at]) and next.size == 6 and digit_pattern(next) == "999.99" {
    :possible
  } else {
    :unlikely
  }
}

fn Columns.is_under_credit(self, cells: [Text]) -> Bool {
  not @cell(cells, :credit).is_empty() and not @cell(cells, :amount).bytes.any(c => c is '1'..='9')
}

fn Columns.price(self, cells: [Text]) -> Price? {
  written = if @is_under_credit(cells) { "-{@cell(cells, :credit)}" } else { @cell(cells, :amount) }
  mark = if @currency_is_of_original() { "" } else { @currency_cell(cells, :currency) }
  read = try read_price("{written} {mark}", @card)
  price = Price { ..read, currency: read.currency else @currency }
  if @is_under_credit(cells) or @has_credit_type(cells) { price.as_marked_credit() } else { price }
}

fn Columns.has_credit_type(self, cells: [Text]) -> Bool {
  @types.any(at => cells.get(at) is some(cell) and cell.lower_ascii() is "credit" | "cr")
}

fn Columns.original(self, cells: [Text]) -> Price? {
  role = if @currency_is_of_original() { Role.currency } else { :original_currency }
  price = try read_price("{@cell(cells, :original)} {@currency_cell(cells, role)}", @card)
  if price.amount == 0 { return none }
  Price { ..price, currency: try (price.currency else @heading_currency(:original)) }
}

// Some exports number their currencies, or have a dash for none. Neither is part of the amount.
fn Columns.currency_cell(self, cells: [Text], role: Role) -> Text {
  cell = @cell(cells, role)
  if cell.to_int() is none and not is_dashed_out(cell) { cell } else { "" }
}

fn Columns.currency_is_of_original(self) -> Bool {
  @positions.has(:original) and not @positions.has(:original_currency)
}

// A heading such as "Amount (EUR)" gives the currency of its whole column.
fn Columns.heading_currency(self, role: Role) -> Text? {
  heading = @cell(@names, role)
  note = (try heading.cut('(').1).trim_suffix(")").trim_prefix("in ")
  currency_in_heading(note, @card)
}

fn Columns.cell(self, cells: [Text], role: Role) -> Text {
  cells.get(@positions.get(role) else return "") else ""
}
