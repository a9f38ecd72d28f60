// Reads a list that has column headings, such as a bank's export or cells from a spreadsheet.
import csv
import ./dates { read_date }
import ./prices { Price, currency_of, read_price }
import ./rows { Fault, Problem, Row, Sheet, tidy }

// Each role goes to the column with the earliest of its headings, unless a role above has it.
table Role          | headings: Str {
  date              | "transaction date,trans date,purchase date,receipt date,date,post date,posted date,posting date,posted,day"
  merchant          | "merchant,merchant name,vendor,payee,supplier,store,description,transaction description,details,name,memo"
  amount            | "billed amount,amount,total,transaction amount,debit,money out,charge,cost,price"
  credit            | "credit,money in"
  cardholder        | "cardholder,card holder,cardholder name,card member,employee,person,paid by,submitted by,who,name,card,card no,card number"
  original          | "foreign amount,original amount,local amount"
  original_currency | "foreign currency,original currency,local currency"
  currency          | "currency,ccy"
}

// An export may have the account's name and the like above its headings.
const max_title_lines = 10

const separators: List<csv.Separator> = ['\t', ';', ',', '|']
const leniency = csv.Leniency { quotes: :allow_stray, trim_around_quotes: true }

type Columns { names: List<Text>, positions: Map<Role, Int>, card: Text }

// Returns none if the text has no headings.
pub fn read_headed(text: Str, card: Str) -> Sheet? {
  lines = text.lines().map(line => Text(line))
  for skipped, line in lines.first_items(max_title_lines + 1) {
    for separator in separators {
      columns = Columns.find(cells_of(line, separator), card) else continue
      return columns.read_all(lines[skipped + 1..].join("\n"), separator, skipped + 1)
    }
  }

  none
}

// Returns no cells if the line's quotation marks don't pair up.
pub fn cells_of(line: Str, separator: csv.Separator) -> List<Text> {
  rows = csv.rows(csv.repair(line, separator, leniency), separator) catch _ { return [] }
  rows.flatten().map(cell => tidy(cell))
}

fn Columns.find(names: [Text], card: Str) -> Columns? {
  plain = names.map(name => tidy(name.cut('(').0.lower_ascii().replace(".", "").replace("_", " ")))
  var positions = Map<Role, Int>()
  for role in Role.all {
    found = role.headings.split(',')
      .list()
      .filter_map(heading => plain.find_where(name => name == heading))
    if found.first_where(at => not positions.values().has(at)) is some(at) { positions[role] = at }
  }

  is_complete = positions.has(:date) and positions.has(:merchant) and positions.has(:amount)
  if is_complete { Columns { names, positions, card } } else { none }
}

fn Columns.read_all(self, body: Str, separator: csv.Separator, lines_above: Int) -> Sheet {
  repaired = csv.repair(body, separator, leniency)
  var reader = csv.reader(repaired, separator), sheet = Sheet {}
  loop {
    has_row = reader.next() catch error {
      sheet.problems.push(Problem { line: lines_above + error.line, fault: :bad_quote })
      false
    }

    if not has_row { return sheet }

    (line, cells) = (lines_above + reader.line, reader.row.map(cell => tidy(cell)))

    // The headings come again where one export was pasted under another.
    if cells == @names or cells.all(cell => cell.is_empty()) { continue }
    sheet.rows.push(@read_row(cells, line)) catch fault {
      sheet.problems.push(Problem { line, fault })
    }
  }
}

fn Columns.read_row(self, cells: [Text], line: Int) -> Row {
  if cells.find_last_where(cell => not cell.is_empty()) is some(last) and last >= @names.size {
    fail Fault.extra_cells
  }

  if @is_amount_split(cells) { fail Fault.extra_cells }

  date = read_date(@cell(cells, :date)) else fail Fault.no_date
  merchant = @cell(cells, :merchant)
  if merchant.is_empty() { fail Fault.no_merchant }

  price = @price(cells) else fail Fault.no_amount
  Row {
    line,
    date,
    merchant,
    price,
    cardholder: @cell(cells, :cardholder),
    original: @original(cells),
  }
}

// An unquoted 1,299.00 becomes "1" and "299.00", which fit under the headings if the row is short.
fn Columns.is_amount_split(self, cells: [Text]) -> Bool {
  at = @positions.get(:amount) else return false
  next = cells.get(at + 1) else return false
  has_text_role = @positions.get(:cardholder) == at + 1 or @positions.get(:currency) == at + 1
  has_text_role
    and not cells[at].has('.')
    and next.cut('.').0.size == 3
    and next.to_float() is not none
}

fn Columns.price(self, cells: [Text]) -> Price? {
  (debit, credit) = (@cell(cells, :amount), @cell(cells, :credit))
  is_credit = not credit.is_empty() and not debit.bytes.any(c => c is '1'..='9')
  written = if is_credit { "-{credit}" } else { debit }
  mark = if @currency_is_of_original() { "" } else { @cell(cells, :currency) }
  price = try read_price("{written} {mark}", @card)
  Price { ..price, currency: price.currency else @heading_currency() }
}

fn Columns.original(self, cells: [Text]) -> Price? {
  role = if @currency_is_of_original() { Role.currency } else { :original_currency }
  read_price("{@cell(cells, :original)} {@cell(cells, role)}", @card)
}

fn Columns.currency_is_of_original(self) -> Bool {
  @positions.has(:original) and not @positions.has(:original_currency)
}

// A heading such as "Amount (EUR)" gives the currency of its whole column.
fn Columns.heading_currency(self) -> Text? {
  heading = @cell(@names, :amount)
  currency_of((try heading.cut('(').1).trim_suffix(")"), @card)
}

fn Columns.cell(self, cells: [Text], role: Role) -> Text {
  cells.get(@positions.get(role) else return "") else ""
}
