// Works out from a list's headings which of its columns are read. Every heading that counts is in
// the constants here, which are in order of what comes first.
part of entries

// Of each of these three, only the earliest that a list has is read.
const date_names: List<Text> = ["date", "transaction date", "posting date", "posted date"]
const description_names: List<Text> = ["description", "details", "payee", "name", "memo"]
const reference_names: List<Text> = ["reference", "ref"]

// These are tried in turn for a row that has no reference yet.
const cheque_names: List<Text> = ["check number", "cheque number"]

// A Number may only count the rows, so it's read only if no other column gives references.
const number_name = "number"

// The money is read from this column if there is one, and otherwise from this pair if it's whole.
const amount_name = "amount"
const money_in_name = "money in"
const money_out_name = "money out"

// Failing those, it takes just one column for each direction. None of these comes before another,
// since a Deposit or a Receipts may as well be a paying-in slip's number.
const money_in_names: List<Text> = [money_in_name, "paid in", "deposit", "deposits", "receipts"]

const money_out_names: List<Text> = [
  money_out_name,
  "paid out",
  "withdrawal",
  "withdrawals",
  "payments",
]

// Each side has one more name for each direction. A bank credits the shop with money that comes in,
// and the shop debits its own bank account.
table ledger_names(side: Side) -> (Str, Str) {
  :statement => ("credit", "debit")
  :books     => ("debit", "credit")
}

// It's compared by its name, and she's told of it as it was written.
type Heading { written: Text, name: Text }

fn read_headings(cells: [Text]) -> List<Heading> {
  cells.map(cell => Heading {
    written: cell.trim(),
    name: cell.trim().lower_ascii().replace("_", " "),
  })
}

// The position of each column that's read.
type Columns { date: Size, references: List<Size>, description: Size?, money: MoneyColumns }

type MoneyColumns = signed(Size) | split(money_in: Size, money_out: Size)

fn Columns.all(self) -> List<Size> {
  amounts: List<Size> = match @money {
    :signed(amount) => [amount]
    :split(money_in, money_out) => [money_in, money_out]
  }

  described: List<Size> = if @description is some(column) { [column] } else { [] }
  [@date] + @references + described + amounts
}

fn find_columns(headings: [Heading], side: Side) -> Columns {
  columns = Columns {
    date: earliest_of(headings, date_names) else fail bad_headings("there's no column called Date"),
    references: find_references(headings),
    description: earliest_of(headings, description_names),
    money: find_money(headings, side),
  }

  for column in columns.all() { check_not_repeated(headings, headings[column].name) }
  columns
}

// Returns the columns to try, in order, for a row's reference.
fn find_references(headings: [Heading]) -> List<Size> {
  tried =
    [earliest_of(headings, reference_names)] + cheque_names.map(name => column_of(headings, name))
  found = tried.filter_map(column => column)
  if found.is_empty() and column_of(headings, number_name) is some(number) {
    [number]
  } else {
    found
  }
}

fn find_money(headings: [Heading], side: Side) -> MoneyColumns {
  if column_of(headings, amount_name) is some(amount) { return :signed(amount) }
  pair = (column_of(headings, money_in_name), column_of(headings, money_out_name))
  if pair is (some(money_in), some(money_out)) { return :split(money_in, money_out) }

  (ledger_in, ledger_out) = ledger_names(side)
  found = (
    only_one_of(headings, money_in_names + [ledger_in], "the money in"),
    only_one_of(headings, money_out_names + [ledger_out], "the money out"),
  )
  (some(money_in), some(money_out)) =
    found else fail bad_headings("it needs a column called Amount, or Money in and Money out")
  :split(money_in, money_out)
}

fn column_of(headings: [Heading], name: Str) -> Size? {
  headings.find_where(heading => heading.name == name)
}

fn earliest_of(headings: [Heading], names: [Text]) -> Size? {
  names.filter_map(name => column_of(headings, name)).first()
}

// Refuses the list if several columns have one of these names.
fn only_one_of(headings: [Heading], names: [Text], meaning: Str) -> Size? {
  rivals = spellings_of(headings, names)
  if rivals.size > 1 {
    fail bad_headings("{rivals.join(" and ")} could each be {meaning}. Rename any that isn't.")
  }

  earliest_of(headings, names)
}

fn check_not_repeated(headings: [Heading], name: Str) {
  alike = spellings_of(headings, [name])
  if alike.size == 1 { return }
  written = Set.of(alike).keys().join(" or ")
  fail bad_headings("{written} is the heading of {alike.size} columns. Rename all but one.")
}

// Returns each heading that has one of these names, as she wrote it.
fn spellings_of(headings: [Heading], names: [Text]) -> List<Text> {
  headings.filter(heading => names.has(heading.name)).map(heading => heading.written)
}

fn bad_headings(reason: Str) -> Unreadable { Unreadable { line: 1, reason } }
