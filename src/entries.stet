// Reads the statement and the books from CSV files, as banks and accounting programs export them.
// One row that can't be read refuses the whole file, since a skipped row would pass for a slip.
import csv
import time { Date }
import ./money { Amount }

pub table Side | title: Str {
  statement    | "Statement"
  books        | "Books"
}

pub fn Side.other(self) -> Side {
  if self is :statement { :books } else { :statement }
}

// One row of either list, as it was written there.
pub data Entry { date: Date, reference: Text = "", description: Text = "", amount: Amount }

// Returns the reference and the description together.
pub fn Entry.name(self) -> Text { "{@reference} {@description}".trim() }

// How to read a date that doesn't begin with its year.
pub type DateOrder = dmy | mdy

pub data Unreadable { line: Size, reason: Text }

// The position of each column that's read.
type Columns { date: Size, references: List<Size>, description: Size?, money: MoneyColumns }

type MoneyColumns = signed(Size) | split(money_in: Size, money_out: Size)

fn Columns.all(self) -> List<Size> {
  amounts: List<Size> = match @money {
    :signed(amount) => [amount]
    :split(money_in, money_out) => [money_in, money_out]
  }

  described: List<Size> = if @description is some(column) { [column] } else { [] }
  [@date] + @references + described + amounts
}

// The headings that each column goes by. If a file has several, the earliest here is used.
const date_names: List<Text> = ["date", "transaction date", "posting date", "posted date"]
const reference_names: List<Text> = ["reference", "ref"]
const description_names: List<Text> = ["description", "details", "payee", "name", "memo"]

// None of these comes before another, since a Deposit may as well be a paying-in slip's number.
const money_in_names: List<Text> = ["money in", "paid in", "deposit", "deposits", "receipts"]

const money_out_names: List<Text> = [
  "money out", "paid out", "withdrawal", "withdrawals", "payments",
]

pub fn read(file: [u8], side: Side, order: DateOrder? = none) -> List<Entry> {
  text = decode(file)
  var entries = List<Entry>()
  {
    // A named reader would refuse any repeated heading, even that of a column that isn't read.
    var reader = csv.reader(text, csv.guess_separator(text))
    headings: List<Text> = if reader.next() { copy reader.row } else { [] }
    columns = find_columns(headings, side)
    check_not_repeated(headings, columns)
    while reader.next() {
      if reader.row.size != headings.size {
        fail csv.ParseError { line: reader.line, kind: :wrong_cell_count }
      }

      if reader.row.all(cell => cell.is_blank()) { continue }
      entries.push(read_row(Row { cells: reader.row, line: reader.line }, columns, order))
    }
  } catch csv.ParseError(e) {
    fail Unreadable { line: e.line, reason: "{e.kind.message()}" }
  }

  entries
}

// A file that isn't UTF-8 is taken to be Latin-1, which is close to what older spreadsheets write.
fn decode(file: [u8]) -> Text {
  if file.utf8() is some(text) { return text }
  var text = ""
  for byte in file { text.push_char(Char(byte)) }
  text
}

fn find_columns(headings: [Text], side: Side) -> Columns {
  names = headings.map(heading => name_of(heading))
  date = find_column(names, date_names)
    else fail Unreadable { line: 1, reason: "there's no column called Date" }
  Columns {
    date,
    references: find_references(names),
    description: find_column(names, description_names),
    money: find_money(headings, names, side),
  }
}

fn check_not_repeated(headings: [Text], columns: Columns) {
  for column in columns.all() {
    alike = headings_among(headings, [name_of(headings[column])])
    if alike.size == 1 { continue }
    fail Unreadable {
      line: 1,
      reason: "{Set.of(alike).keys().join(" or ")} is the heading of {alike.size} columns. Rename all but one.",
    }
  }
}

// Returns the headings that have one of these names, as she wrote them.
fn headings_among(headings: [Text], wanted: [Text]) -> List<Text> {
  headings.filter(heading => wanted.has(name_of(heading))).map(heading => heading.trim())
}

fn name_of(heading: Str) -> Text { heading.trim().lower_ascii().replace("_", " ") }

// Returns the columns to try, in order, for a row's reference. A Number may only count the rows, so
// it never stands in for an empty cell.
fn find_references(names: [Text]) -> List<Size> {
  own = find_column(names, reference_names)
  found: List<Size> =
    [own, names.find("check number"), names.find("cheque number")].filter_map(each => each)
  if found.is_empty() and names.find("number") is some(number) { [number] } else { found }
}

fn find_money(headings: [Text], names: [Text], side: Side) -> MoneyColumns {
  if names.find("amount") is some(amount) { return :signed(amount) }
  if (names.find("money in"), names.find("money out")) is (some(money_in), some(money_out)) {
    return :split(money_in, money_out)
  }

  // A bank credits the shop with money that comes in, and the shop debits its own bank account.
  (word_for_in, word_for_out) = match side {
    :statement => ("credit", "debit")
    :books => ("debit", "credit")
  }

  found = (
    only_column(headings, money_in_names + [word_for_in], "the money in"),
    only_column(headings, money_out_names + [word_for_out], "the money out"),
  )
  (some(money_in), some(money_out)) = found else fail Unreadable {
    line: 1,
    reason: "it needs a column called Amount, or Money in and Money out",
  }

  :split(money_in, money_out)
}

// Refuses the list if several columns have one of these names.
fn only_column(headings: [Text], wanted: [Text], meaning: Str) -> Size? {
  rivals = headings_among(headings, wanted)
  if rivals.size > 1 {
    fail Unreadable {
      line: 1,
      reason: "{rivals.join(" and ")} could each be {meaning}. Rename any that isn't.",
    }
  }

  headings.find_where(heading => wanted.has(name_of(heading)))
}

fn find_column(names: [Text], wanted: [Text]) -> Size? {
  for name in wanted {
    if names.find(name) is some(position) { return position }
  }

  none
}

type Row { cells: [Text], line: Size }

fn Row.cell(self, column: Size?) -> Str {
  if column is some(position) { @cells[position].trim() } else { "" }
}

fn Row.amount(self, column: Size) -> Amount {
  money.parse(@cell(column)) else fail Unreadable {
    line: @line,
    reason: "\"{@cell(column)}\" isn't an amount such as -1,234.50",
  }
}

// Reads a cell of Money in or Money out, where the column gives the direction. Banks disagree on
// whether a minus sign there repeats the direction or reverses it, so it's refused.
fn Row.unsigned_amount(self, column: Size) -> Amount {
  if @cell(column).is_empty() { return 0 }
  amount = @amount(column)
  if amount < 0 {
    fail Unreadable { line: @line, reason: "Money in and Money out can't be negative" }
  }

  amount
}

fn read_row(row: Row, columns: Columns, order: DateOrder?) -> Entry {
  written = row.cell(columns.date)
  date = parse_date(written, order) else {
    advice = if order is none { " such as 2026-11-30 (see --dates for other forms)" } else { "" }
    fail Unreadable { line: row.line, reason: "\"{written}\" isn't a date{advice}" }
  }

  amount: Amount = match columns.money {
    :signed(column) => row.amount(column)
    :split(money_in, money_out) => {
      if row.cell(money_in).is_empty() and row.cell(money_out).is_empty() {
        fail Unreadable { line: row.line, reason: "it has no amount" }
      }

      row.unsigned_amount(money_in) - row.unsigned_amount(money_out)
    }
  }

  Entry {
    date,
    reference: row.cell(columns.references.first_where(column => not row.cell(column).is_empty())),
    description: row.cell(columns.description),
    amount,
  }
}

const date_separators = ascii_set("-/.")

fn parse_date(written: Str, order: DateOrder?) -> Date? {
  [first, second, third] = written.split_in(date_separators).list() else return none
  (year, month, day) = match order {
    _ if first.size == 4 => (first, second, third)
    some(:dmy) => (third, second, first)
    some(:mdy) => (third, first, second)
    none => return none
  }

  century = match year.size {
    2 => 2000
    4 => 0
    else => return none
  }

  Date.of(century + try number(year), try number(month), try number(day))
}

fn number(digits: Str) -> Int? { Int.of(try digits.parse_digits(10)) }
