// Reads the statement and the books from CSV files, as banks and accounting programs export them.
// One row that can't be read refuses the whole file, since a skipped row would pass for a slip.
import csv
import time { Date }
import ./money { Amount }

pub table Side | title: Str {
  statement    | "Statement"
  books        | "Books"
}

pub fn Side.other(self) -> Side {
  if self is :statement { :books } else { :statement }
}

// One row of either list, as it was written there.
pub data Entry { date: Date, reference: Text = "", description: Text = "", amount: Amount }

// Returns the reference and the description together.
pub fn Entry.name(self) -> Text { "{@reference} {@description}".trim() }

// How to read a date that doesn't begin with its year.
pub type DateOrder = dmy | mdy

pub data Unreadable { line: Size, reason: Text }

// The position of each column. A file has either `amount`, or both `money_in` and `money_out`.
type Columns {
  date: Size,
  reference: Size?,
  description: Size?,
  amount: Size?,
  money_in: Size?,
  money_out: Size?,
}

// The headings that each column goes by. If a file has several, the earliest here is used.
const date_names: List<Text> = ["date", "transaction date", "posting date", "posted date"]
const reference_names: List<Text> = ["reference", "ref", "check number", "cheque number", "number"]
const description_names: List<Text> = ["description", "details", "payee", "name", "memo"]
const money_in_names: List<Text> = ["money in", "paid in", "deposit", "deposits", "receipts"]

const money_out_names: List<Text> = [
  "money out", "paid out", "withdrawal", "withdrawals", "payments",
]

pub fn read(file: [u8], side: Side, order: DateOrder? = none) -> List<Entry> {
  text = decode(file)
  var entries = List<Entry>()
  {
    var reader = csv.named_reader(text, csv.guess_separator(text))
    columns = find_columns(reader.names, side)
    while reader.next() {
      if reader.row.all(cell => cell.is_blank()) { continue }
      entries.push(read_row(Row { cells: reader.row, line: reader.line }, columns, order))
    }
  } catch csv.ParseError(e) {
    fail Unreadable { line: e.line, reason: "{e.kind.message()}" }
  }

  entries
}

// A file that isn't UTF-8 is taken to be Latin-1, which is close to what older spreadsheets write.
fn decode(file: [u8]) -> Text {
  if file.utf8() is some(text) { return text }
  var text = ""
  for byte in file { text.push_char(Char(byte)) }
  text
}

fn find_columns(headings: [Text], side: Side) -> Columns {
  names = headings.map(heading => heading.trim().lower_ascii().replace("_", " "))

  // A bank credits the shop with money that comes in, and the shop debits its own bank account.
  (word_for_in, word_for_out) = match side {
    :statement => ("credit", "debit")
    :books => ("debit", "credit")
  }

  date = find_column(names, date_names)
    else fail Unreadable { line: 1, reason: "there's no column called Date" }
  amount = names.find("amount")
  money_in = find_column(names, money_in_names) else names.find(word_for_in)
  money_out = find_column(names, money_out_names) else names.find(word_for_out)
  if amount is none and (money_in is none or money_out is none) {
    fail Unreadable {
      line: 1,
      reason: "it needs a column called Amount, or Money in and Money out",
    }
  }

  reference = find_column(names, reference_names)
  description = find_column(names, description_names)
  Columns { date, reference, description, amount, money_in, money_out }
}

fn find_column(names: [Text], wanted: [Text]) -> Size? {
  for name in wanted {
    if names.find(name) is some(position) { return position }
  }

  none
}

type Row { cells: [Text], line: Size }

fn Row.cell(self, column: Size?) -> Str {
  if column is some(position) { @cells[position].trim() } else { "" }
}

fn Row.amount(self, column: Size?) -> Amount {
  money.parse(@cell(column)) else fail Unreadable {
    line: @line,
    reason: "\"{@cell(column)}\" isn't an amount such as -1,234.50",
  }
}

// Reads a cell of Money in or Money out, where the column gives the direction. Banks disagree on
// whether a minus sign there repeats the direction or reverses it, so it's refused.
fn Row.unsigned_amount(self, column: Size?) -> Amount {
  if @cell(column).is_empty() { return 0 }
  amount = @amount(column)
  if amount < 0 {
    fail Unreadable { line: @line, reason: "Money in and Money out can't be negative" }
  }

  amount
}

fn read_row(row: Row, columns: Columns, order: DateOrder?) -> Entry {
  written = row.cell(columns.date)
  date = parse_date(written, order) else {
    advice = if order is none { " such as 2026-11-30 (see --dates for other forms)" } else { "" }
    fail Unreadable { line: row.line, reason: "\"{written}\" isn't a date{advice}" }
  }

  amount: Amount = if columns.amount is not none {
    row.amount(columns.amount)
  } else if row.cell(columns.money_in).is_empty() and row.cell(columns.money_out).is_empty() {
    fail Unreadable { line: row.line, reason: "it has no amount" }
  } else {
    row.unsigned_amount(columns.money_in) - row.unsigned_amount(columns.money_out)
  }

  Entry {
    date,
    reference: row.cell(columns.reference),
    description: row.cell(columns.description),
    amount,
  }
}

const date_separators = ascii_set("-/.")

fn parse_date(written: Str, order: DateOrder?) -> Date? {
  [first, second, third] = written.split_in(date_separators).list() else return none
  (year, month, day) = match order {
    _ if first.size == 4 => (first, second, third)
    some(:dmy) => (third, second, first)
    some(:mdy) => (third, first, second)
    none => return none
  }

  century = match year.size {
    2 => 2000
    4 => 0
    else => return none
  }

  Date.of(century + try number(year), try number(month), try number(day))
}

fn number(digits: Str) -> Int? { Int.of(try digits.parse_digits(10)) }
