// Reads the statement and the books from CSV files, as banks and accounting programs export them.
// One row that can't be read refuses the whole file, since a skipped row would pass for a slip.
part headings

import csv
import time { Date }
import ./money { Amount }

pub table Side | title: Str {
  statement    | "Statement"
  books        | "Books"
}

pub fn Side.other(self) -> Side {
  if self is :statement { :books } else { :statement }
}

// One row of either list, as it was written there.
pub data Entry { date: Date, reference: Text = "", description: Text = "", amount: Amount }

// Returns the reference and the description together.
pub fn Entry.name(self) -> Text { "{@reference} {@description}".trim() }

// How to read a date that doesn't begin with its year.
pub type DateOrder = dmy | mdy

pub data Unreadable { line: Size, reason: Text }

pub fn read(file: [u8], side: Side, order: DateOrder? = none) -> List<Entry> {
  text = decode(file)
  var entries = List<Entry>()
  {
    // A named reader would refuse any repeated heading, even that of a column that isn't read.
    var reader = csv.reader(text, csv.guess_separator(text))
    headings = read_headings(if reader.next() { reader.row[..] } else { [] })
    columns = find_columns(headings, side)
    while reader.next() {
      if reader.row.size != headings.size {
        fail csv.ParseError { line: reader.line, kind: :wrong_cell_count }
      }

      if reader.row.all(cell => cell.is_blank()) { continue }
      entries.push(read_row(Row { cells: reader.row, line: reader.line }, columns, order))
    }
  } catch csv.ParseError(e) {
    fail Unreadable { line: e.line, reason: "{e.kind.message()}" }
  }

  entries
}

// A file that isn't UTF-8 is taken to be Latin-1, which is close to what older spreadsheets write.
fn decode(file: [u8]) -> Text {
  if file.utf8() is some(text) { return text }
  var text = ""
  for byte in file { text.push_char(Char(byte)) }
  text
}

type Row { cells: [Text], line: Size }

fn Row.cell(self, column: Size?) -> Str {
  if column is some(position) { @cells[position].trim() } else { "" }
}

fn Row.amount(self, column: Size) -> Amount {
  money.parse(@cell(column)) else fail Unreadable {
    line: @line,
    reason: "\"{@cell(column)}\" isn't an amount such as -1,234.50",
  }
}

// Reads a cell of Money in or Money out, where the column gives the direction. Banks disagree on
// whether a minus sign there repeats the direction or reverses it, so it's refused.
fn Row.unsigned_amount(self, column: Size) -> Amount {
  if @cell(column).is_empty() { return 0 }
  amount = @amount(column)
  if amount < 0 {
    fail Unreadable { line: @line, reason: "Money in and Money out can't be negative" }
  }

  amount
}

fn read_row(row: Row, columns: Columns, order: DateOrder?) -> Entry {
  written = row.cell(columns.date)
  date = parse_date(written, order) else {
    advice = if order is none { " such as 2026-11-30 (see --dates for other forms)" } else { "" }
    fail Unreadable { line: row.line, reason: "\"{written}\" isn't a date{advice}" }
  }

  amount: Amount = match columns.money {
    :signed(column) => row.amount(column)
    :split(money_in, money_out) => {
      if row.cell(money_in).is_empty() and row.cell(money_out).is_empty() {
        fail Unreadable { line: row.line, reason: "it has no amount" }
      }

      row.unsigned_amount(money_in) - row.unsigned_amount(money_out)
    }
  }

  Entry {
    date,
    reference: row.cell(columns.references.first_where(column => not row.cell(column).is_empty())),
    description: row.cell(columns.description),
    amount,
  }
}

const date_separators = ascii_set("-/.")

fn parse_date(written: Str, order: DateOrder?) -> Date? {
  [first, second, third] = written.split_in(date_separators).list() else return none
  (year, month, day) = match order {
    _ if first.size == 4 => (first, second, third)
    some(:dmy) => (third, second, first)
    some(:mdy) => (third, first, second)
    none => return none
  }

  century = match year.size {
    2 => 2000
    4 => 0
    else => return none
  }

  Date.of(century + try number(year), try number(month), try number(day))
}

fn number(digits: Str) -> Int? { Int.of(try digits.parse_digits(10)) }
