// One month's reconciliation: the lines of both lists. This module knows nothing about the screen
// or about files.
import time { YearMonth }
import ./entries { Entry }

pub table Side | title: Str {
  statement    | "Statement"
  books        | "Books"
}

pub data Line { side: Side, entry: Entry }

// A line is known by its index in `lines`.
pub type Reconciliation { pub readonly month: YearMonth, pub readonly lines: List<Line> }

pub fn Reconciliation.new(month: YearMonth, statement: [Entry], books: [Entry]) -> Reconciliation {
  lines = statement.map(entry => Line { side: :statement, entry })
    + books.map(entry => Line { side: :books, entry })
  Reconciliation { month, lines }
}

// Returns the month in words, such as "November 2026".
pub fn Reconciliation.title(self) -> Text { "{time.month_names[@month.month - 1]} {@month.year}" }

// Returns the indexes of one side's lines, in order of date.
pub fn Reconciliation.by_date(self, side: Side) -> List<Size> {
  var indexes = List<Size>()
  for index, line in @lines {
    if line.side == side { indexes.push(index) }
  }

  indexes.sort_by_int(index => @lines[index].entry.date.day_number())
  indexes
}
