// The rows of the two lists on the screen, and her place in each.
import ./entries { Side }
import ./reconciliation { Reconciliation }
import ./tally { Tally }

// One of the two lists. Each row is the index of a line.
pub data Pane { rows: List<Size> = [], selected: Size = 0 }

pub type Cursor {
  // The list that the cursor is in.
  pub readonly side: Side = :statement,
  statement: Pane = Pane {},
  books: Pane = Pane {},
}

pub fn Cursor.new(work: Reconciliation, tally: Tally) -> Cursor {
  var cursor = Cursor {}
  cursor.refresh(work, tally, hides_settled: false)
  cursor
}

pub fn Cursor.pane(self, side: Side) -> read Pane {
  if side is :statement { @statement } else { @books }
}

// Returns the index of the line under the cursor, or none if its list is empty.
pub fn Cursor.line(self) -> Size? {
  pane = @pane(@side)
  pane.rows.get(pane.selected)
}

pub fn Cursor.select(edit self, side: Side, row: Size) {
  @side = side
  if side is :statement { @statement.selected = row } else { @books.selected = row }
}

pub fn Cursor.refresh(edit self, work: Reconciliation, tally: Tally, hides_settled: Bool) {
  @statement = @statement.refreshed(work.by_date(:statement), tally, hides_settled)
  @books = @books.refreshed(work.by_date(:books), tally, hides_settled)
}

// The cursor stays on its line, or goes to the next if that one is now hidden.
fn Pane.refreshed(self, indexes: [Size], tally: Tally, hides_settled: Bool) -> Pane {
  cursor_line = @rows.get(@selected)
  var rows = List<Size>(), selected = @selected
  for index in indexes {
    if index == cursor_line { selected = rows.size }
    if not (hides_settled and tally.standings[index].is_settled) { rows.push(index) }
  }

  Pane { selected: min(selected, max(rows.size - 1, 0)), rows }
}
