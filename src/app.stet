// The state of the interface, and what the bookkeeper can do to it.
import ./reconciliation { Reconciliation, Side }

// One of the two lists on the screen. Each row is the index of a line.
pub data Pane { rows: List<Size> = [], selected: Size = 0 }

pub type App {
  pub readonly work: Reconciliation,
  // The list that the cursor is in.
  pub readonly side: Side = :statement,
  statement: Pane = Pane {},
  books: Pane = Pane {},
}

pub type Action = select(Side, Size)

pub fn App.new(take work: Reconciliation) -> App {
  var app = App { work }
  app.refresh()
  app
}

pub fn App.pane(self, side: Side) -> read Pane {
  if side is :statement { @statement } else { @books }
}

// Returns the index of the line under the cursor, or none if its list is empty.
pub fn App.selected_line(self) -> Size? {
  pane = @pane(@side)
  pane.rows.get(pane.selected)
}

// Everything that the bookkeeper does comes through here.
pub fn App.apply(edit self, action: Action) {
  match action {
    :select(side, row) => @select(side, row)
  }
}

fn App.select(edit self, side: Side, row: Size) {
  @side = side
  if side is :statement { @statement.selected = row } else { @books.selected = row }
}

// Works out again all that follows from the reconciliation.
fn App.refresh(edit self) {
  @statement.rows = @work.by_date(:statement)
  @books.rows = @work.by_date(:books)
}
