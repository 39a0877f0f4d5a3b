// What the screen shows, and what each key does.
import extra/term_ui as ui
import extra/tui { Style }
import ./app { App }
import ./money
import ./reconciliation { Line, Side }

const bold = Style { bold: true }

// This runs again after every key or timer, so the state changes only in answer to an event.
pub fn show(edit app: App) {
  ui.label(" Month End Reconciliation: {app.work.title()}", style: bold)
  ui.row(() => {
    for side in Side.all { line_list(edit app, side) }
  })

  if ui.is_pressed(:left) { ui.focus(Side.statement.name) }
  if ui.is_pressed(:right) { ui.focus(Side.books.name) }
  if ui.is_pressed(:char('q'), help: "quit") { ui.quit() }
  ui.key_help()
}

fn line_list(edit app: App, side: Side) {
  ui.panel(side.title, width: :fill, () => {
    pane = app.pane(side)
    row = ui.list(side.name, pane.rows.size, pane.selected, at => {
      line_row(app.work.lines[pane.rows[at]])
    })

    has_moved = row != pane.selected or (ui.has_focus(side.name) and app.side != side)
    if has_moved { app.apply(:select(side, row)) }
  })
}

fn line_row(line: Line) {
  entry = line.entry
  ui.row(gap: 1, () => {
    ui.label("{entry.date.month.zero_pad(2)}-{entry.date.day.zero_pad(2)}")
    ui.label("{entry.reference} {entry.description}".trim(), width: :fill)
    ui.label(money.format(entry.amount))
  })
}
