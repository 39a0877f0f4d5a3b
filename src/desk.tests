// Runs the view with no terminal, for view.tests and the view_*.tests beside it.
import extra/term_ui as ui
import extra/tui { Frame }
import ./app { App }
import ./reconciliation { Mark, Reconciliation }
import ./samples { month_of, on }
import ./view

// The program on a screen of 80 by 24.
pub data Desk { app: App, session: ui.Session }

pub fn Desk.new(work: Reconciliation) -> Desk {
  var desk = Desk { app: App.new(work), session: ui.Session.new((80, 24)) }
  _ = desk.render()
  desk
}

pub fn Desk.render(edit self) -> Frame {
  @session.render((edit provider) => with ui.View = edit provider { view.show(edit @app) })
}

// Types the keys, and returns the text on the screen with each run of spaces made into one.
pub fn Desk.press(edit self, keys: Str) -> Text {
  @session.send_keys(keys)
  @render().text().lines().map(line => line.words().list().join(" ")).join("\n")
}

pub fn Desk.marks(self) -> List<Mark> { @app.work.lines.map(line => line.mark) }

// The statement's lines are 0 and 1, and the books' are 2 to 4.
pub fn small_shop() -> Desk {
  Desk.new(
    month_of(
      [on(4, 1250, description: "Deposit"), on(9, -80, "1041", "Cheque")],
      [on(3, 1000, "R1", "Ann"), on(3, 250, "R2", "Bo"), on(1, -80, "1041", "Window cleaner")],
    )
  )
}

// The statement's lines are 0 and 1, and the books' are 2 and 3.
pub fn two_sales() -> Desk {
  Desk.new(
    month_of(
      [on(4, 120, "", "TRANSFER"), on(6, 80, "", "COUNTER")],
      [on(2, 120, "", "Sale"), on(5, 80, "", "Till")],
    )
  )
}
