// A Session runs the view with no terminal.
import extra/tui { Frame }
import ./reconciliation { Reconciliation }
import ./samples { month_of, on }

const down = "\x1b[B"
const right = "\x1b[C"
const left = "\x1b[D"

// The program on a screen of 80 by 24.
type Desk { app: App, session: ui.Session }

fn Desk.new(work: Reconciliation) -> Desk {
  var desk = Desk { app: App.new(work), session: ui.Session.new((80, 24)) }
  _ = desk.render()
  desk
}

fn Desk.render(edit self) -> Frame {
  @session.render((edit provider) => with ui.View = edit provider { show(edit @app) })
}

// Types the keys, and returns the text on the screen with each run of spaces made into one.
fn Desk.press(edit self, keys: Str) -> Text {
  @session.send_keys(keys)
  @render().text().lines().map(line => line.words().list().join(" ")).join("\n")
}

// The statement's lines are 0 and 1, and the books' are 2 to 4.
fn small_shop() -> Desk {
  Desk.new(
    month_of(
      [on(4, 1250, description: "Deposit"), on(9, -80, "1041", "Cheque")],
      [on(3, 1000, "R1", "Ann"), on(3, 250, "R2", "Bo"), on(1, -80, "1041", "Window cleaner")],
    )
  )
}

test "both lists are shown side by side, in order of date" {
  var desk = small_shop()
  screen = desk.press("")
  expect screen.contains("November 2026")
  expect screen.lines()[2].contains("11-04 Deposit 1,250.00")
  expect screen.lines()[2].contains("11-01 1041 Window cleaner -80.00")
}

test "each list keeps its own place" {
  var desk = small_shop()
  _ = desk.press(down + right)
  expect desk.app.selected_line() == 4
  _ = desk.press(down)
  expect desk.app.selected_line() == 2
  _ = desk.press(left)
  expect desk.app.selected_line() == 1
  _ = desk.press("\t")
  expect desk.app.selected_line() == 2
}
