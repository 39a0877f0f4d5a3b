// monthend
//
// Reconciles a shop's books with its bank statement, one month at a time.
import cli
import io
import screen_io { ScreenIo }
import terminal
import time { YearMonth }
import extra/term_ui as ui
import ./app { App }
import ./entries { DateOrder, Entry, Side }
import ./money { Amount }
import ./reconciliation { Reconciliation }
import ./view

// Reconciles a shop's books with its bank statement.
data Options {
  month: YearMonth,     // such as 2026-11
  statement: cli.File,  // the bank's lines for the month, as CSV
  books: cli.File,      // the books' entries for the month, as CSV
  opening: Text,        // the statement's opening balance
  closing: Text,        // the statement's closing balance
  dates: DateOrder?,    // how to read a date such as 03/11/2026
}

Options is cli.Cli {
  month as "MONTH",
  statement as "--statement CSV",
  books as "--books CSV",
  opening as "--opening AMOUNT",
  closing as "--closing AMOUNT",
  dates as "--dates"
}

// How long the program has to finish after a signal such as SIGTERM.
const time_to_stop = 5s

// Why the program has to stop, in words for the bookkeeper.
type Failure { message: Text }

fn read_entries(path: Path, side: Side, order: DateOrder?) -> List<Entry> {
  file = io.read(path) catch e { fail Failure { message: e.unquoted() } }
  entries.read(file, side, order) catch e {
    fail Failure { message: "{path.display()}: line {e.line}: {e.reason}" }
  }
}

fn read_balance(option: Str, written: Str) -> Amount {
  money.parse(written) else fail Failure { message: "{option} needs an amount, such as 1,234.50" }
}

// If the statement's own lines don't lead to its closing balance, no matching can explain it.
fn check_statement(work: Reconciliation, closing: Amount) {
  reached = work.closing(:statement)
  if reached == closing { return }
  fail Failure {
    message: "the statement's lines take its balance from {money.format(work.opening)} to "
      + "{money.format(reached)}, and not to {money.format(closing)}. "
      + "Check the balances, and that the file covers the whole month.",
  }
}

// Takes over the terminal, runs the view until it ends, and then puts the terminal back.
fn run_on_screen(edit app: App) -> ui.Ending {
  (ending, received) = terminal.full_screen(time_to_stop, screen => with ScreenIo = screen.io() {
    ui.run(edit app, (edit draft, edit provider) => with ui.View = edit provider {
      view.show(edit draft)
    })
  }) catch e {
    fail Failure { message: "can't use the terminal: {e}" }
  }

  // If a signal stopped the program, it exits by that signal once main has returned.
  if received is some(signal) { Signals.exit_with_signal(signal) }
  ending
}

fn run(options: Options) -> u8 {
  statement = read_entries(options.statement.path(), :statement, options.dates)
  books = read_entries(options.books.path(), :books, options.dates)
  opening = read_balance("--opening", options.opening)
  work = Reconciliation.new(options.month, opening, statement, books)
  check_statement(work, read_balance("--closing", options.closing))
  var app = App.new(work)
  match run_on_screen(edit app) {
    :quit => 0
    :interrupted => 130  // as a shell reports Ctrl-C
  }
}

fn main() -> u8 {
  options = cli.read<Options>("monthend") catch e { return cli.report(e) }
  run(options) catch failure {
    io.print_error("monthend: {failure.message}")
    1
  }
}
