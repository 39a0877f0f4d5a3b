// monthend
//
// Reconciles a shop's books with its bank statement, one month at a time.
import cli
import io
import time { YearMonth }
import ./carry { carried_from }
import ./entries { DateOrder, Entry, Side }
import ./failure { Failure }
import ./folder
import ./money { Amount }
import ./reconciliation { Line, Reconciliation, as_listed }
import ./report
import ./sitting

// Reconciles a shop's books with its bank statement. FOLDER keeps one account's months, and with no
// command, the latest is opened.
data Options { folder: cli.File, command: Command? }

type Command =
  | start(month: YearMonth, Start)  // begin a month, such as 2026-11, from its two lists
  | open(month: YearMonth?)         // go back to a month
  | report(month: YearMonth?)       // print a month's reconciliation

data Start {
  statement: cli.File,   // the bank's lines for the month
  books: cli.File,       // the books' entries for the month
  opening: Text?,        // the statement's opening balance, which only the first month needs
  closing: Text,         // the statement's closing balance
  books_opening: Text?,  // the books' opening balance, to check it too
  dates: DateOrder?,     // how to read a date such as 03/11/2026
}

Options is cli.Cli { folder as "FOLDER", command as "COMMAND" }

Start is cli.Cli {
  statement as "--statement CSV",
  books as "--books CSV",
  opening as "--opening AMOUNT",
  closing as "--closing AMOUNT",
  books_opening as "--books-opening AMOUNT",
  dates as "--dates"
}

// **Nothing else writes a file.**
claim never uses files except [
  files.read,
  folder.make,
  folder.lock,
  folder.Locked.create,
  folder.Locked.save,
  folder.Locked.save_report,
]

fn read_entries(path: Path, side: Side, order: DateOrder?) -> List<Entry> {
  file = io.read(path) catch e { fail Failure { message: e.unquoted() } }
  entries.read(file, side, order) catch e {
    fail Failure { message: "{path.display()}: line {e.line}: {e.reason}" }
  }
}

// A list agrees with itself, so it would be reconciled with nothing checked.
fn check_two_files(statement: Path, books: Path) {
  claim if succeeds { io.is_same_file(statement, books) returned false }

  is_same = io.is_same_file(statement, books) catch e { fail Failure { message: e.unquoted() } }
  if not is_same { return }
  fail Failure {
    message: "--statement and --books are the same file, {statement.display()}. Give the bank's list and your own.",
  }
}

fn read_balance(option: Str, written: Str) -> Amount {
  money.parse(written) else fail Failure { message: "{option} needs an amount, such as 1,234.50" }
}

// If the statement's own lines don't lead to its closing balance, no matching can explain it.
fn check_statement(work: Reconciliation, closing: Amount) {
  reached = work.closing(:statement)
  if reached == closing { return }
  fail Failure {
    message: "the statement's lines take its balance from {money.format(work.opening)} to "
      + "{money.format(reached)}, and not to {money.format(closing)}. "
      + "Check the balances, and that the file covers the whole month.",
  }
}

// The work has these lines, and then what the latest month left outstanding.
spec fn is_begun_from(work: Reconciliation, listed: [Line], options: Start) -> Bool {
  if last folder.latest_month returned some(latest) {
    last folder.load(_, loaded) returned previous
      and loaded == latest
      and has_just(work, listed + carried_from(previous.lines), options)
      and work.opening == previous.closing(:statement)
  } else {
    has_just(work, listed, options)
  }
}

// Only --books-opening can add a line.
spec fn has_just(work: Reconciliation, lines: [Line], options: Start) -> Bool {
  room = if options.books_opening is none { 0 } else { 1 }
  lines.is_prefix_of(work.lines) and work.lines.size <= lines.size + room
}

fn start(account: Path, month: YearMonth, options: Start) -> u8 {
  // **What's saved for a new month** comes from the two lists and the month before.
  claim before folder.Locked.create(_, work) {
    any read_entries(bank_file, bank_side, _) returned statement {
      any read_entries(books_file, books_side, _) returned books {
        bank_file == options.statement.path()
          and bank_side is :statement
          and books_file == options.books.path()
          and books_side is :books
          and work.month == month
          and is_begun_from(work, as_listed(statement, books), options)
      }
    }
  }

  // It's the latest month because no other copy can start one meanwhile.
  claim before folder.latest_month(_) { folder.lock returned _ }

  claim before folder.make(_) {
    check_two_files(options.statement.path(), options.books.path()) returned _
  }

  check_two_files(options.statement.path(), options.books.path())
  statement = read_entries(options.statement.path(), :statement, options.dates)
  books = read_entries(options.books.path(), :books, options.dates)
  folder.make(account)
  locked = folder.lock(account)
  opening: Amount? = if options.opening is some(written) {
    read_balance("--opening", written)
  } else {
    none
  }

  var work = if folder.latest_month(account) is some(latest) {
    check_order(latest, month)
    follow(folder.load(account, latest), month, opening, statement, books)
  } else {
    first = opening else fail Failure { message: "the first month needs --opening" }
    Reconciliation.new(month, first, statement, books)
  }

  check_statement(work, read_balance("--closing", options.closing))
  if options.books_opening is some(written) {
    carry.allow_for_books_opening(edit work, read_balance("--books-opening", written)) catch _ {
      fail Failure { message: "the two opening balances are too far apart" }
    }
  }

  locked.create(work)
  sitting.run(locked, work, is_closed: false)
}

fn check_order(latest: YearMonth, month: YearMonth) {
  if latest.months_until(month) > 0 { return }
  advice = if month == latest {
    "To begin it again, remove {latest}.json from the folder."
  } else {
    "A new month has to come after it."
  }

  fail Failure { message: "{latest} has been started already. {advice}" }
}

fn follow(
  previous: Reconciliation,
  month: YearMonth,
  opening: Amount?,
  statement: [Entry],
  books: [Entry],
) -> Reconciliation {
  work = carry.next_month(previous, month, statement, books) catch e {
    fail Failure {
      message: match e {
        :unsettled(count) => "{previous.title()} has {count.with_noun("line", "lines")} left to match or mark as outstanding"
        :balance_too_large => "{previous.title()} closes with too large a balance"
      },
    }
  }

  if opening is some(given) and given != work.opening {
    fail Failure {
      message: "the statement for {previous.title()} closed at {money.format(work.opening)}, and not at {money.format(given)}",
    }
  }

  work
}

fn latest_month(account: Path) -> YearMonth {
  folder.latest_month(account) else fail Failure {
    message: "no month has been started in {account.display()}. See monthend --help.",
  }
}

fn open(account: Path, month: YearMonth?) -> u8 {
  // The work is read under the lock, so it's never an older version than another copy has saved.
  claim before folder.load(_, _) { folder.lock returned _ }

  // Only the latest month can be changed, since the next one was begun from any other.
  claim before sitting.run(_, work, is_closed) {
    last folder.latest_month returned some(latest) and is_closed == (work.month != latest)
  }

  locked = folder.lock(account)
  latest = latest_month(account)
  work = folder.load(account, month else latest)
  sitting.run(locked, work, is_closed: work.month != latest)
}

fn print_report(account: Path, month: YearMonth?) -> u8 {
  claim before report.text(reported, warned) {
    last folder.continuity_of(_, checked) returned found and checked == reported and found == warned
  }

  work = folder.load(account, month else latest_month(account))
  page = report.text(work, folder.continuity_of(account, work))
  io.write_stdout(page) catch e { fail Failure { message: e.unquoted() } }
  0
}

fn run(options: Options) -> u8 {
  account = options.folder.path()
  match options.command {
    some(:start(month, start_options)) => start(account, month, start_options)
    some(:open(month)) => open(account, month)
    some(:report(month)) => print_report(account, month)
    none => open(account, none)
  }
}

fn main() -> u8 {
  options = cli.read<Options>("monthend") catch e { return cli.report(e) }
  run(options) catch failure {
    io.print_error("monthend: {failure.message}")
    1
  }
}
