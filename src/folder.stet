// The folder that holds one bank account's reconciliations, with a file for each month.
import io
import json
import time { YearMonth }
import ./failure { Failure }
import ./reconciliation { Reconciliation }
import ./report

fn file_of(folder: Path, month: YearMonth) -> Path { "{folder}/{month}.json" }

fn failure_of(error: io.Error) -> Failure { Failure { message: error.unquoted() } }

pub fn make(folder: Path) {
  io.make_folders(folder) catch e { fail failure_of(e) }
}

// Whoever may save holds this for as long as they run, so that no copy overwrites another's work.
pub fn lock(folder: Path) -> io.Lock {
  io.lock("{folder}/", 0s) catch e {
    if e.reason is not :busy { fail failure_of(e) }
    fail Failure { message: "{folder.display()} is open in another window. Quit that one first." }
  }
}

// Returns the last month that has been started.
pub fn latest_month(folder: Path) -> YearMonth? {
  names = io.list_names(folder) catch e { fail failure_of(e) }
  months = names.filter_map(name => YearMonth.parse(try name.strip_suffix(".json")))
  months.max_by(month => month.first_day())
}

pub fn load(folder: Path, month: YearMonth) -> Reconciliation {
  file = file_of(folder, month)
  saved = io.read(file) catch e { fail failure_of(e) }
  work = json.decode_saved<Reconciliation>(saved) catch e {
    fail Failure { message: "{file.display()} is damaged: {e}" }
  }

  if work.month != month {
    fail Failure { message: "{file.display()} holds {work.title()}" }
  }

  work
}

fn encode(work: Reconciliation) -> Text { json.pretty(json.encode(work)) + "\n" }

// Saves a month for the first time. It never replaces a file.
pub fn create(folder: Path, work: Reconciliation) {
  file = file_of(folder, work.month)
  io.save_new(file, encode(work)) catch e { fail failure_of(e) }
}

pub fn save(folder: Path, work: Reconciliation) {
  io.save(file_of(folder, work.month), encode(work)) catch e { fail failure_of(e) }
}

// Returns the name of the file.
pub fn save_report(folder: Path, work: Reconciliation) -> Text {
  file: Path = "{folder}/{work.month}.txt"
  io.save(file, report.text(work)) catch e { fail failure_of(e) }
  "{file.display()}"
}
