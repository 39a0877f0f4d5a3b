// The folder that holds one bank account's reconciliations, with a file for each month.
import file_details
import io
import json
import time { YearMonth }
import ./continuity { Continuity }
import ./failure { Failure }
import ./reconciliation { Reconciliation }
import ./report
import ./tally { fees_are_matched, has_stray_fee }

fn file_of(folder: Path, month: YearMonth) -> Path { "{folder}/{month}.json" }

fn report_file_of(folder: Path, month: YearMonth) -> Path { "{folder}/{month}.txt" }

fn failure_of(error: io.Error) -> Failure { Failure { message: error.unquoted() } }

pub fn make(folder: Path) {
  claim never uses files except [io.make_folders]

  io.make_folders(folder) catch e { fail failure_of(e) }
}

// A folder that no other copy of the program can lock while this exists. Saving takes one, so that
// no copy overwrites another's work.
pub type Locked { pub readonly path: Path, lock: io.Lock }

pub fn lock(folder: Path) -> Locked {
  claim never uses files except [io.lock]

  lock = io.lock("{folder}/", 0s) catch e {
    if e.reason is not :busy { fail failure_of(e) }
    fail Failure { message: "{folder.display()} is open in another window. Quit that one first." }
  }

  Locked { path: folder, lock }
}

// The lock moves with the folder, so a new one that's given its name may be another copy's.
fn Locked.check_in_place(self) {
  held = file_details.metadata_of(@lock.file) catch e { fail failure_of(e) }
  named = file_details.metadata(@path, follow: true) catch e { fail failure_of(e) }
  if named is some(found) and (found.device, found.inode) == (held.device, held.inode) { return }
  fail Failure { message: "{@path.display()} has been moved or replaced since it was opened" }
}

fn started_months(folder: Path) -> List<YearMonth> {
  names = io.list_names(folder) catch e { fail failure_of(e) }
  names.filter_map(name => YearMonth.parse(try name.strip_suffix(".json")))
}

// Returns the last month that has been started.
pub fn latest_month(folder: Path) -> YearMonth? {
  started_months(folder).max_by(month => month.first_day())
}

pub fn load(folder: Path, month: YearMonth) -> Reconciliation {
  claim if succeeds { result.month == month and fees_are_matched(result.lines) }

  file = file_of(folder, month)
  saved = io.read(file) catch e { fail failure_of(e) }
  work = json.decode_saved<Reconciliation>(saved) catch e {
    fail Failure { message: "{file.display()} is damaged: {e}" }
  }

  if work.month != month {
    fail Failure { message: "{file.display()} holds {work.title()}" }
  }

  if has_stray_fee(work.lines) {
    fail Failure { message: "{file.display()} is damaged: a payout's fee isn't in a match" }
  }

  work
}

// Compares the work with the latest month before it, as that is in the folder now.
pub fn continuity_of(folder: Path, work: Reconciliation) -> Continuity {
  // It finds nothing to say only if there's no earlier month, or the latest of them is followed.
  claim if result is not :unchecked(_) {
    last started_months returned months
      and if months.any(month => month.months_until(work.month) > 0) {
        last load(_, loaded) returned earlier
          and loaded.months_until(work.month) > 0
          and every month in months {
            month.months_until(work.month) <= 0 or month.months_until(loaded) >= 0
          }
          and result == continuity.compare(earlier, work)
      } else {
        result is :unbroken
      }
  }

  months = started_months(folder) catch _ { return :unchecked(none) }
  before = months
      .filter(month => month.months_until(work.month) > 0)
      .max_by(month => month.first_day())
    else return :unbroken
  earlier = load(folder, before) catch _ { return :unchecked(before) }
  continuity.compare(earlier, work)
}

fn encode(work: Reconciliation) -> Text { json.pretty(json.encode(work)) + "\n" }

// **A month goes only to its own file,** in a folder that was found to be still the locked one.
spec fn Locked.may_write(self, file: Path, contents: [u8], work: Reconciliation) -> Bool {
  file == file_of(@path, work.month)
    and contents == encode(work).bytes
    and Locked.check_in_place returned _
}

// Saves a month for the first time. It never replaces a file.
pub fn Locked.create(self, work: Reconciliation) {
  claim never uses files except [files.read, io.save_new]
  claim before io.save_new(file, contents, _) { @may_write(file, contents, work) }
  claim if succeeds { io.save_new returned _ }

  @check_in_place()
  io.save_new(file_of(@path, work.month), encode(work)) catch e { fail failure_of(e) }
}

type Contents = nothing | month(Reconciliation) | unreadable

fn contents_of(file: Path) -> Contents {
  saved = io.read(file) catch e {
    if e.reason is :missing { return :nothing }
    fail failure_of(e)
  }

  work = json.decode_saved<Reconciliation>(saved) catch _ { return :unreadable }
  :month(work)
}

pub fn Locked.holds(self, work: Reconciliation) -> Bool {
  contents_of(file_of(@path, work.month)) == :month(work)
}

// The versions of a month that one sitting may replace. A save that fails may still have been
// written, so there can be two.
pub type OwnVersions { saved: Frozen<Reconciliation>, attempted: Frozen<Reconciliation> }

pub fn OwnVersions.new(opened: Reconciliation) -> OwnVersions {
  claim every version: Reconciliation { result.has(version) == (version == opened) }

  saved = Frozen.of(opened)
  OwnVersions { saved, attempted: saved }
}

fn OwnVersions.has(self, version: Reconciliation) -> Bool {
  version == @saved.value or version == @attempted.value
}

// The lock doesn't keep out a restore from a backup, or a folder that's synced with another
// computer, so this looks at what it's about to replace.
pub fn Locked.save(self, work: Reconciliation, edit own: OwnVersions) {
  // `io.save` replaces the whole file at once, so a crash leaves the old one or the new one.
  claim never uses files except [files.read, io.save]
  claim before io.save(file, contents, is_durable) {
    @may_write(file, contents, work) and is_durable
  }

  claim if succeeds { io.save returned _ }

  // **It replaces only the sitting's own work.**
  claim before io.save(file, _, _) {
    last contents_of(checked) returned present
      and checked == file
      and (present is :nothing or (present is :month(found) and (old own).has(found)))
  }

  claim every version: Reconciliation {
    if own.has(version) { version == work or (old own).has(version) }
  }

  // A month that another was begun from stays as it is.
  claim before io.save(_, _, _) {
    last started_months returned months
      and every month in months { work.month.months_until(month) <= 0 }
  }

  (target, text) = (file_of(@path, work.month), encode(work))
  @check_in_place()
  if started_months(@path).first_where(each => work.month.months_until(each) > 0) is some(later) {
    fail Failure { message: "{later} has been started since this month was opened" }
  }

  match take contents_of(target) {
    :nothing => {}
    :month(there) if own.has(there) => own.saved = Frozen.of(there)
    :month(_) | :unreadable => fail Failure {
      message: "{work.month}.json was changed outside this window. Quit, or move it away.",
    }
  }

  own.attempted = Frozen.of(work)
  io.save(target, text) catch e { fail failure_of(e) }
  own.saved = own.attempted
}

// Returns the name of the file.
pub fn Locked.save_report(self, work: Reconciliation, continuity: Continuity) -> Text {
  claim never uses files except [files.read, io.save]
  claim before io.save(target, _, _) {
    target == report_file_of(@path, work.month)
      and last has_room_for_report(checked, _) returned true
      and checked == target
  }

  claim before report.text(reported, warned) { reported == work and warned == continuity }

  file = report_file_of(@path, work.month)
  @check_in_place()
  if not has_room_for_report(file, work) {
    fail Failure { message: "{file.display()} is in the way, and isn't a report" }
  }

  io.save(file, report.text(work, continuity)) catch e { fail failure_of(e) }
  "{file.display()}"
}

// One of her own lists could well have the report's name, so only an earlier report is replaced.
fn has_room_for_report(file: Path, work: Reconciliation) -> Bool {
  present = io.read(file) catch e {
    if e.reason is :missing { return true }
    fail failure_of(e)
  }

  report.is_of_month(present, work)
}
