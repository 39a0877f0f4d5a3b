// One sitting at the matching table: takes over the terminal, and saves the work as it changes.
import screen_io { ScreenIo }
import terminal
import extra/term_ui as ui
import ./app { App }
import ./failure { Failure }
import ./folder { Locked, OwnVersions }
import ./reconciliation { Reconciliation }
import ./view

// How long the program has to finish after a signal such as SIGTERM.
const time_to_stop = 5s
const save_interval = 250ms

type Sitting { app: App, own: OwnVersions }

// Returns the exit code. The work has to be in the folder already.
pub fn run(account: Locked, take work: Reconciliation, is_closed: Bool) -> u8 {
  claim before App.new(opened, as_closed, _) { opened == old work and as_closed == is_closed }
  claim before App.new(opened, _, warned) {
    last folder.continuity_of(_, checked) returned found and checked == opened and found == warned
  }

  claim before OwnVersions.new(opened) { opened == old work }

  continuity = folder.continuity_of(account.path, work)
  var sitting = Sitting { own: OwnVersions.new(work), app: App.new(work, is_closed, continuity) }
  (ending, received) = terminal.full_screen(time_to_stop, screen => with ScreenIo = screen.io() {
    ui.run(
      edit sitting,
      ui.Options { uses_alt: false },
      (edit draft, edit provider) => with ui.View = edit provider {
        view.show(edit draft.app)
        keep_saved(account, edit draft.app, edit draft.own)
      },
    )
  }) catch e {
    fail Failure { message: "can't use the terminal: {e}" }
  }

  // If a signal stopped the program, it exits by that signal once main has returned.
  if received is some(signal) { Signals.exit_with_signal(signal) }

  save(account, edit sitting.app, edit sitting.own)
  if sitting.app.saving is :failed(reason) {
    fail Failure { message: "your latest changes weren't saved: {reason}" }
  }

  match ending {
    :quit => 0
    :interrupted => 130  // as a shell reports Ctrl-C
  }
}

// A save that fails is tried again and again, so she only has to mend the cause.
fn keep_saved(account: Locked, edit app: App, edit own: OwnVersions) {
  if app.saving is not :saved and ui.every("save", save_interval) {
    save(account, edit app, edit own)
  }

  if app.mode is :reporting {
    notice = save_with_report(account, edit app, edit own)
    app.apply(:end_report(notice))
  }

  if app.mode is :leaving {
    save(account, edit app, edit own)
    if app.saving is :saved { ui.quit() } else { app.apply(:warn_before_leaving) }
  }
}

fn save(account: Locked, edit app: App, edit own: OwnVersions) {
  // **No false "saved".** Work that's waiting counts as saved only once that very work has been.
  claim app.work == old app.work
  claim before Locked.save(_, written, _) { written == (old app).work }
  claim if app.saving is :saved and old app.saving is not :saved {
    last Locked.save(_, written, _) returned _ and written == app.work
  }

  if app.saving is :saved { return }
  account.save(app.work, edit own) catch e { return app.apply(:record_save(:failed(e.message))) }
  app.apply(:record_save(:saved))
}

// Returns what to tell her.
fn save_with_report(account: Locked, edit app: App, edit own: OwnVersions) -> Text {
  // A report is only of work that was just found in the folder, or just put there.
  claim before Locked.save_report(_, reported, _) {
    (old app).is_closed
      or (last Locked.holds(_, found) returned true and found == reported)
      or (last Locked.save(_, written, _) returned _ and written == reported)
  }

  claim before Locked.save_report(_, reported, warned) {
    last folder.continuity_of(_, checked) returned found and checked == reported and found == warned
  }

  // The month before may have been changed since this one was opened.
  app.apply(:record_continuity(folder.continuity_of(account.path, app.work)))

  // If the file can't be read, saving it says why.
  is_there = app.is_closed or (account.holds(app.work) catch _ { false })
  if not is_there { app.apply(:record_save(:pending)) }
  save(account, edit app, edit own)
  if app.saving is not :saved {
    return "The report wasn't saved, since the month couldn't be."
  }

  name = account.save_report(app.work, app.continuity) catch e {
    return "The report wasn't saved: {e.message}"
  }

  "Saved, with a report in {name}"
}
