// One sitting at the matching table: takes over the terminal, and saves the work as it changes.
import screen_io { ScreenIo }
import terminal
import extra/term_ui as ui
import ./app { App }
import ./failure { Failure }
import ./folder { Locked }
import ./reconciliation { Reconciliation }
import ./view

// How long the program has to finish after a signal such as SIGTERM.
const time_to_stop = 5s
const save_interval = 250ms

// Returns the exit code. The work has to be in the folder already.
pub fn run(account: Locked, take work: Reconciliation, is_closed: Bool) -> u8 {
  claim before App.new(opened, as_closed) { opened == old work and as_closed == is_closed }

  var app = App.new(work, is_closed)
  (ending, received) = terminal.full_screen(time_to_stop, screen => with ScreenIo = screen.io() {
    ui.run(
      edit app,
      ui.Options { uses_alt: false },
      (edit draft, edit provider) => with ui.View = edit provider {
        view.show(edit draft)
        keep_saved(account, edit draft)
      },
    )
  }) catch e {
    fail Failure { message: "can't use the terminal: {e}" }
  }

  // If a signal stopped the program, it exits by that signal once main has returned.
  if received is some(signal) { Signals.exit_with_signal(signal) }

  save(account, edit app)
  if app.saving is :failed(reason) {
    fail Failure { message: "your latest changes weren't saved: {reason}" }
  }

  match ending {
    :quit => 0
    :interrupted => 130  // as a shell reports Ctrl-C
  }
}

// A save that fails is tried again and again, so she only has to mend the cause.
fn keep_saved(account: Locked, edit app: App) {
  if app.saving is not :saved and ui.every("save", save_interval) { save(account, edit app) }
  if app.mode is :reporting {
    save(account, edit app)
    app.apply(:end_report(save_report(account, app.work)))
  }

  if app.mode is :leaving {
    save(account, edit app)
    if app.saving is :saved { ui.quit() } else { app.apply(:warn_before_leaving) }
  }
}

fn save(account: Locked, edit app: App) {
  // **No false "saved".** Work that's waiting counts as saved only once that very work has been.
  claim app.work == old app.work
  claim before Locked.save(_, written) { written == (old app).work }
  claim if app.saving is :saved and old app.saving is not :saved {
    last Locked.save(_, written) returned _ and written == app.work
  }

  if app.saving is :saved { return }
  account.save(app.work) catch e { return app.apply(:record_save(:failed(e.message))) }
  app.apply(:record_save(:saved))
}

// Returns what to tell her.
fn save_report(account: Locked, work: Reconciliation) -> Text {
  name = account.save_report(work) catch e { return "The report wasn't saved: {e.message}" }
  "Saved, with a report in {name}"
}
