// Every change to the work goes through here, so that it can be undone and nothing goes stale.
part of app

// Each step keeps a copy of the month.
pub const max_undo_steps = 100

// Makes this the current version, as one step that can be undone.
fn App.commit(edit self, take next: Reconciliation) {
  proved require next.month == @work.month

  @mode = :browsing
  if next == @work { return }
  if @history.size == max_undo_steps { @history.remove(0) }
  replaced = @switch_to(next)
  @history.push(Frozen.of(replaced))
}

fn App.undo(edit self) {
  earlier = @history.pop() else return @tell("There's nothing to undo.")
  _ = @switch_to(earlier.value)
  @tell("Undone.")
}

// Works out again all that follows from the work, and returns the version that it replaces.
fn App.switch_to(edit self, take version: Reconciliation) -> Reconciliation {
  proved require version.month == @work.month

  replaced = replace(edit @work, version)
  (@tally, @finder, @mode) = (Tally.new(@work), Finder.new(@work.lines, @work.rules), :browsing)
  @hints = slips.find(@work, @tally, @finder)
  @cursor.refresh(@work, @tally, @hides_settled)
  @choices = choices_for(@finder, @cursor.line())

  // The warning about a save that failed stays up until one succeeds.
  if @saving is :saved { @saving = :pending }
  replaced
}
