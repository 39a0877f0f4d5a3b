// Her payout rules, the clear payouts, and why a payout's lines can't be changed.
part of app

fn App.propose_payouts(edit self) {
  if @work.rules.is_empty() { return @tell("Press r to say how your takings are paid in.") }
  clear = @finder.clear_payouts()
  if clear.is_empty() {
    return @tell("There's no clear payout. Press m on a line to choose one.")
  }

  @review([proposals.match_payouts(@work, clear)])
}

fn App.add_rule(edit self) {
  :drafting_rule(typed) = @mode else return
  rule = typed.rule() catch mistake { return @tell(mistake.message) }
  var next = copy @work
  next.add_rule(rule)
  @commit(next)
  @tell("Added a rule: {rule.summary()}")
}

fn App.remove_rule(edit self) {
  rule = @work.rules.get(@dialog_row) else return
  var next = copy @work
  next.remove_rule(@dialog_row)
  @commit(next)
  @tell("Removed a rule: {rule.summary()}")
}

// Returns none unless this is the label of a match that has a fee.
fn App.why_locked(self, mark: Mark) -> Text? {
  :label(label) = mark else return none
  if not @work.is_locked(mark) { return none }
  "{label} has a fee, so it can't be changed. Press w on it to withdraw the fee."
}
