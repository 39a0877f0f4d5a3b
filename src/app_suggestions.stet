// Taking suggested matches, one at a time or all the clear ones at once.
part of app

fn App.show_choices(edit self) {
  if @choices.all.is_empty() { return @tell("There's no suggestion for this line.") }
  (@mode, @dialog_row) = (:choosing, 0)
}

fn App.take_choice(edit self) {
  suggestion = @choices.all.get(@dialog_row) else return
  payout = suggestion.as_payout()
  if suggestion.grade is :payout and payout.fee(@work.lines) != 0 {
    return @review([proposals.match_payouts(@work, [payout])])
  }

  label = @work.unused_label()
  index = @selected_line()
  var next = copy @work
  suggestion.make_match(edit next, label)
  @commit(next)
  @move_on_from(index)
  @tell(@tally.describe_label(label))
}

fn App.match_clear_ones(edit self) {
  var next = copy @work
  count = suggestions.match_clear_ones(edit next)
  proof reconciliation.staying_clear_keeps_fees(@work.lines, next.lines)
  @commit(next)
  rest = if @tally.is_reconciled() { "" } else { " The rest need your judgment." }
  @tell("Made {count.with_noun("clear match", "clear matches")}.{rest}")
}
