// Putting a change to the books to her, and making it once she accepts.
part of app

fn App.begin_amending(edit self, field: Field) {
  if @cursor.side is :statement { return @tell("Only the books can be corrected.") }
  index = @selected_line() else return
  if @why_locked(@work.lines[index].mark) is some(reason) { return @tell(reason) }
  (@mode, @notice) = (:amending(field, ""), "")
}

fn App.end_amending(edit self) {
  (:amending(field, typed), some(index)) = (@mode, @selected_line()) else return
  match field {
    :amount => {
      amount = money.parse(typed) else return @tell("That isn't an amount.")
      @review([proposals.correct(@work, index, Correction { amount, reason: :by_hand })])
    }
    :date => {
      date =
        Date.parse(typed.trim()) else return @tell("That isn't a real date such as 2026-11-04.")
      @review([proposals.correct_date(@work, index, date)])
    }
  }
}

fn App.propose_missing(edit self) {
  index = @selected_line() else return
  proposal = proposals.add_missing(@work, @tally, index) catch e { return @tell(e.message) }
  @review([proposal])
}

fn App.propose_withdrawal(edit self) {
  index = @selected_line() else return
  proposal = proposals.withdraw(@work, index) catch e { return @tell(e.message) }
  @review([proposal])
}

fn App.show_hints(edit self) {
  if @hints.is_empty() {
    return @tell("No swapped digits, reversed sign or duplicate was found.")
  }

  @review(@hints.map(hint => hint.proposal))
}

fn App.review(edit self, take offered: List<Proposal>) {
  (@mode, @dialog_row, @notice) = (:reviewing(offered), 0, "")
}

fn App.accept(edit self) {
  :reviewing(offered) = @mode else return
  proposal = offered.get(@dialog_row) else return
  var next = copy @work

  // allow(slow-guard): looking through the lines for a fee costs less than copying them did.
  next.accept(proposal.change)
  @commit(next)
  @tell("Accepted. {proposal.title}")
}
