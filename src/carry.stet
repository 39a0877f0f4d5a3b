// Begins a month from the one before it.
import time { YearMonth }
import ./entries { Entry, Side }
import ./money { Amount }
import ./reconciliation { Line, Reconciliation, books_opening }
import ./tally { Tally, is_dealt_with, lead }

pub type CarryError = unsettled(count: Size) | balance_too_large

// What an outstanding line is next month: unmarked, and at its corrected amount.
spec fn brought_forward(line: Line) -> Line {
  Line { side: line.side, entry: Entry { ..line.entry, amount: line.amount() }, origin: :carried }
}

pub fn next_month(
  previous: Reconciliation,
  month: YearMonth,
  statement: [Entry],
  books: [Entry],
) -> Reconciliation {
  // **Nothing is left behind.** It's refused exactly when some line hasn't been dealt with.
  claim (fails CarryError.unsettled(_))
    == any line in previous.lines { not is_dealt_with(previous.lines, line) }

  // **Each outstanding item is carried once,** and nothing else is.
  claim if succeeds {
    result.lines.filter(line => line.origin is :carried)
      == previous.lines.filter(line => line.mark is :outstanding).map(line => brought_forward(line))
  }

  // **Both balances open where they closed.**
  claim if succeeds {
    result.opening == previous.closing(:statement)
      and books_opening(result) == previous.closing(:books).units
  }

  tally = Tally.new(previous)
  if not tally.is_reconciled() { fail CarryError.unsettled(tally.unsettled_count()) }
  opening = Amount.of(tally.closing.statement) else fail CarryError.balance_too_large

  var next = Reconciliation.new(month, opening, statement, books)
  for at, line in previous.lines {
    invariant next.opening == opening
    invariant next.lines.filter(each => each.origin is :carried)
      == previous.lines[..at]
        .filter(each => each.mark is :outstanding)
        .map(each => brought_forward(each))
    invariant next.lines.sum(each => each.carried_lag().units)
      == previous.lines[..at].sum(each => if each.mark is :outstanding { -lead(each) } else { 0 })

    if line.mark is :outstanding {
      next.carry_in(line.side, Entry { ..line.entry, amount: line.amount() })
    }
  }

  next
}

// If her accounts don't open where the reconciliation does, the gap becomes a line to explain like
// any other. It may be old cheques, or a correction that she made in the wrong month.
pub fn allow_for_books_opening(edit work: Reconciliation, opening: Amount) {
  claim if succeeds { books_opening(work) == opening.units }

  amount = Amount.of(opening - work.opening_on(:books)) else fail CarryError.balance_too_large
  if amount == 0 { return }
  work.carry_in(:books, Entry {
    date: work.month.first_day(),
    description: "Difference in the opening balance",
    amount,
  })
}
