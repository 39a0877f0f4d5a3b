// Begins a month from the one before it.
import time { YearMonth }
import ./entries { Entry }
import ./money { Amount }
import ./reconciliation { Line, Reconciliation, as_listed, books_opening, untouched }
import ./tally { Tally, is_dealt_with, lead }

pub type CarryError = unsettled(count: Size) | balance_too_large

// What an outstanding line is next month: unmarked, and at its corrected date and amount.
spec fn brought_forward(line: Line) -> Line {
  untouched(line.side, Entry { ..line.entry, date: line.date(), amount: line.amount() }, :carried)
}

pub spec fn carried_from(lines: [Line]) -> [Line] {
  lines.filter(line => line.mark is :outstanding).map(line => brought_forward(line))
}

// The lines that were carried in, as they were before she marked or corrected them.
pub spec fn carried_into(work: Reconciliation) -> [Line] {
  work.lines
    .filter(line => line.origin is :carried)
    .map(line => untouched(line.side, line.entry, :carried))
}

// It was begun from both closing balances and just the outstanding items, apart from a declared
// gap.
pub spec fn follows(earlier: Reconciliation, work: Reconciliation) -> Bool {
  (carried, outstanding) = (carried_into(work), carried_from(earlier.lines))
  lead = books_opening(work) - earlier.closing(:books).units
  work.opening == earlier.closing(:statement)
    and ((lead == 0 and is_permutation(carried, outstanding))
      or (carried.last() is some(gap)
        and gap == untouched(:books, opening_gap(work.month, gap.entry.amount), :carried)
        and lead == gap.entry.amount.units
        and is_permutation(carried[..carried.size - 1], outstanding)))
}

pub fn next_month(
  previous: Reconciliation,
  month: YearMonth,
  statement: [Entry],
  books: [Entry],
) -> Reconciliation {
  // **Nothing is left behind.** It's refused exactly when some line hasn't been dealt with.
  claim (fails CarryError.unsettled(_))
    == any line in previous.lines { not is_dealt_with(previous.lines, line) }

  // The only other reason is a balance of ten billion or more.
  claim if fails CarryError.balance_too_large { Amount.of(previous.closing(:statement)) is none }

  // **Each outstanding item is carried once,** and nothing else is.
  claim if succeeds {
    result.lines.filter(line => line.origin is :carried) == carried_from(previous.lines)
  }

  // **The other lines are just the rows of the two lists.**
  claim if succeeds {
    result.month == month
      and result.lines == as_listed(statement, books) + carried_from(previous.lines)
  }

  // **Both balances open where they closed.**
  claim if succeeds {
    result.opening == previous.closing(:statement)
      and books_opening(result) == previous.closing(:books).units
  }

  claim if succeeds { result.rules == previous.rules }

  tally = Tally.new(previous)
  if not tally.is_reconciled() { fail CarryError.unsettled(tally.unsettled_count()) }
  opening = Amount.of(tally.closing.statement) else fail CarryError.balance_too_large

  var next = Reconciliation.new(month, opening, statement, books, previous.rules)
  for at, line in previous.lines {
    invariant next.opening == opening and next.month == month and next.rules == previous.rules
    invariant next.lines == as_listed(statement, books) + carried_from(previous.lines[..at])
    invariant next.lines.filter(each => each.origin is :carried)
      == carried_from(previous.lines[..at])
    invariant next.lines.sum(each => each.carried_lag().units)
      == previous.lines[..at].sum(each => if each.mark is :outstanding { -lead(each) } else { 0 })

    if line.mark is :outstanding { next.carry_in(line.side, line.corrected_entry()) }
  }

  prove next.lines.sum(each => each.carried_lag().units) == -tally.outstanding.gap().units
  prove tally.unexplained() == 0
  next
}

// **A month that's as `next_month` leaves it has no warning.**
pub proof fn new_month_follows(previous: Reconciliation, next: Reconciliation) {
  require next.lines.filter(line => line.origin is :carried) == carried_from(previous.lines)

  claim if next.opening == previous.closing(:statement)
      and books_opening(next) == previous.closing(:books).units {
    follows(previous, next)
  }

  prove carried_into(next) == carried_from(previous.lines)
}

// If her accounts don't open where the reconciliation does, the gap becomes a line to explain like
// any other. It may be old cheques, or a correction that she made in the wrong month.
pub fn allow_for_books_opening(edit work: Reconciliation, opening: Amount) {
  claim if succeeds { books_opening(work) == opening.units }

  // It adds one unmarked line to the books if there's a gap, and changes nothing else.
  claim work.month == old work.month and work.opening == old work.opening
  claim work.rules == old work.rules
  claim if fails or books_opening(old work) == opening.units {
    work.lines == old work.lines
  } else {
    work.lines.last() is some(gap)
      and work.lines == old work.lines + [untouched(:books, gap.entry, :carried)]
  }

  amount = Amount.of(opening - work.opening_on(:books)) else fail CarryError.balance_too_large
  if amount == 0 { return }
  work.carry_in(:books, opening_gap(work.month, amount))
}

// In a saved month, only this date and these words tell the gap from an outstanding item.
pub fn opening_gap(month: YearMonth, amount: Amount) -> Entry {
  Entry { date: month.first_day(), description: "Difference in the opening balance", amount }
}
