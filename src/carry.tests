import ./reconciliation { Correction }
import ./samples { card_rule, cash_rule, december, month_of, november_day, on }
import ./suggestions

// The bank has wrongly charged 12.00, and a cheque, which was entered as 8.00, hasn't cleared.
fn reconciled_november() -> Reconciliation {
  var work = month_of([on(4, 100), on(6, -12)], [on(3, 100), on(29, -8, "1042")])
  work.add_match([0, 2], "A")
  work.accept(:correct(3, Correction { amount: -80, reason: :by_hand }))
  for index in [1, 3] { work.set_mark(index, :outstanding) }
  work
}

test "outstanding items are carried at their corrected amounts, and aren't counted twice" {
  work = next_month(reconciled_november(), december, [], [])
  expect work.lines == [
    Line { side: :statement, entry: on(6, -12), origin: :carried },
    Line { side: :books, entry: on(29, -80, "1042"), origin: :carried },
  ]
  expect work.opening_on(:statement) == 1088 and work.closing(:statement) == 1088
  expect work.opening_on(:books) == 1020 and work.closing(:books) == 1020
}

test "an outstanding item is carried at its corrected date, which is no correction next month" {
  var work = reconciled_november()
  work.accept(:correct_date(3, november_day(27)))
  expect next_month(work, december, [], []).lines[1]
    == Line { side: :books, entry: on(27, -80, "1042"), origin: :carried }
}

test "carried items clear against next month's lines" {
  var work = next_month(reconciled_november(), december, [on(30, -80, "1042"), on(30, 12)], [])
  expect suggestions.match_clear_ones(edit work) == 1
  work.add_match([1, 2], "REFUND")
  expect Tally.new(work).is_reconciled()
  expect work.closing(:statement) == 1020 and work.closing(:books) == 1020
}

test "an item that's still outstanding is carried again" {
  var work = next_month(reconciled_november(), december, [], [])
  first = work.lines
  for index in [0, 1] { work.set_mark(index, :outstanding) }
  expect next_month(work, YearMonth { year: 2027, month: 1 }, [], []).lines == first
}

test "a month with open lines isn't carried, even if they cancel out" {
  work = month_of([on(4, 100)], [on(3, 100)])
  expect next_month(work, december, [], []) fails :unsettled(2)
}

test "a different opening balance in the books becomes a line to explain" {
  var work = month_of([on(2, -30)], [])
  allow_for_books_opening(edit work, 1000)
  expect work.lines.size == 1

  allow_for_books_opening(edit work, 970)
  expect suggestions.match_clear_ones(edit work) == 1 and work.closing(:books) == 970
}

test "the new month has the rows of both lists, and then what was carried" {
  work = next_month(reconciled_november(), december, [on(1, 5)], [on(2, 6), on(2, 6)])
  expect work.month == december
    and work.lines[..3] == [
      Line { side: :statement, entry: on(1, 5) },
      Line { side: :books, entry: on(2, 6) },
      Line { side: :books, entry: on(2, 6) },
    ]
  expect work.lines[3..] == next_month(reconciled_november(), december, [], []).lines
}

test "a balance of ten billion is refused, and never cut down" {
  var work = month_of([on(4, 9_999_999_000)], [])
  work.set_mark(0, :outstanding)
  expect next_month(work, december, [], []) fails :balance_too_large
  expect allow_for_books_opening(edit work, -9_999_999_000) fails :balance_too_large
}

test "her payout rules are copied into next month" {
  work = next_month(month_of([], [], [card_rule, cash_rule]), december, [], [])
  expect work.rules == [card_rule, cash_rule]
}
