import ./samples { month_of, on }

test "a label is a match only while its sides agree to the cent" {
  var work = month_of([on(4, 100)], [on(3, 60), on(3, 40), on(3, 39.99)])
  for index in [0, 1, 3] { work.set_mark(index, :label("A")) }
  expect Tally.new(work).standings == [:unbalanced, :unbalanced, :open, :unbalanced]
  expect Tally.new(work).label_sides("A").gap() == 0.01

  work.set_mark(3, :blank)
  work.set_mark(2, :label("A"))
  expect Tally.new(work).standings == [:matched, :matched, :matched, :open]
}

test "a line that's given a second label leaves its first match" {
  var work = month_of([on(4, 100), on(5, 100)], [on(3, 100)])
  for index in [0, 2] { work.set_mark(index, :label("A")) }
  for index in [1, 2] { work.set_mark(index, :label("B")) }
  expect Tally.new(work).standings == [:unbalanced, :matched, :matched]
}

test "a cheque and its cancellation match each other" {
  var work = month_of([], [on(3, -75), on(8, 75)])
  for index in [0, 1] { work.set_mark(index, :label("VOID")) }
  expect Tally.new(work).standings == [:matched, :matched]
}

test "outstanding items on either side explain their part of the difference" {
  // The bank has wrongly charged 12.00, and a cheque and a deposit haven't reached it.
  var work = month_of([on(4, 100), on(6, -12)], [on(3, 100), on(29, -80), on(30, 300)])
  expect Tally.new(work).closing == Sides { statement: 1088, books: 1320 }
  expect Tally.new(work).unexplained() == -232

  work.set_mark(3, :outstanding)
  expect Tally.new(work).unexplained() == -312
  for index in [1, 4] { work.set_mark(index, :outstanding) }
  expect Tally.new(work).adjusted() == Sides { statement: 1308, books: 1308 }

  // The difference is gone, but two lines still have to be matched.
  expect Tally.new(work).unsettled_count() == 2 and not Tally.new(work).is_reconciled()
  for index in [0, 2] { work.set_mark(index, :label("A")) }
  expect Tally.new(work).is_reconciled()
}
