import ./samples { card_rule, month_of, november_day, on }

test "a match gets a label that nothing else has" {
  var work = month_of([on(4, 100), on(5, 7)], [on(3, 60), on(3, 40), on(5, 7)])
  work.set_mark(1, :label("M1"))
  work.add_match([0, 2, 3], work.unused_label())
  expect work.lines.map(line => line.has_label("M2")) == [true, false, true, true, false]
}

test "a match is refused if it's a cent out, or reuses a line or a label" {
  var work = month_of([on(4, 100), on(4, 100)], [on(3, 100), on(3, 99.99), on(3, 50)])
  expect work.add_match([0, 3], "A") fails :sides_differ
  expect work.add_match([0, 4, 4], "A") fails :line_taken

  work.add_match([0, 2], "A")
  expect work.add_match([1, 2], "B") fails :line_taken
  expect work.add_match([1, 3], "A") fails :label_taken
  expect not work.lines.any(line => line.has_label("B"))
}

test "a correction changes the books' balance, and can be withdrawn" {
  original = month_of([on(4, 54)], [on(3, 45)])
  var work = copy original
  work.accept(:correct(1, Correction { amount: 54, reason: :swapped_digits }))
  expect work.closing(:books) == 1054 and work.lines[1].entry.amount == 45

  work.accept(each(:withdraw(1), :correct(1, Correction { amount: 45, reason: :by_hand })))
  expect work == original
}

test "a corrected line keeps a label unless it's struck out, and is no longer outstanding" {
  var work = month_of([], [on(3, 45), on(3, 45), on(3, 45)])
  for index, mark in [Mark.label("A"), :label("A"), :outstanding] { work.set_mark(index, mark) }
  work.accept(:correct(0, Correction { amount: 54, reason: :by_hand }))
  work.accept(:correct(1, Correction { amount: 0, reason: :duplicate }))
  work.accept(:correct(2, Correction { amount: 54, reason: :by_hand }))
  expect work.lines.map(line => line.mark) == [:label("A"), :blank, :blank]
}

test "an added entry joins its line's label or gets a new one, and can be withdrawn alone" {
  var work = month_of([on(4, 97), on(30, -12)], [on(3, 100)])
  for index in [0, 2] { work.set_mark(index, :label("M1")) }
  work.accept(:add_beside(0, on(4, -3)))
  work.accept(:add_beside(1, on(30, -12)))
  expect work.lines.map(line => line.has_label("M1")) == [true, false, true, true, false]
  expect work.closing(:books) == 1085

  before = work.lines
  work.accept(:withdraw(3))
  expect work.lines == before[..3] + before[4..] and work.closing(:books) == 1088
}

test "a month that was saved before there were rules opens with none" {
  saved = `{"month": "2026-11", "opening": 1000.00, "lines": []}`
  expect json.decode_saved<Reconciliation>(saved) == month_of([], [])
}

test "rules are saved, and one that she couldn't have typed isn't read" {
  work = month_of([], [], [card_rule])
  saved = json.encode(work)
  expect json.decode_saved<Reconciliation>(saved) == work
  (from, to) = each(("1.80", "20.01"), ("1.80", "1.69"), ("card takings", ""))
  expect json.decode_saved<Reconciliation>(saved.replace(from, to)) fails json.Error { .. }
}

test "a payout's fee comes with its match, and goes with it" {
  var work =
    month_of([on(4, 491.25, "", "CARDS"), on(9, 80)], [on(2, 520), on(3, -2), on(8, 80), on(20, 1)])
  work.accept(:correct(3, Correction { amount: -20, reason: :by_hand }))
  before = work.lines
  (cards, cash) = (Payout { statement: 0, takings: [2, 3] }, Payout { statement: 1, takings: [4] })
  work.accept(:match_payouts([cards, cash]))
  (first, second) = (Mark.label("M1"), Mark.label("M2"))
  expect work.lines.map(line => line.mark) == [first, second, first, first, second, :blank, first]
  expect work.lines[6]
    == Line { side: :books, entry: on(4, -8.75, "", "Fee on CARDS"), origin: :fee, mark: first }
  expect work.closing(:books) == 1572.25
  expect work.is_locked(first) and not work.is_locked(second) and not work.is_locked(:blank)

  locked = each(2, 3, 6)
  expect not work.allows(:correct(locked, Correction { amount: 1, reason: :by_hand }))
  expect not work.allows(:correct_date(locked, november_day(1)))
  expect not work.allows(:withdraw(locked)) and not work.allows(:add_beside(locked, on(4, 1)))

  work.accept(:withdraw_fee("M1"))
  for index in [1, 4] { work.set_mark(index, :blank) }
  expect work.lines == before
}

test "a date is corrected only in the books, and can be taken back, whatever the line's mark" {
  var work = month_of([on(4, 120)], [on(24, 120)])
  work.set_mark(1, each(:blank, :label("A"), :outstanding))
  before = copy work
  expect not work.allows(:correct_date(0, november_day(2)))

  work.accept(:correct_date(1, november_day(2)))
  expect work.lines[1].date() == november_day(2) and work.lines[1].is_changed()
  expect work.lines[1].mark == before.lines[1].mark and work.closing(:books) == 1120

  work.accept(each(:withdraw(1), :correct_date(1, november_day(24))))
  expect work == before
}

test "a date and an amount are corrected apart, and withdrawn together" {
  original = month_of([], [on(24, 120)])
  var work = copy original
  work.accept(:correct_date(0, november_day(2)))
  work.accept(:correct(0, Correction { amount: 125, reason: :by_hand }))
  work.set_mark(0, :outstanding)
  (change, day, amount, mark): (Change, Int, Amount, Mark) = each(
    (:correct_date(0, november_day(3)), 3, 125, :outstanding),
    (:correct_date(0, november_day(24)), 24, 125, :outstanding),
    (:correct(0, Correction { amount: 120, reason: :by_hand }), 2, 120, :blank),
    (:withdraw(0), 24, 120, :blank),
  )
  work.accept(change)
  line = work.lines[0]
  expect line.date() == november_day(day) and line.amount() == amount and line.mark == mark
  expect (work == original) == (change is :withdraw(_))
}

// The program wrote this before dates could be corrected.
const saved_without_dates = """
  \{"month": "2026-11", "opening": 1000.00, "rules": [], "lines": [
    \{"side": "books", "origin": "listed", "mark": "blank",
      "entry": \{"date": "2026-11-24", "reference": "", "description": "", "amount": 120.00},
      "correction": \{"amount": 125.00, "reason": "by_hand"}}]}
  """

test "a month that was saved before dates could be corrected opens as it did" {
  var work = month_of([], [on(24, 120)])
  work.accept(:correct(0, Correction { amount: 125, reason: :by_hand }))
  expect json.decode_saved<Reconciliation>(saved_without_dates) == work
}

test "a corrected date is saved, and one on the statement isn't read" {
  var work = month_of([], [on(24, 120)])
  work.accept(:correct_date(0, november_day(2)))
  saved = json.encode(work)
  expect json.decode_saved<Reconciliation>(saved) == work
  expect json.decode_saved<Reconciliation>(saved.replace("books", "statement")) fails json.Error {
    ..,
  }
}
