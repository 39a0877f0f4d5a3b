import json
import ./entries { Entry }
import ./samples { december, month_of, november_day, on }
import ./two_months { TwoMonths }

fn november_leaving(items: [Entry]) -> Reconciliation {
  var work = month_of([on(6, 100)], [on(6, 100)] + items)
  work.add_match([0, 1], "A")
  for index in 2..work.lines.size { work.set_mark(index, :outstanding) }
  work
}

test "a month follows exactly when the one before still hands on what it did" (months: TwoMonths) {
  expect (compare(months.november(), months.december()) is :unbroken) == months.still_join()
}

// The program wrote this with --books-opening 990, before it compared months.
const saved_with_gap = """
  \{"month": "2026-12", "opening": 1100.00, "lines": [
    \{"side": "books", "origin": "carried", "mark": "blank", "entry": \{"date": "2026-11-28",
      "reference": "1042", "description": "Painter", "amount": -120.00}},
    \{"side": "books", "origin": "carried", "mark": "blank", "entry": \{"date": "2026-12-01",
      "reference": "", "description": "Difference in the opening balance", "amount": 10.00}}]}
  """

test "a gap in a month that's already saved neither causes a warning nor hides one" {
  work = json.decode_saved<Reconciliation>(saved_with_gap)
  expect compare(november_leaving([on(28, -120, "1042", "Painter")]), work) is :unbroken

  // This November closes at 990.00, where the gap has December open.
  :broken(found) = compare(november_leaving([on(28, -110, "1042", "Painter")]), work)
    else panic("the cheque differs")
  expect found.closed_at.books == 990 and found.begun_from.books == 980
  expect found.not_outstanding.map(line => line.entry.reference) == ["1042"]
}

test "an outstanding item that looks like a gap is still carried like any other" {
  earlier = november_leaving([opening_gap(each(december, samples.november), 10)])
  var work = carry.next_month(earlier, december, [], [])
  carry.allow_for_books_opening(edit work, each(1110, 1120, 1105))
  expect compare(earlier, work) is :unbroken
}

test "last month's gap isn't taken for this month's" {
  earlier = november_leaving([opening_gap(samples.november, 10)])
  expect compare(november_leaving([]), carry.next_month(earlier, december, [], [])) is :broken(_)
}

test "items that are alike are counted, though they cancel out" {
  (once, twice) = ([on(9, 5), on(9, -5)], [on(9, 5), on(9, -5), on(9, 5), on(9, -5)])
  work = carry.next_month(november_leaving(once), december, [], [])
  :broken(found) = compare(november_leaving(twice), work) else panic("two weren't carried")
  expect found.not_carried.map(line => line.entry) == once and found.not_outstanding.is_empty()
}

test "a date that's corrected breaks the join only in the earlier month, once it's been carried" {
  var earlier = november_leaving([on(28, -120, "1042")])
  earlier.accept(:correct_date(2, november_day(27)))
  var work = carry.next_month(earlier, december, [], [])
  carry.allow_for_books_opening(edit work, 990)
  for index in [0, 1] { work.accept(:correct_date(index, november_day(26))) }
  expect compare(earlier, work) is :unbroken

  earlier.accept(:withdraw(2))
  :broken(found) = compare(earlier, work) else panic("the cheque's date differs")
  expect found.not_carried.map(line => line.entry) == [on(28, -120, "1042")]
  expect found.not_outstanding.map(line => line.entry) == [on(27, -120, "1042")]
}
