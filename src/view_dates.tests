// Correcting an entry's date, and all that then goes by the new one.
import time { Date }
import extra/term_ui as ui
import ./app { Action, App }
import ./desk { Desk }
import ./entries { Entry }
import ./keys { down, escape, left, right, up }
import ./money { Amount }
import ./plain
import ./reconciliation { Change, Line, Reconciliation }
import ./report
import ./samples { Crowded, MonthFile, Worked, cash_rule, month_of, november_day, on, payout_month }

// Returns the month as it would be if its corrected dates had been written in the first place.
fn as_if_written_so(work: Reconciliation) -> Reconciliation {
  lines = work.lines.map(line => Line {
    ..line,
    entry: Entry { ..line.entry, date: plain.date(line) },
    corrected_date: none,
  })

  MonthFile { ..MonthFile.of(work), lines }.read()
}

// The sale should have been dated the 2nd. The lines are 0 to 2, in this order.
fn misdated_sale() -> Desk {
  Desk.new(
    month_of([on(4, 120, "", "TRANSFER")], [on(10, 80, "", "Till cash"), on(24, 120, "", "Sale")])
  )
}

const to_sale = right + down

fn Desk.dates(self) -> List<Text> { @app.work.lines.map(line => "{plain.date(line)}") }

test "a date that she corrects changes only after y, and the entry can then be matched" {
  var desk = misdated_sale()
  before = desk.app.work
  expect desk.press("a").contains("Made 0 clear matches.")
  expect desk.press(to_sale + "d2026-11-02\r\r").contains("2026-11-24 should be 2026-11-02")
  _ = desk.press(each("n", escape))
  expect desk.app.work == before and desk.app.mode is :browsing

  screen = desk.press("d2026-11-02\ry")
  expect screen.lines()[2].contains("11-02 Sale *120.00")
  expect screen.lines()[3].contains("11-10 Till cash 80.00")
  expect desk.app.selected_line() == 2 and screen.contains("Unexplained -80.00")
  expect desk.press("a").contains("Made 1 clear match.")
  expect desk.marks() == [:label("M1"), :blank, :label("M1")]
  expect report.text(desk.app.work, :unbroken).contains("2026-11-24 to 2026-11-02 Sale")
  expect desk.app.work.closing(:books) == 1200
}

test "a day's cash under the wrong week spoils two payouts until its date is corrected" {
  deposits = [on(9, 306, "", "COUNTER DEPOSIT"), on(16, 410, "", "COUNTER DEPOSIT")]
  cash: List<(Int, Amount)> = [(3, 101), (5, 103), (10, 200), (11, 102), (12, 210)]
  books = cash.map(((day, amount)) => on(day, amount, "", "Till cash"))
  var desk = Desk.new(month_of(deposits, books, [cash_rule]))
  expect desk.press("p").contains("There's no clear payout.")
  screen = desk.press(right + down.repeat(3) + "d2026-11-04\ryp")
  expect screen.contains("Match 2 payouts") and screen.contains("2026-11-04 Till cash 102.00")
  expect desk.press("y").contains("Reconciled")
}

test "anything but a real date is refused, and she's told what one looks like" {
  var desk = misdated_sale()
  before = desk.app.work
  typed = each(
    "2026-11-31",
    "2026-13-01",
    "soon",
    "",
    "2026-02-29",
    "2026-11-4",
    "2026/11/04",
    "04-11-2026",
    "26-11-04",
    "2026-11-04 12:00",
  )
  expect desk.press("{to_sale}d{typed}\r").contains("That isn't a real date such as 2026-11-04.")
  expect desk.press("").contains("Enter goes on, Esc cancels.")
  _ = desk.press("y" + escape)
  expect desk.app.work == before and desk.app.mode is :browsing
}

test "d is refused on the statement, and in a month that's been carried forward" {
  var desk = misdated_sale()
  expect desk.press("d").contains("Only the books can be corrected.")
  expect desk.app.mode is :browsing

  desk.app = App.new(desk.app.work, is_closed: true)
  expect desk.press(to_sale + "d").contains("has been carried forward")
  expect desk.app.mode is :browsing
}

test "any real date will do, and one undo takes it back" {
  var desk = misdated_sale()
  _ = desk.press("ratransfer\rsale\r0\r1\r")
  before = desk.app.work
  typed = each("2025-12-31", "2028-02-29", " 2026-12-01 ", "0000-01-01", "9999-12-31")
  expect desk.press("{to_sale}d{typed}\ry").contains("Sale *120.00")
  expect desk.dates()[2] == typed.trim() and desk.app.work.closing(:books) == 1200

  screen = desk.press("u")
  expect screen.contains("11-24 Sale 120.00") and not screen.contains("*")
  expect desk.app.work == before
}

test "corrected dates leave a month reconciled, and so does withdrawing them" {
  var desk = misdated_sale()
  expect desk.press("1" + right + "o1\r").contains("Reconciled")
  before = desk.app.work
  for (keys, till_date, sale_date) in [
    ("d2026-11-03\ry", "2026-11-10", "2026-11-03"),
    ("{down}d2026-11-30\ry", "2026-11-30", "2026-11-03"),
    ("wy", "2026-11-10", "2026-11-03"),
    ("{up}wy", "2026-11-10", "2026-11-24"),
  ] {
    expect desk.press(keys).contains("Reconciled")
    expect desk.dates() == ["2026-11-04", till_date, sale_date]
    expect desk.marks() == [:label("1"), :outstanding, :label("1")]
  }

  expect desk.app.work == before
}

test "a corrected date can make a tie, which is left to her" {
  books = [on(2, 120, "", "Sale"), on(24, 120, "", "Gift voucher")]
  var desk = Desk.new(month_of([on(4, 120, "", "TRANSFER")], books))
  expect desk.press("m").contains("One best candidate")
  _ = desk.press(escape)
  expect desk.press(right + down + "d2026-11-06\ry" + left + "m").count("Equally good:") == 2
  _ = desk.press(escape)
  expect desk.press("a").contains("Made 0 clear matches.")
}

test "an entry that she added can be given another date, and w still removes it" {
  var desk = Desk.new(month_of([on(30, -12, description: "Fee")], []))
  screen = desk.press("by" + right + "d2026-11-29\ry")
  expect screen.contains("✓M1 11-29 Fee *-12.00") and screen.contains("Reconciled")
  expect desk.press("w").contains("11-29 Fee -12.00 is taken out again")
  _ = desk.press("y")
  expect desk.app.work.lines.size == 1
}

test "the cursor follows an entry to its new place, however far off that is" {
  var desk = Desk.new(month_of([], [on(1, 7, "", "Moved")] + List.filled(60, on(15, 1))))
  _ = desk.press(each("", "f") + right + "d2026-11-30\ry")
  expect ui.highlighted_text(desk.render()).contains("11-30 Moved")
  expect desk.press("w").contains("11-30 Moved 7.00 goes back to 2026-11-01")
  _ = desk.press("y")
  expect ui.highlighted_text(desk.render()).contains("11-01 Moved")
}

test "d works just where e does, and changes that line's date and no amount, mark or figure" (
  worked: Worked,
  seed: u64,
  row: u8,
  date: Date,
) {
  var desk = Desk.new(each(worked.month(), payout_month(seed)))
  _ = desk.press(each("", "py") + each(left, right) + down.repeat(row % 8))
  (before, tally) = (desk.app.work, desk.app.tally)
  index = desk.app.selected_line() else panic("neither list is empty")
  takes_amount = desk.press("e").contains("Correct the amount")
  refusal = desk.app.notice
  _ = desk.press(escape)
  expect desk.press("d").contains("Correct the date") == takes_amount
  expect desk.app.notice == refusal
  if not takes_amount { return }

  expect desk.press("{date}\r").contains("{plain.date(before.lines[index])} should be {date}")
  expect desk.app.work == before
  _ = desk.press("y")
  now = desk.app.work
  expect desk.app.selected_line() == index and desk.app.tally == tally
  expect now.lines.size == before.lines.size
    and plain.dates_on(now, :statement) == plain.dates_on(before, :statement)
  for at, line in before.lines {
    expect plain.date(now.lines[at]) == if at == index { date } else { plain.date(line) }
    expect plain.amount(now.lines[at]) == plain.amount(line) and now.lines[at].mark == line.mark
  }
}

test "a corrected date gives the order, suggestions, payouts and hints of one that was written so" (
  seed: u64,
  worked: Worked,
  picks: [(u8, Crowded); 2],
) {
  var work = each(payout_month(seed), worked.month())
  for (pick, other) in picks {
    change: Change = :correct_date(pick % work.lines.size, other.entry().date)
    if work.allows(change) { work.accept(change) }
  }

  var corrected = App.new(work), written = App.new(as_if_written_so(work))
  expect corrected.hints == written.hints
    and corrected.cursor.pane(:books) == written.cursor.pane(:books)
  for row in 0..corrected.cursor.pane(:books).rows.size {
    for action in [Action.select(:books, row), :propose_missing, :propose_payouts] {
      corrected.apply(action)
      written.apply(action)
      expect corrected.choices == written.choices and corrected.mode == written.mode
    }
  }
}

test "an entry is listed at its corrected date, and the panel says what it was" {
  var work = month_of([], [on(10, 80, "", "Till cash"), on(24, 120, "", "Sale")])
  work.accept(:correct_date(1, Date { year: 2025, month: 12, day: 31 }))
  var desk = Desk.new(work)
  screen = desk.press(right)
  expect screen.lines()[2].contains("12-31 Sale *120.00")
  expect screen.contains("12-31 Sale 120.00 (was 2026-11-24)")
  expect screen.contains("1 line is dated outside this month.")
  expect desk.press("e125\ry").contains("12-31 Sale 125.00 (was 2026-11-24 and 120.00)")
}

test "a duplicate is hinted at by its corrected date" {
  var work = month_of([], [on(1, -80, "RENT"), on(8, -80, "RENT")])
  work.accept(:correct_date(1, november_day(2)))
  var desk = Desk.new(work)
  expect desk.press("h").contains("Duplicate: 11-02 RENT -80.00 should be struck out")
}
