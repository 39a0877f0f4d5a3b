import ./carry
import ./plain
import ./reconciliation { Correction, Payout }
import ./samples { Worked, december, month_of, november_day, on }
import ./suggestions

test "the report leads from each opening balance to the adjusted one" {
  fee = on(30, -12, description: "Fee")
  var work = month_of(
    [on(4, 54), fee, on(6, -1, description: "Odd")],
    [on(3, 45, "R1"), on(29, -80, "1042", "Printer")],
  )
  work.accept(:correct(3, Correction { amount: 54, reason: :swapped_digits }))
  work.add_match([0, 3], "A")
  work.accept(:add_beside(1, fee))
  work.set_mark(4, :outstanding)
  expect text(work, :unbroken) == """
    November 2026: NOT RECONCILED, 1 line to go

    Statement
      Opening balance                                  1,000.00
      Closing balance                                  1,041.00
        Outstanding: 2026-11-29 1042 Printer             -80.00
      Adjusted balance                                   961.00

    Books
      Opening balance                                  1,000.00
      Closing balance before corrections                 965.00
        Swapped digits: 2026-11-03 R1, 45.00 to 54.00      9.00
        Added: 2026-11-30 Fee                            -12.00
      Closing balance                                    962.00
      Adjusted balance                                   962.00

    Unexplained difference                                -1.00

    Still to explain
            Statement 2026-11-06 Odd                      -1.00

    Matches
      A     Statement 2026-11-04                          54.00
      A     Books     2026-11-03 R1                       54.00
      M1    Statement 2026-11-30 Fee                     -12.00
      M1    Books     2026-11-30 Fee                     -12.00

    """
}

test "the report lists each payout that has a fee, and counts the fees once" {
  var work = month_of(
    [on(4, 491.25, "", "CARDS"), on(9, 80, "", "CASH"), on(9, 196.5, "", "CARDS")],
    [
      on(2, 50, "", "Cards"),
      on(8, 80, "", "Till"),
      on(6, 220, "", "Cards"),
      on(7, -20, "", "Refund"),
    ],
  )
  work.accept(:correct(3, Correction { amount: 500, reason: :by_hand }))
  work.accept(:match_payouts([
    Payout { statement: 0, takings: [3] },
    Payout { statement: 1, takings: [4] },
    Payout { statement: 2, takings: [5, 6] },
  ]))
  expect text(work, :unbroken).cut_text("\nMatches\n").0 == """
    November 2026: reconciled

    Statement
      Opening balance                                    1,000.00
      Closing balance                                    1,767.75
      Adjusted balance                                   1,767.75

    Books
      Opening balance                                    1,000.00
      Closing balance before corrections                 1,330.00
        Wrong amount: 2026-11-02 Cards, 50.00 to 500.00    450.00
        Fees on the payouts below                          -12.25
      Closing balance                                    1,767.75
      Adjusted balance                                   1,767.75

    Unexplained difference                                   0.00

    Payouts with a fee
      M1    Statement 2026-11-04 CARDS                     491.25
      M1    Books     2026-11-02 Cards                     500.00
      M1    Books     2026-11-04 Fee on CARDS               -8.75
      M3    Statement 2026-11-09 CARDS                     196.50
      M3    Books     2026-11-06 Cards                     220.00
      M3    Books     2026-11-07 Refund                    -20.00
      M3    Books     2026-11-09 Fee on CARDS               -3.50
      Total of fees, to post as one entry                   12.25

    """
}

test "the report lists each corrected date, apart from what moves the balance" {
  fee = on(30, -12, "", "Fee")
  var work = month_of([fee], [on(10, 80, "", "Till cash"), on(24, 120, "", "Sale")])
  work.accept(:add_beside(0, fee))
  work.accept(:correct(2, Correction { amount: 125, reason: :by_hand }))
  work.set_mark(1, :outstanding)
  for (index, day) in [(1, 30), (2, 2), (3, 29)] {
    work.accept(:correct_date(index, november_day(day)))
  }

  expect text(work, :unbroken).cut_text("\nMatches\n").0 == """
    November 2026: NOT RECONCILED, 1 line to go

    Statement
      Opening balance                                    1,000.00
      Closing balance                                      988.00
        Outstanding: 2026-11-30 Till cash                   80.00
      Adjusted balance                                   1,068.00

    Books
      Opening balance                                    1,000.00
      Closing balance before corrections                 1,200.00
        Wrong amount: 2026-11-02 Sale, 120.00 to 125.00      5.00
        Added: 2026-11-29 Fee                              -12.00
      Closing balance                                    1,193.00
      Adjusted balance                                   1,193.00

    Unexplained difference                                -125.00

    Still to explain
            Books     2026-11-02 Sale                      125.00

    Corrected dates
      2026-11-10 to 2026-11-30 Till cash                    80.00
      2026-11-24 to 2026-11-02 Sale                        125.00
      2026-11-30 to 2026-11-29 Fee                         -12.00

    """
}

test "matches are listed from M1 to M10, each with its statement line first" {
  sales = List.filled_by(10, at => on(1 + at, Money(1 + at), "R{1 + at}", "Sale"))
  var work = month_of(sales, sales)
  expect suggestions.match_clear_ones(edit work) == 10
  rows = rows_of(text(work, :unbroken), "Matches")
  expect rows.size == 20
  for at, sale in sales {
    expect rows[2 * at].title == "M{1 + at} Statement {sale.date} {sale.name()}"
    expect rows[2 * at + 1].title == "M{1 + at} Books {sale.date} {sale.name()}"
  }
}

test "a warning comes first, with the balances and the items that differ" {
  var begun = month_of([], [on(28, -120, "1042", "Painter")])
  var changed = month_of([on(30, -5, "", "Fee")], [on(28, -210, "1042", "Painter")])
  begun.set_mark(0, :outstanding)
  for index in [0, 1] { changed.set_mark(index, :outstanding) }
  work = carry.next_month(begun, december, [], [])
  expect text(work, continuity.compare(changed, work)).cut_text("\nStatement\n").0 == """
    December 2026: NOT RECONCILED, 1 line to go

    Warning: This month doesn't follow November 2026.
      Statement: November 2026 closes at                   995.00
      Statement: this month was begun from               1,000.00
      Books: November 2026 closes at                       790.00
      Books: this month was begun from                     880.00
      Outstanding in November 2026, but not carried in:
        Statement 2026-11-30 Fee                            -5.00
        Books     2026-11-28 1042 Painter                 -210.00
      Carried in, but not outstanding in November 2026:
        Books     2026-11-28 1042 Painter                 -120.00

    """
}

test "a description can't send codes to the terminal" {
  expect not text(month_of([on(4, 5, description: "\x1b[2J")], []), :unbroken).contains("\x1b")
}

// A row of the printed page, with each run of spaces made into one.
data Row { title: Text, amount: Money }

// Reads back the rows of the paragraph that begins with these words.
fn rows_of(page: Str, heading: Str) -> List<Row> {
  paragraph = page.split_text("\n\n").first_where(each => each.starts_with(heading)) else return []
  paragraph.lines().filter_map(row => {
    (title, amount) = row.words().list().join(" ").cut_last(' ')
    Row { title, amount: try money.parse(try amount) }
  })
}

fn name_of(line: Line) -> Text { "{plain.date(line)} {line.entry.reference}".trim() }

fn listed(line: Line) -> Row {
  label: Text = if line.mark is :label(own) { own } else { "" }
  Row { title: "{label} {line.side.title} {name_of(line)}".trim(), amount: plain.amount(line) }
}

fn in_order(rows: [Row]) -> List<Row> { rows.sorted_by(row => (row.title[..], row.amount)) }

test "each side's printed figures are right, and add up" (worked: Worked) {
  work = worked.month()
  side = each(Side.all)
  rows = rows_of(text(work, :unbroken), side.title)
  expect rows[0] == Row { title: "Opening balance", amount: plain.opening(work, side) }

  at = rows.find_where(row => row.title == "Closing balance") else panic("it's always printed")
  expect rows[at].amount == plain.closing(work, side)

  changed = work.lines.filter(
    line => line.side == side and (line.origin is :added or line.correction is not none)
  )
  if changed.is_empty() {
    expect at == 1
  } else {
    as_written = work.lines.filter(line => line.side == side and line.origin is :listed)
    expect rows[1].amount == rows[0].amount + as_written.sum(line => line.entry.amount)
    expect rows[2..at].map(row => row.amount) == changed.map(line => {
      plain.amount(line) - if line.origin is :added { 0 } else { line.entry.amount }
    })

    expect rows[1..at].sum(row => row.amount) == rows[at].amount
  }

  last = rows.size - 1
  awaited = plain.outstanding(work).filter(line => line.side != side)
  expect in_order(rows[at + 1..last]) == in_order(awaited.map(line => Row {
    title: "Outstanding: {name_of(line)}",
    amount: plain.amount(line),
  }))

  expect rows[last]
    == Row { title: "Adjusted balance", amount: rows[at..last].sum(row => row.amount) }
}

test "the printed difference is what the lines still to explain add up to" (worked: Worked) {
  work = worked.month()
  (page, unsettled) = (text(work, :unbroken), plain.unsettled(work))
  difference = plain.gap(unsettled)
  expect rows_of(page, "Unexplained")
    == [Row { title: "Unexplained difference", amount: difference }]
  expect in_order(rows_of(page, "Still to explain"))
    == in_order(unsettled.map(line => listed(line)))
  expect page.contains(
    if unsettled.is_empty() { ": reconciled" } else { "NOT RECONCILED, {unsettled.size} line" }
  )

  adjusted =
    Side.all.map(side => rows_of(page, side.title).last()?.amount else panic("it's always printed"))
  expect adjusted[0] - adjusted[1] == difference

  matched = work.lines.filter(line => line.mark is :label(_) and not unsettled.has(line))
  expect in_order(rows_of(page, "Matches")) == in_order(matched.map(line => listed(line)))
}

test "just the entries whose dates differ from those first written are listed" (worked: Worked) {
  work = worked.month()
  redated = work.lines.filter(line => plain.date(line) != line.entry.date)
  expect rows_of(text(work, :unbroken), "Corrected dates") == redated.map(line => Row {
    title: "{line.entry.date} to {name_of(line)}",
    amount: plain.amount(line),
  })
}
