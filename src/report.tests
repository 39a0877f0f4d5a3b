import ./reconciliation { Correction }
import ./samples { month_of, on }

test "the report leads from each opening balance to the adjusted one" {
  fee = on(30, -12, description: "Fee")
  var work = month_of(
    [on(4, 54), fee, on(6, -1, description: "Odd")],
    [on(3, 45, "R1"), on(29, -80, "1042", "Printer")],
  )
  work.accept(:correct(3, Correction { amount: 54, reason: :swapped_digits }))
  work.add_match([0, 3], "A")
  work.accept(:add_beside(1, fee))
  work.set_mark(4, :outstanding)
  expect text(work) == """
    November 2026: NOT RECONCILED, 1 line to go

    Statement
      Opening balance                                  1,000.00
      Closing balance                                  1,041.00
        Outstanding: 2026-11-29 1042 Printer             -80.00
      Adjusted balance                                   961.00

    Books
      Opening balance                                  1,000.00
      Closing balance before corrections                 965.00
        Swapped digits: 2026-11-03 R1, 45.00 to 54.00      9.00
        Added: 2026-11-30 Fee                            -12.00
      Closing balance                                    962.00
      Adjusted balance                                   962.00

    Unexplained difference                                -1.00

    Still to explain
            Statement 2026-11-06 Odd                      -1.00

    Matches
      A     Statement 2026-11-04                          54.00
      A     Books     2026-11-03 R1                       54.00
      M1    Statement 2026-11-30 Fee                     -12.00
      M1    Books     2026-11-30 Fee                     -12.00

    """
}

test "a description can't send codes to the terminal" {
  expect not text(month_of([on(4, 5, description: "\x1b[2J")], [])).contains("\x1b")
}
