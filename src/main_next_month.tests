// Starting a month from the one before it.
import server/scenarios { read_file, run_command, start_command, write_file }
import ./keys { to_second_entry }
import ./main {
  december_file, header, in_shop, launch, november_file, press, quit, reconcile_november, screen,
  start_december, start_november,
}

test "an outstanding cheque is carried into next month, and the old month is closed"
    with scenarios {
  in_shop(() => {
    reconcile_november()
    saved = read_file(november_file)
    december = launch(start_december)
    expect screen(december).contains("1 item was carried in.")
    press(december, "a", "Reconciled")
    quit(december)

    november = launch("shop open 2026-11")
    press(november, each("o", "\x7f", "1", "\te", "p", "r"), "so it can't be changed")
    quit(november)
    expect read_file(november_file) == saved
    expect screen(launch("shop")).contains("December 2026")
  })
}

test "a month can be skipped, and the one after it takes what was outstanding" with scenarios {
  in_shop(() => {
    write_file("bank.csv", header + "2026-11-04,,TRANSFER,120.00\n")
    write_file("books.csv", header + "2026-11-02,,Sale,120.00\n2026-11-28,1042,Painter,-45.00\n")
    write_file("january.csv", header + "2027-01-06,1042,CHEQUE,-45.00\n")
    november = launch(start_november.replace("1,250", "1,120"))
    press(november, "a{to_second_entry}o", "Reconciled")
    quit(november)

    january = launch("shop start 2027-01 --statement january.csv --books none.csv --closing 1,075")
    expect screen(january).contains("1 item was carried in.")
    expect not screen(january).contains("Warning")
    press(january, "a", "Reconciled")
    expect screen(january).count("1,075.00") == 2
  })
}

test "next month can't start until this one is reconciled" with scenarios {
  in_shop(() => {
    expect run_command(start_december).stderr.contains("the first month needs --opening")
    quit(launch(start_november))
    result = run_command(start_december)
    expect result.exit_code == 1 and result.stderr.contains("November 2026 has 3 lines left")
    expect read_file(december_file) is none
  })
}

test "opening balances that she gives are compared with last month's closing ones" with scenarios {
  in_shop(() => {
    reconcile_november()
    result = run_command("{start_december} --opening 1,205")
    expect result.exit_code == 1
      and result.stderr.contains("closed at 1,250.00, and not at 1,205.00")

    program = launch("{start_december} --opening 1,250 --books-opening 1,175")
    press(program, "a", "Unexplained -5.00")
  })
}

test "whatever fails as next month starts, the old one is whole and the cheque is carried once"
    with scenarios {
  in_shop(() => {
    reconcile_november()
    november = read_file(november_file)
    exit_code = simulate(() => {
      program = start_command(start_december, has_terminal: true)
      program.type_text("q")
      program.wait_for_exit(1m) else {
        program.signal(:kill)
        program.wait_for_exit(1m) else panic("it was killed")
      }
    })

    has_begun = read_file(december_file) is not none
    expect has_begun or exit_code != 0
    quit(launch(if has_begun { "shop" } else { start_december }))
    printed = run_command("shop report").stdout
    expect printed.starts_with("December 2026: NOT RECONCILED, 2 lines to go")
    expect printed.count("1042 Printer") == 1 and read_file(november_file) == november
  })
}
