// Saving and printing a month's report.
import server/scenarios { read_file, run_command, set_disk_fault, wait, write_file }
import ./main {
  header, in_shop, launch, november_report, press, reconcile_november, rename, screen,
  start_november,
}

test "s saves a report beside the month, and the report command prints the same" with scenarios {
  in_shop(() => {
    reconcile_november()
    program = launch("shop")
    press(program, "s", "Saved, with a report in shop/2026-11.txt")
    printed = run_command(each("shop report", "shop report 2026-11")).stdout
    expect printed.starts_with("November 2026: reconciled\n")
    expect read_file(november_report) == printed

    set_disk_fault(:full)
    press(program, "s", "The report wasn't saved")
  })
}

test "a report replaces an earlier one, but never a list of hers that has its name" with scenarios {
  in_shop(() => {
    list = header + "2026-11-04,,Deposit,250.00\n"
    write_file(november_report, list)
    program = launch(start_november.replace("bank.csv", november_report))
    press(program, "s", "shop/2026-11.txt is in the way")
    expect read_file(november_report) == list

    rename(november_report, "shop/bank.txt")
    press(program, "s", "Saved, with a report")
    press(program, "a", "1 line to go")
    press(program, "s", "Saved, with a report")
    expect read_file(november_report) is some(page) and page.contains("1 line to go")
  })
}

test "a report doesn't replace her notes, though they begin with the month's name" with scenarios {
  in_shop(() => {
    notes = "November 2026: questions for the accountant\n"
    write_file(november_report, notes)
    program = launch(start_november)
    program.type_text("s")
    wait(1s)
    expect read_file(november_report) == notes and screen(program).contains("is in the way")
  })
}
