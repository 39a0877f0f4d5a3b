// These tests run the real main on a simulated machine, where waiting takes no time. Those here
// open and start a month, and the main_*.tests beside them share these helpers.
import extra/tui
import server/scenarios {
  HostProcess, becomes_true, main_host, read_file, run_command, start_command, write_file,
}
import ./keys { to_second_entry }

pub const header = "date,reference,description,amount\n"

pub const november_file = "shop/2026-11.json"
pub const november_report = "shop/2026-11.txt"
pub const december_file = "shop/2026-12.json"
pub const december_report = "shop/2026-12.txt"

pub const start_november =
  "shop start 2026-11 --statement bank.csv --books books.csv --opening 1,000 --closing 1,250"

pub const start_december =
  "shop start 2026-12 --statement december.csv --books none.csv --closing 1,170"

pub fn in_shop(story: fn()) {
  scenarios.run(main, autostart: false, () => {
    write_file("bank.csv", header + "2026-11-04,,Deposit,250.00\n")
    write_file("books.csv", header + "2026-11-03,R1,Ann,250.00\n2026-11-29,1042,Printer,-80.00\n")
    write_file("december.csv", header + "2026-12-02,1042,Cheque,-80.00\n")
    write_file("none.csv", header)
    story()
  })
}

pub fn screen(program: HostProcess) -> Text {
  var pane = tui.Pane.new(80, 24, 0)
  _ = pane.push(program.terminal_output().bytes)
  pane.frame(0).text()
}

// Types the keys, and waits for the screen to show the text.
pub fn press(program: HostProcess, keys: Str, expected: Str) {
  program.type_text(keys)
  expect becomes_true(5s, () => screen(program).contains(expected))
}

pub fn launch(arguments: Str) -> HostProcess {
  program = start_command(arguments, has_terminal: true)
  press(program, "", "Statement")
  program
}

pub fn quit(program: HostProcess) {
  program.type_text("q")
  expect program.wait_for_exit(5s) == 0
}

pub fn reconcile_november() {
  program = launch(start_november)
  press(program, "a{to_second_entry}o", "Reconciled")
  quit(program)
}

pub fn rename(from: Path, to: Path) {
  outcome = main_host().edit_disk(disk => with Fs = edit disk { Fs.rename(:path(from), :path(to)) })
  expect outcome is :done
}

test "it opens both lists, and q quits" with scenarios {
  in_shop(() => {
    program = launch(start_november)
    expect screen(program).contains("Deposit") and screen(program).contains("1042 Printer")
    quit(program)
  })
}

test "Ctrl-C isn't a success" with scenarios {
  in_shop(() => {
    program = launch(start_november)
    program.type_text("\x03")
    expect program.wait_for_exit(5s) == 130
  })
}

test "it says so if there's no terminal" with scenarios {
  in_shop(() => {
    result = run_command(start_november)
    expect result.exit_code == 1 and result.stderr.contains("can't use the terminal")
  })
}

test "a list that can't be read is named, with the line" with scenarios {
  in_shop(() => {
    write_file("books.csv", header + "2026-11-03,R1,Ann,lots\n")
    result = run_command(start_november)
    expect result.exit_code == 1 and result.stderr.contains(`books.csv: line 2: "lots"`)
  })
}

test "a list whose headings are unclear is refused, and nothing is written" with scenarios {
  in_shop(() => {
    (list, named) = each(
      ("Date,Description,Debit,Credit,Deposit\n2026-11-02,Sale,120.00,,17\n", "Debit and Deposit"),
      ("Date,Description,Amount,AMOUNT\n2026-11-02,Sale,120.00,100.00\n", "Amount"),
    )
    write_file("books.csv", list)
    result = run_command(start_november)
    expect result.exit_code == 1 and result.stderr.contains("books.csv: line 1: {named}")
    expect read_file(november_file) is none
  })
}

test "Debit and Credit are read the bank's way in one list, and the shop's way in the other"
    with scenarios {
  in_shop(() => {
    write_file("bank.csv", "date,debit,credit\n2026-11-04,,250\n")
    write_file("books.csv", "date,debit,credit\n2026-11-03,250,\n")
    press(launch(start_november), "a", "Reconciled")
  })
}

test "a cheque is matched by its number, though its Reference is empty" with scenarios {
  in_shop(() => {
    cheques = "2026-11-06,1041,CHEQUE,-120.00\n2026-11-26,1042,CHEQUE,-120.00\n"
    write_file("bank.csv", header + cheques)
    headings = "Date,Reference,Cheque number,Description,Amount\n"
    write_file("books.csv", headings + "2026-11-04,,1042,Rent,-120.00\n")
    program = launch(start_november.replace("1,250", "760"))
    press(program, "a", "Made 1 clear match.")
    expect screen(program).contains("✓M1    11-26 1042 CHEQUE")
    expect screen(program).contains("✓M1    11-04 1042 Rent")
    quit(program)
  })
}

test "--dates says which of the day and the month comes first, and neither is assumed"
    with scenarios {
  in_shop(() => {
    write_file("bank.csv", header + "04/11/2026,,TRANSFER,120.00\n")
    write_file("books.csv", header + "2.11.26,,Sale,120.00\n")
    command = start_november.replace("1,250", "1,120")
    refused = run_command(command)
    expect refused.exit_code == 1
    expect refused.stderr.contains("bank.csv: line 2") and refused.stderr.contains("--dates")

    if each(true, false) {
      press(launch("{command} --dates dmy"), "a", "Reconciled")
    } else {
      program = launch("{command} --dates mdy")
      expect screen(program).contains("2 lines are dated outside this month.")
      press(program, "a", "Made 0 clear matches.")
    }
  })
}

test "a folder with no month can't be opened or reported" with scenarios {
  in_shop(() => {
    write_file("shop/notes.txt", "Ask the bank")
    result = run_command(each("shop", "shop report"))
    expect result.exit_code == 1 and result.stderr.contains("no month has been started in shop")
  })
}

test "a balance that isn't an amount is refused, and no month is begun" with scenarios {
  in_shop(() => {
    result = run_command(start_november.replace("1,250", "12,00"))
    expect result.exit_code == 1
    expect result.stderr.contains("--closing needs an amount, such as 1,234.50")
    expect read_file(november_file) is none
  })
}

test "one file is refused as both lists, but a copy of it isn't" with scenarios {
  in_shop(() => {
    write_file("old/other.csv", header)
    spelling = each("bank.csv", "./bank.csv", "old/../bank.csv")
    result = run_command(start_november.replace("books.csv", spelling))
    expect result.exit_code == 1 and result.stderr.contains("are the same file")
    expect read_file(november_file) is none

    write_file("copy.csv", read_file("bank.csv") else panic("it was written"))
    quit(launch(start_november.replace("books.csv", "copy.csv")))
  })
}

test "a statement that doesn't reach its closing balance is refused" with scenarios {
  in_shop(() => {
    result = run_command(start_november.replace("1,250", "1,520"))
    expect result.exit_code == 1
    expect result.stderr.contains("from 1,000.00 to 1,250.00, and not to 1,520.00")
  })
}

test "a month can't be started over saved work" with scenarios {
  in_shop(() => {
    program = launch(start_november)
    press(program, "a", "1 line to go")
    quit(program)
    saved = read_file(november_file)
    result = run_command(start_november.replace("2026-11", each("2026-11", "2026-10")))
    expect result.exit_code == 1 and result.stderr.contains("2026-11 has been started already")
    expect read_file(november_file) == saved
  })
}
