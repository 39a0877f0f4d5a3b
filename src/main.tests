// These tests run the real main on a simulated machine, where waiting takes no time.
import extra/tui
import server/scenarios { HostProcess, becomes_true, run_command, start_command, write_file }

const header = "date,reference,description,amount\n"

const start_november =
  "2026-11 --statement bank.csv --books books.csv --opening 1,000 --closing 1,250"

fn in_shop(story: fn()) {
  scenarios.run(main, autostart: false, () => {
    write_file("bank.csv", header + "2026-11-04,,Deposit,250.00\n")
    write_file("books.csv", header + "2026-11-03,R1,Ann,250.00\n2026-11-29,1042,Printer,-80.00\n")
    story()
  })
}

fn screen(program: HostProcess) -> Text {
  var pane = tui.Pane.new(80, 24, 0)
  _ = pane.push(program.terminal_output().bytes)
  pane.frame(0).text()
}

// Types the keys, and waits for the screen to show the text.
fn press(program: HostProcess, keys: Str, expected: Str) {
  program.type_text(keys)
  expect becomes_true(5s, () => screen(program).contains(expected))
}

fn launch(arguments: Str) -> HostProcess {
  program = start_command(arguments, has_terminal: true)
  press(program, "", "Statement")
  program
}

fn quit(program: HostProcess) {
  program.type_text("q")
  expect program.wait_for_exit(5s) == 0
}

test "it opens both lists, and q quits" with scenarios {
  in_shop(() => {
    program = launch(start_november)
    expect screen(program).contains("Deposit") and screen(program).contains("1042 Printer")
    quit(program)
  })
}

test "Ctrl-C isn't a success" with scenarios {
  in_shop(() => {
    program = launch(start_november)
    program.type_text("\x03")
    expect program.wait_for_exit(5s) == 130
  })
}

test "it says so if there's no terminal" with scenarios {
  in_shop(() => {
    result = run_command(start_november)
    expect result.exit_code == 1 and result.stderr.contains("can't use the terminal")
  })
}

test "a list that can't be read is named, with the line" with scenarios {
  in_shop(() => {
    write_file("books.csv", header + "2026-11-03,R1,Ann,lots\n")
    result = run_command(start_november)
    expect result.exit_code == 1 and result.stderr.contains(`books.csv: line 2: "lots"`)
  })
}

test "a statement that doesn't reach its closing balance is refused" with scenarios {
  in_shop(() => {
    result = run_command(start_november.replace("1,250", "1,520"))
    expect result.exit_code == 1
    expect result.stderr.contains("from 1,000.00 to 1,250.00, and not to 1,520.00")
  })
}
