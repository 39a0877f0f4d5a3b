// Payouts and their rules, from one sitting or month to the next.
import server/scenarios { read_file, run_command, write_file }
import ./keys { add_card_rule, down, to_second_entry }
import ./main {
  header, in_shop, launch, november_file, press, quit, screen, start_december, start_november,
}
import ./main_warning { expect_no_warning }

fn fee_total(page: Str) -> Str? {
  row = try page.lines().first_where(line => line.contains("Total of fees"))
  row.words().last()
}

test "a fee stays with its payout after the rule has gone and the month is reopened"
    with scenarios {
  in_shop(() => {
    write_file("bank.csv", header + "2026-11-04,,CARD SETTLEMENT 4471,491.25\n")
    write_file(
      "books.csv",
      header + "2026-11-02,,Card takings,500.00\n2026-11-20,,Till cash,80.00\n",
    )
    first = launch(start_november.replace("1,250", "1,491.25"))
    press(first, add_card_rule + "m\ry", "1 line to go")
    press(first, "r\x7f", "Removed a rule")
    quit(first)
    saved = read_file(november_file)
    expect fee_total(run_command("shop report").stdout) == "8.75"

    tries = ["\x7f", "7\r", "e"]
    for keys in tries[..2].map(key => Text(key))
        + tries.map(key => "\t{key}")
        + tries.map(key => "\t{down}{key}")
        + ["\t{down}{down}\rM1\r"] {
      program = launch("shop")
      press(program, keys, "M1 has a fee, so it can't be changed. Press w")
      quit(program)
      expect read_file(november_file) == saved
    }

    last = launch("shop")
    press(last, "\twy", "3 lines to go")
    expect screen(last).contains("1,580.00")
    quit(last)
    expect fee_total(run_command("shop report").stdout) is none
  })
}

test "takings that are carried in are paid out by last month's rule" with scenarios {
  in_shop(() => {
    write_file("bank.csv", header + "2026-11-06,,Till,100.00\n")
    write_file("books.csv", header + "2026-11-06,,Till,100.00\n2026-11-30,,Card takings,500.00\n")
    write_file("december.csv", header + "2026-12-02,,CARD SETTLEMENT,491.25\n")
    november = launch(start_november.replace("1,250", "1,100"))
    press(november, "{add_card_rule}a{to_second_entry}o", "Reconciled")
    quit(november)

    december = launch(start_december.replace("1,170", "1,591.25"))
    press(december, "py", "Reconciled")
    expect screen(december).count("1,591.25") == 2
    quit(december)
    expect_no_warning()
    expect fee_total(run_command("shop report 2026-12").stdout) == "8.75"
    expect not run_command("shop report 2026-11").stdout.contains("8.75")
  })
}
