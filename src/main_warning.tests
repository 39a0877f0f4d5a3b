// The warning about a month that doesn't follow the one before it.
import json
import server/scenarios { HostProcess, read_file, run_command, wait, write_file }
import ./keys { to_second_entry }
import ./main {
  december_file, december_report, header, in_shop, launch, november_file, press, quit, rename,
  screen, start_december, start_november,
}
import ./two_months { TwoMonths }

const not_following = "doesn't follow November 2026"

// November closes with a painter's cheque outstanding, and December is begun from it.
fn begin_after_painter(options: Str = "") -> HostProcess {
  write_file("bank.csv", header + "2026-11-06,,Till,100.00\n")
  write_file("books.csv", header + "2026-11-06,,Till,100.00\n2026-11-28,1042,Painter,-120.00\n")
  write_file("december.csv", header + "2026-12-06,,CHEQUE 1042,-120.00\n")
  november = launch(start_november.replace("1,250", "1,100"))
  press(november, "a{to_second_entry}o", "Reconciled")
  quit(november)
  launch(start_december.replace("1,170", "980{options}"))
}

// She moves December's file away, works on November, and puts it back.
fn rework_november(keys: Str, expected: Str) {
  rename(december_file, "elsewhere.json")
  november = launch("shop")
  press(november, keys, expected)
  quit(november)
  rename("elsewhere.json", december_file)
}

// Returns December's screen and its report, which has to be the same printed and saved.
fn look_at_december() -> (Text, Text) {
  december = launch("shop open 2026-12")
  shown = screen(december)
  press(december, "s", "Saved, with a report")
  quit(december)
  printed = run_command("shop report 2026-12")
  expect printed.exit_code == 0 and read_file(december_report) == printed.stdout
  (shown, printed.stdout)
}

fn top_of(page: Str) -> Str { page.cut_text("\nStatement\n").0 }

pub fn expect_no_warning() {
  (shown, page) = look_at_december()
  expect not shown.contains("Warning") and not page.contains("Warning")
}

test "a month warns while the one before it closes at another balance" with scenarios {
  in_shop(() => {
    december = begin_after_painter()
    press(december, "a", "Reconciled")
    quit(december)
    expect_no_warning()

    first = read_file(november_file) else panic("it was saved")
    rework_november("{to_second_entry}e-210\ryo", "890.00")
    (shown, page) = look_at_december()
    expect shown.contains(not_following)
    expect [not_following, "890.00", "980.00"].all(words => top_of(page).contains(words))

    write_file(november_file, first)
    expect_no_warning()
  })
}

test "a month warns if the balances join, but an item it carried isn't outstanding" with scenarios {
  in_shop(() => {
    quit(begin_after_painter())
    rework_november("{to_second_entry}o", "1 line to go")
    (shown, page) = look_at_december()
    expect shown.contains(not_following)
    expect top_of(page).contains(not_following) and top_of(page).contains("1042 Painter")
    expect not top_of(page).contains("980.00")
  })
}

test "a gap that she declared, and her work on a carried item, are no cause for a warning"
    with scenarios {
  in_shop(() => {
    december = begin_after_painter(" --books-opening 990.00")
    expect not screen(december).contains("Warning")
    press(december, "\te-210\ry", "*-210.00")
    quit(december)
    expect_no_warning()
    rename(november_file, "elsewhere.json")
    expect_no_warning()
  })
}

test "a month has the warning exactly when the one before no longer hands on what it did" (
  months: TwoMonths,
) with scenarios {
  in_shop(() => {
    write_file(november_file, json.encode(months.november()))
    write_file(december_file, json.encode(months.december()))
    (shown, page) = look_at_december()
    expect shown.contains(not_following) != months.still_join()
    expect top_of(page).contains(not_following) != months.still_join()
  })
}

test "an earlier month that can't be read is said to be unchecked, and she can go on"
    with scenarios {
  in_shop(() => {
    quit(begin_after_painter())
    write_file(november_file, each(Text("\{"), read_file(december_file) else panic("it was saved")))
    (shown, page) = look_at_december()
    for text in [shown[..], top_of(page)] {
      expect text.contains("November 2026 can't be read, so it couldn't be checked")
      expect not text.contains(not_following)
    }

    press(launch("shop"), "a", "Reconciled")
  })
}

test "the warning stays through every dialog and her work, and she can go on to next month"
    with scenarios {
  in_shop(() => {
    quit(begin_after_painter())
    rework_november("{to_second_entry}o", "1 line to go")
    (november, december) = (read_file(november_file), launch("shop"))
    for (keys, expected) in [
      ("?", "Repeat the last label"),
      ("?m", "match these"),
      ("\r\te", "Correct the amount"),
      ("5\r", "Change the books?"),
      ("nd", "Correct the date"),
      ("2026-11-27\r", "Wrong date"),
      ("nu", "Undone"),
      ("a", "Reconciled"),
    ] {
      press(december, keys, expected)
      expect screen(december).contains(not_following)
    }

    quit(december)
    write_file("empty.csv", header)
    january = launch("shop start 2027-01 --statement none.csv --books empty.csv --closing 980")
    expect not screen(january).contains("Warning")
    quit(january)
    expect not run_command("shop report").stdout.contains("Warning")

    (shown, page) = look_at_december()
    expect shown.contains(not_following) and page.contains(not_following)
    expect read_file(november_file) == november
  })
}

test "s compares the months again, for the report and for the screen" with scenarios {
  in_shop(() => {
    december = begin_after_painter()
    first = read_file(november_file) else panic("it was saved")
    for (november, is_warned) in [(first.replace("1042", "1043"), true), (first, false)] {
      write_file(november_file, november)
      december.type_text("s")
      wait(1s)
      expect screen(december).contains(not_following) == is_warned
      expect read_file(december_report)?.contains(not_following) == is_warned
    }
  })
}

test "a month is compared with the latest before it, however long ago that was" with scenarios {
  in_shop(() => {
    quit(begin_after_painter())
    write_file("shop/2025-12.json", "damaged")
    write_file("shop/2027-01.json", "damaged")
    expect_no_warning()
    rename(november_file, "elsewhere.json")
    expect look_at_december().0.contains("December 2025 can't be read")
  })
}
