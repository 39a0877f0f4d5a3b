// Saving a month, whatever fails and whatever else uses its folder.
import server/scenarios {
  power_loss, read_file, remove_file, run_command, set_disk_fault, start_command, wait, write_file,
}
import ./keys { to_second_entry }
import ./main {
  december_file, header, in_shop, launch, november_file, november_report, press, quit,
  reconcile_november, rename, screen, start_december, start_november,
}

// What she does in the window, and what something else does to the folder meanwhile.
type Happening =
  | toggle_mark
  | press_s
  | replace_month
  | damage_month
  | remove_month
  | add_later_month
  | remove_later_month

test "work is saved however the program ends, and is there when it's opened again" with scenarios {
  in_shop(() => {
    program = launch(start_november)
    press(program, "a", "1 line to go")
    match each(0..4) {
      0 => program.type_text("q")
      1 => program.type_text("\x03")
      2 => program.signal(each(:term, :hup))
      else => {
        wait(1s)
        power_loss()
      }
    }

    expect program.wait_for_exit(10s) is not none
    again = launch(each("shop", "shop open 2026-11"))
    expect screen(again).count("✓M1") == 2
    quit(again)
  })
}

test "a date and an amount are both there when the month is reopened, and w takes back both"
    with scenarios {
  in_shop(() => {
    write_file("bank.csv", header + "2026-11-04,,TRANSFER,120.00\n")
    write_file("books.csv", header + "2026-11-10,,Till cash,80.00\n2026-11-24,,Sale,120.00\n")
    both = "11-02 Sale 125.00 (was 2026-11-24 and 120.00)"
    first = launch(start_november.replace("1,250", "1,120"))
    press(first, "{to_second_entry}d2026-11-02\rye125.00\ry", both)
    quit(first)
    expect run_command("shop report").stdout.contains("2026-11-24 to 2026-11-02 Sale")

    again = launch("shop")
    press(again, "\t", both)
    press(again, "w", "goes back to 2026-11-24 and 120.00")
    press(again, "y", "11-24 Sale 120.00 ─")
    press(again, "u", both)
    press(again, "d2026-11-24\ry", "11-24 Sale 125.00 (was 120.00)")
    quit(again)
    page = run_command("shop report").stdout
    expect page.contains("2026-11-24 Sale, 120.00 to 125.00")
    expect not page.contains("Corrected dates") and not page.contains("2026-11-02")
  })
}

test "a correction never touches her files" with scenarios {
  in_shop(() => {
    before = (read_file("bank.csv"), read_file("books.csv"))
    program = launch(start_november)
    press(program, "\te205\r", "Change the books?")
    press(program, "y", "*205.00")
    quit(program)
    expect (read_file("bank.csv"), read_file("books.csv")) == before
  })
}

test "a full disk is reported, and the work is saved once there's room" with scenarios {
  in_shop(() => {
    program = launch(start_november)
    set_disk_fault(:full)
    press(program, "a", "Not saved")
    press(program, "q", "Quit without saving?")
    set_disk_fault(:ok)
    press(program, "\x1b", "November 2026 saved")
    program.signal(:kill)
    expect program.wait_for_exit(5s) is not none
    expect screen(launch("shop")).contains("1 line to go")
  })
}

test "quitting without a save isn't a success, and leaves the earlier save" with scenarios {
  in_shop(() => {
    program = launch(start_november)
    saved = read_file(november_file)
    set_disk_fault(:full)
    press(program, "aq", "Quit without saving?")
    program.type_text("y")
    expect program.wait_for_exit(5s) == 1 and read_file(november_file) == saved
  })
}

test "whatever fails during a save, the file is the old one or the new one" with scenarios {
  in_shop(() => {
    quit(launch(start_november))
    exit_code = simulate(() => {
      program = start_command("shop", has_terminal: true)
      program.type_text("aq")
      program.wait_for_exit(1m) else {
        program.signal(:kill)
        program.wait_for_exit(1m) else panic("it was killed")
      }
    })

    shown = screen(launch("shop"))
    expect shown.contains("1 line to go") or (exit_code != 0 and shown.contains("3 lines to go"))
  })
}

test "a file that's damaged or misnamed is refused, and left alone" with scenarios {
  in_shop(() => {
    quit(launch(start_november))
    saved = read_file(november_file) else panic("it was saved")
    damaged = each(
      saved.first_bytes(90),
      saved.replace(`"2026-11",`, `"2026-10",`),
      saved.replace(`"listed"`, `"added"`),
      saved.replace(`"listed"`, `"fee"`),
      saved.replace(`"listed"`, `"fee"`).replace(`"statement"`, `"books"`),
      saved.replace(`"mark"`, `"mask"`),
    )
    write_file(november_file, damaged)
    result = run_command("shop")
    expect result.exit_code == 1 and result.stderr.contains("2026-11.json")
    expect read_file(november_file) == damaged
  })
}

test "a save that fails partway is never mistaken for an outside change" with scenarios {
  in_shop(() => {
    program = launch(start_november)
    set_disk_fault(:error_after(each(0..5)), optional: true)
    press(program, "a", "1 line to go")
    wait(1s)
    press(program, "{to_second_entry}o", "Reconciled")
    wait(1s)
    set_disk_fault(:ok)
    quit(program)
    expect run_command("shop report").stdout.starts_with("November 2026: reconciled")
  })
}

test "of two copies that start at once, only one gets the folder" with scenarios {
  in_shop(() => {
    quit(launch(start_november))
    copies = [start_command("shop", has_terminal: true), start_command("shop", has_terminal: true)]
    wait(1s)
    [running] = copies.filter(program => program.exit_code() is none) else panic("not just one")
    expect copies.any(program => program.terminal_output().contains("open in another window"))
    quit(running)
    quit(launch("shop"))
  })
}

test "while a month is open, no other copy can open or start one" with scenarios {
  in_shop(() => {
    var program = launch(start_november)
    press(program, "a{to_second_entry}o", "Reconciled")
    if each(false, true) {
      quit(program)
      program = launch("shop")
    }

    result = run_command(each("shop", start_december))
    expect result.exit_code == 1 and result.stderr.contains("open in another window")
    expect read_file(december_file) is none
    quit(program)
  })
}

test "of two copies that start different first months at once, just one does" with scenarios {
  in_shop(() => {
    months = ["2026-10", "2026-11"]
    started = simulate(only: [], () => {
      copies = months.map(
        month => start_command(start_november.replace("2026-11", month), has_terminal: true)
      )
      wait(1m)
      is_running = copies.map(program => program.exit_code() is none)
      for program in copies.filter(each => each.exit_code() is none) { quit(program) }
      is_running
    })

    expect started.count(is_running => is_running) == 1
    expect months.map(month => read_file("shop/{month}.json") is not none) == started
  })
}

test "a copy whose folder was moved away can't overwrite the one that took its name"
    with scenarios {
  in_shop(() => {
    first = launch(start_november)
    rename("shop", "old")
    reconcile_november()
    saved = read_file(november_file)
    press(first, "os", "Not saved: shop has been moved or replaced")
    expect read_file(november_file) == saved and read_file(november_report) is none

    rename("shop", "new")
    rename("old", "shop")
    press(first, "", "November 2026 saved")
    quit(first)
    expect screen(launch("shop")).contains("2 lines to go")
  })
}

test "a month that's restored from a backup while it's open isn't overwritten" with scenarios {
  in_shop(() => {
    reconcile_november()
    backup = read_file(november_file) else panic("it was saved")
    program = launch("shop")
    press(program, "\x7f", "2 lines to go")
    wait(1s)
    write_file(november_file, backup)
    press(program, "o", "1 line to go")
    wait(1s)
    expect read_file(november_file) == backup
    press(program, "", "Not saved: 2026-11.json was changed outside this window")

    rename(november_file, "shop/backup.json")
    press(program, "", "November 2026 saved")
    quit(program)
    expect screen(launch("shop")).contains("1 line to go")
  })
}

test "a month isn't changed once a later one has arrived in its folder" with scenarios {
  in_shop(() => {
    reconcile_november()
    saved = read_file(november_file)
    quit(launch(start_december))
    rename(december_file, "elsewhere.json")
    november = launch("shop")
    rename("elsewhere.json", december_file)
    press(november, "\x7f", "2 lines to go")
    wait(1s)
    expect read_file(november_file) == saved
    press(november, "", "Not saved: 2026-12 has been started")
  })
}

test "s saves a month whose file has gone, though nothing has changed" with scenarios {
  in_shop(() => {
    program = launch(start_november)
    saved = read_file(november_file)
    rename(november_file, "trash.json")
    press(program, "s", "Saved, with a report")
    expect read_file(november_file) == saved
  })
}

test "whatever happens to the folder, a sitting replaces only its own work, and says if it can't" (
  happenings: [Happening; 6],
) with scenarios {
  in_shop(() => {
    (month, page, later) = (november_file, november_report, december_file)
    program = launch(start_november)
    first = read_file(month) else panic("it was saved")
    var is_marked = false, is_foreign = false
    for happening in happenings {
      match happening {
        :replace_month => write_file(month, first.replace("Ann", "Bo"))
        :damage_month => write_file(month, first.first_bytes(90))
        :remove_month => remove_file(month)
        :add_later_month => write_file(later, first.replace(`"2026-11",`, `"2026-12",`))
        :remove_later_month => remove_file(later)
        :toggle_mark => is_marked = not is_marked
        :press_s => {}
      }

      is_foreign = happening is :replace_month | :damage_month
        or (is_foreign and happening is not :remove_month)
      (month_before, page_before) = (read_file(month), read_file(page))
      if happening is :toggle_mark { program.type_text("o") }
      if happening is :press_s { program.type_text("s") }
      wait(1s)

      may_save = not is_foreign and read_file(later) is none
      if not may_save { expect read_file(month) == month_before }
      if is_foreign { expect read_file(page) == page_before }
      if happening is :toggle_mark | :press_s {
        is_on_disk = not is_foreign
          and read_file(month) is some(saved)
          and saved.contains("outstanding") == is_marked
        is_warned = screen(program).contains("Not saved")
        expect if may_save { is_on_disk and not is_warned } else { is_on_disk or is_warned }
      }
    }
  })
}
