// The lists, the figures and undo, and what has to hold whatever is typed.
import time { Date }
import ./app { max_undo_steps }
import ./desk { Desk, small_shop }
import ./entries { Entry }
import ./keys { any_keys, delete, down, escape, left, right, up }
import ./money { Amount }
import ./plain
import ./reconciliation { Reconciliation }
import ./samples { Crowded, Worked, crowded_month, month_of, on }

fn amounts_on(work: Reconciliation, side: Side) -> List<Amount> {
  work.lines.filter(line => line.side == side).map(line => line.amount())
}

fn figure_row(name: Str, amount_on: fn(Side) -> Money) -> Text {
  Side.all.map(side => "{name} {money.format(amount_on(side))}").join(" ")
}

test "both lists are shown side by side, in order of date" {
  var desk = small_shop()
  screen = desk.press("")
  expect screen.contains("November 2026")
  expect screen.lines()[2].contains("11-04 Deposit 1,250.00")
  expect screen.lines()[2].contains("11-01 1041 Window clea… -80.00")
}

test "a screen of any size can be drawn" (columns: u8, rows: u8) {
  var desk = small_shop()
  desk.session.resize((Int(columns), Int(rows)))
  _ = desk.press(each("", "1", "m", "b", "\te", "\td", "?", "r", "ra", "p"))
}

test "she's told of lines from another month" {
  entry = on(4, 5)
  var desk =
    Desk.new(month_of([entry], [Entry { ..entry, date: Date { year: 2025, month: 11, day: 4 } }]))
  expect desk.press("").contains("1 line is dated outside this month.")
}

test "each list keeps its own place" {
  var desk = small_shop()
  _ = desk.press(down + right)
  expect desk.app.selected_line() == 4
  _ = desk.press(down)
  expect desk.app.selected_line() == 2
  _ = desk.press(left)
  expect desk.app.selected_line() == 1
  _ = desk.press("\t")
  expect desk.app.selected_line() == 2
}

test "the cursor can leave an empty list" {
  var desk = Desk.new(month_of([], [on(3, 5)]))
  expect desk.press(right + "o").contains("Reconciled")
}

test "f hides what's settled, and the cursor skips no line as they go" {
  var desk = Desk.new(month_of([on(1, 1), on(2, 2), on(3, 3), on(4, 4)], [on(2, 2), on(9, 9)]))
  expect not desk.press("fo").contains("11-01") and desk.app.selected_line() == 1
  expect not desk.press("m\r").contains("11-02") and desk.app.selected_line() == 2
  expect desk.press("f").contains("✓M1 11-02") and desk.app.selected_line() == 2
  expect desk.press("foo").contains("This list is empty.")
}

test "a month with no lines can be worked on" {
  var desk = Desk.new(month_of([], []))
  for keys in any_keys { expect desk.press(keys).contains("Reconciled") }
}

test "? lists the keys" {
  var desk = small_shop()
  expect desk.press("?").contains("w Withdraw a correction")
  expect desk.press("").contains("p List and take the payouts that leave nothing to choose")
    and desk.press("").contains("r List, add")
  expect desk.press("").contains("d Correct the date")
  expect not desk.press(each("?", escape)).contains("Withdraw")
}

test "the keys and their list fit 80 columns" {
  var desk = small_shop()
  expect desk.press("").lines().last() is some(keys) and keys.starts_with("enter label")
  expect desk.press("?").contains("once they agree") and desk.press("").contains("* corrected")
}

test "the unexplained difference and the totals follow the work" {
  var desk = Desk.new(month_of([on(4, 100)], [on(3, 100), on(29, -80)]))
  screen = desk.press("")
  expect screen.contains("3 lines to go Unexplained 80.00")
  expect screen.contains("Closing balance 1,100.00 Closing balance 1,020.00")
  expect screen.contains("Not matched yet 100.00 Not matched yet 20.00")
  expect desk.press("1" + right + " ").contains("Not matched yet 0.00 Not matched yet -80.00")
  expect desk.press("o").contains("Reconciled")
  expect desk.press("").contains("Outstanding 0.00 Outstanding -80.00")
  expect desk.press("o").contains("1 line to go Unexplained 80.00")
}

test "every figure on the screen follows the work" (worked: Worked, choices: [u8; 12]) {
  var desk = Desk.new(worked.month())
  for choice in choices {
    shown = desk.press(any_keys[choice % any_keys.size])
    if desk.app.mode is not :browsing { continue }  // A dialog covers the figures.
    (work, rows) = (desk.app.work, shown.lines())
    unsettled = plain.unsettled(work)
    expect rows.has(figure_row("Closing balance", side => plain.closing(work, side)))
    expect rows.has(figure_row("Outstanding", side => plain.total(plain.outstanding(work), side)))
    expect rows.has(figure_row("Not matched yet", side => plain.total(unsettled, side)))

    to_go = "{unsettled.size.with_noun("line", "lines")} to go"
    expect rows[0].ends_with(
      if unsettled.is_empty() {
        " Reconciled"
      } else {
        " {to_go} Unexplained {money.format(plain.gap(unsettled))}"
      }
    )
  }
}

test "u undoes one step at a time, and a key that changed nothing isn't a step" {
  var desk = small_shop()
  _ = desk.press("a1\r" + up + delete + delete + "u")
  expect desk.marks() == [:label("1"), :label("M1"), :blank, :blank, :label("M1")]
  _ = desk.press("uu")
  expect desk.marks().all(mark => mark is :blank)
  expect desk.press("u").contains("There's nothing to undo.")
}

test "only the latest steps can be undone" {
  var desk = Desk.new(month_of([on(1, 5)], []))
  _ = desk.press("o".repeat(max_undo_steps + 1) + "u".repeat(max_undo_steps + 1))
  expect desk.marks() == [:outstanding]
}

test "undo goes back through each version, whatever was typed" (
  statement: [Crowded; 3],
  books: [Crowded; 4],
  choices: [u8; 30],
) {
  var desk = Desk.new(crowded_month(statement, books))
  var versions: List<Reconciliation> = [desk.app.work]
  for choice in choices {
    keys = any_keys[choice % any_keys.size]
    if keys == "u" { continue }
    _ = desk.press(keys)
    if desk.app.work != versions.last() { versions.push(desk.app.work) }
  }

  _ = desk.press(escape)
  for version in reverse versions {
    expect desk.app.work == version
    _ = desk.press("u")
  }

  expect desk.press("").contains("There's nothing to undo.")
}

test "whatever is typed, only y or u changes the books, and the screen's difference is right" (
  statement: [Crowded; 3],
  books: List<Crowded>,
  choices: [u8; 30],
) {
  first = crowded_month(statement, books.first_items(4))
  var desk = Desk.new(first), shown = ""
  for choice in choices {
    keys = any_keys[choice % any_keys.size]
    before = (amounts_on(desk.app.work, :books), plain.dates_on(desk.app.work, :books))
    is_answer = keys == "y" and shown.contains("Change the books?")
    shown = desk.press(keys)
    work = desk.app.work
    expect (amounts_on(work, :books), plain.dates_on(work, :books)) == before
      or is_answer
      or keys == "u"
    expect amounts_on(work, :statement) == amounts_on(first, :statement)
    expect plain.dates_on(work, :statement) == plain.dates_on(first, :statement)

    counted = work.lines.filter(line => line.mark is not :outstanding)
    difference = counted.sum(line => line.amount_on(:statement) - line.amount_on(:books))
    expect shown.contains("Unexplained {money.format(difference)}")
      or (shown.contains("Reconciled") and difference == 0)
  }
}
