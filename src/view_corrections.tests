// Correcting an amount, adding an entry, and withdrawing either.
import ./desk { Desk, two_sales }
import ./keys { down, escape, left, right }
import ./plain
import ./samples { Worked, month_of, on }

// Returns the ways to describe the step from `was` to `now`, going only by the lines.
fn descriptions(was: [Line], now: [Line]) -> List<Text> {
  if now.size > was.size {
    added = now[was.size].entry
    return ["Add to the books: {added.date} {added.name()} {money.format(added.amount)}"]
  }

  var at: Size = 0
  while at < now.size and was[at] == now[at] { at += 1 }
  if now.size < was.size { return ["{was[at].summary()} is taken out again"] }

  amount = money.format(plain.amount(now[at]))
  var endings: List<Text> = ["should be {amount}"]
  if plain.amount(now[at]) == 0 { endings.push("should be struck out") }
  if plain.date(now[at]) != plain.date(was[at]) {
    and_amount = if was[at].correction is none { "" } else { " and {amount}" }
    endings = ["goes back to {plain.date(now[at])}{and_amount}"]
  } else if now[at].correction is none {
    endings.push("goes back to {amount}")
  }

  endings.map(ending => "{was[at].summary()} {ending}")
}

test "an amount that she corrects changes only after y" {
  var desk = Desk.new(month_of([on(4, -54)], [on(3, -50, "R1")]))
  expect desk.press("e").contains("Only the books can be corrected.")
  expect desk.press(right + "e-5q\r").contains("That isn't an amount.")
  screen = desk.press("\x7f4\r\r")
  expect screen.contains("Wrong amount: 11-03 R1 -50.00 should be -54.00")
  expect screen.contains("would go from -4.00 to 0.00")
  expect desk.app.work.closing(:books) == 950

  expect desk.press("y").contains("11-03 R1 -54.00 (was -50.00)")
  expect desk.app.work.closing(:books) == 946
  expect not desk.press("wy").contains("(was") and desk.app.work.closing(:books) == 950
}

test "w asks nothing about a line that has no correction" {
  var desk = two_sales()
  screen = desk.press(right + "w")
  expect screen.contains("This line has no correction to withdraw.")
  expect not screen.contains("Change the books?") and desk.app.mode is :browsing
}

test "b adds a bank's fee to the books, and matches it" {
  var desk = Desk.new(month_of([on(30, -12, description: "Fee")], []))
  expect desk.press("b").contains("Add to the books: 2026-11-30 Fee -12.00")
  expect desk.press(each("n", escape)).contains("Unexplained -12.00")
  expect desk.press("by").contains("Reconciled") and desk.press("").contains("Fee *-12.00")
  expect desk.press("b").contains("This line is settled already.")
  expect desk.press(right + "wy").contains("Unexplained -12.00") and desk.app.work.lines.size == 1
}

test "b on a label adds what it's short by" {
  var desk = Desk.new(month_of([on(4, 97, description: "Cards")], [on(3, 100)]))
  expect desk.press(right + "b").contains("This line is in the books already.")
  expect desk.press("1" + left + " b").contains("2026-11-04 Difference on Cards -3.00")
  expect desk.press("y").count("✓1") == 3
}

test "y makes the change that was highlighted, with the outcome that was shown" (
  worked: Worked,
  proposal: u8,
) {
  work = worked.month()
  keys = each("h", "b", "w", "e21\r", "e0\r")
  for side in Side.all {
    for row in 0..work.lines.count(line => line.side == side) {
      var desk = Desk.new(work)
      _ = desk.press((if side is :books { right } else { "" }) + down.repeat(row))
      if side is :statement and keys.starts_with("e") { continue }
      if not desk.press(keys).contains("Change the books?") { continue }
      shown = desk.press(down.repeat(proposal % 3))
      highlighted = ui.highlighted_text(desk.render())
      expect desk.app.work == work

      _ = desk.press("y")
      now = desk.app.work
      expect now == work
        or descriptions(work.lines, now.lines).any(words => highlighted.contains(words))
      (before, after) = (plain.gap(plain.unsettled(work)), plain.gap(plain.unsettled(now)))
      expect shown.contains("would go from {money.format(before)} to {money.format(after)}.")
    }
  }
}
