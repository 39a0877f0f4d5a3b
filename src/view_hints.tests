// The hints about slips, and how they hold `a` back.
import ./desk { Desk }
import ./entries { Entry }
import ./keys { down, escape, right }
import ./samples { card_rule, month_of, on, till_cash }

const cheque = on(6, -54, "1042", "CHEQUE")
const painter = on(4, -45, "1042", "Painter")
const stationery = on(7, -54, "", "Stationery")

test "a hint appears as the difference narrows, and changes nothing until it's accepted" {
  var desk = Desk.new(month_of([on(4, 154)], [on(3, 100), on(3, 45, "R2"), on(30, -7)]))
  expect not desk.press("").contains("Hint:")
  expect desk.press("h").contains("No swapped digits")
  expect desk.press(right + down + down + "o")
    .contains("Hint: Swapped digits: 11-03 R2 45.00 should be 54.00")

  before = desk.app.work
  expect desk.press("h").contains("would go from 9.00 to 0.00")
  _ = desk.press("\r" + escape)
  expect desk.app.work == before
  expect desk.press("hy").contains("Unexplained 0.00")
  expect desk.press("u").contains("Unexplained 9.00") and desk.app.work == before
}

test "a mistyped cheque is hinted at, and isn't matched with what happens to have its amount" {
  var desk = Desk.new(month_of([cheque], [painter, stationery, till_cash], each([], [card_rule])))
  expect desk.press("a").contains("Made 0 clear matches.")
  expect desk.press("m").contains("1. Best: close dates, 1 day")
  expect desk.press("").contains("2026-11-07 Stationery -54.00")
  _ = desk.press(escape)
  expect desk.press("h").contains("Swapped digits: 11-04 1042 Painter -45.00 should be -54.00")
  expect desk.app.hints.size == 1
  expect desk.press("ya").contains("2 lines to go Unexplained -26.00")
  expect desk.marks() == [:label("M1"), :label("M1"), :blank, :blank]
}

test "an invoice with its sign reversed is hinted at, and its payment isn't matched with the till" {
  books = [on(4, -54, "INV-207", "Lind"), on(7, 54, "", "Till"), till_cash]
  var desk = Desk.new(month_of([on(6, 54, "", "TRANSFER INV-207")], books))
  expect desk.press("a").contains("Made 0 clear matches.")
  expect desk.press("h").contains("Reversed sign: 11-04 INV-207 Lind -54.00 should be 54.00")
  expect desk.app.hints.size == 1
}

test "close dates still make the match if no slip would pair two lines by a numbered reference" {
  (bank, books) = each(
    (cheque, [Entry { ..painter, amount: -46 }, stationery, till_cash]),
    (
      Entry { ..cheque, reference: "" },
      [Entry { ..painter, reference: "" }, stationery, till_cash],
    ),
    (
      Entry { ..cheque, reference: "DD" },
      [Entry { ..painter, reference: "DD" }, stationery, till_cash],
    ),
    (cheque, [painter, Entry { ..stationery, reference: "1042" }, till_cash]),
  )
  var desk = Desk.new(month_of([bank], books))
  expect desk.press("h").contains("No swapped digits")
  _ = desk.press("a")
  expect desk.marks() == [:label("M1"), :blank, :label("M1"), :blank]
}

test "a doesn't hide a slip that its own matches bring to light" {
  statement = [on(2, 540, "FLAT2"), on(16, 540, "FLAT2"), on(17, 450, "", "COUNTER")]
  var desk = Desk.new(month_of(statement, [on(2, 540, "FLAT2"), on(16, 450, "FLAT2"), till_cash]))
  expect desk.press("h").contains("No swapped digits")
  expect desk.press("a").contains("Made 1 clear match.")
  expect desk.press("").contains("Hint: Swapped digits: 11-16 FLAT2 450.00 should be 540.00")
}

test "equally strong hints are shown together" {
  var desk = Desk.new(month_of([on(4, 44)], [on(3, 12), on(3, 23)]))
  expect desk.press("").contains("Hint: 2 possible slips.")
  expect desk.press("h").count("Swapped digits:") == 2
  _ = desk.press(down + "y")
  expect desk.app.work.lines.map(line => line.amount()) == [44, 12, 32]
}

test "the outcome that's shown is that of the highlighted hint" {
  var desk = Desk.new(month_of([on(4, 54), on(20, -40)], [on(3, 45), on(20, 40)]))
  expect desk.press("h").contains("would go from -71.00 to -80.00")
  expect desk.press(down).contains("would go from -71.00 to 9.00")
  expect desk.press("y").contains("Unexplained 9.00")
}
