// Listing, adding and removing payout rules.
import ./desk { small_shop }
import ./keys { add_card_rule, delete, down, escape, up }
import ./samples { card_rule, cash_rule }

test "r adds, lists and removes rules, which can be undone and changes no match" {
  var desk = small_shop()
  expect desk.press("ar").contains("There are none yet.")
  lines = desk.app.work.lines
  _ = desk.press(delete + escape)
  expect desk.press(add_card_rule).contains("Added a rule")
  _ = desk.press("racounter deposit\ttill cash\t0\t0\r")
  expect desk.app.work.rules == [card_rule, cash_rule] and desk.app.work.lines == lines

  screen = desk.press("r")
  expect screen.contains(`"card settlement" pays out "card takings", less 1.70% to 1.80%`)
  expect screen.contains(`"counter deposit" pays out "till cash", less 0.00% to 0.00%`)
  expect desk.press(down + delete).contains(`Removed a rule: "counter deposit"`)
  expect desk.app.work.rules == [card_rule] and desk.app.work.lines == lines

  _ = desk.press("u")
  expect desk.app.work.rules == [card_rule, cash_rule]
  _ = desk.press("uu")
  expect desk.app.work.rules.is_empty() and desk.app.work.lines == lines
}

test "a rule that's refused says why, and stays to be mended or dropped" {
  var desk = small_shop()
  (typed, reason) = each(
    ("a\rb\r1.80\r1.70\r", "The lowest fee is above the highest."),
    ("a\rb\r1\r20.01\r", "A fee is from 0 to 20 percent"),
    ("a\rb\r1.755\r2\r", "with two places at most"),
    ("a\r\r1\r2\r", "Give some words"),
  )
  expect desk.press("ra{typed}").contains(reason) and desk.app.work.rules.is_empty()
  expect desk.press(escape).contains("There are none yet.")

  _ = desk.press("acard settlement\rcard takings\r1.9\r1.8\r" + up + "\x7f7\r\r")
  expect desk.app.work.rules == [card_rule]
}
