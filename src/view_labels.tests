// Typing labels, and the other marks that she writes beside a line.
import random
import ./desk { Desk, small_shop, two_sales }
import ./keys { click, delete, down, escape, right, up }
import ./samples { month_of, on }

// The cheque is matched as M1, and the cursor is on the statement's line.
fn matched_cheque() -> Desk {
  var desk = Desk.new(month_of([on(4, -50, "100041", "CHEQUE")], [on(1, -50, "100041", "Rent")]))
  expect desk.press("a").count("✓M1") == 2
  desk
}

// Here < stands for Backspace, and + for pasting "4 1".
const label_keys = "0149aqZ0149aqZ .-é<<<+"

test "labels are typed beside rows, and become a match when the sides agree" {
  var desk = small_shop()
  expect desk.press("7").contains("7____ 11-04")
  expect desk.press("\r").contains("≠7 11-04")
  expect desk.press(right + down + " ").contains("7 is 250.00 apart")

  screen = desk.press(" ")
  expect screen.contains("7 is a match, with 1,250.00 on each side.")
  expect screen.count("✓7") == 3
}

test "Enter starts a label of letters, in which no letter is a command" {
  var desk = small_shop()
  _ = desk.press("\rq1x\x7fabc\r")
  expect desk.marks()[0] == :label("Q1ABC") and desk.app.mode is :browsing
}

test "a label that can't be kept whole is refused with the reason, and changes no line" {
  var desk = matched_cheque()
  (typed, reason) = each(("100041", "at most 5 characters"), ("1.1", "only letters"))
  screen = desk.press("{typed}\r")
  expect screen.contains(reason) and screen.count("✓M1") == 2
}

test "a label that's too long is shown whole, and Backspace mends it" {
  var desk = matched_cheque()
  expect desk.press("100041").contains("100041 11-04")
  _ = desk.press("\x7f\r")
  expect desk.marks() == [:label("10004"), :label("M1")]
}

test "a label that she types is kept whole or refused with the reason, however she ends it" (
  seed: u64,
) {
  var rng = random.new(seed)
  keys = label_keys.char_list()
  for ending in ["\r", down, up, right, "\t"] {
    var desk = small_shop(), meant = ""
    _ = desk.press("o" + up + "\r")
    before = desk.marks()
    for _ in 0..rng.below(11) {
      key = keys[rng.below(keys.size)]
      match key {
        '<' => _ = meant.pop()
        '+' => meant.add("41")
        else => meant.add("{key}".trim().upper_ascii())
      }

      shown = desk.press("{key}".replace("<", "\x7f").replace("+", "\x1b[200~4 1\x1b[201~"))
      expect shown.lines()[2].starts_with("│→{meant}") and desk.marks() == before
    }

    screen = desk.press(ending)
    expect desk.app.mode is :browsing and desk.marks()[1..] == before[1..]
    if meant.bytes.any(byte => not byte.is_digit() and not byte.is_letter()) {
      expect screen.contains("only letters") and desk.marks() == before
    } else if meant.size > 5 {
      expect screen.contains("at most 5 characters") and desk.marks() == before
    } else {
      expect desk.marks()[0] == if meant.is_empty() { :blank } else { :label(meant) }
    }
  }
}

test "a key that moves keeps the label, and Esc drops it" {
  var desk = small_shop()
  _ = desk.press("1" + down + "2" + right + "3" + escape)
  expect desk.marks() == [:label("1"), :label("2"), :blank, :blank, :blank]
  expect desk.app.selected_line() == 4
}

test "Space repeats the last label that was kept, and says so if there's none" {
  var desk = two_sales()
  expect desk.press(" ").contains("Type a label first, and Space will repeat it.")
  expect desk.press("7\r100041\r").contains("so 100041 is refused.")
  screen = desk.press(right + " ")
  expect screen.contains("7 is a match") and screen.contains("2 lines to go")
  expect desk.marks() == [:label("7"), :blank, :label("7"), :blank]
}

test "a click on another row drops a label that's half typed" {
  var desk = two_sales()
  expect desk.press("12").contains("12___ 11-04 TRANSFER")
  _ = desk.press(click(column: 16, row: 4))
  expect desk.app.selected_line() == 1 and desk.app.mode is :browsing
  expect desk.marks().all(mark => mark is :blank)
}

test "Delete or an empty label clears a mark" {
  var desk = small_shop()
  _ = desk.press("1\r2\r" + delete + up + "\r\x7f\r")
  expect desk.marks().all(mark => mark is :blank)
}

test "o doesn't take a line out of its match" {
  var desk = small_shop()
  expect desk.press("1\r" + up + "o").contains("This line has the label 1")
  expect desk.marks()[0] == :label("1")
}
