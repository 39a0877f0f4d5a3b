// Taking payouts with m and p, and keeping each fee with its match.
import ./desk { Desk }
import ./entries { Entry }
import ./keys { add_card_rule, any_keys, delete, down, escape, left, right, up }
import ./plain
import ./reconciliation { Correction, Reconciliation }
import ./samples { card_rule, cash_rule, month_of, on, payout_month, till_cash }

const settlement = on(4, 491.25, "", "CARD SETTLEMENT 4471")
const takings = on(2, 500, "", "Card takings")
const locked = "M1 has a fee, so it can't be changed. Press w"

// The keys that go to each line of the payout: the statement's, the takings and the fee.
const to_payout_line: List<Text> = ["", right, right + down]

// The takings were entered as 50.00, and she has corrected them and taken the payout as M1.
fn paid_out() -> Desk {
  var work = month_of([settlement], [Entry { ..takings, amount: 50 }, till_cash])
  work.accept(:correct(1, Correction { amount: 500, reason: :by_hand }))
  work.accept(:match_payouts([Payout { statement: 0, takings: [1] }]))
  Desk.new(work)
}

// The second takings are on that day. The 500.00 and the 500.10 both fit the first settlement.
fn rival_takings(day: Int, others: [Entry] = []) -> Desk {
  statement = [on(5, 491.25, "", "CARD SETTLEMENT"), on(6, 196.5, "", "CARD SETTLEMENT")]
  books = [takings, on(day, 500.1, "", "Card takings"), on(4, 200, "", "Card takings")]
  Desk.new(month_of(statement, books + others, [card_rule]))
}

const payout_keys: List<Text> = [
  "p", "py", "m\r", "m\ry", "\rM2\r", "e0.2\ry", "d2026-11-03\ry", "r",
]

// Returns the lines of each match that has a fee, which is the last of them.
fn matches_with_fees(work: Reconciliation) -> List<List<Line>> {
  work.lines
    .filter(fee => fee.origin is :fee)
    .map(fee => work.lines.filter(line => line.mark == fee.mark))
}

test "no line of a payout with a fee can be relabelled or unmarked" {
  var desk = paid_out()
  _ = desk.press(each(to_payout_line))
  before = (desk.app.work, desk.app.selected_line())
  expect desk.press(each(delete, "\x7f", "o", "7\r", "\r\x7f\x7f\r", "\rw\r")).contains(locked)
  expect (desk.app.work, desk.app.selected_line()) == before
}

test "neither entry of a payout with a fee can be corrected or added to" {
  var desk = paid_out()
  before = desk.app.work
  expect desk.press(each(to_payout_line[1..]) + each("e", "d")).contains(locked)
  expect desk.press("b").contains("This line is settled already.")
  _ = desk.press("y")
  expect desk.app.work == before
}

test "no other line can take the label of a payout with a fee" {
  var desk = paid_out()
  before = desk.app.work
  expect desk.press(right + down + down + "\rm1" + each("\r", left, up)).contains(locked)
  expect desk.app.work == before
}

test "Space neither relabels a payout with a fee, nor repeats a label that has since got one" {
  var desk = paid_out()
  before = desk.app.work
  expect desk.press(right + down + down + "7\ru" + up + " ").contains(locked)
  expect desk.press("wy\rM1\ruu" + down.repeat(2) + " ").contains(locked)
  expect desk.app.work == before
}

test "w on any line of a payout asks, and then removes the fee and frees the rest" {
  var desk = paid_out()
  before = desk.app.work
  screen = desk.press(each(to_payout_line) + "w")
  expect screen.contains("Withdraw: 11-04 Fee on CARD SETTLEMENT 4471 -8.75")
  expect screen.contains("The fee is taken out, and the other lines of M1 are freed.")
  expect screen.contains("would go from -80.00 to -88.75")
  _ = desk.press("\rn")
  expect desk.app.work == before

  _ = desk.press("wy")
  expect desk.marks() == [:blank, :blank, :blank] and desk.app.work.closing(:books) == 1580
  expect desk.app.work.lines[1].correction == before.lines[1].correction
  _ = desk.press("u")
  expect desk.app.work == before
}

test "m offers a payout from either of its lines, and its fee is added only after y" {
  var desk = Desk.new(month_of([settlement], [takings]))
  expect desk.press("m").contains("There's no suggestion for this line.")
  expect desk.press(add_card_rule + "a").contains("Made 0 clear matches.")
  expect desk.press(each("", right)).contains("payout, fee 8.75, 2 days")
  expect desk.press("m").contains("1. Best: payout, fee 8.75, 2 days")

  before = desk.app.work
  var screen = desk.press("\r\r")
  expect screen.contains("1. A fee of 8.75 is added to the books")
  expect screen.contains("Statement 2026-11-04 CARD SETTLEMENT 4471 491.25")
  expect screen.contains("Books 2026-11-02 Card takings 500.00")
  _ = desk.press(each("n", escape))
  expect desk.app.work == before and desk.app.mode is :browsing

  screen = desk.press("m\ry")
  expect screen.contains("Reconciled") and screen.count("✓M1") == 3
  expect screen.contains("Closing balance 1,491.25 Closing balance 1,491.25")
  expect desk.app.work.lines[2].entry == on(4, -8.75, "", "Fee on CARD SETTLEMENT 4471")
}

test "equally good payouts are shown together, and a closer one comes first" {
  var desk = rival_takings(2)
  var screen = desk.press("m")
  expect screen.contains("Equally good: payout, fee 8.75")
  expect screen.contains("Equally good: payout, fee 8.85")
  expect desk.press(down + "\ry").contains("Match 1 payout, with a total fee of 8.85")
  expect desk.marks() == [:label("M1"), :blank, :blank, :label("M1"), :blank, :label("M1")]

  desk = rival_takings(3)
  screen = desk.press("m")
  expect screen.contains("1. Best: payout, fee 8.85")
  expect screen.contains("2. Weaker: payout, fee 8.75")
}

test "a payout with no fee is offered once, and is an ordinary match" {
  (day, evidence) = each((20, "close dates, same day"), (27, "payout, fee 0.00, 7 days"))
  var desk = Desk.new(month_of([on(day, 80, "", "COUNTER DEPOSIT")], [till_cash], [cash_rule]))
  expect desk.press("m").contains("1. Best: {evidence}") and desk.app.choices.all.size == 1
  expect desk.press("\r").contains("M1 is a match") and desk.app.work.lines.size == 2
  expect desk.press(delete).contains("2 lines to go")
}

test "p leaves a line that has two payouts to her, even if one is closer" {
  var desk = rival_takings(each(2, 3))
  screen = desk.press("p")
  expect screen.contains("Match 1 payout, with a total fee of 3.50.")
  expect screen.contains("Statement 2026-11-06 CARD SETTLEMENT 196.50")
  _ = desk.press("y")
  expect desk.marks() == [:blank, :label("M1"), :blank, :blank, :label("M1"), :label("M1")]
}

test "p leaves a line that has better evidence to her" {
  var desk = rival_takings(2, [on(5, 196.5, "", "Supplier refund")])
  expect desk.press("p").contains("There's no clear payout.")
}

test "p without a rule points to r" {
  var desk = Desk.new(month_of([settlement], [takings]))
  expect desk.press("p").contains("Press r")
}

test "p takes the cards and a week's cash together, and one undo takes them back" {
  cash = List.filled_by(6, at => on(2 + at, Money(101 + at), "", "Till cash"))
  deposit = on(9, 621, "", "COUNTER DEPOSIT")
  var desk = Desk.new(month_of([settlement, deposit], [takings] + cash, [card_rule, cash_rule]))
  before = desk.app.work
  expect desk.press("p").contains("Match 2 payouts, with a total fee of 8.75.")
  _ = desk.press("\rn")
  expect desk.app.work == before

  expect desk.press("py").contains("Reconciled") and desk.app.work.lines.size == 10
  expect desk.press("u").contains("9 lines to go") and desk.app.work == before
  expect desk.press("py" + down + delete).contains("7 lines to go")
}

test "she can scroll through every line of every payout that p lists" {
  statement = List.filled_by(12, at => on(20, Money(982 + 982 * at), "", "CARD SETTLEMENT"))
  cards = List.filled_by(12, at => on(13, Money(1000 + 1000 * at), "", "Card takings"))
  cash = List.filled_by(30, at => on(4, 1, "", "Till cash {at}"))
  deposit = on(9, 30, "", "COUNTER DEPOSIT")
  work = month_of(statement + [deposit], cash + cards, [card_rule, cash_rule])
  var desk = Desk.new(work)
  var seen = desk.press("p")
  for _ in 0..70 { seen.add(desk.press(down)) }
  for line in work.lines {
    expect seen.contains("{line.entry.date} {line.entry.name()} {money.format(line.amount())}")
  }

  expect desk.press("").contains("Match 13 payouts, with a total fee of 1,404.00.")
  expect desk.press("y").contains("Reconciled")
}

test "a rule turns what looked like swapped digits into a payout" {
  books = [Entry { ..takings, amount: 510 }, till_cash]
  var desk = Desk.new(month_of([on(4, 501, "", "CARD SETTLEMENT")], books))
  expect desk.press("h").contains("Swapped digits: 11-02 Card takings 510.00 should be 501.00")
  expect not desk.press("n" + add_card_rule).contains("Hint:")
  expect desk.press("h").contains("No swapped digits")
  expect desk.press("m").contains("Best: payout, fee 9.00")
}

test "whatever is typed, a fee comes only with y, is exact, and stays with all of its payout" (
  seed: u64,
  choices: [u8; 30],
) {
  var desk = Desk.new(payout_month(seed))
  keys_to_try = any_keys + payout_keys
  for keys in [Text("m\ry"), "py"] + choices.map(choice => keys_to_try[choice % keys_to_try.size]) {
    before = matches_with_fees(desk.app.work)
    _ = desk.press(keys)
    after = matches_with_fees(desk.app.work)
    if keys != "u" and after != before {
      expect keys.ends_with("y") and after.size != before.size
      expect before.all(lines => after.has(lines)) or after.all(lines => before.has(lines))
    }

    for lines in after {
      (paid, fee) = (lines[0], lines[lines.size - 1])
      expect lines.count(line => line.side is :statement) == 1
      expect lines.count(line => line.origin is :fee) == 1 and fee.entry.date == paid.entry.date
      excess = plain.total(lines[..lines.size - 1], :books) - plain.amount(paid)
      expect excess > 0 and plain.amount(fee) == -excess
    }
  }
}

test "p takes just the lines that it showed, with the total fee that it showed" (seed: u64) {
  work = payout_month(seed)
  var desk = Desk.new(work)
  desk.session.resize((80, 40))
  shown = desk.press("p")
  _ = desk.press("y")
  now = desk.app.work
  var count = 0
  for index, line in work.lines {
    if now.lines[index] == line { continue }
    count += 1
    words = "{line.side.title} {plain.date(line)} {line.entry.name()} {money.format(line.amount())}"
    expect shown.contains(words)
  }

  expect shown.count("Statement 2026") + shown.count("Books 2026") == count
  fees = plain.closing(work, :books) - plain.closing(now, :books)
  expect if count == 0 { now == work } else { shown.contains("total fee of {money.format(fees)}.") }
}
