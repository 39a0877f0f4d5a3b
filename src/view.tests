// The lists, the figures and undo, and what has to hold whatever is typed.
import time { Date, YearMonth }
import ./app { Action, max_undo_steps }
import ./desk { Desk, small_shop, two_sales }
import ./entries { Entry }
import ./keys { add_card_rule, click, delete, down, escape, left, right, up }
import ./money { Amount }
import ./plain
import ./reconciliation { Change, Correction, Mark, Payout, Reconciliation }
import ./report
import ./samples {
  Crowded, MonthFile, Worked, till_cash, card_rule, cash_rule, crowded_month, month_of,
  november_day, on, payout_month,
}

test "both lists are shown side by side, in order of date" {
  var desk = small_shop()
  screen = desk.press("")
  expect screen.contains("November 2026")
  expect screen.lines()[2].contains("11-04 Deposit 1,250.00")
  expect screen.lines()[2].contains("11-01 1041 Window clea… -80.00")
}

test "each list keeps its own place" {
  var desk = small_shop()
  _ = desk.press(down + right)
  expect desk.app.selected_line() == 4
  _ = desk.press(down)
  expect desk.app.selected_line() == 2
  _ = desk.press(left)
  expect desk.app.selected_line() == 1
  _ = desk.press("\t")
  expect desk.app.selected_line() == 2
}

test "the unexplained difference and the totals follow the work" {
  var desk = Desk.new(month_of([on(4, 100)], [on(3, 100), on(29, -80)]))
  screen = desk.press("")
  expect screen.contains("3 lines to go Unexplained 80.00")
  expect screen.contains("Closing balance 1,100.00 Closing balance 1,020.00")
  expect screen.contains("Not matched yet 100.00 Not matched yet 20.00")
  expect desk.press("1" + right + " ").contains("Not matched yet 0.00 Not matched yet -80.00")
  expect desk.press("o").contains("Reconciled")
  expect desk.press("").contains("Outstanding 0.00 Outstanding -80.00")
  expect desk.press("o").contains("1 line to go Unexplained 80.00")
}

test "u undoes one step at a time, and a key that changed nothing isn't a step" {
  var desk = small_shop()
  _ = desk.press("a1\r" + up + delete + delete + "u")
  expect desk.marks() == [:label("1"), :label("M1"), :blank, :blank, :label("M1")]
  _ = desk.press("uu")
  expect desk.marks().all(mark => mark is :blank)
  expect desk.press("u").contains("There's nothing to undo.")
}

test "only the latest steps can be undone" {
  var desk = Desk.new(month_of([on(1, 5)], []))
  _ = desk.press("o".repeat(max_undo_steps + 1) + "u".repeat(max_undo_steps + 1))
  expect desk.marks() == [:outstanding]
}

test "f hides what's settled, and the cursor skips no line as they go" {
  var desk = Desk.new(month_of([on(1, 1), on(2, 2), on(3, 3), on(4, 4)], [on(2, 2), on(9, 9)]))
  expect not desk.press("fo").contains("11-01") and desk.app.selected_line() == 1
  expect not desk.press("m\r").contains("11-02") and desk.app.selected_line() == 2
  expect desk.press("f").contains("✓M1 11-02") and desk.app.selected_line() == 2
  expect desk.press("foo").contains("This list is empty.")
}

test "she's told of lines from another month" {
  entry = on(4, 5)
  var desk =
    Desk.new(month_of([entry], [Entry { ..entry, date: Date { year: 2025, month: 11, day: 4 } }]))
  expect desk.press("").contains("1 line is dated outside this month.")
}

test "? lists the keys" {
  var desk = small_shop()
  expect desk.press("?").contains("w Withdraw a correction")
  expect desk.press("").contains("p List and take the payouts that leave nothing to choose")
    and desk.press("").contains("r List, add")
  expect desk.press("").contains("d Correct the date")
  expect not desk.press(each("?", escape)).contains("Withdraw")
}

test "the keys and their list fit 80 columns" {
  var desk = small_shop()
  expect desk.press("").lines().last() is some(keys) and keys.starts_with("enter label")
  expect desk.press("?").contains("once they agree") and desk.press("").contains("* corrected")
}

const any_keys: List<Text> = [
  up,
  down,
  down,
  left,
  right,
  right,
  delete,
  escape,
  "\r",
  "\t",
  " ",
  "1\r",
  "2\r",
  "a",
  "m",
  "m\r",
  "o",
  "h",
  "e",
  "e21\r",
  "e0\r",
  "d",
  "d2026-11-05\r",
  "b",
  "w",
  "y",
  "y",
  "f",
  "u",
  "?",
]

fn amounts_on(work: Reconciliation, side: Side) -> List<Amount> {
  work.lines.filter(line => line.side == side).map(line => line.amount())
}

fn dates_on(work: Reconciliation, side: Side) -> List<Date> {
  work.lines.filter(line => line.side == side).map(line => plain.date(line))
}

test "whatever is typed, only y or u changes the books, and the screen's difference is right" (
  statement: [Crowded; 3],
  books: List<Crowded>,
  choices: [u8; 30],
) {
  first = crowded_month(statement, books.first_items(4))
  var desk = Desk.new(first), shown = ""
  for choice in choices {
    keys = any_keys[choice % any_keys.size]
    before = (amounts_on(desk.app.work, :books), dates_on(desk.app.work, :books))
    is_answer = keys == "y" and shown.contains("Change the books?")
    shown = desk.press(keys)
    work = desk.app.work
    expect (amounts_on(work, :books), dates_on(work, :books)) == before or is_answer or keys == "u"
    expect amounts_on(work, :statement) == amounts_on(first, :statement)
    expect dates_on(work, :statement) == dates_on(first, :statement)

    counted = work.lines.filter(line => line.mark is not :outstanding)
    difference = counted.sum(line => line.amount_on(:statement) - line.amount_on(:books))
    expect shown.contains("Unexplained {money.format(difference)}")
      or (shown.contains("Reconciled") and difference == 0)
  }
}

test "a screen of any size can be drawn" (columns: u8, rows: u8) {
  var desk = small_shop()
  desk.session.resize((Int(columns), Int(rows)))
  _ = desk.press(each("", "1", "m", "b", "\te", "\td", "?", "r", "ra", "p"))
}

test "a month with no lines can be worked on" {
  var desk = Desk.new(month_of([], []))
  for keys in any_keys { expect desk.press(keys).contains("Reconciled") }
}

test "the cursor can leave an empty list" {
  var desk = Desk.new(month_of([], [on(3, 5)]))
  expect desk.press(right + "o").contains("Reconciled")
}

test "undo goes back through each version, whatever was typed" (
  statement: [Crowded; 3],
  books: [Crowded; 4],
  choices: [u8; 30],
) {
  var desk = Desk.new(crowded_month(statement, books))
  var versions: List<Reconciliation> = [desk.app.work]
  for choice in choices {
    keys = any_keys[choice % any_keys.size]
    if keys == "u" { continue }
    _ = desk.press(keys)
    if desk.app.work != versions.last() { versions.push(desk.app.work) }
  }

  _ = desk.press(escape)
  for version in reverse versions {
    expect desk.app.work == version
    _ = desk.press("u")
  }

  expect desk.press("").contains("There's nothing to undo.")
}

fn figure_row(name: Str, amount_on: fn(Side) -> Money) -> Text {
  Side.all.map(side => "{name} {money.format(amount_on(side))}").join(" ")
}

test "every figure on the screen follows the work" (worked: Worked, choices: [u8; 12]) {
  var desk = Desk.new(worked.month())
  for choice in choices {
    shown = desk.press(any_keys[choice % any_keys.size])
    if desk.app.mode is not :browsing { continue }  // A dialog covers the figures.
    (work, rows) = (desk.app.work, shown.lines())
    unsettled = plain.unsettled(work)
    expect rows.has(figure_row("Closing balance", side => plain.closing(work, side)))
    expect rows.has(figure_row("Outstanding", side => plain.total(plain.outstanding(work), side)))
    expect rows.has(figure_row("Not matched yet", side => plain.total(unsettled, side)))

    to_go = "{unsettled.size.with_noun("line", "lines")} to go"
    expect rows[0].ends_with(
      if unsettled.is_empty() {
        " Reconciled"
      } else {
        " {to_go} Unexplained {money.format(plain.gap(unsettled))}"
      }
    )
  }
}

test "r adds, lists and removes rules, which can be undone and changes no match" {
  var desk = small_shop()
  expect desk.press("ar").contains("There are none yet.")
  lines = desk.app.work.lines
  _ = desk.press(delete + escape)
  expect desk.press(add_card_rule).contains("Added a rule")
  _ = desk.press("racounter deposit\ttill cash\t0\t0\r")
  expect desk.app.work.rules == [card_rule, cash_rule] and desk.app.work.lines == lines

  screen = desk.press("r")
  expect screen.contains(`"card settlement" pays out "card takings", less 1.70% to 1.80%`)
  expect screen.contains(`"counter deposit" pays out "till cash", less 0.00% to 0.00%`)
  expect desk.press(down + delete).contains(`Removed a rule: "counter deposit"`)
  expect desk.app.work.rules == [card_rule] and desk.app.work.lines == lines

  _ = desk.press("u")
  expect desk.app.work.rules == [card_rule, cash_rule]
  _ = desk.press("uu")
  expect desk.app.work.rules.is_empty() and desk.app.work.lines == lines
}

test "a rule that's refused says why, and stays to be mended or dropped" {
  var desk = small_shop()
  (typed, reason) = each(
    ("a\rb\r1.80\r1.70\r", "The lowest fee is above the highest."),
    ("a\rb\r1\r20.01\r", "A fee is from 0 to 20 percent"),
    ("a\rb\r1.755\r2\r", "with two places at most"),
    ("a\r\r1\r2\r", "Give some words"),
  )
  expect desk.press("ra{typed}").contains(reason) and desk.app.work.rules.is_empty()
  expect desk.press(escape).contains("There are none yet.")

  _ = desk.press("acard settlement\rcard takings\r1.9\r1.8\r" + up + "\x7f7\r\r")
  expect desk.app.work.rules == [card_rule]
}

const settlement = on(4, 491.25, "", "CARD SETTLEMENT 4471")
const takings = on(2, 500, "", "Card takings")
const locked = "M1 has a fee, so it can't be changed. Press w"

// The keys that go to each line of the payout: the statement's, the takings and the fee.
const to_payout_line: List<Text> = ["", right, right + down]

// The takings were entered as 50.00, and she has corrected them and taken the payout as M1.
fn paid_out() -> Desk {
  var work = month_of([settlement], [Entry { ..takings, amount: 50 }, till_cash])
  work.accept(:correct(1, Correction { amount: 500, reason: :by_hand }))
  work.accept(:match_payouts([Payout { statement: 0, takings: [1] }]))
  Desk.new(work)
}

test "no line of a payout with a fee can be relabelled or unmarked" {
  var desk = paid_out()
  _ = desk.press(each(to_payout_line))
  before = (desk.app.work, desk.app.selected_line())
  expect desk.press(each(delete, "\x7f", "o", "7\r", "\r\x7f\x7f\r", "\rw\r")).contains(locked)
  expect (desk.app.work, desk.app.selected_line()) == before
}

test "neither entry of a payout with a fee can be corrected or added to" {
  var desk = paid_out()
  before = desk.app.work
  expect desk.press(each(to_payout_line[1..]) + each("e", "d")).contains(locked)
  expect desk.press("b").contains("This line is settled already.")
  _ = desk.press("y")
  expect desk.app.work == before
}

test "no other line can take the label of a payout with a fee" {
  var desk = paid_out()
  before = desk.app.work
  expect desk.press(right + down + down + "\rm1" + each("\r", left, up)).contains(locked)
  expect desk.app.work == before
}

test "Space neither relabels a payout with a fee, nor repeats a label that has since got one" {
  var desk = paid_out()
  before = desk.app.work
  expect desk.press(right + down + down + "7\ru" + up + " ").contains(locked)
  expect desk.press("wy\rM1\ruu" + down.repeat(2) + " ").contains(locked)
  expect desk.app.work == before
}

test "w on any line of a payout asks, and then removes the fee and frees the rest" {
  var desk = paid_out()
  before = desk.app.work
  screen = desk.press(each(to_payout_line) + "w")
  expect screen.contains("Withdraw: 11-04 Fee on CARD SETTLEMENT 4471 -8.75")
  expect screen.contains("The fee is taken out, and the other lines of M1 are freed.")
  expect screen.contains("would go from -80.00 to -88.75")
  _ = desk.press("\rn")
  expect desk.app.work == before

  _ = desk.press("wy")
  expect desk.marks() == [:blank, :blank, :blank] and desk.app.work.closing(:books) == 1580
  expect desk.app.work.lines[1].correction == before.lines[1].correction
  _ = desk.press("u")
  expect desk.app.work == before
}

test "m offers a payout from either of its lines, and its fee is added only after y" {
  var desk = Desk.new(month_of([settlement], [takings]))
  expect desk.press("m").contains("There's no suggestion for this line.")
  expect desk.press(add_card_rule + "a").contains("Made 0 clear matches.")
  expect desk.press(each("", right)).contains("payout, fee 8.75, 2 days")
  expect desk.press("m").contains("1. Best: payout, fee 8.75, 2 days")

  before = desk.app.work
  var screen = desk.press("\r\r")
  expect screen.contains("1. A fee of 8.75 is added to the books")
  expect screen.contains("Statement 2026-11-04 CARD SETTLEMENT 4471 491.25")
  expect screen.contains("Books 2026-11-02 Card takings 500.00")
  _ = desk.press(each("n", escape))
  expect desk.app.work == before and desk.app.mode is :browsing

  screen = desk.press("m\ry")
  expect screen.contains("Reconciled") and screen.count("✓M1") == 3
  expect screen.contains("Closing balance 1,491.25 Closing balance 1,491.25")
  expect desk.app.work.lines[2].entry == on(4, -8.75, "", "Fee on CARD SETTLEMENT 4471")
}

// The second takings are on that day. The 500.00 and the 500.10 both fit the first settlement.
fn rival_takings(day: Int, others: [Entry] = []) -> Desk {
  statement = [on(5, 491.25, "", "CARD SETTLEMENT"), on(6, 196.5, "", "CARD SETTLEMENT")]
  books = [takings, on(day, 500.1, "", "Card takings"), on(4, 200, "", "Card takings")]
  Desk.new(month_of(statement, books + others, [card_rule]))
}

test "equally good payouts are shown together, and a closer one comes first" {
  var desk = rival_takings(2)
  var screen = desk.press("m")
  expect screen.contains("Equally good: payout, fee 8.75")
  expect screen.contains("Equally good: payout, fee 8.85")
  expect desk.press(down + "\ry").contains("Match 1 payout, with a total fee of 8.85")
  expect desk.marks() == [:label("M1"), :blank, :blank, :label("M1"), :blank, :label("M1")]

  desk = rival_takings(3)
  screen = desk.press("m")
  expect screen.contains("1. Best: payout, fee 8.85")
  expect screen.contains("2. Weaker: payout, fee 8.75")
}

test "a payout with no fee is offered once, and is an ordinary match" {
  (day, evidence) = each((20, "close dates, same day"), (27, "payout, fee 0.00, 7 days"))
  var desk = Desk.new(month_of([on(day, 80, "", "COUNTER DEPOSIT")], [till_cash], [cash_rule]))
  expect desk.press("m").contains("1. Best: {evidence}") and desk.app.choices.all.size == 1
  expect desk.press("\r").contains("M1 is a match") and desk.app.work.lines.size == 2
  expect desk.press(delete).contains("2 lines to go")
}

test "p leaves a line that has two payouts to her, even if one is closer" {
  var desk = rival_takings(each(2, 3))
  screen = desk.press("p")
  expect screen.contains("Match 1 payout, with a total fee of 3.50.")
  expect screen.contains("Statement 2026-11-06 CARD SETTLEMENT 196.50")
  _ = desk.press("y")
  expect desk.marks() == [:blank, :label("M1"), :blank, :blank, :label("M1"), :label("M1")]
}

test "p leaves a line that has better evidence to her" {
  var desk = rival_takings(2, [on(5, 196.5, "", "Supplier refund")])
  expect desk.press("p").contains("There's no clear payout.")
}

test "p without a rule points to r" {
  var desk = Desk.new(month_of([settlement], [takings]))
  expect desk.press("p").contains("Press r")
}

test "p takes the cards and a week's cash together, and one undo takes them back" {
  cash = List.filled_by(6, at => on(2 + at, Money(101 + at), "", "Till cash"))
  deposit = on(9, 621, "", "COUNTER DEPOSIT")
  var desk = Desk.new(month_of([settlement, deposit], [takings] + cash, [card_rule, cash_rule]))
  before = desk.app.work
  expect desk.press("p").contains("Match 2 payouts, with a total fee of 8.75.")
  _ = desk.press("\rn")
  expect desk.app.work == before

  expect desk.press("py").contains("Reconciled") and desk.app.work.lines.size == 10
  expect desk.press("u").contains("9 lines to go") and desk.app.work == before
  expect desk.press("py" + down + delete).contains("7 lines to go")
}

test "she can scroll through every line of every payout that p lists" {
  statement = List.filled_by(12, at => on(20, Money(982 + 982 * at), "", "CARD SETTLEMENT"))
  cards = List.filled_by(12, at => on(13, Money(1000 + 1000 * at), "", "Card takings"))
  cash = List.filled_by(30, at => on(4, 1, "", "Till cash {at}"))
  deposit = on(9, 30, "", "COUNTER DEPOSIT")
  work = month_of(statement + [deposit], cash + cards, [card_rule, cash_rule])
  var desk = Desk.new(work)
  var seen = desk.press("p")
  for _ in 0..70 { seen.add(desk.press(down)) }
  for line in work.lines {
    expect seen.contains("{line.entry.date} {line.entry.name()} {money.format(line.amount())}")
  }

  expect desk.press("").contains("Match 13 payouts, with a total fee of 1,404.00.")
  expect desk.press("y").contains("Reconciled")
}

test "a rule turns what looked like swapped digits into a payout" {
  books = [Entry { ..takings, amount: 510 }, till_cash]
  var desk = Desk.new(month_of([on(4, 501, "", "CARD SETTLEMENT")], books))
  expect desk.press("h").contains("Swapped digits: 11-02 Card takings 510.00 should be 501.00")
  expect not desk.press("n" + add_card_rule).contains("Hint:")
  expect desk.press("h").contains("No swapped digits")
  expect desk.press("m").contains("Best: payout, fee 9.00")
}

const payout_keys: List<Text> = [
  "p", "py", "m\r", "m\ry", "\rM2\r", "e0.2\ry", "d2026-11-03\ry", "r",
]

// Returns the lines of each match that has a fee, which is the last of them.
fn matches_with_fees(work: Reconciliation) -> List<List<Line>> {
  work.lines
    .filter(fee => fee.origin is :fee)
    .map(fee => work.lines.filter(line => line.mark == fee.mark))
}

test "whatever is typed, a fee comes only with y, is exact, and stays with all of its payout" (
  seed: u64,
  choices: [u8; 30],
) {
  var desk = Desk.new(payout_month(seed))
  keys_to_try = any_keys + payout_keys
  for keys in [Text("m\ry"), "py"] + choices.map(choice => keys_to_try[choice % keys_to_try.size]) {
    before = matches_with_fees(desk.app.work)
    _ = desk.press(keys)
    after = matches_with_fees(desk.app.work)
    if keys != "u" and after != before {
      expect keys.ends_with("y") and after.size != before.size
      expect before.all(lines => after.has(lines)) or after.all(lines => before.has(lines))
    }

    for lines in after {
      (paid, fee) = (lines[0], lines[lines.size - 1])
      expect lines.count(line => line.side is :statement) == 1
      expect lines.count(line => line.origin is :fee) == 1 and fee.entry.date == paid.entry.date
      excess = plain.total(lines[..lines.size - 1], :books) - plain.amount(paid)
      expect excess > 0 and plain.amount(fee) == -excess
    }
  }
}

test "p takes just the lines that it showed, with the total fee that it showed" (seed: u64) {
  work = payout_month(seed)
  var desk = Desk.new(work)
  desk.session.resize((80, 40))
  shown = desk.press("p")
  _ = desk.press("y")
  now = desk.app.work
  var count = 0
  for index, line in work.lines {
    if now.lines[index] == line { continue }
    count += 1
    words = "{line.side.title} {plain.date(line)} {line.entry.name()} {money.format(line.amount())}"
    expect shown.contains(words)
  }

  expect shown.count("Statement 2026") + shown.count("Books 2026") == count
  fees = plain.closing(work, :books) - plain.closing(now, :books)
  expect if count == 0 { now == work } else { shown.contains("total fee of {money.format(fees)}.") }
}

// Returns the month as it would be if its corrected dates had been written in the first place.
fn as_if_written_so(work: Reconciliation) -> Reconciliation {
  lines = work.lines.map(line => Line {
    ..line,
    entry: Entry { ..line.entry, date: plain.date(line) },
    corrected_date: none,
  })

  MonthFile { ..MonthFile.of(work), lines }.read()
}

test "a corrected date gives the order, suggestions, payouts and hints of one that was written so" (
  seed: u64,
  worked: Worked,
  picks: [(u8, Crowded); 2],
) {
  var work = each(payout_month(seed), worked.month())
  for (pick, other) in picks {
    change: Change = :correct_date(pick % work.lines.size, other.entry().date)
    if work.allows(change) { work.accept(change) }
  }

  var corrected = App.new(work), written = App.new(as_if_written_so(work))
  expect corrected.hints == written.hints
    and corrected.cursor.pane(:books) == written.cursor.pane(:books)
  for row in 0..corrected.cursor.pane(:books).rows.size {
    for action in [Action.select(:books, row), :propose_missing, :propose_payouts] {
      corrected.apply(action)
      written.apply(action)
      expect corrected.choices == written.choices and corrected.mode == written.mode
    }
  }
}

test "an entry is listed at its corrected date, and the panel says what it was" {
  var work = month_of([], [on(10, 80, "", "Till cash"), on(24, 120, "", "Sale")])
  work.accept(:correct_date(1, Date { year: 2025, month: 12, day: 31 }))
  var desk = Desk.new(work)
  screen = desk.press(right)
  expect screen.lines()[2].contains("12-31 Sale *120.00")
  expect screen.contains("12-31 Sale 120.00 (was 2026-11-24)")
  expect screen.contains("1 line is dated outside this month.")
  expect desk.press("e125\ry").contains("12-31 Sale 125.00 (was 2026-11-24 and 120.00)")
}

test "a duplicate is hinted at by its corrected date" {
  var work = month_of([], [on(1, -80, "RENT"), on(8, -80, "RENT")])
  work.accept(:correct_date(1, november_day(2)))
  var desk = Desk.new(work)
  expect desk.press("h").contains("Duplicate: 11-02 RENT -80.00 should be struck out")
}

// The sale should have been dated the 2nd. The lines are 0 to 2, in this order.
fn misdated_sale() -> Desk {
  Desk.new(
    month_of([on(4, 120, "", "TRANSFER")], [on(10, 80, "", "Till cash"), on(24, 120, "", "Sale")])
  )
}

const to_sale = right + down

fn Desk.dates(self) -> List<Text> { @app.work.lines.map(line => "{plain.date(line)}") }

test "a date that she corrects changes only after y, and the entry can then be matched" {
  var desk = misdated_sale()
  before = desk.app.work
  expect desk.press("a").contains("Made 0 clear matches.")
  expect desk.press(to_sale + "d2026-11-02\r\r").contains("2026-11-24 should be 2026-11-02")
  _ = desk.press(each("n", escape))
  expect desk.app.work == before and desk.app.mode is :browsing

  screen = desk.press("d2026-11-02\ry")
  expect screen.lines()[2].contains("11-02 Sale *120.00")
  expect screen.lines()[3].contains("11-10 Till cash 80.00")
  expect desk.app.selected_line() == 2 and screen.contains("Unexplained -80.00")
  expect desk.press("a").contains("Made 1 clear match.")
  expect desk.marks() == [:label("M1"), :blank, :label("M1")]
  expect report.text(desk.app.work, :unbroken).contains("2026-11-24 to 2026-11-02 Sale")
  expect desk.app.work.closing(:books) == 1200
}

test "a day's cash under the wrong week spoils two payouts until its date is corrected" {
  deposits = [on(9, 306, "", "COUNTER DEPOSIT"), on(16, 410, "", "COUNTER DEPOSIT")]
  cash: List<(Int, Amount)> = [(3, 101), (5, 103), (10, 200), (11, 102), (12, 210)]
  books = cash.map(((day, amount)) => on(day, amount, "", "Till cash"))
  var desk = Desk.new(month_of(deposits, books, [cash_rule]))
  expect desk.press("p").contains("There's no clear payout.")
  screen = desk.press(right + down.repeat(3) + "d2026-11-04\ryp")
  expect screen.contains("Match 2 payouts") and screen.contains("2026-11-04 Till cash 102.00")
  expect desk.press("y").contains("Reconciled")
}

test "anything but a real date is refused, and she's told what one looks like" {
  var desk = misdated_sale()
  before = desk.app.work
  typed = each(
    "2026-11-31",
    "2026-13-01",
    "soon",
    "",
    "2026-02-29",
    "2026-11-4",
    "2026/11/04",
    "04-11-2026",
    "26-11-04",
    "2026-11-04 12:00",
  )
  expect desk.press("{to_sale}d{typed}\r").contains("That isn't a real date such as 2026-11-04.")
  expect desk.press("").contains("Enter goes on, Esc cancels.")
  _ = desk.press("y" + escape)
  expect desk.app.work == before and desk.app.mode is :browsing
}

test "d is refused on the statement, and in a month that's been carried forward" {
  var desk = misdated_sale()
  expect desk.press("d").contains("Only the books can be corrected.")
  expect desk.app.mode is :browsing

  desk.app = App.new(desk.app.work, is_closed: true)
  expect desk.press(to_sale + "d").contains("has been carried forward")
  expect desk.app.mode is :browsing
}

test "any real date will do, and one undo takes it back" {
  var desk = misdated_sale()
  _ = desk.press("ratransfer\rsale\r0\r1\r")
  before = desk.app.work
  typed = each("2025-12-31", "2028-02-29", " 2026-12-01 ", "0000-01-01", "9999-12-31")
  expect desk.press("{to_sale}d{typed}\ry").contains("Sale *120.00")
  expect desk.dates()[2] == typed.trim() and desk.app.work.closing(:books) == 1200

  screen = desk.press("u")
  expect screen.contains("11-24 Sale 120.00") and not screen.contains("*")
  expect desk.app.work == before
}

test "corrected dates leave a month reconciled, and so does withdrawing them" {
  var desk = misdated_sale()
  expect desk.press("1" + right + "o1\r").contains("Reconciled")
  before = desk.app.work
  for (keys, till_date, sale_date) in [
    ("d2026-11-03\ry", "2026-11-10", "2026-11-03"),
    ("{down}d2026-11-30\ry", "2026-11-30", "2026-11-03"),
    ("wy", "2026-11-10", "2026-11-03"),
    ("{up}wy", "2026-11-10", "2026-11-24"),
  ] {
    expect desk.press(keys).contains("Reconciled")
    expect desk.dates() == ["2026-11-04", till_date, sale_date]
    expect desk.marks() == [:label("1"), :outstanding, :label("1")]
  }

  expect desk.app.work == before
}

test "a corrected date can make a tie, which is left to her" {
  books = [on(2, 120, "", "Sale"), on(24, 120, "", "Gift voucher")]
  var desk = Desk.new(month_of([on(4, 120, "", "TRANSFER")], books))
  expect desk.press("m").contains("One best candidate")
  _ = desk.press(escape)
  expect desk.press(right + down + "d2026-11-06\ry" + left + "m").count("Equally good:") == 2
  _ = desk.press(escape)
  expect desk.press("a").contains("Made 0 clear matches.")
}

test "an entry that she added can be given another date, and w still removes it" {
  var desk = Desk.new(month_of([on(30, -12, description: "Fee")], []))
  screen = desk.press("by" + right + "d2026-11-29\ry")
  expect screen.contains("✓M1 11-29 Fee *-12.00") and screen.contains("Reconciled")
  expect desk.press("w").contains("11-29 Fee -12.00 is taken out again")
  _ = desk.press("y")
  expect desk.app.work.lines.size == 1
}

test "the cursor follows an entry to its new place, however far off that is" {
  var desk = Desk.new(month_of([], [on(1, 7, "", "Moved")] + List.filled(60, on(15, 1))))
  _ = desk.press(each("", "f") + right + "d2026-11-30\ry")
  expect ui.highlighted_text(desk.render()).contains("11-30 Moved")
  expect desk.press("w").contains("11-30 Moved 7.00 goes back to 2026-11-01")
  _ = desk.press("y")
  expect ui.highlighted_text(desk.render()).contains("11-01 Moved")
}

test "d works just where e does, and changes that line's date and no amount, mark or figure" (
  worked: Worked,
  seed: u64,
  row: u8,
  date: Date,
) {
  var desk = Desk.new(each(worked.month(), payout_month(seed)))
  _ = desk.press(each("", "py") + each(left, right) + down.repeat(row % 8))
  (before, tally) = (desk.app.work, desk.app.tally)
  index = desk.app.selected_line() else panic("neither list is empty")
  takes_amount = desk.press("e").contains("Correct the amount")
  refusal = desk.app.notice
  _ = desk.press(escape)
  expect desk.press("d").contains("Correct the date") == takes_amount
  expect desk.app.notice == refusal
  if not takes_amount { return }

  expect desk.press("{date}\r").contains("{plain.date(before.lines[index])} should be {date}")
  expect desk.app.work == before
  _ = desk.press("y")
  now = desk.app.work
  expect desk.app.selected_line() == index and desk.app.tally == tally
  expect now.lines.size == before.lines.size
    and dates_on(now, :statement) == dates_on(before, :statement)
  for at, line in before.lines {
    expect plain.date(now.lines[at]) == if at == index { date } else { plain.date(line) }
    expect plain.amount(now.lines[at]) == plain.amount(line) and now.lines[at].mark == line.mark
  }
}
