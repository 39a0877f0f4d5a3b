// References are tested through the suggestions and matches that they lead to.
import ./samples { month_of, on }
import ./suggestions { choices_for, clear_count, match_clear_ones }

// Each part of a reference, in lower case and in upper.
const reference_parts: [(Str, Str); 6] = [
  ("inv", "INV"),
  ("207", "207"),
  ("7", "7"),
  ("é", "É"),
  ("чек", "ЧЕК"),
  ("票", "票"),
]

const prefixes: [Str; 5] = ["", "#", "№", "00", "«"]
const separators: [Str; 6] = ["", " ", "-", "/", "–", "\u{a0}"]

// One way to write a reference.
data Spelling { prefix: u8, separator: u8, is_upper: Bool }

fn Spelling.of(self, picks: [u8]) -> Text {
  parts = picks.map(pick => reference_parts[pick % reference_parts.size])
  joined = parts
    .map(((lower, upper)) => if @is_upper { upper } else { lower })
    .join(separators[@separator % separators.size])
  "{prefixes[@prefix % prefixes.size]}{joined}"
}

const joiners: [Str; 9] = [" ", ": ", ":", "/", "-", ".", "+", "–", "、"]
const neighbors: [Str; 4] = ["REF", "Линд", "55", "٥"]

// Each way that a list may give a cheque's number.
fn cheque(day: Int, number: u16) -> Entry {
  each(
    on(day, -80, "{number}"),
    on(day, -80, "CHQ {number}", "Printer"),
    on(day, -80, description: "CHEQUE 00{number}"),
    on(day, -80, "TX-{day}", "Check #{number} paid"),
    on(day, -80, description: "Printer, cheque no. {number}"),
    on(day, -80, description: "PRINTER/CHQ:{number}/PAID"),
    on(day, -80, description: "C.H.Q. {number}"),
  )
}

const series: [Str; 5] = ["INV", "PINV", "R", "счёт", "S/O"]

// Each way that a line may give a reference of letters and digits.
fn giving(letters: Str, separator: Str, number: Int) -> Entry {
  written = "{letters}{separator}{number}"
  each(
    on(5, 80, written),
    on(5, 80, "{written} Lind"),
    on(5, 80, "TX9", "Paid {written} today"),
    on(5, 80, "", "REF:{written}/LIND"),
    on(5, 80, "", "{written}A"),
    on(5, 80, "", "{letters}{separator}00{number} 12/11/2026"),
  )
}

test "a reference is found however it's padded, and in a description" {
  statement = each(on(20, -80, "#001041"), on(20, -80, "TX9", "CHEQUE 001041"))
  expect choices_for(statement, [on(19, -80, "1041")]).all[0].grade == :reference_and_date
  expect choices_for(on(20, -80, "inv 7"), [on(1, -80, "INV-7")]).all[0].grade == :reference
}

test "the entry that the bank names is matched, and not another with a closer date" {
  (statement, reference) = each(
    (on(20, 80, description: "TRANSFER INV 207"), "INV 207"),
    (on(20, 80, "ЧЕК-7"), "чек-7"),
    (on(20, 80, "№1041"), "1041"),
  )
  var work = month_of([statement], [on(4, 80, reference), on(19, 80, "INV 208")])
  expect match_clear_ones(edit work) == 1
  expect work.lines.map(line => line.is_free()) == [false, false, true]
}

test "an invoice is found though punctuation joins it to the next word" {
  description = each("TRANSFER REF:INV207", "TRANSFER REF/INV207", "INV207/LIND")
  var work = month_of(
    [on(26, 120, "", description)],
    [on(4, 120, "INV207", "Lind"), on(25, 120, "INV208", "Marsh")],
  )
  expect match_clear_ones(edit work) == 1
  expect work.lines.map(line => line.is_free()) == [false, false, true]
}

test "part of a date isn't a reference" {
  (statement, books) = (on(26, -30, "", "CARD 12/11/2026"), on(4, -30, "12", "Stationery"))
  expect choices_for(statement, [books]).all[0].grade == :amount_only
  expect clear_count(month_of([statement], [books])) == 0
}

test "a reference is recognized however each list spells it, and a longer one isn't taken for it" (
  picks: [u8; 4],
  count: u8,
  bank: Spelling,
  shop: Spelling,
) {
  parts = picks.first_items(1 + count % 4)
  (theirs, ours) = (bank.of(parts), shop.of(parts))
  statement = each(on(20, 80, theirs), on(20, 80, description: "Paid {theirs} today"))
  grades = choices_for(statement, [on(4, 80, ours), on(4, 80, "{ours}9")]).all
    .map(found => (found.books[0], found.grade))
  expect grades == [(1, :reference), (2, :amount_only)]

  bundled = choices_for(statement, [on(4, 30, ours), on(4, 50, theirs)])
  expect bundled.all.map(found => found.grade) == [:reference_bundle]
}

test "a reference is found whatever joins it to its neighbors, unless that makes a longer number" (
  picks: [u8; 4],
  count: u8,
  spelling: Spelling,
  beside: [u8; 2],
  joins: [u8; 2],
) {
  reference = Spelling { ..spelling, prefix: 0 }.of(picks.first_items(1 + count % 4))
  [before, after] = beside.map(pick => neighbors[pick % neighbors.size]) else panic("it has two")
  [left, right] = joins.map(pick => joiners[pick % joiners.size]) else panic("it has two")
  is_swallowed = (before is "55" | "٥" and not left.contains(" ") and reference[0].is_digit())
    or (after is "55" | "٥" and not right.contains(" ") and reference.ends_with("7"))

  statement = on(20, 80, description: "{before}{left}{reference}{right}{after}")
  grades = choices_for(statement, [on(4, 80, reference)]).all.map(found => found.grade)
  expect grades == if is_swallowed { [:amount_only] } else { [:reference] }

  bundled = choices_for(statement, [on(4, 30, reference), on(4, 50, reference)])
  expect bundled.all.is_empty() == is_swallowed
}

test "a reference with no space in it is found however many parts it has" (picks: [u8; 8]) {
  reference = Spelling { prefix: 0, separator: 2, is_upper: true }.of(picks)
  statement = on(20, 80, description: "Paid {reference} today")
  expect choices_for(statement, [on(4, 80, reference)]).all[0].grade == :reference
}

test "blank references aren't the same reference" {
  expect choices_for(on(20, -80, "000", "a - b"), [on(1, -80)]).all[0].grade == :amount_only
}

test "another cheque's number outweighs a close date" {
  expect choices_for(on(20, -80, "1041"), [on(20, -80, "1042")]).all[0].grade == :amount_only
}

test "a cheque that the statement only numbers in its description isn't matched with another" {
  expect clear_count(month_of([on(5, -80, description: "CHEQUE 001041")], [on(4, -80, "1042")]))
    == 0
}

test "two cheques are matched in bulk exactly when they have one number, wherever it's written" (
  number: u16,
  other: u16,
) {
  if number == 0 or other == 0 { return }
  in_books = each(number, other)
  (bank, shop) = (cheque(5, number), cheque(4, in_books))
  references_disagree = bank.reference == "TX-5" and shop.reference == "TX-4"
  expect clear_count(month_of([bank], [shop]))
    == if in_books == number and not references_disagree { 1 } else { 0 }
}

test "an entry's own number doesn't outweigh the cheque's that both lists give" {
  statement = on(5, -80, description: "CHEQUE 001041")
  expect clear_count(month_of([statement], [on(4, -80, "77", "Cheque 1041")])) == 1
}

test "a number in a description that isn't a cheque's doesn't outweigh a close date" {
  description = each("CARD 4921 PAPER CO", "CHECK CARD 4921", "CHEQUE DEPOSIT")
  expect clear_count(month_of([on(5, -80, "", description)], [on(4, -80, "1042")])) == 1
}

test "a payment for one invoice isn't matched with another by their dates" {
  statement = each(
    on(6, 120, "", "TRANSFER INV-207"),
    on(6, 120, "", "TRANSFER INV 207"),
    on(6, 120, "INV-207", "TRANSFER"),
  )
  books = [on(4, 120, "INV-208", "Lind")]
  expect clear_count(month_of([statement], books)) == 0
  expect choices_for(statement, books).all.map(found => found.grade.reason)
    == ["only the amount agrees"]
}

test "the bank's own reference doesn't outweigh a close date" {
  expect clear_count(
    month_of([on(6, 120, "FPI88213", "TRANSFER")], [on(4, 120, "INV-208", "Lind")])
  ) == 1
}

test "close dates make a match unless the other line has the same letters with another number" (
  letters: [u8; 2],
  numbers: [u16; 2],
  separator: u8,
) {
  ours = series[letters[0] % series.size]
  theirs = each(ours, series[letters[1] % series.size])
  number = each(numbers)
  one = on(4, 80, "{unicode.lower(ours)}-{numbers[0]}")
  other = giving(theirs, separators[separator % separators.size], number)
  expected = if theirs == ours and number != numbers[0] { 0 } else { 1 }
  expect clear_count(month_of([one], [other])) == expected
    and clear_count(month_of([other], [one])) == expected
}

test "a line that names an invoice among others is matched with it" {
  expect clear_count(month_of([on(6, 120, "", "INV-207 INV-208")], [on(4, 120, "INV-208")])) == 1
}

test "close dates don't decide between two entries in favor of one that disagrees" {
  statement = on(26, 120, "AC55", "TRANSFER INV-207")
  books = [on(4, 120, "INV-207"), on(25, 120, "INV-208", "Account AC55")]
  expect clear_count(month_of([statement], books)) == 0
}

test "the bank's own number doesn't disagree with one that its line names" {
  statement = on(5, -80, "88213", "PAYMENT 1041")
  expect choices_for(statement, [on(4, -80, "1041")]).all[0].grade == :reference_and_date
}

test "an accent or a vowel sign tells two references apart" {
  (one, other) = each(("é1", "e1"), ("e\u{301}1", "e1"), ("कि7", "का7"))
  expect reference_key(one) != reference_key(other)
}
