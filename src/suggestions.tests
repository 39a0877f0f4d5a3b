import random
import unicode
import ./money { Amount }
import ./plain_matching
import ./samples {
  Crowded, crowded_month, mistyped_month, month_of, november_day, on, payout_month,
}

// The one statement line is line 0, so the books' lines count from 1.
fn choices_for(statement: Entry, books: [Entry]) -> Choices {
  Finder.new(month_of([statement], books).lines).choices(0)
}

fn Choices.books(self) -> List<List<Size>> { @all.map(suggestion => suggestion.books) }

// Returns how many matches `a` makes.
pub fn clear_count(take work: Reconciliation) -> Size { match_clear_ones(edit work) }

test "a reference beats a date, and a date beats the amount alone" {
  choices = choices_for(on(20, -80, "1041"), [
    on(14, -80),
    on(15, -80),
    on(19, -80),
    on(2, -80, "1041"),
    on(20, -80.01),
    on(20, 80),
  ])
  expect choices.books() == [[4], [3], [2], [1]] and choices.best_count == 1
  expect choices.all.map(found => found.grade) == [:reference, :date, :date, :amount_only]
}

test "a reference is found however it's padded, and in a description" {
  statement = each(on(20, -80, "#001041"), on(20, -80, "TX9", "CHEQUE 001041"))
  expect choices_for(statement, [on(19, -80, "1041")]).all[0].grade == :reference_and_date
  expect choices_for(on(20, -80, "inv 7"), [on(1, -80, "INV-7")]).all[0].grade == :reference
}

test "the entry that the bank names is matched, and not another with a closer date" {
  (statement, reference) = each(
    (on(20, 80, description: "TRANSFER INV 207"), "INV 207"),
    (on(20, 80, "ЧЕК-7"), "чек-7"),
    (on(20, 80, "№1041"), "1041"),
  )
  var work = month_of([statement], [on(4, 80, reference), on(19, 80, "INV 208")])
  expect match_clear_ones(edit work) == 1
  expect work.lines.map(line => line.is_free()) == [false, false, true]
}

test "an invoice is found though punctuation joins it to the next word" {
  description = each("TRANSFER REF:INV207", "TRANSFER REF/INV207", "INV207/LIND")
  var work = month_of(
    [on(26, 120, "", description)],
    [on(4, 120, "INV207", "Lind"), on(25, 120, "INV208", "Marsh")],
  )
  expect match_clear_ones(edit work) == 1
  expect work.lines.map(line => line.is_free()) == [false, false, true]
}

test "part of a date isn't a reference" {
  (statement, books) = (on(26, -30, "", "CARD 12/11/2026"), on(4, -30, "12", "Stationery"))
  expect choices_for(statement, [books]).all[0].grade == :amount_only
  expect clear_count(month_of([statement], [books])) == 0
}

// Each part of a reference, in lower case and in upper.
const reference_parts: [(Str, Str); 6] = [
  ("inv", "INV"),
  ("207", "207"),
  ("7", "7"),
  ("é", "É"),
  ("чек", "ЧЕК"),
  ("票", "票"),
]

const prefixes: [Str; 5] = ["", "#", "№", "00", "«"]
const separators: [Str; 6] = ["", " ", "-", "/", "–", "\u{a0}"]

// One way to write a reference.
data Spelling { prefix: u8, separator: u8, is_upper: Bool }

fn Spelling.of(self, picks: [u8]) -> Text {
  parts = picks.map(pick => reference_parts[pick % reference_parts.size])
  joined = parts
    .map(((lower, upper)) => if @is_upper { upper } else { lower })
    .join(separators[@separator % separators.size])
  "{prefixes[@prefix % prefixes.size]}{joined}"
}

test "a reference is recognized however each list spells it, and a longer one isn't taken for it" (
  picks: [u8; 4],
  count: u8,
  bank: Spelling,
  shop: Spelling,
) {
  parts = picks.first_items(1 + count % 4)
  (theirs, ours) = (bank.of(parts), shop.of(parts))
  statement = each(on(20, 80, theirs), on(20, 80, description: "Paid {theirs} today"))
  grades = choices_for(statement, [on(4, 80, ours), on(4, 80, "{ours}9")]).all
    .map(found => (found.books[0], found.grade))
  expect grades == [(1, :reference), (2, :amount_only)]

  bundled = choices_for(statement, [on(4, 30, ours), on(4, 50, theirs)])
  expect bundled.all.map(found => found.grade) == [:reference_bundle]
}

const joiners: [Str; 9] = [" ", ": ", ":", "/", "-", ".", "+", "–", "、"]
const neighbors: [Str; 4] = ["REF", "Линд", "55", "٥"]

test "a reference is found whatever joins it to its neighbors, unless that makes a longer number" (
  picks: [u8; 4],
  count: u8,
  spelling: Spelling,
  beside: [u8; 2],
  joins: [u8; 2],
) {
  reference = Spelling { ..spelling, prefix: 0 }.of(picks.first_items(1 + count % 4))
  [before, after] = beside.map(pick => neighbors[pick % neighbors.size]) else panic("it has two")
  [left, right] = joins.map(pick => joiners[pick % joiners.size]) else panic("it has two")
  is_swallowed = (before is "55" | "٥" and not left.contains(" ") and reference[0].is_digit())
    or (after is "55" | "٥" and not right.contains(" ") and reference.ends_with("7"))

  statement = on(20, 80, description: "{before}{left}{reference}{right}{after}")
  grades = choices_for(statement, [on(4, 80, reference)]).all.map(found => found.grade)
  expect grades == if is_swallowed { [:amount_only] } else { [:reference] }

  bundled = choices_for(statement, [on(4, 30, reference), on(4, 50, reference)])
  expect bundled.all.is_empty() == is_swallowed
}

test "a reference with no space in it is found however many parts it has" (picks: [u8; 8]) {
  reference = Spelling { prefix: 0, separator: 2, is_upper: true }.of(picks)
  statement = on(20, 80, description: "Paid {reference} today")
  expect choices_for(statement, [on(4, 80, reference)]).all[0].grade == :reference
}

test "blank references aren't the same reference" {
  expect choices_for(on(20, -80, "000", "a - b"), [on(1, -80)]).all[0].grade == :amount_only
}

test "another cheque's number outweighs a close date" {
  expect choices_for(on(20, -80, "1041"), [on(20, -80, "1042")]).all[0].grade == :amount_only
}

test "a cheque that the statement only numbers in its description isn't matched with another" {
  expect clear_count(month_of([on(5, -80, description: "CHEQUE 001041")], [on(4, -80, "1042")]))
    == 0
}

// Each way that a list may give a cheque's number.
fn cheque(day: Int, number: u16) -> Entry {
  each(
    on(day, -80, "{number}"),
    on(day, -80, "CHQ {number}", "Printer"),
    on(day, -80, description: "CHEQUE 00{number}"),
    on(day, -80, "TX-{day}", "Check #{number} paid"),
    on(day, -80, description: "Printer, cheque no. {number}"),
    on(day, -80, description: "PRINTER/CHQ:{number}/PAID"),
    on(day, -80, description: "C.H.Q. {number}"),
  )
}

test "two cheques are matched in bulk exactly when they have one number, wherever it's written" (
  number: u16,
  other: u16,
) {
  if number == 0 or other == 0 { return }
  in_books = each(number, other)
  (bank, shop) = (cheque(5, number), cheque(4, in_books))
  references_disagree = bank.reference == "TX-5" and shop.reference == "TX-4"
  expect clear_count(month_of([bank], [shop]))
    == if in_books == number and not references_disagree { 1 } else { 0 }
}

test "an entry's own number doesn't outweigh the cheque's that both lists give" {
  statement = on(5, -80, description: "CHEQUE 001041")
  expect clear_count(month_of([statement], [on(4, -80, "77", "Cheque 1041")])) == 1
}

test "a number in a description that isn't a cheque's doesn't outweigh a close date" {
  description = each("CARD 4921 PAPER CO", "CHECK CARD 4921", "CHEQUE DEPOSIT")
  expect clear_count(month_of([on(5, -80, "", description)], [on(4, -80, "1042")])) == 1
}

test "a payment for one invoice isn't matched with another by their dates" {
  statement = each(
    on(6, 120, "", "TRANSFER INV-207"),
    on(6, 120, "", "TRANSFER INV 207"),
    on(6, 120, "INV-207", "TRANSFER"),
  )
  books = [on(4, 120, "INV-208", "Lind")]
  expect clear_count(month_of([statement], books)) == 0
  expect choices_for(statement, books).all.map(found => found.grade.reason)
    == ["only the amount agrees"]
}

test "the bank's own reference doesn't outweigh a close date" {
  expect clear_count(
    month_of([on(6, 120, "FPI88213", "TRANSFER")], [on(4, 120, "INV-208", "Lind")])
  ) == 1
}

const series: [Str; 5] = ["INV", "PINV", "R", "счёт", "S/O"]

// Each way that a line may give a reference of letters and digits.
fn giving(letters: Str, separator: Str, number: Int) -> Entry {
  written = "{letters}{separator}{number}"
  each(
    on(5, 80, written),
    on(5, 80, "{written} Lind"),
    on(5, 80, "TX9", "Paid {written} today"),
    on(5, 80, "", "REF:{written}/LIND"),
    on(5, 80, "", "{written}A"),
    on(5, 80, "", "{letters}{separator}00{number} 12/11/2026"),
  )
}

test "close dates make a match unless the other line has the same letters with another number" (
  letters: [u8; 2],
  numbers: [u16; 2],
  separator: u8,
) {
  ours = series[letters[0] % series.size]
  theirs = each(ours, series[letters[1] % series.size])
  number = each(numbers)
  one = on(4, 80, "{unicode.lower(ours)}-{numbers[0]}")
  other = giving(theirs, separators[separator % separators.size], number)
  expected = if theirs == ours and number != numbers[0] { 0 } else { 1 }
  expect clear_count(month_of([one], [other])) == expected
    and clear_count(month_of([other], [one])) == expected
}

test "a line that names an invoice among others is matched with it" {
  expect clear_count(month_of([on(6, 120, "", "INV-207 INV-208")], [on(4, 120, "INV-208")])) == 1
}

test "close dates don't decide between two entries in favor of one that disagrees" {
  statement = on(26, 120, "AC55", "TRANSFER INV-207")
  books = [on(4, 120, "INV-207"), on(25, 120, "INV-208", "Account AC55")]
  expect clear_count(month_of([statement], books)) == 0
}

test "the bank's own number doesn't disagree with one that its line names" {
  statement = on(5, -80, "88213", "PAYMENT 1041")
  expect choices_for(statement, [on(4, -80, "1041")]).all[0].grade == :reference_and_date
}

test "equally good candidates are all among the best" {
  choices = choices_for(on(10, 45), [on(7, 45), on(9, 45), on(11, 45), on(9, 45)])
  expect choices.books() == [[2], [3], [4], [1]] and choices.best_count == 3
}

test "a line that has a mark is neither offered nor offered anything" {
  var work = month_of([on(4, 45)], [on(4, 45)])
  work.set_mark(1, each(:label("A"), :outstanding))
  expect Finder.new(work.lines).choices(each(0, 1)).all.is_empty()
}

test "a deposit is made of up to five receipts from the week before it" {
  receipts = [on(3, 1), on(4, 2), on(5, 4), on(6, 8), on(10, 16), on(10, 32)]
  expect choices_for(on(10, 31), receipts).books() == [[1, 2, 3, 4, 5]]
  expect choices_for(on(10, 63), receipts).all.is_empty()
  expect choices_for(on(11, 3), receipts).all.is_empty()
  expect choices_for(on(9, 24), receipts).all.is_empty()
}

test "payments are bundled too, but not with receipts" {
  expect choices_for(on(5, -30), [on(4, -10), on(4, -20), on(4, 10), on(4, -40)]).books()
    == [[1, 2]]
}

test "bundles of one size are equally good, and larger ones are weaker" {
  choices = choices_for(on(5, 100), [on(4, 60), on(4, 40), on(4, 70), on(4, 30), on(4, 10)])
  expect choices.books().first_items(2).sorted() == [[1, 2], [3, 4]]
  expect choices.books()[2..] == [[1, 4, 5]] and choices.best_count == 2
}

test "any number of receipts with the deposit's reference make a bundle" {
  receipts = List.filled(8, on(1, 10, "S-12")) + [on(1, -5, "s12"), on(20, 75)]
  choices = choices_for(on(20, 75, description: "Paying-in S12"), receipts)
  expect choices.books() == [[1, 2, 3, 4, 5, 6, 7, 8, 9], [10]] and choices.best_count == 1
}

test "a receipt is offered the bundles that it's in" {
  books = [on(4, 60), on(4, 40), on(4, 10), on(1, 1, "S1"), on(1, 2, "S1")]
  finder = Finder.new(month_of([on(5, 100), on(6, 70), on(30, 3, "S1")], books).lines)
  expect finder.choices(3).all.map(found => found.lines()) == [[0, 3, 4], [1, 3, 5]]
  expect finder.choices(7).all.map(found => found.lines()) == [[2, 6, 7]]
}

test "a search with too many answers says that there may be more" {
  choices = choices_for(on(5, 30), List.filled(40, on(4, 10)))
  expect choices.all.size == max_bundles and choices.may_have_more
}

test "every suggestion has the line, and would be accepted as a match" (
  statement: List<Crowded>,
  books: List<Crowded>,
) {
  work = crowded_month(statement, books)
  finder = Finder.new(work.lines)
  for index in 0..work.lines.size {
    all = finder.choices(index).all
    expect Set.of(all.map(suggestion => suggestion.lines())).size == all.size
    for suggestion in all {
      var matched = copy work
      matched.add_match(suggestion.lines(), "A")
      expect matched.lines[index].has_label("A")
    }
  }
}

test "clear matches are made in bulk" {
  expect clear_count(
    month_of([on(4, 45), on(25, 45), on(28, -80, "7")], [on(3, 45), on(24, 45), on(1, -80, "7")])
  ) == 3
  expect clear_count(month_of([on(4, 45, "S1")], [on(3, 40, "S1"), on(3, 5, "S1")])) == 1
}

test "a rival on either side leaves the choice to her, even one that's a day further off" {
  expect clear_count(month_of([on(4, 45)], [on(4, 45), on(3, 45)])) == 0
  expect clear_count(month_of([on(4, 45), on(3, 45)], [on(4, 45)])) == 0
}

test "what may be a coincidence is left to her" {
  expect clear_count(month_of([on(4, 45)], [on(3, 40), on(3, 5)])) == 0
  expect clear_count(month_of([on(24, 45)], [on(3, 45)])) == 0
}

test "one payday isn't matched with another, or with anything weaker" {
  (statement, wages) = (on(28, -900, "WAGES", "Pay"), on(22, -900, "WAGES", "Pay"))
  books = [wages, on(27, -900, "", "Rent")].first_items(each(1, 2))
  expect clear_count(month_of([statement], books)) == 0
  best = choices_for(statement, books).all[0]
  expect best.books == [1] and best.grade.reason == "same reference"
  expect clear_count(month_of([on(27, -900, "WAGES", "Pay")], [wages])) == 1
}

test "a reference alone makes a match at any distance only if it has a digit" (days: [u8; 2]) {
  (bank_day, shop_day) = (1 + Int(days[0]) % 30, 1 + Int(days[1]) % 30)
  (reference, is_numbered) =
    each(("WAGES", false), ("Нал. сбор", false), ("WAGES 47", true), ("7", true), ("أجر٧", true))
  one = on(shop_day, -900, reference)
  other = each(on(bank_day, -900, reference), on(bank_day, -900, "TX9", "BACS:{reference} paid"))
  expected = if is_numbered or (bank_day - shop_day).abs() <= 5 { 1 } else { 0 }
  expect clear_count(month_of([one], [other])) == expected
    and clear_count(month_of([other], [one])) == expected
}

test "a pair that also shares a numbered reference or a cheque is matched at any distance" {
  (statement, entry) = each(
    (on(28, 120, "LIND", "INV-208"), on(2, 120, "INV-208", "Lind")),
    (on(28, -900, "WAGES", "CHEQUE 1041"), on(2, -900, "WAGES", "Cheque 1041")),
  )
  expect clear_count(month_of([statement], [entry])) == 1
}

test "a reference that comes round again doesn't pair two lines that disagree" {
  (statement, entry) = each(
    (on(6, 120, "LIND", "TRANSFER INV-207"), on(4, 120, "INV-208", "Lind")),
    (on(6, -900, "WAGES", "CHEQUE 1041"), on(4, -900, "WAGES", "Cheque 1042")),
  )
  expect clear_count(month_of([statement], [entry])) == 0
}

test "a bundle whose reference has no digit is still matched at any distance" {
  expect clear_count(
    month_of([on(28, -900, "WAGES")], [on(2, -400, "WAGES"), on(2, -500, "WAGES")])
  ) == 1
}

test "a match by reference can clear the way for one by date" {
  expect clear_count(month_of([on(4, 45, "A"), on(4, 45)], [on(3, 45, "A"), on(3, 45)])) == 2
}

// Returns the entries that are matched in bulk, in an order that doesn't depend on the lists'.
fn matched_in_bulk(take work: Reconciliation) -> List<Text> {
  _ = match_clear_ones(edit work)
  work.lines
    .filter(line => line.mark is not :blank)
    .map(line => "{line.side} {line.summary()}")
    .sorted()
}

test "the order of the rows never decides a match" (statement: [Crowded; 5], books: [Crowded; 7]) {
  expect matched_in_bulk(crowded_month(statement, books))
    == matched_in_bulk(crowded_month(statement.reversed(), books.reversed()))
}

test "a line that has a twin is never matched alone" (
  statement: [Crowded; 5],
  books: [Crowded; 6],
) {
  var work = crowded_month(statement, books.map(each => each) + [books[0]])
  _ = match_clear_ones(edit work)
  expect work.lines[5].mark == work.lines[11].mark
}

// Returns a month in which there are many rivals of every grade, and some lines are marked already.
// One has had its date corrected.
fn tangled_month(seed: u64) -> Reconciliation {
  var rng = random.new(seed)
  statement = List.filled_by(4, _ => tangled_entry(edit rng, [1, 2, 3, 3, 4, 5, -2, 0]))
  books = List.filled_by(7, _ => tangled_entry(edit rng, [1, 1, 1, 2, 2, 3, -1, 0]))
  var work = month_of(statement, books)
  marks: List<Mark> = [:blank, :outstanding, :label("M1"), :label("A")]
  for _ in 0..2 { work.set_mark(rng.below(11), marks[rng.below(4)]) }
  work.accept(:correct_date(4 + rng.below(7), november_day(1 + rng.below(10))))
  work
}

const tangled_references: [Str; 11] = ["", "", "", "1", "#01", "2", "A", "a", "a-2", "A1", "B1"]
const tangled_descriptions: [Str; 8] = ["", "", "", "Sale", "Slip 001", "A 2", "Ref:A2/Bo", "1/2"]

fn tangled_entry(edit rng: random.Rng, amounts: [Amount; 8]) -> Entry {
  on(
    1 + rng.below(10),
    amounts[rng.below(8)],
    tangled_references[rng.below(11)],
    tangled_descriptions[rng.below(8)],
  )
}

fn in_order(found: [Suggestion]) -> List<Suggestion> { found.sorted_by(each => each.lines()) }

test "a line is offered just what trying every group finds, with all the best together" (
  seed: u64,
) {
  work = each(tangled_month(seed), payout_month(seed))
  finder = Finder.new(work.lines, work.rules)
  candidates = plain_matching.with_payouts(work.lines, work.rules)
  for index in 0..work.lines.size {
    (choices, offered) = (finder.choices(index), plain_matching.offered(candidates, index))
    expect in_order(choices.all) == in_order(offered) and not choices.may_have_more

    ranks = choices.all.map(each => plain_matching.rank(each))
    expect ranks.is_sorted() and choices.best_count == ranks.count(rank => rank == ranks[0])
  }
}

test "the matches made in bulk are just the clear ones, and her own marks stay" (seed: u64) {
  before = each(tangled_month(seed), payout_month(seed), mistyped_month(seed))
  var work = copy before, made = Map<Label, List<Size>>()
  count = match_clear_ones(edit work)
  for index, line in work.lines {
    if line == before.lines[index] { continue }
    :label(label) = line.mark else panic("it only gives labels")
    expect before.lines[index].mark is :blank and before.lines.all(each => each.mark != line.mark)
    made.get_or_insert(label, []).push(index)
  }

  expect made.values().sorted() == plain_matching.clear_matches(before.lines, before.rules).sorted()
  expect count == made.size
}

test "the payouts taken in bulk are just the clear ones" (seed: u64) {
  work = payout_month(seed)
  expect Finder.new(work.lines, work.rules).clear_payouts().sorted_by(each => each.statement)
    == plain_matching.clear_payouts(work.lines, work.rules).sorted_by(each => each.statement)
}
