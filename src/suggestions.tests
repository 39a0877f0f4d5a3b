import random
import ./entries { Entry }
import ./money { Amount }
import ./plain_matching
import ./samples {
  Crowded, crowded_month, mistyped_month, month_of, november_day, on, payout_month,
}

// The one statement line is line 0, so the books' lines count from 1.
pub fn choices_for(statement: Entry, books: [Entry]) -> Choices {
  Finder.new(month_of([statement], books).lines).choices(0)
}

fn Choices.books(self) -> List<List<Size>> { @all.map(suggestion => suggestion.books) }

// Returns how many matches `a` makes.
pub fn clear_count(take work: Reconciliation) -> Size { match_clear_ones(edit work) }

test "a reference beats a date, and a date beats the amount alone" {
  choices = choices_for(on(20, -80, "1041"), [
    on(14, -80),
    on(15, -80),
    on(19, -80),
    on(2, -80, "1041"),
    on(20, -80.01),
    on(20, 80),
  ])
  expect choices.books() == [[4], [3], [2], [1]] and choices.best_count == 1
  expect choices.all.map(found => found.grade) == [:reference, :date, :date, :amount_only]
}

test "equally good candidates are all among the best" {
  choices = choices_for(on(10, 45), [on(7, 45), on(9, 45), on(11, 45), on(9, 45)])
  expect choices.books() == [[2], [3], [4], [1]] and choices.best_count == 3
}

test "a line that has a mark is neither offered nor offered anything" {
  var work = month_of([on(4, 45)], [on(4, 45)])
  work.set_mark(1, each(:label("A"), :outstanding))
  expect Finder.new(work.lines).choices(each(0, 1)).all.is_empty()
}

test "a deposit is made of up to five receipts from the week before it" {
  receipts = [on(3, 1), on(4, 2), on(5, 4), on(6, 8), on(10, 16), on(10, 32)]
  expect choices_for(on(10, 31), receipts).books() == [[1, 2, 3, 4, 5]]
  expect choices_for(on(10, 63), receipts).all.is_empty()
  expect choices_for(on(11, 3), receipts).all.is_empty()
  expect choices_for(on(9, 24), receipts).all.is_empty()
}

test "payments are bundled too, but not with receipts" {
  expect choices_for(on(5, -30), [on(4, -10), on(4, -20), on(4, 10), on(4, -40)]).books()
    == [[1, 2]]
}

test "bundles of one size are equally good, and larger ones are weaker" {
  choices = choices_for(on(5, 100), [on(4, 60), on(4, 40), on(4, 70), on(4, 30), on(4, 10)])
  expect choices.books().first_items(2).sorted() == [[1, 2], [3, 4]]
  expect choices.books()[2..] == [[1, 4, 5]] and choices.best_count == 2
}

test "any number of receipts with the deposit's reference make a bundle" {
  receipts = List.filled(8, on(1, 10, "S-12")) + [on(1, -5, "s12"), on(20, 75)]
  choices = choices_for(on(20, 75, description: "Paying-in S12"), receipts)
  expect choices.books() == [[1, 2, 3, 4, 5, 6, 7, 8, 9], [10]] and choices.best_count == 1
}

test "a receipt is offered the bundles that it's in" {
  books = [on(4, 60), on(4, 40), on(4, 10), on(1, 1, "S1"), on(1, 2, "S1")]
  finder = Finder.new(month_of([on(5, 100), on(6, 70), on(30, 3, "S1")], books).lines)
  expect finder.choices(3).all.map(found => found.lines()) == [[0, 3, 4], [1, 3, 5]]
  expect finder.choices(7).all.map(found => found.lines()) == [[2, 6, 7]]
}

test "a search with too many answers says that there may be more" {
  choices = choices_for(on(5, 30), List.filled(40, on(4, 10)))
  expect choices.all.size == max_bundles and choices.may_have_more
}

test "every suggestion has the line, and would be accepted as a match" (
  statement: List<Crowded>,
  books: List<Crowded>,
) {
  work = crowded_month(statement, books)
  finder = Finder.new(work.lines)
  for index in 0..work.lines.size {
    all = finder.choices(index).all
    expect Set.of(all.map(suggestion => suggestion.lines())).size == all.size
    for suggestion in all {
      var matched = copy work
      matched.add_match(suggestion.lines(), "A")
      expect matched.lines[index].has_label("A")
    }
  }
}

test "clear matches are made in bulk" {
  expect clear_count(
    month_of([on(4, 45), on(25, 45), on(28, -80, "7")], [on(3, 45), on(24, 45), on(1, -80, "7")])
  ) == 3
  expect clear_count(month_of([on(4, 45, "S1")], [on(3, 40, "S1"), on(3, 5, "S1")])) == 1
}

test "a rival on either side leaves the choice to her, even one that's a day further off" {
  expect clear_count(month_of([on(4, 45)], [on(4, 45), on(3, 45)])) == 0
  expect clear_count(month_of([on(4, 45), on(3, 45)], [on(4, 45)])) == 0
}

test "what may be a coincidence is left to her" {
  expect clear_count(month_of([on(4, 45)], [on(3, 40), on(3, 5)])) == 0
  expect clear_count(month_of([on(24, 45)], [on(3, 45)])) == 0
}

test "one payday isn't matched with another, or with anything weaker" {
  (statement, wages) = (on(28, -900, "WAGES", "Pay"), on(22, -900, "WAGES", "Pay"))
  books = [wages, on(27, -900, "", "Rent")].first_items(each(1, 2))
  expect clear_count(month_of([statement], books)) == 0
  best = choices_for(statement, books).all[0]
  expect best.books == [1] and best.grade.reason == "same reference"
  expect clear_count(month_of([on(27, -900, "WAGES", "Pay")], [wages])) == 1
}

test "a reference alone makes a match at any distance only if it has a digit" (days: [u8; 2]) {
  (bank_day, shop_day) = (1 + Int(days[0]) % 30, 1 + Int(days[1]) % 30)
  (reference, is_numbered) =
    each(("WAGES", false), ("Нал. сбор", false), ("WAGES 47", true), ("7", true), ("أجر٧", true))
  one = on(shop_day, -900, reference)
  other = each(on(bank_day, -900, reference), on(bank_day, -900, "TX9", "BACS:{reference} paid"))
  expected = if is_numbered or (bank_day - shop_day).abs() <= 5 { 1 } else { 0 }
  expect clear_count(month_of([one], [other])) == expected
    and clear_count(month_of([other], [one])) == expected
}

test "a pair that also shares a numbered reference or a cheque is matched at any distance" {
  (statement, entry) = each(
    (on(28, 120, "LIND", "INV-208"), on(2, 120, "INV-208", "Lind")),
    (on(28, -900, "WAGES", "CHEQUE 1041"), on(2, -900, "WAGES", "Cheque 1041")),
  )
  expect clear_count(month_of([statement], [entry])) == 1
}

test "a reference that comes round again doesn't pair two lines that disagree" {
  (statement, entry) = each(
    (on(6, 120, "LIND", "TRANSFER INV-207"), on(4, 120, "INV-208", "Lind")),
    (on(6, -900, "WAGES", "CHEQUE 1041"), on(4, -900, "WAGES", "Cheque 1042")),
  )
  expect clear_count(month_of([statement], [entry])) == 0
}

test "a bundle whose reference has no digit is still matched at any distance" {
  expect clear_count(
    month_of([on(28, -900, "WAGES")], [on(2, -400, "WAGES"), on(2, -500, "WAGES")])
  ) == 1
}

test "a match by reference can clear the way for one by date" {
  expect clear_count(month_of([on(4, 45, "A"), on(4, 45)], [on(3, 45, "A"), on(3, 45)])) == 2
}

// Returns the entries that are matched in bulk, in an order that doesn't depend on the lists'.
fn matched_in_bulk(take work: Reconciliation) -> List<Text> {
  _ = match_clear_ones(edit work)
  work.lines
    .filter(line => line.mark is not :blank)
    .map(line => "{line.side} {line.summary()}")
    .sorted()
}

test "the order of the rows never decides a match" (statement: [Crowded; 5], books: [Crowded; 7]) {
  expect matched_in_bulk(crowded_month(statement, books))
    == matched_in_bulk(crowded_month(statement.reversed(), books.reversed()))
}

test "a line that has a twin is never matched alone" (
  statement: [Crowded; 5],
  books: [Crowded; 6],
) {
  var work = crowded_month(statement, books.map(each => each) + [books[0]])
  _ = match_clear_ones(edit work)
  expect work.lines[5].mark == work.lines[11].mark
}

// Returns a month in which there are many rivals of every grade, and some lines are marked already.
// One has had its date corrected.
fn tangled_month(seed: u64) -> Reconciliation {
  var rng = random.new(seed)
  statement = List.filled_by(4, _ => tangled_entry(edit rng, [1, 2, 3, 3, 4, 5, -2, 0]))
  books = List.filled_by(7, _ => tangled_entry(edit rng, [1, 1, 1, 2, 2, 3, -1, 0]))
  var work = month_of(statement, books)
  marks: List<Mark> = [:blank, :outstanding, :label("M1"), :label("A")]
  for _ in 0..2 { work.set_mark(rng.below(11), marks[rng.below(4)]) }
  work.accept(:correct_date(4 + rng.below(7), november_day(1 + rng.below(10))))
  work
}

const tangled_references: [Str; 11] = ["", "", "", "1", "#01", "2", "A", "a", "a-2", "A1", "B1"]
const tangled_descriptions: [Str; 8] = ["", "", "", "Sale", "Slip 001", "A 2", "Ref:A2/Bo", "1/2"]

fn tangled_entry(edit rng: random.Rng, amounts: [Amount; 8]) -> Entry {
  on(
    1 + rng.below(10),
    amounts[rng.below(8)],
    tangled_references[rng.below(11)],
    tangled_descriptions[rng.below(8)],
  )
}

fn in_order(found: [Suggestion]) -> List<Suggestion> { found.sorted_by(each => each.lines()) }

test "a line is offered just what trying every group finds, with all the best together" (
  seed: u64,
) {
  work = each(tangled_month(seed), payout_month(seed))
  finder = Finder.new(work.lines, work.rules)
  candidates = plain_matching.with_payouts(work.lines, work.rules)
  for index in 0..work.lines.size {
    (choices, offered) = (finder.choices(index), plain_matching.offered(candidates, index))
    expect in_order(choices.all) == in_order(offered) and not choices.may_have_more

    ranks = choices.all.map(each => plain_matching.rank(each))
    expect ranks.is_sorted() and choices.best_count == ranks.count(rank => rank == ranks[0])
  }
}

test "the matches made in bulk are just the clear ones, and her own marks stay" (seed: u64) {
  before = each(tangled_month(seed), payout_month(seed), mistyped_month(seed))
  var work = copy before, made = Map<Label, List<Size>>()
  count = match_clear_ones(edit work)
  for index, line in work.lines {
    if line == before.lines[index] { continue }
    :label(label) = line.mark else panic("it only gives labels")
    expect before.lines[index].mark is :blank and before.lines.all(each => each.mark != line.mark)
    made.get_or_insert(label, []).push(index)
  }

  expect made.values().sorted() == plain_matching.clear_matches(before.lines, before.rules).sorted()
  expect count == made.size
}

test "the payouts taken in bulk are just the clear ones" (seed: u64) {
  work = payout_month(seed)
  expect Finder.new(work.lines, work.rules).clear_payouts().sorted_by(each => each.statement)
    == plain_matching.clear_payouts(work.lines, work.rules).sorted_by(each => each.statement)
}
