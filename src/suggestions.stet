// Finds the lines that a line might match. It only proposes: `Reconciliation.add_match` decides.
part bundles, candidates, clear_matches, likely_matches, near_misses, payout_suggestions

import time { DayNumber }
import ./entries { Side }
import ./mistyping { retypings }
import ./money { Money }
import ./payout_rules { Rule }
import ./payouts { Payouts, is_payout }
import ./reconciliation {
  Label, Line, Mark, Payout, Reconciliation, differ_only_in_marks, keeps_fees,
}
import ./references { References }
import ./subset_sum { Search }

// Two dates are close if a long weekend and a day or two in the post could explain the gap.
const close_days = 5

// How good the evidence is, from the best down. The amounts always agree, apart from a payout's
// fee. What needs review could well be a coincidence, so it's never matched without being shown.
pub table Grade      | reason: Str                 | needs_review: Bool {
  reference_and_date | "same reference"            | false
  reference          | "same reference"            | false
  reference_bundle   | "bundle with one reference" | false
  date               | "close dates"               | false
  payout             | "payout"                    | true
  bundle             | "bundle"                    | true
  amount_only        | "only the amount agrees"    | true
}

pub fn Grade.outranks_dates(self) -> Bool { Int(self) < Int(Grade.date) }

// One statement line, and the lines in the books that make it up.
pub data Suggestion { statement: Size, books: List<Size>, grade: Grade, days_apart: Size }

pub fn Suggestion.lines(self) -> List<Size> { [@statement] + @books }

// Lower is better, and suggestions of one rank are equally good.
fn Suggestion.rank(self) -> (Int, Int, Int) { (Int(@grade), @books.size, @days_apart) }

// All the suggestions for one line, the best first. The first `best_count` are equally good.
pub data Choices { all: List<Suggestion> = [], best_count: Size = 0, may_have_more: Bool = false }

// **Ties are kept together.** A suggestion is among the best exactly when none is better.
spec fn keeps_ties_together(choices: Choices) -> Bool {
  every index, suggestion in choices.all {
    (index < choices.best_count) == every other in choices.all { suggestion.rank() <= other.rank() }
  }
}

fn Choices.new(take found: List<Suggestion>) -> Choices {
  claim is_permutation(result.all, old found)
  claim keeps_ties_together(result)

  found.sort_by(suggestion => suggestion.rank())
  best = found.first() else return Choices {}
  best_count = found.find_where(suggestion => suggestion.rank() != best.rank()) else found.size
  Choices { all: found, best_count }
}

// What's compared of a line, worked out once.
type Clues { side: Side, amount: Money, day: DayNumber, references: References }

fn Clues.new(line: Line) -> Clues {
  claim result.day == line.date().day_number()

  Clues {
    side: line.side,
    amount: line.amount(),
    day: line.date().day_number(),
    references: References(line.entry),
  }
}

fn Clues.is_close_to(self, other: Clues) -> Bool { (@day - other.day).abs() <= close_days }

// The amount with the reference, or with the description if there's no reference.
type Look { amount: Money, reference: Text, description: List<Text> }

fn Clues.look(self) -> Look {
  Look {
    amount: @amount,
    reference: @references.key,
    description: if @references.key.is_empty() { @references.description_key() } else { [] },
  }
}

fn grade_of(a: Clues, b: Clues) -> Grade {
  dates_count = a.is_close_to(b) and not a.references.disagrees_with(b.references)
  if a.references.shares_reference(b.references) {
    return if dates_count { :reference_and_date } else { :reference }
  }

  if dates_count { :date } else { :amount_only }
}

// An index of the lines that are free to be matched. Make a new one after any change.
pub type Finder {
  clues: List<Clues>,
  is_free: List<Bool>,
  by_amount: Map<(Side, Money), List<Size>>,
  // Only has lines in the books.
  by_reference: Map<Text, List<Size>>,
  // From the smallest amount to the largest, whatever their signs.
  by_size: List<Size>,
  // Lines in the books that look alike, whether they're free or not.
  lookalikes: Map<Look, List<Size>>,
  payouts: Payouts,
}
  claim @is_free.size == @clues.size

  // `by_amount` and `by_reference` have every free line that they should, and no other.
  claim indexes_amounts(@by_amount, @clues, @is_free, @clues.size)
  claim indexes_references(@by_reference, @clues, @is_free, @clues.size)

pub fn Finder.new(lines: [Line], rules: [Rule] = []) -> Finder {
  claim result.clues == lines.map(line => Clues(line))
  claim result.is_free == lines.map(line => line.is_free())
  claim every payout: Payout {
    result.payouts.offers(payout) == is_payout(lines, rules, payout)
  }

  clues = lines.map(line => Clues(line))
  is_free = lines.map(line => line.is_free())
  var by_amount = Map<(Side, Money), List<Size>>(), by_reference = Map<Text, List<Size>>()
  var by_size = List<Size>(), lookalikes = Map<Look, List<Size>>()
  for index, own in clues {
    invariant indexes_amounts(by_amount, clues, is_free, index)
    invariant indexes_references(by_reference, clues, is_free, index)

    if own.side is :books { lookalikes.get_or_insert(own.look(), []).push(index) }
    if not is_free[index] { continue }
    by_size.push(index)
    by_amount.get_or_insert((own.side, own.amount), []).push(index)
    if own.side is :books and not own.references.key.is_empty() {
      by_reference.get_or_insert(own.references.key, []).push(index)
    }
  }

  by_size.sort_by_int(index => clues[index].cents())
  Finder {
    clues,
    is_free,
    by_amount,
    by_reference,
    by_size,
    lookalikes,
    payouts: Payouts.new(lines, rules),
  }
}

pub fn Finder.choices(self, index: Size) -> Choices {
  // **No rival is hidden.** Every pair and every bundle with one reference is offered. Where
  // only the amount agrees, the same lines may be offered as a payout instead, which ranks higher.
  claim every candidate: Suggestion {
    if @is_candidate(candidate) and candidate.has(index) {
      is_among(result.all, candidate)
        or (candidate.grade is :amount_only and has_payout(result.all, candidate.as_payout()))
    }
  }

  claim every payout: Payout {
    if @is_free[index] and @payouts.offers(payout) and payout.has(index) {
      has_payout(result.all, payout)
    }
  }

  claim every found in result.all {
    if found.grade is :payout { @payouts.offers(found.as_payout()) }
  }

  claim keeps_ties_together(result)

  if not @is_free[index] { return Choices {} }
  direct = @direct(index)

  // Beside a reference that agrees, sums that happen to work out would only be noise.
  if direct.any(suggestion => suggestion.grade is :reference_and_date | :reference_bundle) {
    return Choices.new(@with_payouts(index, direct))
  }

  var search = Search.new(max_search_steps, max_bundles)
  bundles = @dated_bundles(index, edit search)
  Choices {
    ..Choices.new(@with_payouts(index, direct + bundles)),
    may_have_more: search.was_cut_short,
  }
}

fn Finder.references(self, index: Size) -> read References { @clues[index].references }

// Returns another line in the books that looks like the same entry. A reference with a number in it
// names one entry, but one such as RENT comes round again, so then the dates have to be close.
pub fn Finder.twin(self, index: Size) -> Size? {
  own = @clues[index]
  is_numbered = own.references.has_ascii_digit()
  alike = try @lookalikes.get(own.look())
  alike.first_where(other => other != index and (is_numbered or own.is_close_to(@clues[other])))
}

// Returns the suggestions that take no search to find.
fn Finder.direct(self, index: Size) -> List<Suggestion> {
  claim if @is_free.get(index) == true {
    every found in result { @is_candidate(found) and found.has(index) }
  }

  claim every candidate: Suggestion {
    if @is_candidate(candidate) and candidate.has(index) { is_among(result, candidate) }
  }

  @pairs(index) + @reference_bundles(index)
}

fn Finder.pairs(self, index: Size) -> List<Suggestion> {
  claim if @is_free.get(index) == true {
    every found in result { @is_pair(found) and found.has(index) }
  }

  claim every pair: Suggestion {
    if @is_pair(pair) and pair.has(index) { is_among(result, pair) }
  }

  own = @clues[index]
  partners = @by_amount.get((own.side.other(), own.amount)) else return []
  partners.map(partner => {
    (statement, book) = if own.side is :statement { (index, partner) } else { (partner, index) }
    @suggestion(statement, [book], grade_of(own, @clues[partner]))
  })
}

fn Finder.suggestion(self, statement: Size, take books: List<Size>, grade: Grade) -> Suggestion {
  claim result.statement == statement and result.books == old books and result.grade == grade

  var days_apart: Size = 0
  for book in books {
    days_apart = max(days_apart, (@clues[statement].day - @clues[book].day).abs())
  }

  Suggestion { statement, books, grade, days_apart }
}

pub fn Suggestion.make_match(self, edit work: Reconciliation, label: Label) {
  claim differ_only_in_marks(work, old work)
  claim @is_matched(label, old work.lines, work.lines)
  claim keeps_fees(old work.lines, work.lines, none)

  work.add_match(@lines(), label) catch _ { panic("a suggestion's lines are free, and agree") }
  proof reconciliation.staying_clear_keeps_fees(old work.lines, work.lines)
}

// Just its lines have changed. They had no mark, and now they alone have this label.
pub spec fn Suggestion.is_matched(self, label: Label, was: [Line], now: [Line]) -> Bool {
  now.size == was.size and every index, line in was {
    if @has(index) {
      line.mark is :blank and now[index] == Line { ..line, mark: :label(label) }
    } else {
      not line.has_label(label) and now[index] == line
    }
  }
}
