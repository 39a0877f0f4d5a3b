// One month's reconciliation: the lines of both lists, and what the bookkeeper has written beside
// them. This module knows nothing about the screen or about files.
part corrections, fee_lemmas, fees

import json { Json }
import time { Date, YearMonth }
import ./entries { Entry, Side }
import ./money { Amount, Money }
import ./payout_rules { Rule }
import ./tally { fees_are_matched, is_in_a_match, labeled }

pub type Label = Text where not it.is_empty()

// The most characters that a typed label can have, and the width of their column.
pub const label_width = 5

// What's written beside a line. There's room for one label, so **no line belongs to two matches.**
pub type Mark =
  | blank
  | label(Label)
  // The line is right, and the other list hasn't caught up with it yet.
  | outstanding

pub type Origin =
  // It was in one of this month's files.
  | listed
  // It was outstanding when the month began, so it's in its own side's opening balance already.
  | carried
  // The bookkeeper added it to the books here.
  | added
  // It's the fee of a payout that she accepted here, and has that payout's label.
  | fee

pub data Line {
  side: Side,
  entry: Entry,
  origin: Origin = :listed,
  correction: Correction? = none,
  corrected_date: Date? = none,
  mark: Mark = :blank,
}

pub fn Line.date(self) -> Date { @corrected_date else @entry.date }

pub fn Line.amount(self) -> Amount { @correction?.amount else @entry.amount }

pub fn Line.corrected_entry(self) -> Entry { Entry { ..@entry, date: @date(), amount: @amount() } }

// Returns its amount if it's on that side, and otherwise 0.
pub fn Line.amount_on(self, side: Side) -> Amount {
  if @side == side { @amount() } else { 0 }
}

// How far it put the statement behind the books at the start of the month.
pub fn Line.carried_lag(self) -> Money {
  if @origin is not :carried { 0 } else if @side is :books { @entry.amount } else { -@entry.amount }
}

// What it adds to that side's balance during the month. A carried line only adds its correction.
pub fn Line.movement_on(self, side: Side) -> Money {
  if @side == side and @origin is :carried { @amount() - @entry.amount } else { @amount_on(side) }
}

pub fn Line.is_free(self) -> Bool { @mark is :blank and @amount() != 0 }

pub fn Line.has_label(self, label: Str) -> Bool { @mark is :label(own) and own == label }

pub fn Line.short_date(self) -> Text { "{@date().month.zero_pad(2)}-{@date().day.zero_pad(2)}" }

// Such as "11-03 R1 Ann 250.00".
pub fn Line.summary(self) -> Text {
  parts: List<Text> = [@short_date(), @entry.name(), money.format(@amount())]
  parts.filter(part => not part.is_empty()).join(" ")
}

// A line is known by its index in `lines`.
pub type Reconciliation {
  pub readonly month: YearMonth,
  // The statement's balance at the start of the month.
  pub readonly opening: Amount,
  pub readonly lines: List<Line>,
  pub readonly rules: List<Rule> = [],
}
  claim every line in @lines { line.side is :books or not line.is_changed() }

pub Reconciliation is Json { is_saved = true }

// Both lists have the same lines with the same amounts, whatever is written beside them.
pub spec fn differ_only_in_marks(a: Reconciliation, b: Reconciliation) -> Bool {
  a.month == b.month
    and a.opening == b.opening
    and a.lines.size == b.lines.size
    and every index, line in a.lines {
      Line { ..line, mark: b.lines[index].mark } == b.lines[index]
    }
}

// A line for each row of the two lists, on its own side, with no mark and no correction.
pub spec fn as_listed(statement: [Entry], books: [Entry]) -> [Line] {
  statement.map(entry => untouched(:statement, entry, :listed))
    + books.map(entry => untouched(:books, entry, :listed))
}

// It gives every field, so that a wrong default in Line can't go unnoticed.
pub spec fn untouched(side: Side, entry: Entry, origin: Origin) -> Line {
  Line { side, entry, origin, correction: none, corrected_date: none, mark: :blank }
}

pub fn Reconciliation.new(
  month: YearMonth,
  opening: Amount,
  statement: [Entry],
  books: [Entry],
  rules: [Rule] = [],
) -> Reconciliation {
  claim result.lines == as_listed(statement, books)
  claim result.month == month and result.opening == opening and result.rules == rules

  lines = statement.map(entry => Line { side: :statement, entry })
    + books.map(entry => Line { side: :books, entry })
  Reconciliation { month, opening, lines, rules }
}

// Returns the month in words, such as "November 2026".
pub fn title_of(month: YearMonth) -> Text { "{time.month_names[month.month - 1]} {month.year}" }

pub fn Reconciliation.title(self) -> Text { title_of(@month) }

// In cents, and with no limit on its size.
pub spec fn books_opening(work: Reconciliation) -> Int {
  work.opening.units + work.lines.sum(line => line.carried_lag().units)
}

// The books open apart from the statement by just the items that were carried in.
pub fn Reconciliation.opening_on(self, side: Side) -> Money {
  claim result.units == if side is :books { books_opening(self) } else { @opening.units }

  if side is :statement { return @opening }
  @opening + @lines.sum(line => line.carried_lag())
}

pub fn Reconciliation.closing(self, side: Side) -> Money {
  // The statement closes where the bank's own lines for the month take it.
  claim if side is :statement {
    result.units
      == @opening.units + @lines.sum(line => if line.side is :statement and line.origin is :listed {
        line.entry.amount.units
      } else {
        0
      })
  }

  // The books move by this month's entries as they now stand. One that was carried in is in the
  // opening balance already, so it only moves them by its correction.
  claim if side is :books {
    result.units
      == books_opening(self) + @lines.sum(line => match (line.side, line.origin) {
        (:statement, _) => 0
        (:books, :carried) => line.amount().units - line.entry.amount.units
        (:books, :listed | :added | :fee) => line.amount().units
      })
  }

  @opening_on(side) + @lines.sum(line => line.movement_on(side))
}

pub fn Reconciliation.carry_in(edit self, side: Side, entry: Entry) {
  @lines.push(Line { side, entry, origin: :carried })
}

pub fn Reconciliation.add_rule(edit self, rule: Rule) { @rules.push(rule) }

pub fn Reconciliation.remove_rule(edit self, at: Size) {
  require at < @rules.size

  @rules.remove(at)
}

// Returns the indexes of one side's lines, in order of date.
pub fn Reconciliation.by_date(self, side: Side) -> List<Size> {
  var indexes = List<Size>()
  for index, line in @lines {
    if line.side == side { indexes.push(index) }
  }

  indexes.sort_by_int(index => @lines[index].date().day_number())
  indexes
}

pub fn Reconciliation.set_mark(edit self, index: Size, mark: Mark) {
  require index < @lines.size
  require not @is_locked(@lines[index].mark) and not @is_locked(mark)

  claim @lines == (old @lines).with_item_at(index, Line { ..(old @lines)[index], mark })
  claim keeps_fees(old @lines, @lines, none)

  @lines[index].mark = mark
}

// Returns the first of M1, M2 and so on that no line has.
pub fn Reconciliation.unused_labels(self, count: Size) -> List<Label> {
  claim result.size == count
  claim every label in result {
    every line in @lines { not line.has_label(label) }
  }

  var taken = Set<Text>()
  for at, line in @lines {
    invariant every earlier in @lines[..at] {
      if earlier.mark is :label(label) { taken.has(label) }
    }

    if line.mark is :label(label) { taken.add(label) }
  }

  var labels = List<Label>(), number = 1
  while labels.size < count {
    if not taken.has("M{number}") { labels.push("M{number}") }
    number += 1
  }

  labels
}

pub fn Reconciliation.unused_label(self) -> Label { @unused_labels(1)[0] }

pub type MatchError = label_taken | line_taken | sides_differ

// Gives the lines a new label, all at once. Whatever a search proposes has to get past this.
pub fn Reconciliation.add_match(edit self, indexes: [Size], label: Label) {
  require every index in indexes { index < @lines.size }

  claim differ_only_in_marks(self, old self)
  claim if fails { @lines == old @lines }

  // It never takes a line from another match, and it changes nothing but these lines' marks.
  claim if succeeds {
    every index, was in old @lines {
      if indexes.has(index) {
        was.mark is :blank and @lines[index] == Line { ..was, mark: :label(label) }
      } else {
        not was.has_label(label) and @lines[index] == was
      }
    }
  }

  claim if succeeds {
    indexes.sum(index => (old @lines)[index].amount_on(:statement))
      == indexes.sum(index => (old @lines)[index].amount_on(:books))
  }

  claim if succeeds { indexes.all_distinct(index => index) }

  if @lines.any(line => line.has_label(label)) { fail MatchError.label_taken }
  if Set.of(indexes).size < indexes.size or not indexes.all(index => @lines[index].is_free()) {
    fail MatchError.line_taken
  }

  on_statement = indexes.sum(index => @lines[index].amount_on(:statement))
  in_books = indexes.sum(index => @lines[index].amount_on(:books))
  if on_statement != in_books { fail MatchError.sides_differ }
  for index in indexes { @lines[index].mark = :label(label) }
}

// **What's saved is what comes back.**
claim every work: Reconciliation { json.try_decode<Reconciliation>(json.encode(work)) == work }
