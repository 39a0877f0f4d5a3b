// Works out which labels are matches, and how much is left to explain. Nothing here is stored, so a
// match can't go stale: it ends as soon as its two sides stop agreeing.
part tally_lemmas

import ./entries { Side }
import ./money { Money }
import ./reconciliation { Label, Line, Mark, Reconciliation }

// Where a line stands. Those that are settled need no more work this month.
pub table Standing | is_settled: Bool {
  open             | false
  // It has a label, whose two sides don't agree yet.
  unbalanced       | false
  matched          | true
  outstanding      | true
  // Its amount is 0, so there's nothing to match.
  void             | true
}

pub data Sides { statement: Money = 0, books: Money = 0 }

pub fn Sides.on(self, side: Side) -> Money {
  if side is :statement { @statement } else { @books }
}

pub fn Sides.gap(self) -> Money { @statement - @books }

pub data Tally {
  // One for each line.
  standings: List<Standing>,
  labels: Map<Label, Sides>,
  closing: Sides,
  outstanding: Sides,
  // The lines that aren't settled.
  unsettled: Sides,
}

// The closing balances, each with the other list's outstanding items. These are what have to agree.
pub fn Tally.adjusted(self) -> Sides {
  Sides {
    statement: @closing.statement + @outstanding.books,
    books: @closing.books + @outstanding.statement,
  }
}

pub fn Tally.unexplained(self) -> Money { @adjusted().gap() }

pub fn Tally.unsettled_count(self) -> Size { @standings.count(standing => not standing.is_settled) }

// A difference of 0 isn't enough, since two slips can cancel out.
pub fn Tally.is_reconciled(self) -> Bool { @standings.all(standing => standing.is_settled) }

// What the lines with this label add up to on one side.
pub spec fn labeled(lines: [Line], label: Label, side: Side) -> Int {
  lines.sum(line => if line.side == side and line.has_label(label) {
    line.amount().units
  } else {
    0
  })
}

pub spec fn is_in_a_match(lines: [Line], line: Line) -> Bool {
  line.mark is :label(label) and labeled(lines, label, :statement) == labeled(lines, label, :books)
}

pub spec fn fees_are_matched(lines: [Line]) -> Bool {
  every line in lines { line.origin is not :fee or is_in_a_match(lines, line) }
}

// Only an edit to a month's file can cause this.
pub fn has_stray_fee(lines: [Line]) -> Bool {
  claim result == not fees_are_matched(lines)

  labels = add_up_labels(lines)
  lines.any(line => line.origin is :fee and standing(line, labels) is not :matched)
}

// How far a line puts the statement ahead of the books.
pub spec fn lead(line: Line) -> Int {
  if line.side is :statement { line.amount().units } else { -line.amount().units }
}

pub spec fn is_dealt_with(lines: [Line], line: Line) -> Bool {
  line.mark is :outstanding
    or is_in_a_match(lines, line)
    or (line.mark is :blank and line.amount() == 0)
}

// Each side is the total of its own lines, of those that count.
spec fn adds_up(sides: Sides, lines: [Line], counts: fn(Line) -> Bool) -> Bool {
  sides.statement.units
      == lines.sum(line => if line.side is :statement and counts(line) { lead(line) } else { 0 })
    and sides.books.units
      == lines.sum(line => if line.side is :books and counts(line) { -lead(line) } else { 0 })
}

pub fn Tally.new(work: Reconciliation) -> Tally {
  claim result.standings.size == work.lines.size

  // **To the cent.** A line counts as matched exactly when its label's two sides are equal.
  claim every index, line in work.lines {
    (result.standings[index] is :matched) == is_in_a_match(work.lines, line)
  }

  // **An honest difference.** What's left between the two balances is what the lines that haven't
  // been dealt with add up to.
  claim result.unexplained().units
    == work.lines.sum(line => if is_dealt_with(work.lines, line) { 0 } else { lead(line) })
  claim result.unsettled.gap() == result.unexplained()

  claim result.closing == Sides { statement: work.closing(:statement), books: work.closing(:books) }
  claim result.outstanding.gap().units
    == work.lines.sum(line => if line.mark is :outstanding { lead(line) } else { 0 })

  // The figures under each list, which a mistake on both sides could leave the right gap apart.
  claim adds_up(result.outstanding, work.lines, line => line.mark is :outstanding)
  claim adds_up(result.unsettled, work.lines, line => not is_dealt_with(work.lines, line))
  claim every label: Label {
    result.label_sides(label).statement.units == labeled(work.lines, label, :statement)
      and result.label_sides(label).books.units == labeled(work.lines, label, :books)
  }

  // The lines that are hidden as settled, and the number that are still to go.
  claim every index, line in work.lines {
    result.standings[index].is_settled == is_dealt_with(work.lines, line)
  }

  claim result.unsettled_count() == work.lines.count(line => not is_dealt_with(work.lines, line))

  // **No false all-clear.**
  claim result.is_reconciled() == every line in work.lines { is_dealt_with(work.lines, line) }
  claim if result.is_reconciled() { result.unexplained() == 0 }

  lines = work.lines
  labels = add_up_labels(lines)
  proof unsettled_is_the_difference(lines)
  Tally {
    standings: lines.map(line => standing(line, labels)),
    closing: closing_balances(work),
    outstanding: add_up(lines, line => line.mark is :outstanding),
    unsettled: add_up(lines, line => not standing(line, labels).is_settled),
    labels,
  }
}

fn closing_balances(work: Reconciliation) -> Sides {
  claim result.gap().units == work.lines.sum(line => lead(line))

  Sides { statement: work.closing(:statement), books: work.closing(:books) }
}

fn add_up(lines: [Line], counts: fn(Line) -> Bool) -> Sides {
  claim result.gap().units == lines.sum(line => if counts(line) { lead(line) } else { 0 })
  claim adds_up(result, lines, counts)

  Sides {
    statement: lines.sum(line => if counts(line) { line.amount_on(:statement) } else { 0 }),
    books: lines.sum(line => if counts(line) { line.amount_on(:books) } else { 0 }),
  }
}

fn add_up_labels(lines: [Line]) -> Map<Label, Sides> {
  claim every label: Label {
    sides_of(result, label).statement.units == labeled(lines, label, :statement)
      and sides_of(result, label).books.units == labeled(lines, label, :books)
  }

  var labels = Map<Label, Sides>()
  for at, line in lines {
    invariant every label: Label {
      sides_of(labels, label).statement.units == labeled(lines[..at], label, :statement)
        and sides_of(labels, label).books.units == labeled(lines[..at], label, :books)
    }

    :label(label) = line.mark else continue
    edit sides = labels.get_or_insert(label, Sides {})
    match line.side {
      :statement => sides.statement += line.amount()
      :books => sides.books += line.amount()
    }
  }

  labels
}

// A label that no line has adds up to nothing.
fn sides_of(labels: Map<Label, Sides>, label: Label) -> Sides { labels.get(label) else Sides {} }

fn standing(line: Line, labels: Map<Label, Sides>) -> Standing {
  match line.mark {
    :blank => if line.amount() == 0 { :void } else { :open }
    :outstanding => :outstanding
    :label(label) => if sides_of(labels, label).gap() == 0 { :matched } else { :unbalanced }
  }
}

pub fn Tally.label_sides(self, label: Label) -> Sides { sides_of(@labels, label) }

pub fn Tally.describe_label(self, label: Label) -> Text {
  sides = @label_sides(label)
  if sides.gap() == 0 {
    return "{label} is a match, with {money.format(sides.books)} on each side."
  }

  "{label} is {money.format(sides.gap().abs())} apart: "
    + "statement {money.format(sides.statement)}, books {money.format(sides.books)}."
}
