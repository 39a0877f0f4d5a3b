// Works out which labels are matches. Nothing here is stored, so a match can't go stale: it ends as
// soon as its two sides stop agreeing.
import ./entries { Side }
import ./money { Money }
import ./reconciliation { Label, Line }

// Where a line stands. Those that are settled need no more work this month.
pub table Standing | is_settled: Bool {
  open             | false
  // It has a label, whose two sides don't agree yet.
  unbalanced       | false
  matched          | true
}

pub data Sides { statement: Money = 0, books: Money = 0 }

pub fn Sides.gap(self) -> Money { @statement - @books }

pub data Tally {
  // One for each line.
  standings: List<Standing>,
  labels: Map<Label, Sides>,
}

// What the lines with this label add up to on one side.
pub spec fn labeled(lines: [Line], label: Label, side: Side) -> Int {
  lines.sum(line => if line.side == side and line.has_label(label) {
    line.amount().units
  } else {
    0
  })
}

pub spec fn is_in_a_match(lines: [Line], line: Line) -> Bool {
  line.mark is :label(label) and labeled(lines, label, :statement) == labeled(lines, label, :books)
}

pub fn Tally.new(lines: [Line]) -> Tally {
  claim result.standings.size == lines.size

  // **To the cent.** A line counts as matched exactly when its label's two sides are equal.
  claim every index, line in lines {
    (result.standings[index] is :matched) == is_in_a_match(lines, line)
  }

  labels = add_up_labels(lines)
  Tally { standings: lines.map(line => standing(line, labels)), labels }
}

fn add_up_labels(lines: [Line]) -> Map<Label, Sides> {
  claim every label: Label {
    sides_of(result, label).statement.units == labeled(lines, label, :statement)
      and sides_of(result, label).books.units == labeled(lines, label, :books)
  }

  var labels = Map<Label, Sides>()
  for at, line in lines {
    invariant every label: Label {
      sides_of(labels, label).statement.units == labeled(lines[..at], label, :statement)
        and sides_of(labels, label).books.units == labeled(lines[..at], label, :books)
    }

    :label(label) = line.mark else continue
    edit sides = labels.get_or_insert(label, Sides {})
    match line.side {
      :statement => sides.statement += line.amount()
      :books => sides.books += line.amount()
    }
  }

  labels
}

// A label that no line has adds up to nothing.
fn sides_of(labels: Map<Label, Sides>, label: Label) -> Sides { labels.get(label) else Sides {} }

fn standing(line: Line, labels: Map<Label, Sides>) -> Standing {
  match line.mark {
    :blank => :open
    :label(label) => if sides_of(labels, label).gap() == 0 { :matched } else { :unbalanced }
  }
}

pub fn Tally.label_sides(self, label: Label) -> Sides { sides_of(@labels, label) }

pub fn Tally.describe_label(self, label: Label) -> Text {
  sides = @label_sides(label)
  if sides.gap() == 0 {
    return "{label} is a match, with {money.format(sides.books)} on each side."
  }

  "{label} is {money.format(sides.gap().abs())} apart: "
    + "statement {money.format(sides.statement)}, books {money.format(sides.books)}."
}
