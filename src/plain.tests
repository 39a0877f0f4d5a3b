// A month's figures, worked out the slow way. They're for checking the real ones, so they use
// neither the Tally nor a Line's methods.
import time { Date }
import ./entries { Side }
import ./money { Money }
import ./reconciliation { Line, Reconciliation }

pub fn amount(line: Line) -> Money {
  if line.correction is some(correction) { correction.amount } else { line.entry.amount }
}

pub fn date(line: Line) -> Date {
  if line.corrected_date is some(corrected) { corrected } else { line.entry.date }
}

pub fn dates_on(work: Reconciliation, side: Side) -> List<Date> {
  work.lines.filter(line => line.side == side).map(line => date(line))
}

pub fn total(lines: [Line], side: Side) -> Money {
  lines.filter(line => line.side == side).sum(line => amount(line))
}

pub fn gap(lines: [Line]) -> Money { total(lines, :statement) - total(lines, :books) }

pub fn outstanding(work: Reconciliation) -> List<Line> {
  work.lines.filter(line => line.mark is :outstanding)
}

pub fn unsettled(work: Reconciliation) -> List<Line> {
  work.lines.filter(line => match line.mark {
    :blank => amount(line) != 0
    :label(_) => gap(work.lines.filter(other => other.mark == line.mark)) != 0
    :outstanding => false
  })
}

// What was carried in on one side is what the other side hadn't caught up with.
pub fn opening(work: Reconciliation, side: Side) -> Money {
  if side is :statement { return work.opening }
  work.opening + carried_total(work, :books) - carried_total(work, :statement)
}

pub fn closing(work: Reconciliation, side: Side) -> Money {
  opening(work, side) + total(work.lines, side) - carried_total(work, side)
}

fn carried_total(work: Reconciliation, side: Side) -> Money {
  work.lines
    .filter(line => line.side == side and line.origin is :carried)
    .sum(line => line.entry.amount)
}
