// Checks that a month still follows the one before it, whose file may have been changed since.
import time { YearMonth }
import ./carry { carried_from, carried_into, follows, opening_gap }
import ./money { Money }
import ./reconciliation { Line, Reconciliation, title_of }
import ./tally { Sides }

pub type Continuity =
  // It follows the month before, or there's none.
  | unbroken
  | broken(Break)
  // That month can't be read, or with none, the folder can't be listed.
  | unchecked(YearMonth?)

pub data Break {
  earlier: YearMonth,
  closed_at: Sides,
  // This leaves out a gap that she declared.
  begun_from: Sides,
  not_carried: List<Line>,
  not_outstanding: List<Line>,
}

pub fn Continuity.warning(self) -> Text? {
  match self {
    :unbroken => none
    :broken(found) => "This month doesn't follow {title_of(found.earlier)}."
    :unchecked(some(earlier)) => "{title_of(earlier)} can't be read, so it couldn't be checked."
    :unchecked(none) => "The folder can't be listed, so the month before couldn't be checked."
  }
}

pub fn compare(earlier: Reconciliation, work: Reconciliation) -> Continuity {
  // **No warning is missed, and none is false.**
  claim (result is :unbroken) == follows(earlier, work)
  claim result is :unbroken or (result is :broken(found) and found.earlier == earlier.month)

  outstanding = earlier.lines
    .filter(line => line.mark is :outstanding)
    .map(line => Line { side: line.side, entry: line.corrected_entry(), origin: :carried })

  var carried = work.lines
    .filter(line => line.origin is :carried)
    .map(line => Line { side: line.side, entry: line.entry, origin: :carried })

  prove outstanding == carried_from(earlier.lines) and carried == carried_into(work)

  prove if carried.last() is some(last) {
    carried.count(line => line == last) == carried.count_of(last)
      and outstanding.count(line => line == last) == outstanding.count_of(last)
      and carried[..carried.size - 1].count_of(last) == carried.count_of(last) - 1
  }

  // A gap that she declared is carried in last, and wasn't left by the earlier month.
  var gap: Money = 0
  if carried.last() is some(last)
      and last.side is :books
      and last.entry == opening_gap(work.month, last.entry.amount)
      and carried.count(line => line == last) > outstanding.count(line => line == last) {
    gap = last.entry.amount
    _ = carried.pop()
  }

  found = Break {
    earlier: earlier.month,
    closed_at: Sides { statement: earlier.closing(:statement), books: earlier.closing(:books) },
    begun_from: Sides { statement: work.opening, books: work.opening_on(:books) - gap },
    not_carried: left_over(outstanding, carried),
    not_outstanding: left_over(carried, outstanding),
  }

  items_agree = found.not_carried.is_empty() and found.not_outstanding.is_empty()
  prove if found.not_carried.first() is some(item) {
    outstanding.count_of(item) > carried.count_of(item)
  }

  prove if found.not_outstanding.first() is some(item) {
    carried.count_of(item) > outstanding.count_of(item)
  }

  prove items_agree == is_permutation(carried, outstanding)
  if items_agree and found.closed_at == found.begun_from { :unbroken } else { :broken(found) }
}

// Returns the items that remain when each of the others has cancelled one that's just like it.
fn left_over(items: [Line], others: [Line]) -> List<Line> {
  claim every line: Line {
    result.count_of(line) == max(items.count_of(line) - others.count_of(line), 0)
  }

  var unused = Map<Line, Int>(), left = List<Line>()
  for at, other in others {
    invariant every line: Line { (unused.get(line) else 0) == others[..at].count_of(line) }

    unused[other] = (unused.get(other) else 0) + 1
  }

  for at, item in items {
    invariant every line: Line {
      surplus = items[..at].count_of(line) - others.count_of(line)
      left.count_of(line) == max(surplus, 0) and (unused.get(line) else 0) == max(-surplus, 0)
    }

    count = unused.get(item) else 0
    if count > 0 { unused[item] = count - 1 } else { left.push(item) }
  }

  left
}
