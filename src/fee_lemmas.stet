// Why no change parts a fee from its payout, and the steps behind the claims on taking one.
part of reconciliation

spec fn has_fee(lines: [Line], mark: Mark) -> Bool {
  mark is :label(_) and any line in lines { line.origin is :fee and line.mark == mark }
}

spec fn lines_marked(lines: [Line], mark: Mark) -> [Line] {
  lines.filter(line => line.mark == mark)
}

// Each match that has a fee, apart from one whose fee is withdrawn, has just the lines that it had.
// And no fee has come to be outside a match.
pub spec fn keeps_fees(was: [Line], now: [Line], withdrawn: Label?) -> Bool {
  opaque
  every label: Label {
    if has_fee(was, :label(label)) and label != withdrawn {
      lines_marked(now, :label(label)) == lines_marked(was, :label(label))
    }
  } and (fees_are_matched(now) or not fees_are_matched(was))
}

// Only lines outside the matches with fees have changed or been added, and any new fee is matched.
pub spec fn stays_clear_of_fees(was: [Line], now: [Line]) -> Bool {
  was.size <= now.size and every index, line in now {
    if index < was.size {
      line == was[index]
        or (line.origin == was[index].origin
          and not has_fee(was, was[index].mark)
          and not has_fee(was, line.mark))
    } else {
      not has_fee(was, line.mark) and (line.origin is not :fee or is_in_a_match(now, line))
    }
  }
}

pub proof fn staying_clear_keeps_fees(was: [Line], now: [Line]) {
  require stays_clear_of_fees(was, now)

  claim keeps_fees(was, now, none)

  prove every label: Label {
    if has_fee(was, :label(label)) {
      lines_marked(now, :label(label)) == lines_marked(was, :label(label))
    }
  } by {
    same_lines_marked(was, now, :label(label))
  }

  same_lines_keep_fees(was, now, none)
}

proof fn same_lines_marked(was: [Line], now: [Line], mark: Mark) {
  require was.size <= now.size
  require every index, line in now {
    if index < was.size {
      line == was[index] or (line.mark != mark and was[index].mark != mark)
    } else {
      line.mark != mark
    }
  }

  claim lines_marked(now, mark) == lines_marked(was, mark)

  if now.size > was.size {
    same_lines_marked(was, now[..now.size - 1], mark)
  } else if now.size > 0 {
    same_lines_marked(was[..was.size - 1], now[..now.size - 1], mark)
  }
}

proof fn same_lines_keep_fees(was: [Line], now: [Line], withdrawn: Label?) {
  require every label: Label {
    if has_fee(was, :label(label)) and label != withdrawn {
      lines_marked(now, :label(label)) == lines_marked(was, :label(label))
    }
  }

  require not fees_are_matched(was) or every line in now {
    line.origin is not :fee
      or is_in_a_match(now, line)
      or (was.has(line) and line.mark is :label(label) and label != withdrawn)
  }

  claim keeps_fees(was, now, withdrawn)

  prove every label: Label {
    if lines_marked(now, :label(label)) == lines_marked(was, :label(label)) {
      labeled(now, label, :statement) == labeled(was, label, :statement)
        and labeled(now, label, :books) == labeled(was, label, :books)
    }
  } by {
    only_its_lines_count(was, label)
  }
}

proof fn only_its_lines_count(lines: [Line], label: Label) {
  claim labeled(lines, label, :statement)
    == labeled(lines_marked(lines, :label(label)), label, :statement)
  claim labeled(lines, label, :books) == labeled(lines_marked(lines, :label(label)), label, :books)
}

proof fn removing_a_line_keeps_fees(was: [Line], index: Size) {
  require index < was.size and not has_fee(was, was[index].mark)

  claim keeps_fees(was, was.without(index), none)
}

proof fn other_lines_stay(lines: [Line], label: Label, other: Label) {
  require other != label

  claim lines_marked(without_fee(lines, label), :label(other)) == lines_marked(lines, :label(other))
}

proof fn withdrawing_one_keeps_other_fees(label: Label, was: [Line], now: [Line]) {
  require is_fee_withdrawn(label, was, now)

  claim keeps_fees(was, now, label)

  kept = without_fee(was, label)
  prove every other: Label {
    if has_fee(was, :label(other)) and other != label {
      lines_marked(now, :label(other)) == lines_marked(was, :label(other))
    }
  } by {
    same_lines_marked(kept, now, :label(other))
    other_lines_stay(was, label, other)
  }

  same_lines_keep_fees(was, now, label)
}

proof fn change_keeps_fees(change: Change, work: Reconciliation, now: [Line]) {
  require work.allows(change) and is_made(change, work.lines, now)

  claim change is :match_payouts(_) or keeps_fees(work.lines, now, change.withdrawn_fee())

  match change {
    :match_payouts(_) => {}
    :withdraw_fee(label) => withdrawing_one_keeps_other_fees(label, work.lines, now)
    :withdraw(index) if work.lines[index].origin is :added =>
      removing_a_line_keeps_fees(work.lines, index)
    :correct(_, _) | :correct_date(_, _) | :add_beside(_, _) | :withdraw(_) =>
      staying_clear_keeps_fees(work.lines, now)
  }
}

proof fn labeled_are_those_listed(
  was: [Line],
  now: [Line],
  indexes: [Size],
  label: Label,
  side: Side,
) {
  require now.size == was.size and indexes.all_distinct(index => index)
  require every index in indexes { index < was.size }
  require every index, line in was {
    if indexes.has(index) {
      now[index] == Line { ..line, mark: :label(label) }
    } else {
      not now[index].has_label(label)
    }
  }

  claim labeled(now, label, side) == indexes.sum(index => was[index].amount_on(side).units)

  last = indexes.last() else return
  rest = indexes[..indexes.size - 1]
  labeled_are_those_listed(
    was,
    now.with_item_at(last, Line { ..was[last], mark: :blank }),
    rest,
    label,
    side,
  )
}

proof fn one_more_payout(
  done: [Payout],
  next: Payout,
  label: Label,
  first: [Line],
  was: [Line],
  now: [Line],
) {
  require next.is_among(first.size)
  require are_paid_out(done, first, was), is_paid_out(next, label, was, now)

  claim are_paid_out(done + [next], first, now)

  prove every index in 0..first.size { cents_at(was, index) == cents_at(first, index) }
  prove next.excess(was) == next.excess(first)
}

proof fn same_statement(a: [Line], b: [Line]) {
  require a.size == b.size
  require every index, line in a { line.side == b[index].side and line.entry == b[index].entry }

  claim statement_of(a) == statement_of(b)

  if a.size > 0 { same_statement(a[..a.size - 1], b[..b.size - 1]) }
}
