// A payout's fee, which comes into the books with its match and goes out with it.
part of reconciliation

// A line of the statement, and the entries that it pays out.
pub data Payout { statement: Size, takings: List<Size> }

pub fn Payout.lines(self) -> List<Size> { [@statement] + @takings }

pub fn Payout.fee(self, lines: [Line]) -> Money {
  @takings.sum(index => lines[index].amount()) - lines[@statement].amount()
}

fn Payout.is_within(self, lines: [Line]) -> Bool {
  lines.get(@statement)?.side == :statement
    and @takings.all(index => lines.get(index)?.side == :books)
}

// While a match has a fee, no line joins it, leaves it or is corrected in it.
pub fn Reconciliation.is_locked(self, mark: Mark) -> Bool {
  mark is :label(_) and @lines.any(line => line.origin is :fee and line.mark == mark)
}

fn fee_entry(paid: Entry, amount: Amount) -> Entry {
  Entry { date: paid.date, description: "Fee on {paid.name()}", amount }
}

pub spec fn Payout.has(self, index: Size) -> Bool { @statement == index or @takings.has(index) }

spec fn Payout.is_among(self, count: Int) -> Bool {
  @statement < count and every index in @takings { index < count }
}

// What the takings exceed the payout by, in cents.
pub spec fn Payout.excess(self, lines: [Line]) -> Int {
  @takings.sum(index => cents_at(lines, index)) - cents_at(lines, @statement)
}

pub spec fn cents_at(lines: [Line], index: Size) -> Int { lines.get(index)?.amount().units else 0 }

// Just these payouts' lines have changed. They had no mark, and each payout has a label of its own.
// After them comes one fee for each payout that has any.
spec fn are_paid_out(payouts: [Payout], was: [Line], now: [Line]) -> Bool {
  charged = payouts.filter(payout => payout.excess(was) != 0)
  now.size == was.size + charged.size
    and every index, line in was {
      if any payout in payouts { payout.has(index) } {
        line.mark is :blank and now[index] == Line { ..line, mark: now[index].mark }
      } else {
        now[index] == line
      }
    }
    and every payout in payouts { has_own_label(payout, was, now) }
    and every at, payout in charged { is_fee_of(payout, was, now, now[was.size + at]) }
}

spec fn is_paid_out(payout: Payout, label: Label, was: [Line], now: [Line]) -> Bool {
  now.size == was.size + (if payout.excess(was) == 0 { 0 } else { 1 })
    and every index, line in was {
      if payout.has(index) {
        line.mark is :blank and now[index] == Line { ..line, mark: :label(label) }
      } else {
        not line.has_label(label) and now[index] == line
      }
    }
    and (payout.excess(was) == 0 or is_fee_of(payout, was, now, now[was.size]))
}

spec fn has_own_label(payout: Payout, was: [Line], now: [Line]) -> Bool {
  payout.statement < was.size <= now.size
    and now[payout.statement].mark is :label(label)
    and every index in 0..was.size { now[index].has_label(label) == payout.has(index) }
}

spec fn is_fee_of(payout: Payout, was: [Line], now: [Line], fee: Line) -> Bool {
  paid = now.get(payout.statement) else return false
  fee == Line { ..untouched(:books, fee.entry, :fee), mark: paid.mark }
    and fee.entry.date == paid.entry.date
    and fee.entry.amount.units == -payout.excess(was)
}

spec fn without_fee(lines: [Line], label: Label) -> [Line] {
  lines.filter(line => line.origin is not :fee or line.mark != :label(label))
}

// The fee has gone. The label's other lines have lost it, and nothing else.
spec fn is_fee_withdrawn(label: Label, was: [Line], now: [Line]) -> Bool {
  kept = without_fee(was, label)
  now.size == kept.size and every index, line in kept {
    now[index] == Line { ..line, mark: if line.mark == :label(label) { :blank } else { line.mark } }
  }
}

fn Reconciliation.match_payouts(edit self, payouts: [Payout]) {
  proved require every payout in payouts { payout.is_among(@lines.size) }

  claim are_paid_out(payouts, old @lines, @lines) and keeps_fees(old @lines, @lines, none)
  claim statement_of(@lines) == statement_of(old @lines)
  claim identical(self, Reconciliation { ..old self, lines: @lines })

  for at, label in @unused_labels(payouts.size) {
    invariant are_paid_out(payouts[..at], old @lines, @lines)
    invariant keeps_fees(old @lines, @lines, none)

    spec before = @lines
    @match_payout(payouts[at], label)
    proof one_more_payout(payouts[..at], payouts[at], label, old @lines, before, @lines)
  }
}

fn Reconciliation.match_payout(edit self, payout: Payout, label: Label) {
  proved require payout.is_among(@lines.size)

  claim is_paid_out(payout, label, old @lines, @lines) and keeps_fees(old @lines, @lines, none)
  claim statement_of(@lines) == statement_of(old @lines)
  claim identical(self, Reconciliation { ..old self, lines: @lines })

  fee = payout.fee(@lines)
  var indexes = payout.lines()
  if fee != 0 {
    amount = Amount.of(-fee) else panic("a fee is less than its payout")
    indexes.push(@lines.size)
    entry = fee_entry(@lines[payout.statement].entry, amount)
    @lines.push(Line { side: :books, entry, origin: :fee })
  }

  spec unlabeled = @lines
  prove statement_of(unlabeled) == statement_of(old @lines)
  @add_match(indexes, label) catch _ { panic("a payout's lines are free") }
  proof same_statement(unlabeled, @lines)
  proof labeled_are_those_listed(unlabeled, @lines, indexes, label, :statement)
  proof labeled_are_those_listed(unlabeled, @lines, indexes, label, :books)
  prove labeled(@lines, label, :statement) == labeled(@lines, label, :books)
  prove is_paid_out(payout, label, old @lines, @lines)
  proof staying_clear_keeps_fees(old @lines, @lines)
}

fn Reconciliation.withdraw_fee(edit self, label: Label) {
  claim is_fee_withdrawn(label, old @lines, @lines)
  claim statement_of(@lines) == statement_of(old @lines)
  claim identical(self, Reconciliation { ..old self, lines: @lines })

  kept = @lines.filter(line => not (line.origin is :fee and line.has_label(label)))
  prove statement_of(kept) == statement_of(@lines)
  @lines =
    kept.map(line => if line.has_label(label) { Line { ..line, mark: :blank } } else { line })
  proof same_statement(kept, @lines)
}
