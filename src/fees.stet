// A payout's fee, which comes into the books with its match and goes out with it.
part of reconciliation

// A line of the statement, and the entries that it pays out.
pub data Payout { statement: Size, takings: List<Size> }

pub fn Payout.lines(self) -> List<Size> { [@statement] + @takings }

pub fn Payout.fee(self, lines: [Line]) -> Money {
  @takings.sum(index => lines[index].amount()) - lines[@statement].amount()
}

fn Payout.is_within(self, lines: [Line]) -> Bool {
  lines.get(@statement)?.side == :statement
    and @takings.all(index => lines.get(index)?.side == :books)
}

// While a match has a fee, no line joins it, leaves it or is corrected in it.
pub fn Reconciliation.is_locked(self, mark: Mark) -> Bool {
  mark is :label(_) and @lines.any(line => line.origin is :fee and line.mark == mark)
}

fn fee_entry(paid: Entry, amount: Amount) -> Entry {
  Entry { date: paid.date, description: "Fee on {paid.name()}", amount }
}

pub spec fn Payout.has(self, index: Size) -> Bool { @statement == index or @takings.has(index) }

// What the takings exceed the payout by, in cents.
pub spec fn Payout.excess(self, lines: [Line]) -> Int {
  @takings.sum(index => cents_at(lines, index)) - cents_at(lines, @statement)
}

spec fn cents_at(lines: [Line], index: Size) -> Int { lines.get(index)?.amount().units else 0 }

// Just these payouts' lines have changed. They had no mark, and each payout has a label of its own.
// After them comes one fee for each payout that has any.
spec fn are_paid_out(payouts: [Payout], was: [Line], now: [Line]) -> Bool {
  charged = payouts.filter(payout => payout.excess(was) != 0)
  now.size == was.size + charged.size
    and every index, line in was {
      if any payout in payouts { payout.has(index) } {
        line.mark is :blank and now[index] == Line { ..line, mark: now[index].mark }
      } else {
        now[index] == line
      }
    }
    and every payout in payouts { has_own_label(payout, was, now) }
    and every at, payout in charged { is_fee_of(payout, was, now, now[was.size + at]) }
}

spec fn has_own_label(payout: Payout, was: [Line], now: [Line]) -> Bool {
  payout.statement < was.size <= now.size
    and now[payout.statement].mark is :label(label)
    and every index in 0..was.size { now[index].has_label(label) == payout.has(index) }
}

spec fn is_fee_of(payout: Payout, was: [Line], now: [Line], fee: Line) -> Bool {
  paid = now.get(payout.statement) else return false
  fee == Line { side: :books, entry: fee.entry, origin: :fee, correction: none, mark: paid.mark }
    and fee.entry.date == paid.entry.date
    and fee.entry.amount.units == -payout.excess(was)
}

// The fee has gone. The label's other lines have lost it, and nothing else.
spec fn is_fee_withdrawn(label: Label, was: [Line], now: [Line]) -> Bool {
  kept = was.filter(line => line.origin is not :fee or line.mark != :label(label))
  now.size == kept.size and every index, line in kept {
    now[index] == Line { ..line, mark: if line.mark == :label(label) { :blank } else { line.mark } }
  }
}

fn Reconciliation.match_payouts(edit self, payouts: [Payout]) {
  for at, label in @unused_labels(payouts.size) { @match_payout(payouts[at], label) }
}

fn Reconciliation.match_payout(edit self, payout: Payout, label: Label) {
  fee = payout.fee(@lines)
  var indexes = payout.lines()
  if fee != 0 {
    amount = Amount.of(-fee) else panic("a fee is less than its payout")
    indexes.push(@lines.size)
    entry = fee_entry(@lines[payout.statement].entry, amount)
    @lines.push(Line { side: :books, entry, origin: :fee })
  }

  @add_match(indexes, label) catch _ { panic("a payout's lines are free") }
}

fn Reconciliation.withdraw_fee(edit self, label: Label) {
  @lines = @lines
    .filter(line => not (line.origin is :fee and line.has_label(label)))
    .map(line => if line.has_label(label) { Line { ..line, mark: :blank } } else { line })
}
