// What counts as a payout, for the claims that just those are found.
part of payouts

pub spec fn is_payout(lines: [Line], rules: [Rule], payout: Payout) -> Bool {
  any rule in rules { is_described_by(rule, lines, payout) }
}

spec fn is_described_by(rule: Rule, lines: [Line], payout: Payout) -> Bool {
  paid = lines.get(payout.statement) else return false
  is_free_with(paid, :statement, rule.statement_words)
    and paid.amount() > 0
    and is_group(lines, free_lines_with(lines, :books, rule.books_words), payout.takings)
    and are_in_time(lines, payout.takings, paid.date().day_number())
    and is_fair_fee(rule, total_of(lines, payout.takings), paid.amount().units)
}

spec fn is_free_with(line: Line, side: Side, words: Str) -> Bool {
  line.side == side and line.is_free() and wording.has(line.entry, wording.keys(words))
}

// It's one of the entries, or all of them from one date to another.
spec fn is_group(lines: [Line], entries: [Size], group: [Size]) -> Bool {
  (group is [only] and entries.has(only)) or any first in group {
    any last in group {
      group == dated(lines, entries, day_at(lines, first), day_at(lines, last))
    }
  }
}

spec fn dated(lines: [Line], entries: [Size], from: Int, to: Int) -> [Size] {
  entries.filter(index => from <= day_at(lines, index) <= to)
}

spec fn are_in_time(lines: [Line], takings: [Size], day: Int) -> Bool {
  every index in takings { 0 <= day - day_at(lines, index) <= 7 }
}

// The amounts are in cents, and the rule's percentages in hundredths.
spec fn is_fair_fee(rule: Rule, total: Int, paid: Int) -> Bool {
  (total * rule.lowest.units).floor_div(10_000)
    <= total - paid
    <= (total * rule.highest.units).ceil_div(10_000)
}

spec fn day_at(lines: [Line], index: Size) -> Int {
  if lines.get(index) is some(line) { line.date().day_number() } else { 0 }
}

spec fn total_of(lines: [Line], takings: [Size]) -> Int {
  takings.sum(index => cents_at(lines, index))
}

// It fits just the deposits that could pay out its takings.
spec fn Batch.is_right(self, lines: [Line], rule: Rule) -> Bool {
  every deposit: Deposit {
    @fits(deposit)
      == (are_in_time(lines, @takings, deposit.day)
        and is_fair_fee(rule, total_of(lines, @takings), deposit.amount.units))
  }
}

spec fn has_batch(batches: [Batch], takings: [Size]) -> Bool {
  any batch in batches { batch.takings == takings }
}

spec fn are_paired(deposits: [Deposit], batches: [Batch], payout: Payout) -> Bool {
  any deposit in deposits {
    deposit.index == payout.statement
      and any batch in batches { batch.takings == payout.takings and batch.fits(deposit) }
  }
}

spec fn Route.offers(self, payout: Payout) -> Bool { are_paired(@deposits, @batches, payout) }

pub spec fn Payouts.offers(self, payout: Payout) -> Bool {
  any route in @routes { route.offers(payout) }
}

proof fn has_every_group(lines: [Line], entries: [Size], dates: [DayNumber], batches: [Batch]) {
  require every index in entries { has_batch(batches, [index]) }
  require every index in entries {
    any date in dates { date == day_at(lines, index) }
  }

  require every from in dates {
    every to in dates {
      if from <= to <= from + 7 { has_batch(batches, dated(lines, entries, from, to)) }
    }
  }

  claim every group: List<Size> {
    every day: Int {
      if is_group(lines, entries, group) and are_in_time(lines, group, day) {
        has_batch(batches, group)
      }
    }
  }
}
