// Finds the payouts that her rules describe. A month can have millions of them, so it keeps only
// their two halves, and puts those together for one line at a time.
part payouts_spec

import time { DayNumber }
import ./entries { Side }
import ./money { Money }
import ./payout_rules { Rule }
import ./reconciliation { Line, Payout, cents_at }
import ./wording

// Takings are paid out on their own day, or within this many after it.
const max_wait_days = 7

// A line of the statement that may be a payout.
type Deposit { index: Size, day: DayNumber, amount: Money }

// Takings that may be paid out together, and what they may come to once the fee is taken off.
type Batch {
  takings: List<Size>,
  first_day: DayNumber,
  last_day: DayNumber,
  least: Money,
  most: Money,
}

fn Batch.new(
  lines: [Line],
  rule: Rule,
  take takings: List<Size>,
  first_day: DayNumber,
  last_day: DayNumber,
) -> Batch {
  proved require every index in takings {
    index < lines.size and first_day <= day_at(lines, index) <= last_day
  }

  proved require any index in takings { day_at(lines, index) == first_day }
  proved require any index in takings { day_at(lines, index) == last_day }

  claim result.takings == old takings and result.is_right(lines, rule)

  total = takings.sum(index => lines[index].amount())
  (least, most) = (total - rule.highest_fee(total), total - rule.lowest_fee(total))
  Batch { takings, first_day, last_day, least, most }
}

fn Batch.fits(self, deposit: Deposit) -> Bool {
  @least <= deposit.amount <= @most
    and deposit.day - max_wait_days <= @first_day
    and @last_day <= deposit.day
}

// What one rule describes. Each deposit fits some batch, and each batch some deposit.
type Route { deposits: List<Deposit>, batches: List<Batch> }

fn Route.new(lines: [Line], rule: Rule) -> Route {
  claim every payout: Payout {
    result.offers(payout) == is_described_by(rule, lines, payout)
  }

  deposits = free_lines_with(lines, :statement, rule.statement_words)
    .filter(index => lines[index].amount() > 0)
    .map(index => Deposit { index, day: day_of(lines[index]), amount: lines[index].amount() })
  entries = free_lines_with(lines, :books, rule.books_words)
  all = batches_of(lines, rule, entries)
  prove every payout: Payout {
    if is_described_by(rule, lines, payout) { are_paired(deposits, all, payout) }
  } by {
    paid = lines[payout.statement]
    deposit = Deposit { index: payout.statement, day: day_of(paid), amount: paid.amount() }
    prove deposits.has(deposit)
  }

  batches = all.filter(batch => deposits.any(deposit => batch.fits(deposit)))
  Route { deposits: deposits.filter(deposit => batches.any(batch => batch.fits(deposit))), batches }
}

fn day_of(line: Line) -> DayNumber { line.date().day_number() }

fn free_lines_with(lines: [Line], side: Side, words: Str) -> List<Size> {
  claim every index: Size {
    result.has(index) == (index < lines.size and is_free_with(lines[index], side, words))
  }

  wanted = wording.keys(words)
  var found = List<Size>()
  for index, line in lines {
    if line.side == side and line.is_free() and wording.has(line.entry, wanted) {
      found.push(index)
    }
  }

  found
}

// Returns each entry alone, and all of them from each date to each other that's near enough.
fn batches_of(lines: [Line], rule: Rule, entries: [Size]) -> List<Batch> {
  proved require every index in entries { index < lines.size }

  claim every batch in result {
    batch.is_right(lines, rule) and is_group(lines, entries, batch.takings)
  }

  claim every group: List<Size> {
    every day: Int {
      if is_group(lines, entries, group) and are_in_time(lines, group, day) {
        has_batch(result, group)
      }
    }
  }

  days = lines.map(line => day_of(line))
  var batches = List<Batch>()
  for at, index in entries {
    invariant every done in entries[..at] { has_batch(batches, [done]) }

    batches.push(Batch(lines, rule, [index], days[index], days[index]))
  }

  dates = Set.of(entries.map(index => days[index])).keys()
  for at, first in dates {
    invariant every from in dates[..at] {
      every to in dates {
        if from <= to <= from + 7 { has_batch(batches, dated(lines, entries, from, to)) }
      }
    }

    batches.append(batches_from(lines, rule, entries, days, dates, first))
  }

  proof has_every_group(lines, entries, dates, batches)
  batches
}

fn batches_from(
  lines: [Line],
  rule: Rule,
  entries: [Size],
  days: [DayNumber],
  dates: [DayNumber],
  first: DayNumber,
) -> List<Batch> {
  proved require days == lines.map(line => day_of(line))
  proved require every index in entries { index < lines.size }
  proved require dates.has(first) and every date in dates {
    any index in entries { day_at(lines, index) == date }
  }

  claim every batch in result {
    batch.is_right(lines, rule) and is_group(lines, entries, batch.takings)
  }

  claim every to in dates {
    if first <= to <= first + 7 { has_batch(result, dated(lines, entries, first, to)) }
  }

  var batches = List<Batch>()
  for last in dates {
    if not (first <= last <= first + max_wait_days) { continue }
    between = entries.filter(index => first <= days[index] <= last)
    prove between == dated(lines, entries, first, last)
    batches.push(Batch(lines, rule, between, first, last))
  }

  batches
}

fn Route.payouts_with(self, index: Size) -> List<Payout> {
  claim every payout: Payout {
    result.has(payout) == (@offers(payout) and payout.has(index))
  }

  pair_up(@deposits.filter(deposit => deposit.index == index), @batches)
    + pair_up(@deposits, @batches.filter(batch => batch.takings.has(index)))
}

fn Route.has_rival(self, index: Size, payout: Payout) -> Bool {
  @deposits.any(deposit => {
    deposit.index == index and @batches.any(batch => make_another(deposit, batch, payout))
  })
    or @batches.any(batch => {
      batch.takings.has(index) and @deposits.any(deposit => make_another(deposit, batch, payout))
    })
}

fn make_another(deposit: Deposit, batch: Batch, payout: Payout) -> Bool {
  batch.fits(deposit) and (deposit.index != payout.statement or batch.takings != payout.takings)
}

fn pair_up(deposits: [Deposit], batches: [Batch]) -> List<Payout> {
  claim every payout: Payout { result.has(payout) == are_paired(deposits, batches, payout) }

  deposits.flat_map(deposit => batches
    .filter(batch => batch.fits(deposit))
    .map(batch => Payout { statement: deposit.index, takings: batch.takings }))
}

// An index of the payouts among the free lines. Make a new one after any change.
pub type Payouts { routes: List<Route> }

pub fn Payouts.new(lines: [Line], rules: [Rule]) -> Payouts {
  // **Just the payouts that her rules describe.**
  claim every payout: Payout { result.offers(payout) == is_payout(lines, rules, payout) }

  Payouts { routes: rules.map(rule => Route(lines, rule)) }
}

// Returns each payout that has this line once, however many rules describe it.
pub fn Payouts.having(self, index: Size) -> List<Payout> {
  claim every payout: Payout {
    result.has(payout) == (@offers(payout) and payout.has(index))
  }

  Set.of(@routes.flat_map(route => route.payouts_with(index))).keys()
}

// Returns whether the line is in a payout besides this one. It's for asking of every line, which
// would take too long if each of their payouts had to be built.
pub fn Payouts.has_rival(self, index: Size, payout: Payout) -> Bool {
  claim every rival: Payout {
    if @offers(rival) and rival.has(index) and rival != payout { result }
  }

  @routes.any(route => route.has_rival(index, payout))
}

// Returns every line that's in a payout.
pub fn Payouts.lines(self) -> Set<Size> {
  var lines = Set<Size>()
  for route in @routes {
    for deposit in route.deposits { lines.add(deposit.index) }
    for batch in route.batches { lines.extend(batch.takings) }
  }

  lines
}
