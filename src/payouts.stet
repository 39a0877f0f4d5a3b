// Finds the payouts that her rules describe. A month can have millions of them, so it keeps only
// their two halves, and puts those together for one line at a time.
import time { DayNumber }
import ./entries { Side }
import ./money { Money }
import ./payout_rules { Rule }
import ./reconciliation { Line, Payout }
import ./wording

// Takings are paid out on their own day, or within this many after it.
const max_wait_days = 7

// A line of the statement that may be a payout.
type Deposit { index: Size, day: DayNumber, amount: Money }

// Takings that may be paid out together, and what they may come to once the fee is taken off.
type Batch {
  takings: List<Size>,
  first_day: DayNumber,
  last_day: DayNumber,
  least: Money,
  most: Money,
}

fn Batch.new(
  lines: [Line],
  rule: Rule,
  take takings: List<Size>,
  first_day: DayNumber,
  last_day: DayNumber,
) -> Batch {
  total = takings.sum(index => lines[index].amount())
  (least, most) = (total - rule.highest_fee(total), total - rule.lowest_fee(total))
  Batch { takings, first_day, last_day, least, most }
}

fn Batch.fits(self, deposit: Deposit) -> Bool {
  @least <= deposit.amount <= @most
    and deposit.day - max_wait_days <= @first_day
    and @last_day <= deposit.day
}

// What one rule describes. Each deposit fits some batch, and each batch some deposit.
type Route { deposits: List<Deposit>, batches: List<Batch> }

fn Route.new(lines: [Line], rule: Rule) -> Route {
  deposits = free_lines_with(lines, :statement, rule.statement_words)
    .filter(index => lines[index].amount() > 0)
    .map(index => Deposit { index, day: day_of(lines[index]), amount: lines[index].amount() })
  batches = batches_of(lines, rule).filter(batch => deposits.any(deposit => batch.fits(deposit)))
  Route { deposits: deposits.filter(deposit => batches.any(batch => batch.fits(deposit))), batches }
}

fn day_of(line: Line) -> DayNumber { line.entry.date.day_number() }

fn free_lines_with(lines: [Line], side: Side, words: Str) -> List<Size> {
  wanted = wording.keys(words)
  var found = List<Size>()
  for index, line in lines {
    if line.side == side and line.is_free() and wording.has(line.entry, wanted) {
      found.push(index)
    }
  }

  found
}

// Returns each entry alone, and all of them from each date to each other that's near enough.
fn batches_of(lines: [Line], rule: Rule) -> List<Batch> {
  takings = free_lines_with(lines, :books, rule.books_words)
  days = lines.map(line => day_of(line))
  var batches = takings.map(index => Batch(lines, rule, [index], days[index], days[index]))
  dates = Set.of(takings.map(index => days[index])).keys()
  for first in dates {
    for last in dates {
      if not (first <= last <= first + max_wait_days) { continue }
      between = takings.filter(index => first <= days[index] <= last)
      batches.push(Batch(lines, rule, between, first, last))
    }
  }

  batches
}

fn Route.payouts_with(self, index: Size) -> List<Payout> {
  pair_up(@deposits.filter(deposit => deposit.index == index), @batches)
    + pair_up(@deposits, @batches.filter(batch => batch.takings.has(index)))
}

fn Route.has_rival(self, index: Size, payout: Payout) -> Bool {
  @deposits.any(deposit => {
    deposit.index == index and @batches.any(batch => make_another(deposit, batch, payout))
  })
    or @batches.any(batch => {
      batch.takings.has(index) and @deposits.any(deposit => make_another(deposit, batch, payout))
    })
}

fn make_another(deposit: Deposit, batch: Batch, payout: Payout) -> Bool {
  batch.fits(deposit) and (deposit.index != payout.statement or batch.takings != payout.takings)
}

fn pair_up(deposits: [Deposit], batches: [Batch]) -> List<Payout> {
  deposits.flat_map(deposit => batches
    .filter(batch => batch.fits(deposit))
    .map(batch => Payout { statement: deposit.index, takings: batch.takings }))
}

// An index of the payouts among the free lines. Make a new one after any change.
pub type Payouts { routes: List<Route> }

pub fn Payouts.new(lines: [Line], rules: [Rule]) -> Payouts {
  Payouts { routes: rules.map(rule => Route(lines, rule)) }
}

// Returns each payout that has this line once, however many rules describe it.
pub fn Payouts.having(self, index: Size) -> List<Payout> {
  Set.of(@routes.flat_map(route => route.payouts_with(index))).keys()
}

// Returns whether the line is in a payout besides this one. It's for asking of every line, which
// would take too long if each of their payouts had to be built.
pub fn Payouts.has_rival(self, index: Size, payout: Payout) -> Bool {
  @routes.any(route => route.has_rival(index, payout))
}

// Returns every line that's in a payout.
pub fn Payouts.lines(self) -> Set<Size> {
  var lines = Set<Size>()
  for route in @routes {
    for deposit in route.deposits { lines.add(deposit.index) }
    for batch in route.batches { lines.extend(batch.takings) }
  }

  lines
}
