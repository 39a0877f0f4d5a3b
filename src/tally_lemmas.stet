// Why the difference between the balances is what the unsettled lines add up to.
part of tally

proof fn unsettled_is_the_difference(lines: [Line]) {
  claim lines.sum(line => if is_dealt_with(lines, line) { 0 } else { lead(line) })
    == lines.sum(line => lead(line))
      - lines.sum(line => if line.mark is :outstanding { lead(line) } else { 0 })

  matches_cancel_out(lines)
}

// Taken together, the matched lines add nothing to the difference.
pub proof fn matches_cancel_out(lines: [Line]) {
  claim lines.sum(line => if is_in_a_match(lines, line) { lead(line) } else { 0 }) == 0

  first_matches_cancel_out(lines, lines.size)
}

// A line's lead if it's in a match with one of the first `count` lines, and otherwise 0.
spec fn lead_in_first_matches(lines: [Line], count: Int, line: Line) -> Int {
  if is_in_a_match(lines, line) and is_among_first(lines, count, line.mark) {
    lead(line)
  } else {
    0
  }
}

spec fn is_among_first(lines: [Line], count: Int, mark: Mark) -> Bool {
  any index, line in lines { index < count and line.mark == mark }
}

// Each further line brings in either one whole match, whose sides are equal, or nothing.
proof fn first_matches_cancel_out(lines: [Line], count: Int) {
  require 0 <= count <= lines.size

  claim lines.sum(line => lead_in_first_matches(lines, count, line)) == 0

  if count == 0 { return }
  first_matches_cancel_out(lines, count - 1)
  newest = lines[count - 1]
  if newest.mark is :label(label)
      and is_in_a_match(lines, newest)
      and not is_among_first(lines, count - 1, newest.mark) {
    sum_of_three(
      lines,
      line => lead_in_first_matches(lines, count, line),
      line => lead_in_first_matches(lines, count - 1, line),
      line => if line.side == :statement and line.has_label(label) {
        line.amount().units
      } else {
        0
      },
      line => if line.side == :books and line.has_label(label) { line.amount().units } else { 0 },
    )
  }
}

pub proof fn sum_of_three(
  lines: [Line],
  whole: fn(Line) -> Int,
  first: fn(Line) -> Int,
  plus: fn(Line) -> Int,
  minus: fn(Line) -> Int,
) {
  require every line in lines { whole(line) == first(line) + plus(line) - minus(line) }

  claim lines.sum(whole) == lines.sum(first) + lines.sum(plus) - lines.sum(minus)
}
