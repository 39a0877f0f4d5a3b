// Ranks payouts among the other suggestions, and picks out those that leave nothing to choose.
part of suggestions

pub fn Suggestion.as_payout(self) -> Payout { Payout { statement: @statement, takings: @books } }

fn Suggestion.outranks_a_payout(self) -> Bool { Int(@grade) < Int(Grade.payout) }

// Adds this line's payouts. One with no fee may be a pair or a bundle too, and then only the better
// of the two is kept.
fn Finder.with_payouts(self, index: Size, take others: List<Suggestion>) -> List<Suggestion> {
  own = @payouts.having(index)
  if own.is_empty() { return others }
  paid = Set.of(own)
  kept = others.filter(other => other.outranks_a_payout() or not paid.has(other.as_payout()))
  offered = Set.of(kept.map(other => other.as_payout()))
  kept + own
    .filter(payout => not offered.has(payout))
    .map(payout => @suggestion(payout.statement, payout.takings, :payout))
}

pub fn Finder.lines_in_payouts(self) -> Set<Size> { @payouts.lines() }

// The line is in no other payout, and in no other suggestion with better evidence.
fn Finder.is_only_choice(self, index: Size, payout: Payout) -> Bool {
  not @payouts.has_rival(index, payout)
    and @direct(index).all(other => not other.outranks_a_payout() or other.as_payout() == payout)
}

// Returns the payouts that are the only choice for each of their lines, in order of date.
pub fn Finder.clear_payouts(self) -> List<Payout> {
  var clear = List<Payout>()
  for index, own in @clues {
    if own.side is :books { continue }
    [payout] = @payouts.having(index) else continue
    if payout.lines().all(line => @is_only_choice(line, payout)) { clear.push(payout) }
  }

  clear.sort_by_int(payout => @clues[payout.statement].day)
  clear
}
