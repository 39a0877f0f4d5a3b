// Ranks payouts among the other suggestions.
part of suggestions

pub fn Suggestion.as_payout(self) -> Payout { Payout { statement: @statement, takings: @books } }

fn Suggestion.outranks_a_payout(self) -> Bool { Int(@grade) < Int(Grade.payout) }

// Adds this line's payouts. One with no fee may be a pair or a bundle too, and then only the better
// of the two is kept.
fn Finder.with_payouts(self, index: Size, take others: List<Suggestion>) -> List<Suggestion> {
  own = @payouts.having(index)
  if own.is_empty() { return others }
  paid = Set.of(own)
  kept = others.filter(other => other.outranks_a_payout() or not paid.has(other.as_payout()))
  offered = Set.of(kept.map(other => other.as_payout()))
  kept + own
    .filter(payout => not offered.has(payout))
    .map(payout => @suggestion(payout.statement, payout.takings, :payout))
}
