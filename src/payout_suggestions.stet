// Ranks payouts among the other suggestions, and picks out those that leave nothing to choose.
part of suggestions

pub fn Suggestion.as_payout(self) -> Payout { Payout { statement: @statement, takings: @books } }

fn Suggestion.outranks_a_payout(self) -> Bool { Int(@grade) < Int(Grade.payout) }

// Adds this line's payouts. One with no fee may be a pair or a bundle too, and then only the better
// of the two is kept.
fn Finder.with_payouts(self, index: Size, take others: List<Suggestion>) -> List<Suggestion> {
  claim every other in old others {
    result.has(other) or (not other.outranks_a_payout() and has_payout(result, other.as_payout()))
  }

  claim every payout: Payout {
    if @payouts.offers(payout) and payout.has(index) { has_payout(result, payout) }
  }

  claim every each in result { (old others).has(each) or @payouts.offers(each.as_payout()) }

  own = @payouts.having(index)
  if own.is_empty() { return others }
  paid = Set.of(own)
  var found = others.filter(other => other.outranks_a_payout() or not paid.has(other.as_payout()))
  spec kept = found
  offered = Set.of(found.map(other => other.as_payout()))
  for at, payout in own {
    invariant every each in kept { found.has(each) }
    invariant every done in own[..at] { has_payout(found, done) }

    if not offered.has(payout) {
      found.push(@suggestion(payout.statement, payout.takings, :payout))
    }
  }

  found
}

// Its lines are among these, as a payout or on better evidence.
spec fn has_payout(found: [Suggestion], payout: Payout) -> Bool {
  any each in found {
    each.as_payout() == payout and Int(each.grade) <= Int(Grade.payout)
  }
}

// None of its lines is in another payout, or in another suggestion with better evidence.
pub spec fn Finder.is_clear_payout(self, chosen: Payout) -> Bool {
  @payouts.offers(chosen) and every index: Size {
    if chosen.has(index) { @is_unrivaled_at(index, chosen) }
  }
}

spec fn Finder.is_unrivaled_at(self, index: Size, chosen: Payout) -> Bool {
  every rival: Payout {
    if @payouts.offers(rival) and rival.has(index) { rival == chosen }
  }
    and every rival: Suggestion {
      if @is_candidate(rival) and rival.has(index) and rival.grade is not :amount_only {
        rival.as_payout() == chosen
      }
    }
}

// The line is in no other payout, and in no other suggestion with better evidence.
fn Finder.is_only_choice(self, index: Size, payout: Payout) -> Bool {
  claim if result { @is_unrivaled_at(index, payout) }

  not @payouts.has_rival(index, payout)
    and @direct(index).all(other => not other.outranks_a_payout() or other.as_payout() == payout)
}

// Returns the payouts that are the only choice for each of their lines, in order of date.
pub fn Finder.clear_payouts(self) -> List<Payout> {
  claim every payout in result { @is_clear_payout(payout) }

  var clear = List<Payout>()
  for index, own in @clues {
    invariant every payout in clear { @is_clear_payout(payout) }

    if own.side is :books { continue }
    [payout] = @payouts.having(index) else continue
    if payout.lines().all(line => @is_only_choice(line, payout)) { clear.push(payout) }
  }

  clear.sort_by_int(payout => @clues[payout.statement].day)
  clear
}
