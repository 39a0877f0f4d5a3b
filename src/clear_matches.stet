// Makes the matches that leave nothing to choose, all at once.
part of suggestions

// Returns the suggestion that has better evidence than all the rest, if there is one. Being a day
// closer isn't enough.
fn unrivaled(found: [Suggestion]) -> Suggestion? {
  // **No guessing.** It never returns one of several that are equally good.
  claim (result is not none) == any at, _ in found { stands_out(found, at) }
  claim if result is some(chosen) {
    any at, each in found { each == chosen and stands_out(found, at) }
  }

  at = try found.find_min_by(suggestion => Int(suggestion.grade))
  best = found[at]
  if best.grade.needs_review { return none }
  for other, suggestion in found {
    if other != at and suggestion.grade == best.grade { return none }
  }

  best
}

spec fn stands_out(found: [Suggestion], at: Size) -> Bool {
  at < found.size
    and not found[at].grade.needs_review
    and every other, rival in found { other == at or Int(found[at].grade) < Int(rival.grade) }
}

// All that the pair has is a reference such as WAGES, so these may be two paydays. It's still a
// rival to other candidates, like any pair of its grade.
fn Finder.may_be_recurring(self, suggestion: Suggestion) -> Bool {
  suggestion.grade is :reference
    and not @references(suggestion.statement).is_identified_with(@references(suggestion.books[0]))
}

// Its evidence needs no review, and is better than that of any other candidate for any of its
// lines.
spec fn Finder.is_clear(self, chosen: Suggestion) -> Bool {
  @is_candidate(chosen)
    and not chosen.grade.needs_review
    and not @may_be_recurring(chosen)
    and every index: Size {
      if chosen.has(index) { @is_best_for(index, chosen) }
    }
}

spec fn Finder.is_best_for(self, index: Size, chosen: Suggestion) -> Bool {
  every rival: Suggestion {
    if @is_candidate(rival) and rival.has(index) {
      rival.is_like(chosen) or Int(chosen.grade) < Int(rival.grade)
    }
  }
}

fn Finder.unrivaled_for(self, index: Size) -> Suggestion? {
  claim if result is some(chosen) {
    not chosen.grade.needs_review and @is_best_for(index, chosen)
  }

  claim if result is some(chosen) and @is_free.get(index) == true {
    @is_candidate(chosen) and chosen.has(index)
  }

  unrivaled(@direct(index))
}

// Returns the suggestions that are unrivaled for each one of their lines, so no two share a line.
fn Finder.clear_matches(self) -> List<Suggestion> {
  claim every chosen in result { @is_clear(chosen) }

  var clear = List<Suggestion>()
  for index, own in @clues {
    invariant every chosen in clear { @is_clear(chosen) }

    if own.side is :books or not @is_free[index] { continue }
    best = @unrivaled_for(index) else continue
    if @may_be_recurring(best) { continue }
    if best.books.all(book => @unrivaled_for(book) == best) { clear.push(best) }
  }

  clear
}

// No label or outstanding mark is changed, and no line joins a label that was there before.
pub spec fn keeps_marks(was: [Line], now: [Line]) -> Bool {
  now.size == was.size and every index, line in was {
    now[index] == line or (line.mark is :blank and is_new_label(now[index].mark, was))
  }
}

spec fn is_new_label(mark: Mark, lines: [Line]) -> Bool {
  mark is :label(_) and every line in lines { line.mark != mark }
}

// Two lines that can't be told apart are still the same, so neither was picked over the other.
pub spec fn favors_neither_twin(was: [Line], now: [Line]) -> Bool {
  now.size == was.size and every first in 0..was.size {
    every second in 0..was.size {
      if was[first] == was[second] { now[first] == now[second] }
    }
  }
}

// Just these suggestions' lines have changed, and those of each have one mark.
spec fn are_matched(made: [Suggestion], was: [Line], now: [Line]) -> Bool {
  now.size == was.size
    and every index, line in was {
      (now[index] != line) == any each in made { each.has(index) }
    }
    and every each in made {
      each.statement < now.size
        and every index, line in now { each.has(index) == (line.mark == now[each.statement].mark) }
    }
}

// Makes the matches that are clear as things stand, and returns them.
fn match_one_round(edit work: Reconciliation) -> List<Suggestion> {
  // **No guessing.** It makes only matches that have no rival as good, for any of their lines.
  claim every made in result { Finder.new(old work.lines).is_clear(made) }
  claim are_matched(result, old work.lines, work.lines)

  // **No false tick.** Two lines that disagree, or whose dates are far apart, are paired only if
  // they share something that names one payment. If they disagree, their dates count for nothing.
  claim every made in result {
    if made.books is [book] {
      (bank, entry) = (Clues((old work.lines)[made.statement]), Clues((old work.lines)[book]))
      (theirs, ours) = (bank.references, entry.references)
      if theirs.disagrees_with(ours) or (bank.day - entry.day).abs() > 5 {
        made.grade is :reference
          and (theirs.is_named_by(ours) or ours.is_named_by(theirs))
          and theirs.is_identified_with(ours)
      }
    }
  }

  // **No hidden slip.**
  claim every made in result { Finder.new(old work.lines).hides_no_slip(old work, made) }

  claim differ_only_in_marks(work, old work) and keeps_marks(old work.lines, work.lines)
  claim favors_neither_twin(old work.lines, work.lines)

  // No payout is a rival here, and finding them in every round would be slow, so it has no rules.
  finder = Finder.new(work.lines)
  clear = finder.without_hiding_slips(work, finder.clear_matches())
  for at, label in work.unused_labels(clear.size) {
    invariant are_matched(clear[..at], old work.lines, work.lines)

    // Each match keeps this, because it takes both of two twins or neither.
    invariant favors_neither_twin(old work.lines, work.lines)

    proof takes_both_twins(finder, clear[at])
    clear[at].make_match(edit work, label)
  }

  clear
}

// If it left one out, putting that in the other's place would make a rival that's just as good.
proof fn takes_both_twins(finder: Finder, chosen: Suggestion) {
  require finder.is_clear(chosen)

  claim every first in 0..finder.clues.size {
    every second in 0..finder.clues.size {
      if chosen.has(first)
          and finder.is_free[second]
          and finder.clues[first] == finder.clues[second] {
        chosen.has(second)
      }
    }
  }

  prove every second in 0..finder.clues.size {
    if finder.is_free[second] and finder.clues[chosen.statement] == finder.clues[second] {
      chosen.statement == second
    }
  } by {
    rival = Suggestion { ..chosen, statement: second }
    prove finder.is_candidate(rival)
      and rival.has(chosen.books[0])
      and finder.is_best_for(chosen.books[0], chosen)
  }

  prove every second in 0..finder.clues.size {
    if finder.is_pair(chosen)
        and finder.is_free[second]
        and finder.clues[chosen.books[0]] == finder.clues[second] {
      chosen.books[0] == second
    }
  } by {
    rival = Suggestion { ..chosen, books: [second] }
    prove finder.is_candidate(rival)
      and rival.has(chosen.statement)
      and finder.is_best_for(chosen.statement, chosen)
  }
}

// Makes every match that leaves nothing to choose, and returns how many it made. One match can
// remove another's only rival, so it goes round again until there are no more.
pub fn match_clear_ones(edit work: Reconciliation) -> Size {
  claim differ_only_in_marks(work, old work)

  // **Her own marks stay.**
  claim keeps_marks(old work.lines, work.lines)

  // **It never settles a tie.** Each match is made in a round, which only makes clear ones.
  claim never uses Reconciliation.add_match except [match_one_round]
  claim never uses Reconciliation.set_mark
  claim favors_neither_twin(old work.lines, work.lines)

  var count: Size = 0
  loop {
    made = match_one_round(edit work)
    if made.is_empty() { return count }
    count += made.size
  }
}
