// Looks for the typing slips in the books that would explain what doesn't match. The statement is
// taken to be right.
import ./mistyping { retypings }
import ./money { Amount }
import ./proposals { Proposal }
import ./reconciliation { Correction, Line, Reconciliation }
import ./suggestions { Finder, LikelyMatches, Partner }
import ./tally { Tally }

// From the strongest down. A clue is something besides the total, such as a line that would match.
pub type Strength = clue_and_total | clue | total

pub data Hint { proposal: Proposal, strength: Strength }

// Returns the hints, the strongest first.
pub fn find(work: Reconciliation, tally: Tally, finder: Finder) -> List<Hint> {
  var evidence = Evidence { work, tally, finder, likely: finder.likely_matches() }
  var hints = List<Hint>()
  for index, line in work.lines {
    if line.side is :statement or tally.standings[index] is :matched | :void { continue }
    for correction in retypings(line.amount()) {
      clue = evidence.retyping_clue(index, correction.amount)
      if evidence.hint(index, correction, clue) is some(hint) { hints.push(hint) }
    }

    if evidence.duplicate_hint(index) is some(hint) { hints.push(hint) }
  }

  hints.sort_by_int(hint => Int(hint.strength))
  hints
}

type Evidence {
  work: read Reconciliation,
  tally: read Tally,
  finder: read Finder,
  likely: LikelyMatches,
}

// Returns a hint if there's a clue, or if the correction would clear the whole difference.
fn Evidence.hint(self, index: Size, correction: Correction, clue: Text?) -> Hint? {
  line = @work.lines[index]

  // An outstanding line is no part of the difference now, but would be once it's corrected. The
  // total alone isn't a reason to doubt one.
  is_outstanding = line.mark is :outstanding
  counted: Amount = if is_outstanding { 0 } else { line.amount() }
  clears_total = @tally.unexplained() != 0 and @tally.unexplained() == correction.amount - counted
  (strength, reason): (Strength, Text) = match clue {
    some(seen) if clears_total => (:clue_and_total, "{seen} It explains the whole difference.")
    some(seen) => (:clue, seen)
    none if clears_total and not is_outstanding =>
      (:total, "It would explain the whole difference.")
    none => return none
  }

  Hint { proposal: proposals.correct(@work, index, correction, reason), strength }
}

fn Evidence.retyping_clue(edit self, index: Size, meant: Amount) -> Text? {
  line = @work.lines[index]
  if line.mark is :label(_) { return @label_clue(line, meant) }

  partners = @finder.likely_partners(index, meant)
  partner = try (@near_miss_partner(index, partners) else @unmatched_partner(index, partners))
  "The statement has {@work.lines[partner.index].summary()}."
}

// Only a partner by reference can have the same one, so the others aren't worth asking about.
fn Evidence.near_miss_partner(edit self, index: Size, partners: [Partner]) -> Partner? {
  partners.first_where(
    each => each.grade.outranks_dates() and @likely.hint_stands(each.index, index)
  )
}

// Without a reference that has a digit, neither of the two may have a likely match as it stands.
fn Evidence.unmatched_partner(edit self, index: Size, partners: [Partner]) -> Partner? {
  if partners.is_empty() or @likely.has_any(index) { return none }
  partners.first_where(each => not @likely.has_any(each.index))
}

fn Evidence.label_clue(self, line: Line, meant: Amount) -> Text? {
  :label(label) = line.mark else return none
  if @tally.label_sides(label).gap() != meant - line.amount() { return none }
  "That makes {label} a match."
}

// A twin is only a clue if the statement has nothing left for this line. Otherwise they may be two
// real sales.
fn Evidence.duplicate_hint(edit self, index: Size) -> Hint? {
  line = @work.lines[index]
  twin = try @finder.twin(index)
  is_spare = if line.mark is :label(_) {
    @label_clue(line, 0) is not none
  } else {
    not @likely.has_any(index)
  }

  clue: Text? = if is_spare { "The books also have {@work.lines[twin].summary()}." } else { none }
  @hint(index, Correction { amount: 0, reason: :duplicate }, clue)
}
