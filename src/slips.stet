// Looks for the typing slips in the books that would explain what doesn't match. The statement is
// taken to be right.
import ./money { Amount, Money }
import ./proposals { Proposal }
import ./reconciliation { Correction, Line, Reconciliation }
import ./suggestions { Finder, Grade, Partner }
import ./tally { Tally }

// From the strongest down. A clue is something besides the total, such as a line that would match.
pub type Strength = clue_and_total | clue | total

pub data Hint { proposal: Proposal, strength: Strength }

// Returns the hints, the strongest first.
pub fn find(work: Reconciliation, tally: Tally, finder: Finder) -> List<Hint> {
  var evidence = Evidence { work, tally, finder, in_groups: finder.lines_in_groups() }
  var hints = List<Hint>()
  for index, line in work.lines {
    if line.side is :statement or tally.standings[index] is :matched | :void { continue }
    for correction in retypings(line.amount()) {
      clue = evidence.retyping_clue(index, correction.amount)
      if evidence.hint(index, correction, clue) is some(hint) { hints.push(hint) }
    }

    if evidence.duplicate_hint(index) is some(hint) { hints.push(hint) }
  }

  hints.sort_by_int(hint => Int(hint.strength))
  hints
}

// Returns what may have been meant, if this amount was mistyped.
pub fn retypings(amount: Amount) -> List<Correction> {
  swapped_digits(amount).map(meant => Correction { amount: meant, reason: :swapped_digits })
    + [Correction { amount: -amount, reason: :reversed_sign }]
}

// Returns each amount that has two of these digits swapped. Nobody writes 015.00, so a swap can't
// put a zero in front, except in an amount such as 0.54.
fn swapped_digits(amount: Amount) -> List<Amount> {
  var digits = amount.units.abs().zero_pad(3).into_bytes(), found = List<Amount>()
  for first in 0..digits.size {
    for second in first + 1..digits.size {
      if digits[first] == digits[second] { continue }
      digits.swap(first, second)
      if digits[0] != '0' or digits.size == 3 {
        cents = digits.to_int() else panic("they're still digits")
        found.push(Money.units(cents * amount.units.sign()))
      }

      digits.swap(first, second)
    }
  }

  found
}

type Evidence {
  work: read Reconciliation,
  tally: read Tally,
  finder: read Finder,
  // The lines that are in a bundle with one reference, or in a payout.
  in_groups: Set<Size>,
  // The grade of a line's best pair, once it's been asked. Many slips may ask about one line.
  best_pairs: Map<Size, Grade> = Map(),
}

// Returns a hint if there's a clue, or if the correction would clear the whole difference.
fn Evidence.hint(self, index: Size, correction: Correction, clue: Text?) -> Hint? {
  line = @work.lines[index]

  // An outstanding line is no part of the difference now, but would be once it's corrected. The
  // total alone isn't a reason to doubt one.
  is_outstanding = line.mark is :outstanding
  counted: Amount = if is_outstanding { 0 } else { line.amount() }
  clears_total = @tally.unexplained() != 0 and @tally.unexplained() == correction.amount - counted
  (strength, reason): (Strength, Text) = match clue {
    some(seen) if clears_total => (:clue_and_total, "{seen} It explains the whole difference.")
    some(seen) => (:clue, seen)
    none if clears_total and not is_outstanding =>
      (:total, "It would explain the whole difference.")
    none => return none
  }

  Hint { proposal: proposals.correct(@work, index, correction, reason), strength }
}

fn Evidence.retyping_clue(edit self, index: Size, meant: Amount) -> Text? {
  line = @work.lines[index]
  if line.mark is :label(_) { return @label_clue(line, meant) }

  partners = @finder.likely_partners(index, meant)
  partner = try (@numbered_partner(index, partners) else @unmatched_partner(index, partners))
  "The statement has {@work.lines[partner.index].summary()}."
}

// A reference with a digit names one payment, so it outweighs either line's match by close dates.
fn Evidence.numbered_partner(edit self, index: Size, partners: [Partner]) -> Partner? {
  partners.first_where(each => {
    each.grade.outranks_dates()
      and not @has_more_than_dates(index)
      and not @has_more_than_dates(each.index)
      and @finder.share_a_numbered_reference(index, each.index)
  })
}

// Without such a reference, neither of the two may have a likely match as it stands.
fn Evidence.unmatched_partner(edit self, index: Size, partners: [Partner]) -> Partner? {
  if partners.is_empty() or @has_likely_match(index) { return none }
  partners.first_where(each => not @has_likely_match(each.index))
}

fn Evidence.label_clue(self, line: Line, meant: Amount) -> Text? {
  :label(label) = line.mark else return none
  if @tally.label_sides(label).gap() != meant - line.amount() { return none }
  "That makes {label} a match."
}

fn Evidence.has_likely_match(edit self, index: Size) -> Bool {
  @in_groups.has(index) or @best_pair(index) is not :amount_only
}

fn Evidence.has_more_than_dates(edit self, index: Size) -> Bool {
  @in_groups.has(index) or @best_pair(index).outranks_dates()
}

fn Evidence.best_pair(edit self, index: Size) -> Grade {
  @best_pairs.get_or_insert_by(index, () => @finder.best_pair(index))
}

// A twin is only a clue if the statement has nothing left for this line. Otherwise they may be two
// real sales.
fn Evidence.duplicate_hint(edit self, index: Size) -> Hint? {
  line = @work.lines[index]
  twin = try @finder.twin(index)
  is_spare = if line.mark is :label(_) {
    @label_clue(line, 0) is not none
  } else {
    not @has_likely_match(index)
  }

  clue: Text? = if is_spare { "The books also have {@work.lines[twin].summary()}." } else { none }
  @hint(index, Correction { amount: 0, reason: :duplicate }, clue)
}
