// Keeps `a` from hiding a slip. A near miss is a statement line and an entry that share a reference
// with a digit, and that would be a pair if swapped digits or a reversed sign were mended.
part of suggestions

type NearMiss { statement: Size, book: Size }

fn NearMiss.is_in(self, lines: Set<Size>) -> Bool { lines.has(@statement) or lines.has(@book) }

fn lines_of(misses: [NearMiss]) -> Set<Size> {
  Set.of(misses.map(miss => miss.statement) + misses.map(miss => miss.book))
}

pub fn Finder.share_a_numbered_reference(self, one: Size, other: Size) -> Bool {
  @clues[one].shares_a_numbered_reference(@clues[other])
}

// Returns the near misses that have one of the wanted lines.
fn Finder.near_misses(self, lines: [Line], wanted: Set<Size>) -> List<NearMiss> {
  var found = List<NearMiss>()
  for book, line in lines {
    if line.side is :statement or line.mark is :label(_) { continue }
    found.append(
      slips.retypings(line.amount()).flat_map(meant => @near_misses_at(book, meant.amount, wanted))
    )
  }

  found
}

// Returns those that this entry is in, if it should have been for that amount.
fn Finder.near_misses_at(self, book: Size, amount: Money, wanted: Set<Size>) -> List<NearMiss> {
  partners = @by_amount.get((:statement, amount)) else return []
  partners
    .map(statement => NearMiss { statement, book })
    .filter(miss => miss.is_in(wanted) and @share_a_numbered_reference(book, miss.statement))
}

fn without_dates_of(found: [Suggestion], doubted: Set<Size>) -> List<Suggestion> {
  found.filter(each => each.grade is not :date or not each.lines().any(index => doubted.has(index)))
}

// Returns those of the clear matches that can be made now without hiding a slip.
fn Finder.without_hiding_slips(
  self,
  work: Reconciliation,
  clear: [Suggestion],
) -> List<Suggestion> {
  dated = Set.of(clear.filter(each => each.grade is :date).flat_map(each => each.lines()))
  if dated.is_empty() { return clear }

  // A near miss that has no hint yet may get one once other lines are matched, so those go first.
  misses = @near_misses(work.lines, dated)
  suspects = lines_of(misses)
  safe = without_dates_of(clear, suspects)
  if not safe.is_empty() { return safe }

  // A likely match by more than dates stops the hint, and it may be a payout.
  in_groups = Finder.new(work.lines, work.rules).lines_in_groups()
  accounted_for = Set.of(
    suspects.keys().filter(index => in_groups.has(index) or @best_pair(index).outranks_dates())
  )
  hinted = misses.filter(miss => not miss.is_in(accounted_for))
  without_dates_of(clear, lines_of(hinted))
}
