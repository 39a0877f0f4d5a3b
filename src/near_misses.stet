// Keeps `a` from hiding a slip. A near miss is a statement line and an entry that share a reference
// with a digit, and that would be a pair if swapped digits or a reversed sign were mended.
part of suggestions

type NearMiss { statement: Size, book: Size }

// An entry that's outstanding counts, since it loses that mark when it's mended.
spec fn Finder.is_near_miss(self, lines: [Line], miss: NearMiss) -> Bool {
  @is_free_on(:statement, miss.statement)
    and miss.book < lines.size
    and miss.book < @clues.size
    and lines[miss.book].side is :books
    and lines[miss.book].mark is not :label(_)
    and @references(miss.book).shares_reference_with_digit(@references(miss.statement))
    and any meant in retypings(lines[miss.book].amount()) {
      meant.amount == @clues[miss.statement].amount
    }
}

// If it pairs a line of a near miss on dates alone, then better evidence stops the hint about that.
spec fn Finder.hides_no_slip(self, work: Reconciliation, made: Suggestion) -> Bool {
  every miss: NearMiss {
    if made.grade is :date
        and @is_near_miss(work.lines, miss)
        and (made.has(miss.statement) or made.has(miss.book)) {
      @has_more_than_dates(work, miss.statement) or @has_more_than_dates(work, miss.book)
    }
  }
}

spec fn Finder.has_more_than_dates(self, work: Reconciliation, index: Size) -> Bool {
  @lines_in_reference_bundles().has(index)
    or Payouts.new(work.lines, work.rules).lines().has(index)
    or @best_pair(index).outranks_dates()
}

fn NearMiss.is_in(self, lines: Set<Size>) -> Bool { lines.has(@statement) or lines.has(@book) }

fn lines_of(misses: [NearMiss]) -> Set<Size> {
  claim every miss in misses { result.has(miss.statement) and result.has(miss.book) }

  Set.of(misses.map(miss => miss.statement) + misses.map(miss => miss.book))
}

// Returns the near misses that have one of the wanted lines.
fn Finder.near_misses(self, lines: [Line], wanted: Set<Size>) -> List<NearMiss> {
  claim every miss: NearMiss {
    if @is_near_miss(lines, miss) and miss.is_in(wanted) { result.has(miss) }
  }

  var found = List<NearMiss>()
  for book, line in lines {
    invariant every miss: NearMiss {
      if @is_near_miss(lines, miss) and miss.is_in(wanted) and miss.book < book { found.has(miss) }
    }

    if line.side is :statement or line.mark is :label(_) { continue }
    found.append(
      retypings(line.amount()).flat_map(meant => @near_misses_at(book, meant.amount, wanted))
    )
  }

  found
}

// Returns those that this entry is in, if it should have been for that amount.
fn Finder.near_misses_at(self, book: Size, amount: Money, wanted: Set<Size>) -> List<NearMiss> {
  claim every miss: NearMiss {
    if miss.book == book
        and miss.is_in(wanted)
        and @is_free_on(:statement, miss.statement)
        and @clues[miss.statement].amount == amount
        and @references(book).shares_reference_with_digit(@references(miss.statement)) {
      result.has(miss)
    }
  }

  partners = @by_amount.get((:statement, amount)) else return []
  partners
    .map(statement => NearMiss { statement, book })
    .filter(
      miss => miss.is_in(wanted)
        and @references(book).shares_reference_with_digit(@references(miss.statement))
    )
}

fn without_dates_of(found: [Suggestion], doubted: Set<Size>) -> List<Suggestion> {
  claim every each in result {
    found.has(each) and every index: Size {
      if each.grade is :date and each.has(index) { not doubted.has(index) }
    }
  }

  found.filter(each => each.grade is not :date or not each.lines().any(index => doubted.has(index)))
}

// Returns those of the clear matches that can be made now without hiding a slip.
fn Finder.without_hiding_slips(
  self,
  work: Reconciliation,
  clear: [Suggestion],
) -> List<Suggestion> {
  claim every made in result { clear.has(made) and @hides_no_slip(work, made) }

  dated = Set.of(clear.filter(each => each.grade is :date).flat_map(each => each.lines()))
  prove every each in clear {
    every index: Size {
      if each.grade is :date and each.has(index) { dated.has(index) }
    }
  }

  if dated.is_empty() { return clear }

  // A near miss that has no hint yet may get one once other lines are matched, so those go first.
  misses = @near_misses(work.lines, dated)
  safe = without_dates_of(clear, lines_of(misses))
  if not safe.is_empty() { return safe }

  // A payout can stop a hint, so this is the one place where `a` has to find them.
  var likely = LikelyMatches.new(self, Payouts.new(work.lines, work.rules))
  without_dates_of(clear, lines_of(likely.hinted_among(misses)))
}

fn LikelyMatches.hinted_among(edit self, misses: [NearMiss]) -> List<NearMiss> {
  claim every miss in misses {
    if (old self).is_hinted(miss.statement, miss.book) { result.has(miss) }
  }

  var found = List<NearMiss>()
  for miss in misses {
    if @hint_stands(miss.statement, miss.book) { found.push(miss) }
  }

  found
}
