// Says which lines have a likely match, and so when a hint stands. The hints and `a` both ask here,
// so that `a` holds back for just the near misses that she's told of.
part of suggestions

// The other line of a pair, and how good the evidence for that pair is.
pub data Partner { index: Size, grade: Grade }

// Returns the free lines on the other side that this one would match by its date or its reference,
// if its amount were `amount`.
pub fn Finder.likely_partners(self, index: Size, amount: Money) -> List<Partner> {
  own = @clues[index]
  others = @by_amount.get((own.side.other(), amount)) else return []
  others.filter_map(other => {
    grade = grade_of(own, @clues[other])
    if grade is :amount_only { none } else { Partner { index: other, grade } }
  })
}

// Returns the best evidence that pairs this line with a free one, or :amount_only if there's none.
fn Finder.best_pair(self, index: Size) -> Grade {
  partners = @likely_partners(index, @clues[index].amount)
  partners.min_by(partner => Int(partner.grade))?.grade else :amount_only
}

pub type LikelyMatches {
  finder: read Finder,
  // The lines that are in a bundle with one reference, or in a payout.
  in_groups: Set<Size>,
  // The grade of a line's best pair, once it's been asked. Many slips may ask about one line.
  best_pairs: Map<Size, Grade> = Map(),
}
  claim every index, grade in @best_pairs { grade == @finder.best_pair(index) }

pub fn Finder.likely_matches(self) -> LikelyMatches { LikelyMatches.new(self, @payouts) }

fn LikelyMatches.new(finder: Finder, paid: Payouts) -> LikelyMatches {
  LikelyMatches { finder, in_groups: finder.lines_in_reference_bundles().union(paid.lines()) }
}

pub fn LikelyMatches.has_any(edit self, index: Size) -> Bool {
  @in_groups.has(index) or @best_pair(index) is not :amount_only
}

// What `hint_stands` answers, without its memory of the best pairs.
spec fn LikelyMatches.is_hinted(self, statement: Size, book: Size) -> Bool {
  not @in_groups.has(book)
    and not @in_groups.has(statement)
    and not @finder.best_pair(book).outranks_dates()
    and not @finder.best_pair(statement).outranks_dates()
    and @finder.references(book).shares_reference_with_digit(@finder.references(statement))
}

// Returns whether a slip between these two lines is hinted at, whatever else has close dates. A
// reference with a digit names one payment, so only a match by more than dates outweighs it.
pub fn LikelyMatches.hint_stands(edit self, statement: Size, book: Size) -> Bool {
  claim result == (old self).is_hinted(statement, book)

  not @has_more_than_dates(book)
    and not @has_more_than_dates(statement)
    and @finder.references(book).shares_reference_with_digit(@finder.references(statement))
}

fn LikelyMatches.has_more_than_dates(edit self, index: Size) -> Bool {
  @in_groups.has(index) or @best_pair(index).outranks_dates()
}

fn LikelyMatches.best_pair(edit self, index: Size) -> Grade {
  claim result == @finder.best_pair(index)

  @best_pairs.get_or_insert_by(index, () => @finder.best_pair(index))
}
