// What counts as a candidate, for the claims that none is left out. Bundles that only dates point
// to aren't among them, since the search for those may be cut short.
part of suggestions

pub spec fn Suggestion.has(self, index: Size) -> Bool { @statement == index or @books.has(index) }

// They match the same lines, on the same evidence.
spec fn Suggestion.is_like(self, other: Suggestion) -> Bool {
  @statement == other.statement and @books == other.books and @grade == other.grade
}

spec fn Finder.is_free_on(self, side: Side, index: Size) -> Bool {
  index < @clues.size and @is_free[index] and @clues[index].side == side
}

spec fn Finder.is_candidate(self, suggestion: Suggestion) -> Bool {
  @is_pair(suggestion) or @is_reference_bundle(suggestion)
}

// A free line from each side, with the same amount.
spec fn Finder.is_pair(self, pair: Suggestion) -> Bool {
  [book] = pair.books else return false
  @is_free_on(:statement, pair.statement)
    and @is_free_on(:books, book)
    and @clues[pair.statement].amount == @clues[book].amount
    and pair.grade == grade_of(@clues[pair.statement], @clues[book])
}

// All the free entries with one reference, and a free statement line that names it and has their
// total.
spec fn Finder.is_reference_bundle(self, bundle: Suggestion) -> Bool {
  bundle.grade is :reference_bundle
    and bundle.books.size >= 2
    and @is_free_on(:statement, bundle.statement)
    and @is_free_on(:books, bundle.books[0])
    and @by_reference.get(@references(bundle.books[0]).key) == bundle.books
    and @references(bundle.books[0]).is_named_by(@references(bundle.statement))
    and @clues[bundle.statement].amount.units == bundle.books.sum(book => @clues[book].amount.units)
}

spec fn Finder.is_bundle_for(self, reference: Text, only: Size?, bundle: Suggestion) -> Bool {
  @is_reference_bundle(bundle)
    and @references(bundle.books[0]).key == reference
    and (only is none or only == bundle.statement)
}

spec fn is_among(found: [Suggestion], wanted: Suggestion) -> Bool {
  any each in found { each.is_like(wanted) }
}

// The index is right for the first `count` lines.
spec fn indexes_amounts(
  by_amount: Map<(Side, Money), List<Size>>,
  clues: [Clues],
  is_free: [Bool],
  count: Int,
) -> Bool {
  count <= clues.size and count <= is_free.size and every key: (Side, Money) {
    every index: Size {
      (by_amount.get(key) is some(indexes) and indexes.has(index))
        == (index < count and is_free[index] and key == (clues[index].side, clues[index].amount))
    }
  }
}

spec fn indexes_references(
  by_reference: Map<Text, List<Size>>,
  clues: [Clues],
  is_free: [Bool],
  count: Int,
) -> Bool {
  count <= clues.size and count <= is_free.size and every reference: Text {
    every index: Size {
      (by_reference.get(reference) is some(indexes) and indexes.has(index))
        == (index < count
          and is_free[index]
          and clues[index].side is :books
          and clues[index].references.key == reference
          and reference != "")
    }
  }
}
