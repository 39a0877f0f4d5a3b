// Finds the groups of receipts that make one deposit, and of payments that make one withdrawal.
part of suggestions

// Receipts are banked within a week. Beyond five of them, some group makes almost any total.
const max_bundle_days = 7
const max_bundle_size = 5

// The search runs whenever the cursor moves, so it has to end in a few hundredths of a second.
const max_search_steps = 1_000_000
const max_bundles = 100

// Returns the bundles with this line in which all the receipts that have one reference, such as a
// paying-in slip's number, make a deposit that names it. They may be of any size.
fn Finder.reference_bundles(self, index: Size) -> List<Suggestion> {
  claim if @is_free.get(index) == true {
    every found in result { @is_reference_bundle(found) and found.has(index) }
  }

  claim every bundle: Suggestion {
    if @is_reference_bundle(bundle) and bundle.has(index) { is_among(result, bundle) }
  }

  own = @clues[index]
  named: List<Text> = if own.side is :books {
    [own.references.key]
  } else {
    [own.references.key] + own.references.phrases
  }

  only: Size? = if own.side is :books { none } else { index }
  distinct = Set.of(named).keys()
  prove every bundle: Suggestion {
    if @is_reference_bundle(bundle) and bundle.has(index) {
      distinct.has(@references(bundle.books[0]).key)
        and @is_bundle_for(@references(bundle.books[0]).key, only, bundle)
    }
  }

  var found = List<Suggestion>()
  for at, reference in distinct {
    invariant every bundle: Suggestion {
      every done in distinct[..at] {
        if @is_bundle_for(done, only, bundle) { is_among(found, bundle) }
      }
    }

    found.append(@bundles_for(reference, only))
  }

  found
}

// Returns the bundles that this reference makes with that deposit, or else with any.
fn Finder.bundles_for(self, reference: Text, only: Size?) -> List<Suggestion> {
  claim every found in result { @is_bundle_for(reference, only, found) }
  claim every bundle: Suggestion {
    if @is_bundle_for(reference, only, bundle) { is_among(result, bundle) }
  }

  receipts = @by_reference.get(reference) else return []
  if receipts.size < 2 { return [] }
  total = receipts.sum(receipt => @clues[receipt].amount)
  prove total.units == receipts.sum(receipt => @clues[receipt].amount.units)
  prove every bundle: Suggestion {
    if @is_bundle_for(reference, only, bundle) {
      bundle.books == receipts and @clues[bundle.statement].amount == total
    }
  }

  deposits = @by_amount.get((:statement, total)) else return []
  var found = List<Suggestion>()
  for at, deposit in deposits {
    invariant every each in found { @is_bundle_for(reference, only, each) }
    invariant every bundle: Suggestion {
      if @is_bundle_for(reference, only, bundle) and deposits[..at].has(bundle.statement) {
        is_among(found, bundle)
      }
    }

    is_wanted = only is none or only == deposit
    if is_wanted and @references(receipts[0]).is_named_by(@references(deposit)) {
      found.push(@suggestion(deposit, receipts, :reference_bundle))
    }
  }

  found
}

// Returns every line that's in a bundle with one reference.
fn Finder.lines_in_reference_bundles(self) -> Set<Size> {
  var lines = Set<Size>()
  for reference, _ in @by_reference {
    for bundle in @bundles_for(reference, none) { lines.extend(bundle.lines()) }
  }

  lines
}

fn Clues.can_be_part_of(self, deposit: Clues) -> Bool {
  @side is :books
    and deposit.side is :statement
    and 0 <= deposit.day - @day <= max_bundle_days
    and (0 < @amount < deposit.amount or deposit.amount < @amount < 0)
}

fn Clues.cents(self) -> Int { @amount.units.abs() }

// Returns the bundles with this line that only amounts and dates point to. It looks for the
// smallest first, so that a search that's cut short has the likeliest.
fn Finder.dated_bundles(self, index: Size, edit search: Search) -> List<Suggestion> {
  claim every each in result { each.grade is :bundle }

  own = @clues[index]
  is_receipt = own.side is :books
  deposits: List<Size> = if is_receipt {
    @by_size.filter(other => own.can_be_part_of(@clues[other]))
  } else {
    [index]
  }

  given: List<Size> = if is_receipt { [index] } else { [] }

  var found = List<Suggestion>()
  for size in 2..=max_bundle_size {
    for deposit in deposits {
      if not search.spend(@by_size.size) { return found }
      pool =
        @by_size.filter(other => other != index and @clues[other].can_be_part_of(@clues[deposit]))
      amounts = pool.map(receipt => @clues[receipt].cents())
      total = @clues[deposit].cents() - given.sum(receipt => @clues[receipt].cents())
      for group in search.groups(amounts, size - given.size, total) {
        receipts = given + group.map(position => pool[position])
        found.push(@suggestion(deposit, receipts.sorted(), :bundle))
      }
    }
  }

  found
}
