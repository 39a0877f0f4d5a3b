// Finds groups of amounts that add up to a total. The work grows steeply with the number of
// amounts, so a search has an allowance, and says if that ran out.

pub type Search {
  steps_left: Size,
  groups_left: Size,
  // If this is true, there may be groups that it didn't find.
  pub readonly was_cut_short: Bool = false,
}

pub fn Search.new(max_steps: Size, max_groups: Size) -> Search {
  Search { steps_left: max_steps, groups_left: max_groups }
}

// Counts some work against the allowance, and returns whether the search may go on.
pub fn Search.spend(edit self, steps: Size) -> Bool {
  if steps > @steps_left { @was_cut_short = true } else { @steps_left -= steps }
  not @was_cut_short
}

// Returns the positions of each group of `size` amounts that adds up to `total`. The amounts have
// to be in rising order.
pub fn Search.groups(edit self, amounts: [Int], size: Size, total: Int) -> List<List<Size>> {
  require size >= 1

  var chosen = List<Size>(), found = List<List<Size>>()
  @complete(amounts, edit chosen, size, total, edit found)
  found
}

// Finds each way to add `size` later amounts to those that are chosen.
fn Search.complete(
  edit self,
  amounts: [Int],
  edit chosen: List<Size>,
  size: Size,
  total: Int,
  edit found: List<List<Size>>,
) {
  largest = amounts.last() else return
  first_free = if chosen.last() is some(latest) { latest + 1 } else { 0 }
  first_large_enough = amounts.partition_point(amount => amount + (size - 1) * largest < total)
  for position in max(first_free, first_large_enough)..amounts.size {
    if amounts[position] * size > total or not @spend(1) { return }
    chosen.push(position)
    if size > 1 {
      @complete(amounts, edit chosen, size - 1, total - amounts[position], edit found)
    } else if @groups_left == 0 {
      @was_cut_short = true
    } else {
      @groups_left -= 1
      found.push(chosen)
    }

    _ = chosen.pop()
  }
}
