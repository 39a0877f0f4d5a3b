type Small = Int where 1 <= it <= 9
type GroupSize = Size where 1 <= it <= 5

// Tries every subset.
fn plain_groups(amounts: [Int], size: Size, total: Int) -> List<List<Size>> {
  var subsets: List<List<Size>> = [[]]
  for position in 0..amounts.size { subsets.append(subsets.map(subset => subset + [position])) }

  subsets.filter(subset => subset.size == size and subset.sum(at => amounts[at]) == total).sorted()
}

test "it finds just what trying every subset finds" (drawn: [Small; 8], size: GroupSize) {
  amounts = drawn.map(amount => Int(amount)).sorted()
  for total in 0..=30 {
    var search = Search.new(10_000, 100)
    expect search.groups(amounts, size, total) == plain_groups(amounts, size, total)
    expect not search.was_cut_short
  }
}

test "it says so if it stops early, and not if the last group just fits" {
  var roomy = Search.new(1000, 6), few_groups = Search.new(1000, 5), few_steps = Search.new(4, 6)
  expect roomy.groups([5, 5, 5, 5], 2, 10).size == 6 and not roomy.was_cut_short
  expect few_groups.groups([5, 5, 5, 5], 2, 10).size == 5 and few_groups.was_cut_short
  expect few_steps.groups([5, 5, 5, 5], 2, 10).size < 6 and few_steps.was_cut_short
}
