import ./samples { month_of, on }

// The one statement line is line 0, so the books' lines count from 1.
fn choices_for(statement: Entry, books: [Entry]) -> Choices {
  Finder.new(month_of([statement], books).lines).choices(0)
}

fn Choices.books(self) -> List<List<Size>> { @all.map(suggestion => suggestion.books) }

test "a reference beats a date, and a date beats the amount alone" {
  choices = choices_for(on(20, -80, "1041"), [
    on(14, -80),
    on(15, -80),
    on(19, -80),
    on(2, -80, "1041"),
    on(20, -80.01),
    on(20, 80),
  ])
  expect choices.books() == [[4], [3], [2], [1]] and choices.best_count == 1
  expect choices.all.map(found => found.grade) == [:reference, :date, :date, :amount_only]
}

test "a reference is found however it's padded, and in a description" {
  statement = each(on(20, -80, "#001041"), on(20, -80, "TX9", "CHEQUE 001041"))
  expect choices_for(statement, [on(19, -80, "1041")]).all[0].grade == :reference_and_date
  expect choices_for(on(20, -80, "inv 7"), [on(1, -80, "INV-7")]).all[0].grade == :reference
}

test "blank references aren't the same reference" {
  expect choices_for(on(20, -80, "000", "a - b"), [on(1, -80)]).all[0].grade == :amount_only
}

test "another cheque's number outweighs a close date" {
  expect choices_for(on(20, -80, "1041"), [on(20, -80, "1042")]).all[0].grade == :amount_only
}

test "equally good candidates are all among the best" {
  choices = choices_for(on(10, 45), [on(7, 45), on(9, 45), on(11, 45), on(9, 45)])
  expect choices.books() == [[2], [3], [4], [1]] and choices.best_count == 3
}

test "a line that has a mark is neither offered nor offered anything" {
  var work = month_of([on(4, 45)], [on(4, 45)])
  work.set_mark(1, each(:label("A"), :outstanding))
  expect Finder.new(work.lines).choices(each(0, 1)).all.is_empty()
}
