import ./samples { month_of, on }

test "a match gets a label that nothing else has" {
  var work = month_of([on(4, 100), on(5, 7)], [on(3, 60), on(3, 40), on(5, 7)])
  work.set_mark(1, :label("M1"))
  work.add_match([0, 2, 3], work.unused_label())
  expect work.lines.map(line => line.has_label("M2")) == [true, false, true, true, false]
}

test "a match is refused if it's a cent out, or reuses a line or a label" {
  var work = month_of([on(4, 100), on(4, 100)], [on(3, 100), on(3, 99.99), on(3, 50)])
  expect work.add_match([0, 3], "A") fails :sides_differ
  expect work.add_match([0, 4, 4], "A") fails :line_taken

  work.add_match([0, 2], "A")
  expect work.add_match([1, 2], "B") fails :line_taken
  expect work.add_match([1, 3], "A") fails :label_taken
  expect not work.lines.any(line => line.has_label("B"))
}
