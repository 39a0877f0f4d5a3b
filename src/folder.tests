import ./samples { Worked }

// The claim about JSON doesn't cover the layout, or the stricter reader, that the files go through.
test "any month reads back from the text that's saved" (work: Reconciliation, worked: Worked) {
  for each_month in [work, worked.month()] {
    expect json.decode_saved<Reconciliation>(encode(each_month)) == each_month
  }
}
