import system { FakeDisk }
import ./samples { Worked, november }

// The claim about JSON doesn't cover the layout, or the stricter reader, that the files go through.
test "any month reads back from the text that's saved" (work: Reconciliation, worked: Worked) {
  for each_month in [work, worked.month()] {
    expect json.decode_saved<Reconciliation>(encode(each_month)) == each_month
  }
}

test "any report of the month makes room for a new one, and her own writing never does" (
  earlier: Worked,
  current: Worked,
  shared_bytes: u8,
  notes: Text,
) with Fs, Disk, FileInfo, FileControl = FakeDisk.new() {
  warned = continuity.compare(current.month(), earlier.month())
  page =
    report.text(earlier.month(), each(:unbroken, warned, :unchecked(november), :unchecked(none)))
  io.save("page.txt", page)
  expect has_room_for_report("page.txt", current.month())

  // Her notes may begin with any part of the report's headline.
  headline = page.lines()[0] + "\n\n"
  io.save("page.txt", "{headline.first_bytes(shared_bytes % 64)}Ask the bank {notes}")
  expect not has_room_for_report("page.txt", current.month())
  io.save("page.txt", "{headline}Warning: ask the bank\n\nAnd {notes}")
  expect not has_room_for_report("page.txt", current.month())
}
