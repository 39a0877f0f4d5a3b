import ./samples { on }

test "a date and an amount are enough, and empty rows are skipped" {
  expect read("\u{feff}date;amount\n2026/11/03;5\n;\n\n", :books) == [on(3, 5)]
  expect read("date,amount\n", :books).is_empty()
}

test "the order of day and month is never guessed" {
  expect read("date,amount\n03/11/2026,5\n", :books) fails Unreadable { line: 2, .. }
  expect read("date,amount\n03/11/2026,5\n3.11.26,6\n", :books, :dmy) == [on(3, 5), on(3, 6)]
  expect read("date,amount\n11/03/2026,5\n2026-11-04,6\n", :books, :mdy) == [on(3, 5), on(4, 6)]
}

test "an older spreadsheet's accents are read" {
  file = concat(["date,amount,memo\n2026-11-01,5,Caf", [u8(0xe9)]])
  expect read(file, :books) == [on(1, 5, description: "Café")]
}

test "one bad row refuses the file, and its line is named" {
  bad = each(
    "2026-11-31,5,",
    "2026-11-01,5.001,",
    "2026-11-01,,",
    "2026-11-01,,-5",
    "2026-11-01,5",
    "2026-11-01,5,,",
  )
  file = "date,money in,money out\n2026-11-01,5,\n{bad}\n"
  expect read(file, :books) fails Unreadable { line: 3, .. }
}

test "no row makes the reader panic" (row: Text, order: DateOrder?) {
  _ = read("date,amount\n{row}", :books, order) catch Unreadable(_) {}
}

type Cell = Text where it.size <= 12 and it == it.trim()

fn quoted(cell: Str) -> Text { "\"{cell.replace("\"", "\"\"")}\"" }

test "every row comes back once, in order and as it was written" (
  rows: List<(Date, Cell, Cell, Amount)>,
) {
  entries = rows.map(((date, reference, description, amount)) => Entry {
    date,
    reference,
    description,
    amount,
  })

  var file = "Date,Reference,Description,Amount\n"
  for entry in entries + entries {
    cells: List<Text> = [
      "{entry.date}",
      entry.reference,
      entry.description,
      money.format(entry.amount),
    ]
    file.add(cells.map(cell => quoted(cell)).join(",") + "\n")
  }

  expect read(file, each(Side.all)) == entries + entries
}
