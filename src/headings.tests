import ./money { Money }
import ./samples { on }

// Returns why the list is refused, or none if it's read.
fn refusal(file: Str, side: Side = :books) -> Text? {
  _ = read(file, side) catch e { return e.reason }
  none
}

const two_sales = "2026-11-02,Sale,120.00,,17\n2026-11-30,Sale,80.00,,18\n"
const headings_for_in: List<Text> = ["Money in", "Paid in", "Deposit", "Deposits", "Receipts"]

const headings_for_out: List<Text> = [
  "Money out", "Paid out", "Withdrawal", "Withdrawals", "Payments",
]

const other_headings: List<Text> = ["Amount", "Debit", "Credit", "Slip", "Balance"]

// No two columns hold the same amount, and no two pairs of them differ by the same.
fn amount_under(headings: [Text], heading: Str) -> Amount {
  Money(Int(2).pow(headings.find(heading) else panic("the list has that column")))
}

const reference_headings: List<Text> = [
  "Reference", "Ref", "Check number", "Cheque number", "Number",
]

const date_headings: List<Text> = ["Date", "Posting date"]
const text_headings: List<Text> = ["Description", "Memo", "Currency", ""]

// Returns the entries of a list with one row, or none if it's refused.
fn one_row(headings: [Text], cells: [Text]) -> List<Entry>? {
  read("{headings.join(",")}\n{cells.join(",")}\n", :books) catch _ { none }
}

test "columns are found by their headings, in any order" {
  file = "Balance, Amount ,Payee,Check_Number,DATE\r\n9,\"-1,080.00\",\"Ng, J\",1041,2026-11-09\r\n"
  expect read(file, :statement) == [on(9, -1080, "1041", "Ng, J")]
}

test "of several headings for one thing, the best is read wherever it comes" {
  file = "Posted date,Transaction_Date,Memo,Name,Details,Ref,Amount\n"
    + "2026-11-09,2026-11-02,Note,Ann,Sale,R1,120.00\n"
  expect read(file, :books) == [on(2, 120, "R1", "Sale")]
}

test "money in and money out may have a column each" {
  file = "Date,Paid out,Paid in\n2026-11-01,80,\n2026-11-02,0.00,25\n"
  expect read(file, each(Side.all)) == [on(1, -80), on(2, 25)]
}

test "a debit is money out on the statement, and money in in the books" {
  file = "Date,Debit,Credit\n2026-11-01,80,\n"
  expect read(file, :statement) == [on(1, -80)]
  expect read(file, :books) == [on(1, 80)]
}

test "a file without the columns is refused" {
  file = each("", "amount\n5\n", "date,money in\n2026-11-01,5\n")
  expect read(file, :books) fails Unreadable { line: 1, .. }
}

test "two columns that could each be the money in, or the money out, refuse the list" {
  (headings, reason) = each(
    ("Debit,Credit,Deposit", "Debit and Deposit could each be the money in"),
    ("Debit,Credit,Receipts", "Debit and Receipts could each be the money in"),
    ("Debit,Credit,Payments", "Credit and Payments could each be the money out"),
    ("Receipts,Payments,Deposit", "Receipts and Deposit could each be the money in"),
  )
  expect refusal("Date,Description,{headings}\n{two_sales}")?.contains(reason) == true
}

test "a paying-in slip's column is ignored if it can't be taken for the money" {
  headings = each("Debit,Credit,Slip", "Receipts,Payments,Slip", "Money in,Money out,Deposit")
  expect read("Date,Description,{headings}\n{two_sales}", :books)
    == [on(2, 120, "", "Sale"), on(30, 80, "", "Sale")]
  expect read("Date,Description,Amount,Deposit,Receipts\n2026-11-02,Sale,120.00,17,0\n", :books)
    == [on(2, 120, "", "Sale")]
}

test "an amount is never read from a column that was picked by a guess" (
  picks: [u8; 5],
  count: u8,
) {
  known = headings_for_in + headings_for_out + other_headings
  headings = Set.of(picks.first_items(2 + count % 4).map(pick => known[pick % known.size])).keys()
  cells = headings.map(heading => money.format(amount_under(headings, heading)))
  file = "Date,{headings.join(",")}\n2026-11-02,{cells.join(",")}\n"
  (side, word_for_in, word_for_out) =
    each((Side.statement, "Credit", "Debit"), (Side.books, "Debit", "Credit"))
  ins = headings.filter(heading => headings_for_in.has(heading) or heading == word_for_in)
  outs = headings.filter(heading => headings_for_out.has(heading) or heading == word_for_out)

  amount: Amount = if headings.has("Amount") {
    amount_under(headings, "Amount")
  } else if headings.has("Money in") and headings.has("Money out") {
    amount_under(headings, "Money in") - amount_under(headings, "Money out")
  } else if ins is [money_in] and outs is [money_out] {
    amount_under(headings, money_in) - amount_under(headings, money_out)
  } else {
    reason = refusal(file, side) else panic("it was read by a guess")
    rivals = if ins.size > 1 { ins } else { outs }
    expect rivals.size < 2 or rivals.all(heading => reason.contains(heading))
    return
  }

  expect read(file, side) == [on(2, amount)]
}

test "a cheque's number is the reference of a row that has no other" {
  heading = each("Cheque number", "Check number")
  file = "Date,Reference,{heading},Description,Amount\n"
    + "2026-11-04,,1042,Rent,-120.00\n2026-11-04,INV-9,1042,Rent,-120.00\n"
  expect read(file, each(Side.all)) == [on(4, -120, "1042", "Rent"), on(4, -120, "INV-9", "Rent")]
}

test "a cheque's number is never lost, unless the row has another reference" (
  cells: [(u8, Bool); 3],
) {
  var row = Map<Text, Text>()
  for (pick, is_filled) in cells {
    heading = reference_headings[pick % reference_headings.size]
    row[heading] = if is_filled { "{heading} 7" } else { each("", " ") }
  }

  file = "Date,Amount,{row.keys().join(",")}\n2026-11-02,5,{row.values().join(",")}\n"
  own = row.get("Reference") else row.get("Ref")
  given = [own, row.get("Check number"), row.get("Cheque number")].filter_map(cell => cell)

  // A Number may only count the rows, so it never stands in for an empty cell.
  expected = if given.is_empty() {
    row.get("Number")
  } else {
    given.first_where(cell => cell.size > 1)
  }

  expect read(file, each(Side.all)) == [on(2, 5, expected?.trim() else "")]
}

test "a heading may be repeated if its column isn't read" {
  file =
    "Date,Description,Amount,Currency,Balance,Currency\n2026-11-02,Sale,120.00,GBP,1120.00,GBP\n"
  expect read(file, :books) == [on(2, 120, "", "Sale")]
}

test "a heading that's read is refused if it comes twice, in whatever case" {
  file = "Date,Description,Amount,{each("AMOUNT", "Amount")}\n2026-11-02,Sale,120.00,100.00\n"
  expect refusal(file)?.contains("Amount") == true
}

test "a second column with one heading refuses the list if the first is read, and else is ignored" (
  picks: [u8; 4],
  place: u8,
) {
  amounts = headings_for_in + headings_for_out + other_headings
  known = date_headings + text_headings + reference_headings + amounts
  needed: List<Text> = each(["Amount"], ["Money in", "Money out"], ["Debit", "Credit"])
  headings = Set.of(picks.map(pick => known[pick % known.size]) + ["Date"] + needed).keys()
  cells: List<Text> = headings.map(heading => {
    if date_headings.has(heading) { "2026-11-02" } else if amounts.has(heading) { "5" } else { "" }
  })

  alone = one_row(headings, cells) else return
  for column, heading in headings {
    var spoiled = copy cells
    spoiled[column] = "x"
    is_read = one_row(headings, spoiled) != alone
    for spelling in [heading, heading.upper_ascii(), " {heading.replace(" ", "_")} "] {
      var more_headings = copy headings, more_cells = copy cells
      more_headings.insert(place % (headings.size + 1), spelling)
      more_cells.insert(place % (headings.size + 1), "x")
      expect one_row(more_headings, more_cells) == if is_read { none } else { alone }
      if refusal(more_headings.join(",")) is some(reason) { expect reason.contains(heading) }
    }
  }
}
