# Month End Reconciliation

This full-screen terminal program helps a shop's bookkeeper to explain, once a month, why the books
and the bank statement disagree. It shows the two lists side by side, and you type the same label
beside the lines that belong together. It suggests matches, finds the receipts that make one deposit,
and points out the typing slip behind a difference. Whatever is still outstanding is carried into next
month.

## Reconcile a month
Run these commands in this folder. The first builds the program, which can take several minutes. The
second starts the sample November, from its two lists and the balances that are printed on its
statement. It makes the folder `shop`, which will keep this account's months.

    stet release -o out/monthend
    out/monthend shop start 2026-11 --statement sample/bank-2026-11.csv \
      --books sample/books-2026-11.csv --opening 3,000.00 --closing 4,279.36

The statement is on the left, and the books are on the right. The top row counts the lines that you
have yet to explain, and the month is reconciled when there are none.

1. Press `a` to make the matches that leave nothing to choose, and `f` to hide them.
2. The cursor is now on a counter deposit. Press `m` and Enter to match it with its three receipts.
3. Press `m` again. Two gift vouchers are equally good for the transfer, and Enter takes Ann's.
4. Press `h` to see three typing slips in the books, and `y` to correct the first. Do the same for the
   other two, and then press `a` to match the corrected lines.
5. The bank's fee isn't in the books. Press `b` and `y` to add it.
6. Press Tab to go to the books. The bank hasn't seen their last two lines yet, so press `o` twice to
   mark them as outstanding. The month is now reconciled.
7. Press `s` to save a report in `shop/2026-11.txt`, and `q` to quit.

Your work is saved as you go, and your own files are never changed. The report lists your corrections,
for you to copy into your accounts. These commands reopen the latest month, print its report, and start
December with the two outstanding items:

    out/monthend shop
    out/monthend shop report
    out/monthend shop start 2026-12 --statement sample/bank-2026-12.csv \
      --books sample/books-2026-12.csv --closing 5,450.16

After that, `out/monthend shop open 2026-11` shows November, which can no longer be changed.

If a month's file is changed or restored after the next one has begun, the two may stop joining up.
The later month then has a warning on its screen and in its report, which lists the balances and
outstanding items that differ. It's only a warning, and you can carry on.

## Keys
| Key | What it does |
|-|-|
| Arrows, Tab | Move within a list, and between the two |
| Enter, or a digit | Type a label. Lines with one label are a match (✓) once their sides agree, and show ≠ until then |
| Space | Repeat the last label that you typed |
| `m` | Choose among the matches suggested for this line |
| `a` | Make every match that leaves nothing to choose |
| `r`, `p` | List, add or remove payout rules, and take the payouts that leave nothing to choose |
| `o` | Mark a line as outstanding, to carry into next month |
| Delete | Take off a label or a mark |
| `h` | See the hints about swapped digits, reversed signs and duplicates |
| `e`, `d` | Correct the amount or the date of an entry in the books. Each asks first |
| `b`, `w` | Add a missing entry to the books, or withdraw that, an entry's corrections or a payout's fee. Each asks first |
| `f`, `u` | Show only what's still to do, and undo |
| `s`, `?`, `q` | Save with a report, list the keys, and quit |

## Your own lists
Each list is a CSV file of that month's lines, with a row of headings. It needs a Date, and either an
Amount, in which money out is negative, or Money in and Money out. Reference and Description are
optional, and other columns are ignored. Dates look like 2026-11-30, or else add `--dates dmy` or
`--dates mdy`. The two lists have to be different files.

These are all the headings that are read. Case doesn't matter, and `_` counts as a space.

| For | Headings | If a list has several |
|-|-|-|
| The date | Date, Transaction date, Posting date, Posted date | The first of these is read |
| The reference | Reference, Ref, Check number, Cheque number, Number | The first of these is read, but see below |
| The description | Description, Details, Payee, Name, Memo | The first of these is read |
| The amount | Amount | It comes before all of those below |
| The money in | Money in, Paid in, Deposit, Deposits, Receipts, and Credit on the statement or Debit in the books | See below |
| The money out | Money out, Paid out, Withdrawal, Withdrawals, Payments, and Debit on the statement or Credit in the books | See below |

A list with no Amount is read by Money in and Money out if it has both of those. Any other is refused
if two columns could each be the money in, or each the money out. Both are named, so that you can
rename the one that isn't.

Where a row's Reference (or Ref) is empty, its Check number or else its Cheque number is its reference.
Where both are filled, Reference is used. Number is read only in a list that has none of those four.

A list is refused if the heading of a column that's read comes twice, in whatever case. Any other
heading may be repeated, as Deposit may be in a list that has an Amount.

The books are taken to open where the last month left them, or in the first month where the statement
does. Give `--books-opening` to check that, and any gap becomes a line to explain.

## A wrong date
Press `d` on an entry in the books, and type its date as 2026-11-04. Enter shows the old date and the
new, and `y` makes the change. Any real date will do, and the entry stays in this month. It moves to
its new place with a `*`, keeps its label or mark, and is suggested by its new date. The report lists
both dates.

To take back just the date, type the one that was first written. `w` takes back a corrected amount
with it.

## Payouts
Card takings reach the bank less a fee, and a week's cash goes in as one sum. Say once how yours are
paid in, and the rules are copied into each new month.

    out/monthend cards start 2026-11 --statement sample/cards-bank-2026-11.csv \
      --books sample/cards-books-2026-11.csv --opening 1,000.00 --closing 2,779.75

1. `r` lists the rules, where `a` adds one and Delete removes one. Press `r` and `a`, and type
   `card settlement`, `card takings`, `1.70` and `1.80`, with Enter after each. The settlement of
   491.25 is now offered the takings of 500.00, with a fee of 8.75. `m` would take just that one.
2. Add `counter deposit`, `till cash`, `0` and `0` in the same way.
3. `p` lists three payouts, with a total fee of 26.25. `y` takes them, and it's reconciled.
4. `s` saves a report, which has each payout with a fee, and one total for you to post.

A payout's takings are one entry, or all of them from one date to another, from its own day or the
seven before. A rule's words have to come together and whole, in any case. `p` leaves a line to you if
it's in two payouts, or has a match with better evidence.

A fee is an entry in its payout's match. Until `w` withdraws it, those lines can't be relabelled,
unmarked or corrected, and no other line can have their label.

## References
A reference is looked for in the other line's reference and description, whatever its case, spaces
and punctuation, so INV-207 is found in `TRANSFER REF:INV207`. Close dates count for nothing if the
lines have different cheque numbers, or the same letters with different numbers, as INV-207 and
INV-208 do. A reference with no digit, such as WAGES, comes round again, so on that alone `a` only
pairs two lines within five days.

If two lines have the same reference, with a digit in it, and swapped digits or a reversed sign keep them
apart, `h` says so even if one of them has another match by close dates. While it does, `a` pairs neither
line by its date alone, though `m` still offers that. A match by a reference or as a payout stops the hint.

## Limits
**Lists**
- The lists are copied in when a month starts. To use a new export, remove that month's file and begin
  again.
- An amount has at most two places after a decimal point, and is under ten billion.
- Two lone quotes swallow a row. If two rows each have just a ditto mark (`"`) as their description,
  they're read as one entry with the second amount, and there's no warning.

**References.** Where no disagreement is recognized, `a` may match two lines by their amount and close
dates, and so tick off the wrong cheque or invoice.
- A reference isn't found if it's run into other letters or digits. INV207 isn't found in `REFINV207` or
  `INV207LIND`, or in `INV207/208` or `INV207/12`, where the mark is between two digits.
- Other zeros and abbreviations aren't recognized. INV-207 isn't found in `INV-0207`, `INVOICE 207` or `207`.
- A Reference column has to be equal as a whole, so INV-207 isn't found in one that says `INV-207 LIND`.
- A reference of more than four words is found only if it's written with no space, and has one on each side.
- Two invoices don't disagree if their letters differ, as INV-208 does from `INVOICE 207`, `INV NO 207`,
  `REFINV207` or a bare `207`.
- Nor do they disagree unless one is a reference of just letters and then digits. INV-207A doesn't
  disagree with INV-208A, and two that are both only in descriptions aren't compared.
- A cheque's number is recognized only as the whole reference, or as the word after cheque, check or chq
  (and any "no" or "number"). Cheque 1041 doesn't disagree with `CHQ1042` or `CHEQUE PAID 1042`.

**Matches and hints**
- `a` matches on a reference with a digit at any distance, even one that comes round again, such as
  FLAT2. A short one is found in ordinary words, so receipt 3 can be matched with `TRANSFER 3 NOV`.
- `a` matches a bundle of entries with one reference at any distance, even if that's WAGES, and whatever
  other references its lines have.
- A bundle without a reference has two to five entries of one sign, from the day of the statement's line
  or the seven before it. The search stops at 100 bundles or a fixed amount of work, and says so.
- `a` holds back for a slip only if the two lines have the same reference (rule 13 in NOTES.md). That
  doesn't cover `1042` against `CHQ 1042`, or a cheque's number that's only in both descriptions, so
  there a match by close dates can still hide the slip.
- Slips are looked for only in the books' amounts, one to a line. There are no hints about dates.
- If you move an entry's date into next month, mark it as outstanding and copy that date into your
  accounts, next month gets it twice: once carried in, and once in the new export. It's hinted at as a
  duplicate. If you accept that, the report tells you to strike out an entry that you have only once.

**The screen**
- A label has up to five letters from A to Z or digits, in either case, and spaces are left out. Any other,
  such as one with é, is refused with the reason when you finish it. Until then, Backspace can mend it.
- Undo goes back up to 100 steps, within one sitting.
- Turning the mouse wheel over the other list can leave a stray ▸ beside a line that isn't suggested. It
  goes at the next key, and no work is changed.
- Long descriptions are cut short, so two candidates in `m` can look the same.

**Files**
- If a month's file is removed while it's open, the screen still says "saved". It's written again at your
  next change or by `s`, but if you just quit, the month is gone.
- `s` replaces the month's report without asking, so anything that you've added to that file is lost.
- An edit by hand that leaves a month's file well formed isn't noticed. If it changes an amount on the
  statement, the month can reconcile at a balance that isn't the `--closing` that you gave.
- A save first checks that nothing else has changed the month's file, but a change in the moment between
  that check and the write is lost.

## What's proved, and what's only tested
The numbers are those of the rules in NOTES.md. The proofs are about calls that return, so they don't
rule out a panic. They take as right the program's reading of a line: its amount, its references, a
rule's words, and which references disagree. A line is *free* if it has no label or mark, and isn't 0.00.

- **Matches (1 and 2).** A line counts as matched exactly when the two sides of its label agree to the
  cent, and it has room for only one label. `a` leaves your own labels and marks alone.
- **Ties (3).** A free line is offered every free line on the other side that has its amount, and every
  bundle with one reference that it's in. Those that tie for the top rank all count as the best. `a` makes
  a match only if none of its lines has another such candidate with evidence as good. Grading the evidence,
  and finding other bundles, are only tested.
- **The books (4 and 10).** No amount or date changes unless you accept a change with `y`, or undo.
  Accepting makes just the selected change, and never alters the statement's entries. Correcting a date
  changes no amount, label, mark or balance. Finding slips, and describing the change, are only tested.
- **The difference (5).** The unexplained difference is what the lines that are neither matched nor
  outstanding add up to. A month is reconciled only when there are none, apart from lines of 0.00.
- **Next month (6).** It starts only from a reconciled month, and gets each outstanding item once. Both
  balances open where they closed, unless `--books-opening` gives the books another. The comparison of two
  months finds a break exactly when there is one. Finding the months, and showing the warning, are only tested.
- **Saving (7).** Starting a month never replaces a file. A save replaces one only after finding this
  window's own work in it, and no later month in the folder. Reading the folder and its files, and that the
  lock keeps a second copy out, are only tested. Saving is tried with a failing disk, a kill and a power cut.
- **False ticks (8).** `a` never pairs one line with another by their dates if their references disagree,
  or if they're more than five days apart. This doesn't cover bundles.
- **Payouts (3 and 9).** The payouts that are found are exactly those that your rules describe, and `p`
  offers none that shares a line with another. Accepting a payout adds a fee of exactly what the takings
  exceed it by, and no other change makes one. That `p` lists every payout that it could is only tested.
- **Labels (12).** A label that you finish goes beside the line whole, or changes nothing. That your keys
  reach it, that a good one is accepted, and that you're told why any other isn't, are only tested.
- **Hidden slips (13).** If swapped digits or a reversed sign keep a free statement line from an unlabelled
  entry, and they share a reference with a digit, `a` pairs neither on dates alone unless one has a match by
  a reference or a payout. Spotting the slip, finding those matches, and showing the hint are only tested.

Some rules are checked each time that they apply. A suggestion's lines are checked to be free and to
agree when it's taken, and a mark or a correction is checked not to touch a match that has a fee. A month's
file is checked as it's read, and refused if it's malformed or is another month's.

Reading the lists and choosing their columns (11), the other keys, the screen and the report are only
tested. The suggestions, the hints and the figures are compared with slow, plain models on small generated
months. The built program is run on the two tours above, and on months of 10,000 lines.
