# Month End Reconciliation

A full-screen terminal program for explaining why a shop's books and its bank statement disagree.
You type match labels beside the rows of the two lists. It suggests matches, finds the receipts that
make a deposit, points out the typing slip behind a difference, and carries outstanding items into
next month.

## Try it
Build it, and start the sample November. `shop` is a folder that will keep this account's months.

    stet release -o out/monthend
    out/monthend shop start 2026-11 --statement sample/bank-2026-11.csv \
      --books sample/books-2026-11.csv --opening 3,000.00 --closing 4,279.36

1. `a` makes the clear matches, and `f` hides them.
2. `m` and Enter match the counter deposit with its three receipts.
3. `m` now offers two equally good gift vouchers. Enter takes Ann's.
4. `h` shows three slips, and `y` accepts one. Do that three times, and then press `a` again.
5. `b` and `y` add the bank's fee to the books.
6. Tab goes to the books, where `o` and `o` mark the last two lines as outstanding. It's reconciled.
7. `s` saves a report, and `q` quits.

Your work is saved as you go. To reopen the latest month, print it, or go on to the next:

    out/monthend shop
    out/monthend shop report
    out/monthend shop start 2026-12 --statement sample/bank-2026-12.csv \
      --books sample/books-2026-12.csv --closing 5,450.16

`out/monthend shop open 2026-11` shows an earlier month, which can no longer be changed.

## Keys
| Key | What it does |
|-|-|
| Arrows, Tab | Move within a list, and between the two |
| Enter, or a digit | Type a label. Lines with one label are a match (✓) once their sides agree, and show ≠ until then |
| Space | Repeat the last label that you typed |
| `m` | Choose among the matches suggested for this line |
| `a` | Make every match that leaves nothing to choose |
| `o` | Mark a line as outstanding, to carry into next month |
| Delete | Take off a label or a mark |
| `h` | See the hints about swapped digits, reversed signs and duplicates |
| `e`, `b`, `w` | Correct an amount, add a missing entry to the books, or withdraw either. Each asks first |
| `f`, `u` | Show only what's still to do, and undo |
| `s`, `?`, `q` | Save with a report, list the keys, and quit |

## Your own lists
Each is a CSV file of that month's lines, with a row of headings. It needs a Date, and either an
Amount, in which money out is negative, or Money in and Money out. Reference and Description are
optional, and other columns are ignored. Dates look like 2026-11-30, or else add `--dates dmy` or
`--dates mdy`.

`--opening` and `--closing` are the balances printed on the statement. The books are taken to open
where the last month left them, or in the first month where the statement does. Give
`--books-opening` to check that too, and any gap becomes a line to explain.

Your files are never changed. Corrections are listed in the report, for you to copy into your
accounts.

## What's proved
- A line counts as matched exactly when the two sides of its label agree to the cent. A line has
  room for only one label, and making a suggested match never takes a line from another.
- The unexplained difference is what the lines that are neither matched nor outstanding add up to. A
  month counts as reconciled only when there are none, apart from lines of 0.00.
- Among the suggestions that were found for a line, all those that none outranks are the best
  together. The rule that `a` goes by never picks one that has a rival with evidence as good.
- No action changes a line or an amount, except accepting a change that's under review, and undo.
  Accepting one never changes the statement. No action changes a month that's open as carried forward.
- Next month starts only from a reconciled one. It gets each outstanding item once, at its corrected
  amount, and both balances open where they closed.
- A reconciliation's JSON decodes to the same reconciliation.

## What's only tested
Reading the lists, finding and ranking suggestions, bundles and slips, that `a` applies its rule to
every line of a match, what undo restores, the keys, the screen and the report. So is saving, which
is tried with a full disk, a power cut and two copies at once. The built program is run on months of
10,000 lines.
