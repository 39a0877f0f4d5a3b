# Reviews

## 2027-01-07, of d361f12
**No bug was found.** README.md promised more than `a` does for bundles (2 below). The program does
what an earlier ticket asked, so the words are at fault.

### What I tried
All of it was in the built program, with the keys typed on a terminal.
- **Lists:** 25 odd files, with a BOM, Latin-1, UTF-16, bare CRs, other separators, short and long
  rows, stray quotes, control characters, and the largest dates and amounts.
- **Matching:** about 35 cases of references, cheques, bundles and slips, including gaps that
  README.md names, and a payout of 40 takings in both dialogs.
- **Dates:** other forms, leap days, the years 0000 and 9999, pasting, and carrying a corrected date
  into next month, with and without `--books-opening`.
- **Any keys:** 120 small months with 150 random actions each. Nothing panicked, the statement's
  amounts never changed, and the screen and the report had the difference that the saved lines make.
- **Saving:** closing the terminal, a signal or Ctrl-C just after a change; a second copy through a
  link; and a month's file cut short, replaced, removed, or changed after the next month began. If
  the file is itself a link, opening or saving it is refused, and she's told.
- **Size:** four months of 10,000 lines that all have one amount, or its reverse. The slowest were
  `a`, at 8 s, and typing a label when every sign in the books is reversed, at 4 s.

### For the owner to decide
I saw each of these. Each follows README.md or NOTES.md, or was asked for, but could hurt her. Rows
are Date, Reference, Description, Amount, in November 2026.

1. **`a` ticks off the wrong cheque or invoice if its number is written another way.** Statement
   `06,1041,CHEQUE,120.00` is matched with books `04,CHQ1042,Rent,120.00`, though not with `CHQ-1042`.
   So are `CHQ1041` and `CHEQUE PAID 1041` with `1042`; `INVOICE 207`, `REFINV207` and `207` with
   INV-208; INV-207 with a Reference of `INV-208 Lind`; INV-207A with INV-208A; and two invoices that
   are only in descriptions. README.md named most of the invoices, and none of the cheques. Should
   rule 8 cover these?
2. **`a` matches one payday with another if it's a bundle.** Statement `02,WAGES,Pay,-900.00` is
   matched with books `27,WAGES,Ann,-400.00` and `27,WAGES,Bob,-500.00`, even when the books also have
   `02,,Payroll,-900.00`. Different cheque numbers don't stop a bundle either. The ticket on false
   ticks left bundles as they were, but wages are usually entered a person at a time. Should its five
   days apply to them too?
3. **A short receipt number is found in ordinary words.** With statement `03,,TRANSFER 3 NOV,20.00`
   and `28,,COUNTER,20.00`, `a` matches books `28,3,Sale,20.00` with the transfer, 25 days before it,
   and not with the deposit on its own day. A reference with a digit counts at any distance, as FLAT2
   does too. Should one or two digits in a description be enough?
4. **An entry that's redated into next month arrives there twice.** She dates `02,,Sale,120.00`
   2026-12-02, marks it outstanding, and copies the date into her accounts as the report says.
   December's export now has it, and it's carried in too. It's hinted at as a duplicate, and accepting
   that gives a report that tells her to strike out a sale that her accounts have only once. Should
   she be told to give `--books-opening` then?
5. **Work can go while the screen says "saved".** Remove the month's file while it's open, and press
   `q` with no further change. It quits with 0, and the month is gone. Should quitting write it again?
6. **`s` drops what she has added to a report,** without asking.
7. **A statement's amount that's edited in the month's file isn't noticed.** With 54.00 changed to
   45.00 the month reconciles, at a closing balance that isn't the `--closing` that she gave.
8. **Two lone quotes in a list swallow a row.** Books `02,,",2.00` and `03,,",3.00`, typed by hand
   with ditto marks, are read as one entry of 3.00, with no warning. That is valid CSV. Should a line
   break within a cell be pointed out?
9. **Delete twice in the list of rules takes off a label.** The first removes a rule and closes the
   list, so the second acts on the line under the cursor. `u` puts it back.
