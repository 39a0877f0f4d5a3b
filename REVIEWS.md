# Reviews

## 2027-01-07, of d361f12
**No bug was found.** README.md promised more than `a` does for bundles (2 below). The program does
what an earlier ticket asked, so the words are at fault.

### What I tried
All of it was in the built program, with the keys typed on a terminal.
- **Lists:** 25 odd files, with a BOM, Latin-1, UTF-16, bare CRs, other separators, short and long
  rows, stray quotes, control characters, and the largest dates and amounts.
- **Matching:** about 35 cases of references, cheques, bundles and slips, including gaps that
  README.md names, and a payout of 40 takings in both dialogs.
- **Dates:** other forms, leap days, the years 0000 and 9999, pasting, and carrying a corrected date
  into next month, with and without `--books-opening`.
- **Any keys:** 120 small months with 150 random actions each. Nothing panicked, the statement's
  amounts never changed, and the screen and the report had the difference that the saved lines make.
- **Saving:** closing the terminal, a signal or Ctrl-C just after a change; a second copy through a
  link; and a month's file cut short, replaced, removed, or changed after the next month began. If
  the file is itself a link, opening or saving it is refused, and she's told.
- **Size:** four months of 10,000 lines that all have one amount, or its reverse. The slowest were
  `a`, at 8 s, and typing a label when every sign in the books is reversed, at 4 s.

### For the owner to decide
I saw each of these. Each follows README.md or NOTES.md, or was asked for, but could hurt her. Rows
are Date, Reference, Description, Amount, in November 2026.

1. **`a` ticks off the wrong cheque or invoice if its number is written another way.** Statement
   `06,1041,CHEQUE,120.00` is matched with books `04,CHQ1042,Rent,120.00`, though not with `CHQ-1042`.
   So are `CHQ1041` and `CHEQUE PAID 1041` with `1042`; `INVOICE 207`, `REFINV207` and `207` with
   INV-208; INV-207 with a Reference of `INV-208 Lind`; INV-207A with INV-208A; and two invoices that
   are only in descriptions. README.md named most of the invoices, and none of the cheques. Should
   rule 8 cover these?
2. **`a` matches one payday with another if it's a bundle.** Statement `02,WAGES,Pay,-900.00` is
   matched with books `27,WAGES,Ann,-400.00` and `27,WAGES,Bob,-500.00`, even when the books also have
   `02,,Payroll,-900.00`. Different cheque numbers don't stop a bundle either. The ticket on false
   ticks left bundles as they were, but wages are usually entered a person at a time. Should its five
   days apply to them too?
3. **A short receipt number is found in ordinary words.** With statement `03,,TRANSFER 3 NOV,20.00`
   and `28,,COUNTER,20.00`, `a` matches books `28,3,Sale,20.00` with the transfer, 25 days before it,
   and not with the deposit on its own day. A reference with a digit counts at any distance, as FLAT2
   does too. Should one or two digits in a description be enough?
4. **An entry that's redated into next month arrives there twice.** She dates `02,,Sale,120.00`
   2026-12-02, marks it outstanding, and copies the date into her accounts as the report says.
   December's export now has it, and it's carried in too. It's hinted at as a duplicate, and accepting
   that gives a report that tells her to strike out a sale that her accounts have only once. Should
   she be told to give `--books-opening` then?
5. **Work can go while the screen says "saved".** Remove the month's file while it's open, and press
   `q` with no further change. It quits with 0, and the month is gone. Should quitting write it again?
6. **`s` drops what she has added to a report,** without asking.
7. **A statement's amount that's edited in the month's file isn't noticed.** With 54.00 changed to
   45.00 the month reconciles, at a closing balance that isn't the `--closing` that she gave.
8. **Two lone quotes in a list swallow a row.** Books `02,,",2.00` and `03,,",3.00`, typed by hand
   with ditto marks, are read as one entry of 3.00, with no warning. That is valid CSV. Should a line
   break within a cell be pointed out?
9. **Delete twice in the list of rules takes off a label.** The first removes a rule and closes the
   list, so the second acts on the line under the cursor. `u` puts it back.

## 2027-01-07, of 49e7f65
A second review, of what the first didn't try. **It found three bugs.** The first misreads the books
without warning, and the other two are small. The nine cases above are still open.

### Bugs
1. **A column called Deposit or Receipts is read as the money, in place of Debit.** November opens at
   1,000.00, the statement has `2026-11-04,,COUNTER,120.00`, and the books give each sale's paying-in
   slip:

       Date,Description,Debit,Credit,Deposit
       2026-11-02,Sale,120.00,,17
       2026-11-30,Sale,80.00,,18

   - *Right:* sales of 120.00 and 80.00, and books that close at 1,200.00, as they do if that column is
     called Slip. NOTES.md says that Debit is money in in the books, and README.md that other columns
     are ignored. Refusing the file as unclear would do no harm either.
   - *Seen:* sales of 17.00 and 18.00, and books that close at 1,035.00, with no warning.
   - It can end in a false "Reconciled". The statement has `2026-11-04,,RENT,-120.00`, and these books
     count the receipts that are on file:

         Date,Description,Debit,Credit,Receipts
         2026-11-02,Rent,,120.00,0
         2026-11-30,Sale,80.00,,0

     The sale is ticked as 0.00, and `a` reconciles the month with the books at 880.00. They should be
     at 960.00, with the sale still to go. The report doesn't mention it.
2. **A list is refused if two columns that aren't used have one heading.** The books are:

       Date,Description,Amount,Currency,Balance,Currency
       2026-11-02,Sale,120.00,GBP,1120.00,GBP

   - *Right:* one sale of 120.00, since README.md says that other columns are ignored.
   - *Seen:* "line 1: two columns have the same name", and no month is started.
3. **The mouse wheel puts ▸ beside a line that isn't suggested.** The statement has
   `2026-11-02,,FEE,-5.00` and `2026-11-20,,TRANSFER,80.00`, and the books have
   `2026-11-03,,Sale,120.00` and `2026-11-19,,Till,80.00`. With the cursor on FEE, turn the wheel down
   one notch over the books.
   - *Right:* no ▸ while the cursor is on FEE, which has no suggestion. README.md says that the
     suggestions are always those of the line under the cursor.
   - *Seen:* TRANSFER has a ▸, though the panel still shows FEE and says that nothing matches it. It
     stays until the next key. No work is changed.

### What I tried
All of it was in the built program, on a terminal.
- **Headings:** about 30 lists with repeated, blank, extra and competing columns, blank lines, and
  separators or JSON's own marks within a description.
- **The command line:** overdrawn and very large balances, the first and last months, odd names for
  the folder, and lists that are links, pipes or within the folder.
- **The screen:** clicks, the wheel, pasting and resizing, also within a label or a dialog; two long
  bundles that tie; long descriptions; and sizes down to 30 by 8.
- **Typing ahead:** 120 small months with up to 50 random actions, half of them with the mouse. Each
  saved the same work whether the keys came singly or all at once, and nothing panicked.
- **Month after month:** 40 folders of four months, across a new year, with random work, a payout rule
  and opening gaps. The closing balances and carried items agreed with sums made outside the program,
  and there was no false warning.
- **Size:** 10,000 receipts on one paying-in slip took `a` under a second. With 5,000 payments of one
  amount and bank descriptions of about 175 characters, `a` took 18 s. With prices of 25.00 and 52.00,
  each label took 7 s. With 1,000 payments of one amount, `a` took about a second.

### For the owner to decide
I saw each of these. Rows are as in the first review, and the numbers go on from its list.

10. **A cheque's number is dropped if the list also has a Reference column.** Books headed
    `Date,Reference,Cheque number,Description,Amount` have `04,,1042,Rent,-120.00`, and `a` matches that
    with statement `06,1041,CHEQUE,-120.00`. Without the empty Reference column it doesn't. Should both
    columns count?
11. **A column called Number is taken as the reference,** which README.md doesn't say. If it only numbers
    the rows of both lists, `a` matches row 1 with row 1: a deposit of 20.00 on the 3rd with a sale on
    the 28th, though row 2 is a deposit of 20.00 on the 28th. Should README.md list every heading that's
    read?
12. **Amount is used even if the list has Money in and Money out too.** Rent with an Amount of 50.00
    and Money out of 50.00 is read as money in, and the hint calls that her slip. Should a row in which
    they disagree be refused?
13. **Labels that differ only after five characters become one.** She types the cheque numbers 100041
    and 100042 as labels, and both are 10004. Statement lines of 50.00 and 60.00 are then ticked against
    entries of 60.00 and 50.00, and it's reconciled. Should a sixth character be pointed out?
14. **A slip of the hand can take off a mark or a label.** Enter twice on an outstanding line takes
    off its mark. And once `e` has been refused on the statement, the rest of `125.00` and Enter
    relabels that line 12500, which ends its match. Both show on the screen, and can be undone.
15. **Long descriptions hide what she needs.** At 80 columns, `m` cuts each at 32 characters, so
    two equally good `FASTER PAYMENTS RECEIPT FROM THE ACCOUNT OF …` look the same. In the report, one
    of 210 characters moves every amount past column 240. Should they wrap?
