# Notes

## Rules that must always hold
1. The two sides of a match agree to the cent.
2. No line belongs to two matches.
3. When candidates are equally good, I see them together, and the program never picks one for me. `p`
   never chooses between two payouts for one line, and takes just what it showed me.
4. My books don't change, in an amount or a date, until I accept a correction. The statement never changes.
5. The unexplained difference is exactly what the lines that I haven't dealt with add up to.
6. Every outstanding item reaches next month once, and next month opens where this one closed. A
   month that doesn't follow the one before it is never shown or reported without a warning, and one
   that does never has it.
7. A reconciliation that I've saved is never damaged or overwritten by another.
8. `a` never pairs two lines by their dates when their references disagree.
9. A payout's fee is in my books only once I've accepted it, only as part of that payout's match, and
   is exactly what the takings exceed the payout by.
10. Correcting a date changes no amount, label, mark or balance.
11. No amount is read from a column that was picked by a guess.
12. A label that I type is kept whole, or refused with the reason.
13. `a` never hides swapped digits or a reversed sign, between two lines that have the same reference
    with a digit, by pairing either line on dates alone.

## Other rules
Reading the lists
- The lists are copied in when a month starts, so to use a new export she has to remove that month's
  file and begin again.
- One row that can't be read refuses the file. Amounts have a decimal point and at most two places,
  and are under ten billion. Money in and Money out can't be negative.
- A list that's refused gives the exit code 1, and nothing is written.
- A file that isn't UTF-8 is read as Latin-1. A year of two digits is in the 2000s.
- A month isn't started if the statement's lines don't lead from its opening balance to its closing one.
- Nor is it started if the two lists are one file, by whatever name or link. Nothing is written, and
  the exit code is 1. Two files with the same rows are fine.
- Lines that are dated outside the month are kept, and she's told how many there are.

Matching
- A label that's refused changes no line, and ends the typing. It isn't the one that Space repeats.
  What's pasted into a label counts as typed. Suggested matches get M1, M2 and so on.
- A match may have any number of lines on each side, or none on one, as with a cheque and its
  cancellation. It ends as soon as its sides stop agreeing.
- A match leaves the unexplained difference as it was, since its sides are equal. It lowers the two
  totals of what isn't matched yet. Outstanding marks and corrected amounts move the difference.
- Lines on either side can be outstanding. A line of 0.00 needs no match.
- Only lines with no label or mark are suggested. From the best down, the evidence is: the same
  reference within five days, the same reference, a bundle with one reference, dates within five
  days, a payout, any other bundle, and the amount alone. Then fewer lines are better, and then closer
  dates. Candidates that tie on all three are equally good. The same lines are offered once, at their
  best rank.
- References ignore case, spaces, punctuation and zeros at their start. They're also looked for in
  the other line's description, as one to four whole words. Punctuation or a symbol separates words
  as a space does, unless it has a digit on each side. Words may also be counted by spaces alone, so
  A-B-C-D-5 is found.
- References that disagree cancel the evidence of close dates, even if the lines share another, or a
  cheque's number.
  - Two lines disagree if both have numbers and share none, unless one is a reference that the other
    line names. A line's numbers are a reference that's all digits, and one that follows the word
    cheque, check or chq.
  - A reference of letters and then digits disagrees with a line that doesn't name it, and has the
    same letters followed by another number, in its reference or its description. The letters have
    to begin a word. Zeros in front don't make another number.
- A bundle with one reference may be of any size. Any other has two to five entries of one sign, from
  the day of the statement's line or the seven before it. Those aren't looked for if the line has a
  bundle with one reference, or the same reference within five days.
- The search for bundles stops at 100 of them or a fixed amount of work, and the screen then says so.
- `a` makes a match only if none of its lines has another with the same or better evidence. It never
  makes one on the amount alone, or a bundle without a reference, and no payout is its rival.
- A reference with no digit comes round again. If a pair shares only that, and no cheque's number or
  reference with a digit, `a` leaves it to her unless it has the evidence of close dates. It keeps its
  place in `m`, and still stops `a` from making a weaker match for either line.

Payouts
- A rule has words for the statement, words for the books, and a lowest and a highest fee, from 0 to
  20 percent with two places at most. A % may follow the number. Any other number is refused, as are
  a lowest above the highest and words that are empty or only punctuation.
- A line has the words if they come together, whole and in any case, within its reference or within
  its description. Punctuation separates words, in the rule too, unless it has a digit on each side.
- Rules are saved with the month and copied into the next. Adding or removing one can be undone, and
  changes no match.
- A payout is one free statement line of money in, with a rule's words, and its takings. Those are
  free entries with that rule's words for the books, from the line's day or the seven before it: one
  entry, or all of them from one date to another. Refunds and carried lines count.
- The fee is the takings' total less the line. It has to be within the rule's percentages of that
  total, with the lowest rounded down to the cent and the highest rounded up.
- Taking a payout with a fee asks first, and adds one entry, "Fee on" the statement's line, with that
  line's date. With a fee of 0.00 it's an ordinary match.
- `p` lists every payout none of whose lines is in another payout, or in a suggestion of other lines
  with better evidence than a payout. Lines that fit two rules are one payout, and so are those that
  also make a pair or a bundle. It doesn't go round again, so taking them may leave more to list.
- While a match has a fee, its lines can't be relabelled, unmarked or corrected, and no other line can
  take its label. `w` on any of them removes the fee and frees the rest, which keep their corrections.
- The report lists each payout that has a fee, and their total. Among the books' corrections the fees
  are one figure.
- A month whose file has a fee outside a match is refused as damaged.

Slips and corrections
- A likely match is a pair with the same reference or close dates, a bundle with one reference, or a
  payout. No slip is looked for to make a payout.
- A slip is hinted at if mending it would make a likely pair of two lines that have no likely match,
  make its label agree, or explain the whole difference. Slips are looked for only in the books'
  amounts, one to a line.
- If that pair would have the same reference, and the reference has a digit, a match of either line by
  close dates alone doesn't stop the hint. Any other likely match does, a payout included. The hint
  names a statement line with that reference before any other.
- While there's such a hint, `a` pairs neither of the two lines by close dates alone. Those pairs keep
  their place in `m`, and still make ties. If another likely match is all that stops the hint, `a` makes
  its other matches first, since they may bring the hint out.
- A duplicate has the same amount and reference as another entry, or the same description if neither
  has a reference. Their dates are within five days, unless the reference has a digit. It's hinted at
  only if the statement has no likely match left for it, or it would explain the whole difference.
  A bundle without a reference doesn't stop that hint, since it may be a coincidence.
- If she posts a correction in the next month's accounts instead of this one's, she gives
  `--books-opening` then, and matches the entry with the gap.
- A line loses an outstanding mark when its amount is corrected, or that's withdrawn. One that's
  struck out loses its label too.
- Undo goes back up to 100 steps, within one sitting.

Corrected dates
- `d` works on just the lines that `e` does. It takes any real date, typed as 2026-11-04 whatever
  `--dates` was, and ignores spaces around it. The entry stays in this month, with its label or mark.
- The entry then has its new date everywhere. That includes the count of lines dated outside the
  month, an entry that `b` adds for its label, and next month if it's outstanding.
- A date and an amount are corrected apart, and typing the one first written takes back just that
  one. For a carried line, that's the one that it was carried in with.
- `w` takes back both, and leaves the label or mark if only the date was corrected. It removes an
  entry that `b` added.
- The report lists each corrected date under a heading of its own, with the date first written, even
  for an entry that was added or struck out. Its other rows have the new date.

Following the month before
- Whenever a month is opened or reported, it's compared with the latest earlier month in the folder,
  if there is one. It should have been begun from that month's two closing balances, and from just
  its outstanding items: the same side, date, reference, description and amount, in any order.
- If it wasn't, a warning that names that month stays on the screen, and heads the report with the
  balances and items that differ. If that month can't be read, both say that it couldn't be checked.
  Either way she can work and go on to the next month, and nothing is changed for her.
- Her work within the later month is no cause for it, nor is a gap from `--books-opening`. The gap is
  known by being the last line carried in, dated the 1st, as "Difference in the opening balance".
- `s` compares them again, so the warning on the screen comes or goes with the report's. Until then,
  an open window doesn't notice a change to the month before.

Saving
- Only one copy of the program can have a folder open. `report` works at any time.
- Nothing is saved while a folder that's open has been moved, or replaced by another. Saving goes on
  if it's put back.
- Nor is a month saved over a file that something else has changed since it was opened, or once a
  later month has appeared in the folder. She can quit to keep that file, or move it away to keep her
  window's work. A file that has gone is written again at her next change, or by `s`.
- A save that fails is shown and tried again. If she quits anyway, the exit code is 1.
- A month's report file is as of the last time that she pressed `s` and the month could be saved.
  It replaces an earlier report for that month, even one that she has added to, and no other file.
- A new month has to come after the latest, but needn't be the very next. Removing the latest month's
  file opens the one before it to changes again.
