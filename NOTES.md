# Notes

## Rules that must always hold
1. The two sides of a match agree to the cent.
2. No line belongs to two matches.
3. When candidates are equally good, I see them together, and the program never picks one for me. `p`
   never chooses between two payouts for one line, and takes just what it showed me.
4. My books don't change, in an amount or a date, until I accept a correction. The statement never changes.
5. The unexplained difference is exactly what the lines that I haven't dealt with add up to.
6. Every outstanding item reaches next month once, and next month opens where this one closed. A
   month that doesn't follow the one before it is never shown or reported without a warning, and one
   that does never has it.
7. A reconciliation that I've saved is never damaged or overwritten by another.
8. `a` never pairs two lines by their dates when their references disagree.
9. A payout's fee is in my books only once I've accepted it, only as part of that payout's match, and
   is exactly what the takings exceed the payout by.
10. Correcting a date changes no amount, label, mark or balance.
11. No amount is read from a column that was picked by a guess.
12. A label that I type is kept whole, or refused with the reason.
13. `a` never hides swapped digits or a reversed sign, between two lines that have the same reference
    with a digit, by pairing either line on dates alone.

## Other rules
These are the ones that neither SPEC.md nor README.md gives.

Starting a month
- One row that can't be read refuses the file. Money in and Money out can't be negative.
- If a list is refused, or the two lists are one file by whatever name or link, nothing is written and
  the exit code is 1. Two files with the same rows are fine.
- A file that isn't UTF-8 is read as Latin-1. A year of two digits is in the 2000s.
- A month isn't started if the statement's lines don't lead from its opening balance to its closing one.
- A new month has to come after the latest, but needn't be the very next.
- Lines that are dated outside the month are kept, and she's told how many there are.

Matching
- A label that's refused ends the typing, and isn't the one that Space repeats. What's pasted into a
  label counts as typed. Suggested matches get M1, M2 and so on.
- A match may have any number of lines on each side, or none on one, as with a cheque and its
  cancellation. It ends as soon as its sides stop agreeing.
- A match leaves the unexplained difference as it was, since its sides are equal. It lowers the two
  totals of what isn't matched yet. Outstanding marks and corrected amounts move the difference.
- Lines on either side can be outstanding.
- Only free lines are suggested. From the best down, the evidence is: the same reference within five
  days, the same reference, a bundle with one reference, dates within five days, a payout, any other
  bundle, and the amount alone. Then fewer lines are better, and then closer dates. Candidates that
  tie on all three are equally good. The same lines are offered once, at their best rank.
- A bundle with one reference may be of any size. Other bundles aren't looked for if the line has one
  of those, or the same reference within five days.
- `a` never makes a match on the amount alone, or a bundle without a reference, and no payout is its rival.
- A pair that shares only a reference with no digit, and no cheque's number, is left to her unless it
  has the evidence of close dates. A pair that `a` leaves for that reason, or for a hint, keeps its place
  in `m`, and still stops `a` from making a match that's no better for either line.

References
- Zeros at the start of a reference are ignored. In a description, punctuation or a symbol separates
  words as a space does, unless it has a digit on each side. That goes for a payout rule's words too.
- References that disagree cancel the evidence of close dates, even if the lines share another, or a
  cheque's number.
  - Two lines disagree if both have cheques' numbers and share none, unless one is a reference that
    the other line names. Any reference that's all digits counts as such a number.
  - A reference of letters and then digits disagrees with a line that doesn't name it, and has the
    same letters followed by another number, in its reference or its description. The letters have
    to begin a word. Zeros in front don't make another number.

Payouts
- A rule's lowest and highest fee are from 0 to 20 percent, with two places at most, and a % may follow
  each. Any other number is refused, as are a lowest above the highest and words that are empty or only
  punctuation.
- Rules are saved with the month. Adding or removing one can be undone, and changes no match.
- A payout is one free statement line of money in, and takings that are free entries. Each has the
  rule's words for its side, within its reference or within its description. Refunds and carried lines count.
- The fee has to be within the rule's percentages of the takings' total, with the lowest rounded down to
  the cent and the highest rounded up.
- Taking a payout with a fee asks first. Its entry is "Fee on" the statement's line, with that line's
  date. With a fee of 0.00 it's an ordinary match.
- For `p`, lines that fit two rules are one payout, and so are those that also make a pair or a bundle.
  It doesn't go round again, so taking them may leave more to list.
- `w` on any line of a payout removes the fee and frees the rest, which keep their corrections.
- Among the books' corrections in the report, the fees are one figure.
- A month whose file has a fee outside a match, or a correction on the statement, is refused as damaged.

Hints
- A likely match is a pair with the same reference or close dates, a bundle with one reference, or a
  payout. No slip is looked for to make a payout.
- A slip is hinted at if mending it would make a likely pair of two lines that have no likely match,
  make its label agree, or explain the whole difference.
- A hint names a statement line that shares a reference with a digit before any other. If another likely
  match is all that stops such a hint, `a` makes its other matches first, since they may bring it out.
- A duplicate has the same amount and reference as another entry, or the same description if neither
  has a reference. Their dates are within five days, unless the reference has a digit from 0 to 9. It's
  hinted at only if the statement has no likely match left for it, or it would explain the whole
  difference. A bundle without a reference doesn't stop that hint, since it may be a coincidence.

Corrections
- A line loses an outstanding mark when its amount is corrected, or that's withdrawn. One that's
  struck out loses its label too. Withdrawing only a date leaves the label or mark.
- `d` works on just the lines that `e` does. The date is typed year first whatever `--dates` was, and
  spaces around it are ignored.
- An entry has its corrected date everywhere. That includes the count of lines dated outside the
  month, an entry that `b` adds for its label, and next month if it's outstanding.
- A date and an amount are corrected apart, and typing the one first written takes back just that
  one. For a carried line, that's the one that it was carried in with.
- The report lists corrected dates under a heading of their own, even for an entry that was added or
  struck out. Its other rows have the new date.
- If she posts a correction in the next month's accounts instead of this one's, she gives
  `--books-opening` then, and matches the entry with the gap.

Following the month before
- Whenever a month is opened or reported, it's compared with the latest earlier month in the folder,
  if there is one. It should have been begun from that month's two closing balances, and from just
  its outstanding items: the same side, date, reference, description and amount, in any order.
- The warning names that month, stays on the screen and heads the report. If that month can't be read,
  both say that it couldn't be checked. Either way she can go on to the next month, and nothing is
  changed for her.
- Her work within the later month is no cause for it, nor is a gap from `--books-opening`. The gap is
  known by being the last line carried in, dated the 1st, as "Difference in the opening balance".
- `s` compares them again, so the warning on the screen comes or goes with the report's. Until then,
  an open window doesn't notice a change to the month before.

Saving
- Only one copy of the program can have a folder open. `report` works at any time.
- Nothing is saved while a folder that's open has been moved, or replaced by another. Saving goes on
  if it's put back.
- If something else has changed the month's file, or a later month has appeared, she can quit to keep
  that file, or move it away to keep her window's work.
- A save that fails is shown and tried again. If she quits anyway, the exit code is 1.
- A month's report file is as of the last time that she pressed `s` and the month could be saved. It
  replaces no file but an earlier report for that month.
- Removing the latest month's file opens the one before it to changes again.
