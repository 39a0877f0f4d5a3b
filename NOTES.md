# Notes

## Open questions
SPEC.md is a short brief. These are the guesses that the owner is most likely to want changed.

- **What form do the two lists take?** They're read as CSV files, named on the command line.
- **Does accepting a correction rewrite her books file?** No. It changes the books inside the
  reconciliation, and the report lists it for her to copy into her accounts.
- **May she go on to next month with a difference?** Only by marking each remaining line as
  outstanding. Nothing is written off silently.

## Rules that must always hold
1. The two sides of a match agree to the cent.
2. No line belongs to two matches.
3. When candidates are equally good, I see them together, and the program never picks one for me.
4. My books don't change until I accept a correction, and the statement never changes.
5. The unexplained difference is exactly what the lines that I haven't dealt with add up to.
6. Every outstanding item reaches next month once, and next month opens where this one closed.
7. A reconciliation that I've saved is never damaged or overwritten by another.
