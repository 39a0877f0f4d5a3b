#!/usr/bin/env python3
"""Works through months that are far larger and more awkward than a shop's, and prints the times."""
import os
import random
import subprocess
import time
from pathlib import Path
from months import money, work_through, write
from screen import Program

LINES = 5000
rng = random.Random(1)


def match_clear_ones(folder, statement, books, matches):
    saved = work_through(folder, statement, books, [
        ("move 40 rows", "\x1b[6~" * 20 + "\t" + "\x1b[B" * 20 + "?", "Repeat the last label"),
        ("label", "?7\r", "7 is"),
        ("undo", "u", "Undone"),
        ("type a date", "d2025-12-31\r", "should be 2025-12-31"),
        ("correct it", "y", "Accepted. Wrong date"),
        ("withdraw it", "wy", "Accepted. Withdraw"),
        ("auto", "a", f"Made {matches:,} clear"),
    ])
    assert subprocess.check_output([os.environ["PROGRAM"], folder, "report"], text=True) == saved
    return saved


def day():
    return rng.randint(1, 30)


rows = [(day(), f"R{n}", rng.randint(1, 99999)) for n in range(LINES)]
assert match_clear_ones("varied", rows, rows, LINES).startswith("November 2026: reconciled")

# Every line is a candidate for every line on the other side.
rows = [(day(), "", 2500) for _ in range(LINES // 2)]
match_clear_ones("alike", rows, rows, 0)

# Every cheque has its sign reversed in the books, beside another entry that has its date and amount.
cheques = [(day(), f"{n}", -rng.randint(1, 9999999)) for n in range(1, 2 * LINES // 3)]
entries = [(on, number, -cents) for on, number, cents in cheques]
match_clear_ones("mistyped", cheques, entries + [(on, "", cents) for on, _, cents in cheques], 0)

# No group of even amounts makes an odd one, so every search for a bundle uses its whole allowance.
deposits = [(day(), "", rng.randint(50000, 99999) * 2 + 1) for _ in range(LINES)]
receipts = [(day(), "", rng.randint(1, 49999) * 2) for _ in range(LINES)]
match_clear_ones("hopeless", deposits, receipts, 0)

# All 10,000 lines are carried into December, and then November comes back with each one reworded.
november = Path("hopeless/2026-11.json")
november.write_text(november.read_text().replace('"blank"', '"outstanding"'))
write("bank.csv", [], "Sale")
write("books.csv", [], "Sale")
december = Program("hopeless", "start", "2026-12", "--statement", "bank.csv", "--books", "books.csv",
                   "--closing", money(sum(cents for _, _, cents in deposits)))
december.press("", "lines to go")
assert "Warning" not in december.screen()
november.write_text(november.read_text().replace("Sale", "Sold"))
began = time.time()
december.press("s", "doesn't follow November 2026")
print(f"hopeless: compare months: {time.time() - began:.2f} s")
december.quit()
warning = Path("hopeless/2026-12.txt").read_text().split("\n\n")[1]
assert warning.count("Sale") == warning.count("Sold") == 2 * LINES
