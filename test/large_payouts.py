#!/usr/bin/env python3
"""Takes the payouts of months with 10,000 lines, and prints the times."""
import random
from months import work_through

LINES = 5000
rng = random.Random(1)


def take_payouts(folder, statement, books, lowest, highest, steps):
    """Here a row is just a day and cents."""
    statement, books = ([(day, "", cents) for day, cents in rows] for rows in (statement, books))
    return work_through(folder, statement, books, [
        ("add a rule", f"racard settlement\rcard takings\r{lowest}\r{highest}\r", "Added a rule"),
        ("move 40 rows", "\x1b[6~" * 20 + "\t" + "\x1b[6~" * 20 + "?", "Repeat the last label"),
        ("correct a date", "?d9999-12-31\ry", "Accepted. Wrong date"),
        ("undo that", "u", "Undone"),
        ("list the keys", "?", "Repeat the last label"),
        *steps,
    ], descriptions=("CARD SETTLEMENT", "Card takings"))


# Each entry has a payout of its own, less 2%. No payout has an entry's amount, or is as much as two.
takings = [(rng.randint(1, 28), 50 * (20_001 + 2 * n)) for n in range(LINES)]
payouts = [(day + 2, cents * 98 // 100) for day, cents in takings]
fees = f"{sum(cents for _, cents in takings) / 5000:,.2f}"
report = take_payouts("single", payouts, takings, 2, 2, [
    ("list", "?p", f"Match 5,000 payouts, with a total fee of {fees}."),
    ("scroll to the end", "\x1b[F", "5000. A fee of"),
    ("take", "y", "Reconciled"),
    ("withdraw", "wy", "2 lines to go"),
    ("undo", "u", "Undone"),
])
assert [row.split()[-1] for row in report.splitlines() if "Total of fees" in row] == [fees]

# Every line is in over a thousand payouts.
takings = [(rng.randint(1, 30), 2500) for _ in range(LINES)]
take_payouts("alike", [(day, 2450) for day, _ in takings], takings, 0, 20, [
    ("list", "?p", "no clear payout"),
    ("choose", "m\ry", "Accepted"),
])

# Every line is about five days' takings, so it has several payouts of some 800 entries each.
take_payouts("weeks", [(day, 2_000_000 + n) for n, (day, _) in enumerate(takings)], takings, 0, 20, [
    ("list", "?p", "no clear payout"),
    ("choose", "m\ry", "Accepted"),
])

# Every line of the statement may pay out all of one day's 500 entries.
takings = [(1 + n % 10 * 3, 2500) for n in range(LINES)]
take_payouts("days", [(day, 500 * 2500) for day, _ in takings], takings, 0, 0, [
    ("list", "?p", "no clear payout"),
    ("choose", "m\r", "M1 is a match"),
])
