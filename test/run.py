#!/usr/bin/env python3
"""Follows README.md's tour in the built program, on a real terminal and with real files."""
from pathlib import Path
from screen import Program

SAMPLE = Path(__file__).resolve().parent.parent / "sample"


def start(month, *balances):
    program = Program("shop", "start", month, "--statement", str(SAMPLE / f"bank-{month}.csv"),
                      "--books", str(SAMPLE / f"books-{month}.csv"), *balances)
    program.press("", "lines to go")
    return program


november = start("2026-11", "--opening", "3,000.00", "--closing", "4,279.36")
november.press("af", "14 lines to go")
november.press("m\r", "2 equally good candidates")
november.press("m\r", "8 lines to go")
november.press("hy", "Accepted. Swapped digits")
november.press("hy", "Accepted. Reversed sign")
november.press("hy", "Accepted. Duplicate")
november.press("a", "3 lines to go")
november.press("by", "Accepted. Add to the books")
november.quit()

november = Program("shop")
november.press("", "Unexplained 195.00")
november.press("f\too", "Reconciled")
november.press("s", "Saved, with a report")
november.quit()
assert Path("shop/2026-11.txt").read_text().startswith("November 2026: reconciled")

december = start("2026-12", "--closing", "5,450.16")
december.press("", "2 items were carried in")
december.press("a", "Unexplained -402.15")
december.quit()

cards = Program("cards", "start", "2026-11", "--statement", str(SAMPLE / "cards-bank-2026-11.csv"),
                "--books", str(SAMPLE / "cards-books-2026-11.csv"),
                "--opening", "1,000.00", "--closing", "2,779.75")
cards.press("", "10 lines to go")
cards.press("racard settlement\rcard takings\r1.70\r1.80\r", "payout, fee 8.75")
cards.press("racounter deposit\rtill cash\r0\r0\r", 'Added a rule: "counter deposit"')
cards.press("p", "Match 3 payouts, with a total fee of 26.25.")
cards.press("y", "Reconciled")
cards.press("s", "Saved, with a report")
cards.quit()
assert "Total of fees, to post as one entry 26.25" in " ".join(Path("cards/2026-11.txt").read_text().split())
