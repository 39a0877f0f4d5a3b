#!/usr/bin/env python3
"""Types into the built program, on a real terminal and with real files."""
from pathlib import Path
from screen import Program

HEADER = "date,reference,description,amount\n"
Path("bank.csv").write_text(HEADER + "2026-11-04,,Deposit,250.00\n")
Path("books.csv").write_text(HEADER + "2026-11-03,R1,Ann,250.00\n")

program = Program("shop", "start", "2026-11", "--statement", "bank.csv", "--books", "books.csv",
                  "--opening", "0", "--closing", "250")
program.press("", "R1 Ann")
program.press("a", "Reconciled")
program.quit()

program = Program("shop")
program.press("", "Reconciled")
program.quit()
