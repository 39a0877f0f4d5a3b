#!/usr/bin/env python3
"""Gives one real file as both lists, under each kind of other name."""
import os
import subprocess
from pathlib import Path

bank = Path("bank.csv")
bank.write_text("date,amount\n2026-11-06,100.00\n")
os.symlink(bank, "symbolic.csv")
os.link(bank, "hard.csv")

for books in ["./bank.csv", bank.resolve(), "symbolic.csv", "hard.csv"]:
    result = subprocess.run([os.environ["PROGRAM"], "shop", "start", "2026-11", "--statement", bank,
                             "--books", books, "--opening", "0", "--closing", "100"],
                            stdin=subprocess.DEVNULL, capture_output=True, text=True)
    assert result.returncode == 1 and "are the same file" in result.stderr, (books, result.stderr)
    assert not Path("shop").exists()
