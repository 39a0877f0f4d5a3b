"""Starts the built program on generated lists, and times her steps in it."""
import time
from pathlib import Path
from screen import Program


def money(cents):
    return f"{'-' if cents < 0 else ''}{abs(cents) // 100}.{abs(cents) % 100:02}"


def write(name, rows, description):
    lines = [f"2026-11-{day:02},{reference},{description},{money(cents)}\n" for day, reference, cents in rows]
    Path(name).write_text("date,reference,description,amount\n" + "".join(lines))


def work_through(folder, statement, books, steps, descriptions=("Sale", "Sale")):
    """Starts November, takes the steps, and returns the report that it then saves.

    A row is a day, a reference and cents. A step is a name, its keys and what the screen then shows.
    """
    write("bank.csv", statement, descriptions[0])
    write("books.csv", books, descriptions[1])
    program = Program(folder, "start", "2026-11", "--statement", "bank.csv", "--books", "books.csv",
                      "--opening", "0", "--closing", money(sum(cents for _, _, cents in statement)))
    for name, keys, expected in [("open", "", "lines to go"), *steps, ("save", "s", "Saved, with a report")]:
        began = time.time()
        program.press(keys, expected)
        print(f"{folder}: {name}: {time.time() - began:.2f} s")
    program.quit()
    return Path(folder, "2026-11.txt").read_text()
