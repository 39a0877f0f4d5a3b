"""Runs the built program on a pseudo-terminal, and keeps a picture of what it has drawn."""
import codecs
import fcntl
import os
import pty
import re
import select
import struct
import termios
import time

COLUMNS, ROWS = 100, 30
PIECE = re.compile(r"\x1b\[([0-?]*)[ -/]*([@-~])|([^\x1b])")


class Program:
    def __init__(self, *arguments):
        self.pid, self.terminal = pty.fork()
        if self.pid == 0:
            fcntl.ioctl(0, termios.TIOCSWINSZ, struct.pack("HHHH", ROWS, COLUMNS, 0, 0))
            os.environ["TERM"] = "xterm-256color"
            os.execv(os.environ["PROGRAM"], ["monthend", *arguments])
        self.decoder = codecs.getincrementaldecoder("utf-8")()
        self.output = ""

    def screen(self):
        cells = [[" "] * COLUMNS for _ in range(ROWS)]
        row = column = 0
        for numbers, command, char in PIECE.findall(self.output):
            if command == "H":
                row, column = (int(n or 1) - 1 for n in (numbers + ";").split(";")[:2])
            elif command == "K":
                cells[row][column:] = " " * (COLUMNS - column)
            elif char == "\r":
                column = 0
            elif char == "\n":
                row = min(row + 1, ROWS - 1)
            elif char >= " " and column < COLUMNS:
                cells[row][column] = char
                column += 1
        return "\n".join("".join(line) for line in cells)

    def read(self, deadline):
        """Reads some more output, and returns False if the program has closed the terminal."""
        ready, _, _ = select.select([self.terminal], [], [], max(deadline - time.time(), 0))
        if not ready:
            os.kill(self.pid, 9)
            raise AssertionError("it took too long, and shows:\n" + self.screen())
        try:
            chunk = os.read(self.terminal, 1 << 16)
        except OSError:
            return False
        self.output += self.decoder.decode(chunk)
        return bool(chunk)

    def press(self, keys, expected):
        """Types the keys, and waits for the screen to show the text."""
        os.write(self.terminal, keys.encode())
        deadline = time.time() + 60
        while expected not in self.screen():
            assert self.read(deadline), f"it ended without showing {expected!r}:\n{self.screen()}"

    def quit(self):
        os.write(self.terminal, b"q")
        deadline = time.time() + 60
        while self.read(deadline):
            pass
        assert os.waitpid(self.pid, 0)[1] == 0, self.screen()
