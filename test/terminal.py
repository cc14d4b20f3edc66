"""Runs the built program, $PROGRAM, on a pseudo-terminal, for the scripts beside this file."""
import fcntl
import os
import pty
import re
import select
import struct
import termios

DOWN, LEFT, TOP, BOTTOM, ESCAPE = "\x1b[B", "\x1b[D", "\x1b[H", "\x1b[F", "\x1b"

END_OF_FRAME = b"\x1b[?2026l"
CODE_OR_TEXT = re.compile(r"\x1b\[([^a-zA-Z]*)([a-zA-Z])|([^\x1b]+)")
PATIENCE_SECONDS = 300


class Screen:
    """The program only sends what has changed, so this puts that together into whole messages.

    It knows just the codes that place and erase text, and takes every character for one column.
    """

    def __init__(self, rows, columns):
        self.cells = [[" "] * columns for _ in range(rows)]
        self.row = self.column = 0

    def draw(self, output):
        for numbers, command, text in CODE_OR_TEXT.findall(output):
            if text:
                self.cells[self.row][self.column : self.column + len(text)] = text
                self.column += len(text)
            elif command == "H":
                self.row, self.column = (int(number) - 1 for number in numbers.split(";"))
            elif command in "JK":
                for cells in self.cells if command == "J" else [self.cells[self.row]]:
                    cells[:] = " " * len(cells)

    def __str__(self):
        return "\n".join("".join(cells) for cells in self.cells)


class Run:
    """One run of the program. `output` has every byte that has been read from it."""

    def __init__(self, book, rows=28, columns=80, **variables):
        self.output, self.drawn = b"", 0
        self.screen = Screen(rows, columns)
        self.pid, self.terminal = pty.fork()
        if self.pid == 0:
            fcntl.ioctl(0, termios.TIOCSWINSZ, struct.pack("4H", rows, columns, 0, 0))
            os.execle(os.environ["PROGRAM"], "taxnest", book, {**os.environ, **variables})
        self.press("", "Invoice total")

    def type(self, keys):
        os.write(self.terminal, keys.encode())

    def press(self, keys, *texts, gone=None):
        """Types the keys, and waits until the screen has all of the texts, and no longer has `gone`."""

        def is_shown():
            screen = str(self.screen)
            return all(text in screen for text in texts) and not (gone and gone in screen)

        assert not is_shown(), f"{keys!r} would be taken for done before it's typed:\n{self.screen}"
        self.type(keys)
        while not is_shown():
            assert self.read(), f"the program ended:\n{self.screen}\n{self.output[-500:]}"
            self.draw_whole_frames()

    def draw_whole_frames(self):
        frames, end, _ = self.output[self.drawn :].rpartition(END_OF_FRAME)
        self.screen.draw(frames.decode())
        self.drawn += len(frames + end)

    def read(self):
        """Waits for more output, and returns whether there was any before the end."""
        assert select.select([self.terminal], [], [], PATIENCE_SECONDS)[0], f"it's stuck:\n{self.screen}"
        try:
            more = os.read(self.terminal, 65536)
        except OSError:
            return False  # On Linux, this is how a read says that the program has closed the terminal.
        self.output += more
        return bool(more)

    def close(self):
        """Closes the terminal. Returns the exit code, or minus the signal that ended the program."""
        os.close(self.terminal)
        return os.waitstatus_to_exitcode(os.waitpid(self.pid, 0)[1])

    def finish(self):
        """Reads to the end, and returns what `close` does."""
        while self.read():
            pass
        return self.close()
