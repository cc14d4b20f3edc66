#!/usr/bin/env python3
"""Ends the built program, $PROGRAM, while `p` is working out a report that takes many seconds.

A calculation takes no time on a simulated machine, so only the real program can show this.
"""
import fcntl
import json
import os
import pty
import select
import signal
import struct
import termios
import time
from pathlib import Path

SAMPLES = 200
BOOK, REPORT = Path("book.json"), Path("worked-calculations.txt")

book = json.loads((Path(__file__).parent / "../examples/two-states.json").read_bytes())
outline = book["states"][1]["outline"]
goods = [line["entry"] for line in outline].index({"charge": "Goods"})
for n in range(200):
    book["charges"].append({"name": f"Part {n}", "kind": "price", "amounts": [10]})
    outline.insert(goods, {**outline[goods], "entry": {"charge": f"Part {n}"}})
for charge in book["charges"]:
    charge["amounts"] = charge["amounts"][:1] * SAMPLES
book["samples"] = [f"Order {n}" for n in range(SAMPLES)]
book["states"] = [{"name": f"State {n}", "outline": outline, "previous": outline} for n in range(27)]


class Run:
    def __init__(self, **variables):
        BOOK.write_text(json.dumps(book))
        REPORT.unlink(missing_ok=True)
        self.output = b""
        self.pid, self.terminal = pty.fork()
        if self.pid == 0:
            fcntl.ioctl(0, termios.TIOCSWINSZ, struct.pack("4H", 28, 80, 0, 0))
            os.execle(os.environ["PROGRAM"], "taxnest", BOOK, {**os.environ, **variables})
        self.press(b"", b"Invoice total")

    def read(self):
        assert select.select([self.terminal], [], [], 60)[0], self.output[-500:]
        try:
            more = os.read(self.terminal, 65536)
        except OSError:
            return False  # On Linux, this is how a read says that the program has closed the terminal.
        self.output += more
        return bool(more)

    def press(self, keys, expected=b""):
        os.write(self.terminal, keys)
        while expected not in self.output:
            assert self.read(), self.output[-500:]

    def end_while_printing(self, ending):
        """Returns the exit code, or minus the signal that ended the program."""
        self.press(b"p")
        time.sleep(2)
        if ending != "close":
            os.kill(self.pid, ending)
            while self.read():
                pass
        os.close(self.terminal)
        code = os.waitstatus_to_exitcode(os.waitpid(self.pid, 0)[1])
        assert not REPORT.exists() or is_complete(REPORT.read_bytes())
        return code


def is_complete(report):
    _, title, last = report.rpartition(b"Order %d, State 26: what changed" % (SAMPLES - 1))
    return title and last.endswith(b"\n") and last.splitlines()[-1].startswith(b"Total")


def has_edit(workbook):
    [ipi] = json.loads(workbook)["states"][0]["outline"][0]["entry"]["taxes"]
    return ipi["name"] == "IPI" and ipi.get("is_self_inclusive", False)


for ending, code in [(signal.SIGTERM, -signal.SIGTERM), ("close", -signal.SIGHUP)]:
    run = Run()
    run.press(b"\x1b[Bi")
    time.sleep(0.15)
    assert run.end_while_printing(ending) == code
    assert has_edit(BOOK.read_bytes()), "the edit never reached the file"
    assert b"grace period" not in run.output

run = Run()
theirs = json.dumps(book) + "\n"
BOOK.write_text(theirs)
run.press(b"\x1b[Bi", b"Not saved")
run.end_while_printing(signal.SIGTERM)
assert b"can't save the workbook" in run.output, run.output[-200:]
assert has_edit(run.output[run.output.index(b"{") : run.output.rindex(b"}") + 1])
assert BOOK.read_text() == theirs

# The report doesn't fit in this much memory, and saving has to go on after that.
run = Run(STET_MEMORY="100M")
run.press(b"\x1b[Brpiq")
while run.read():
    pass
assert os.waitpid(run.pid, 0)[1] == 0, run.output[-200:]
assert has_edit(BOOK.read_bytes()) and not REPORT.exists()
