#!/usr/bin/env python3
"""Runs the built program, $PROGRAM, on a workbook that's far larger than a real one.

Each state nests self-inclusive taxes one inside another and rounds none, so the fractions grow to
hundreds of digits. The workbook is printed, and then changed on a pseudo-terminal. Last, a part of
it is printed with a margin, a reduction and a deduction on every tax that can have them.

An argument gives the number of sample invoices. slow/large.sh runs it with more than the gate has time for.
"""
import fcntl
import json
import os
import pty
import struct
import subprocess
import sys
import termios
import time
from fractions import Fraction

STATES, CHARGES, TAXES = 27, 50, 40
SAMPLES = int(sys.argv[1]) if len(sys.argv) > 1 else 8


def tax(n):
    return {"name": f"Tax {n}", "rate": (1000003 + 7 * n) / 10**6, "is_self_inclusive": True, "mark": "exact"}


outline = [{"depth": n, "entry": {"taxes": [tax(n)]}} for n in range(TAXES)]
outline += [{"depth": TAXES, "entry": {"charge": f"Part {n}"}} for n in range(CHARGES)]
with open("book.json", "w") as file:
    json.dump(
        {
            "samples": [f"Order {n}" for n in range(SAMPLES)],
            "charges": [{"name": f"Part {n}", "kind": "price", "amounts": [10**9] * SAMPLES} for n in range(CHARGES)],
            "states": [{"name": f"State {n}", "outline": outline} for n in range(STATES)],
        },
        file,
    )

total = Fraction(CHARGES * 10**11)
for n in range(TAXES):
    total /= 1 - Fraction(str(tax(n)["rate"])) / 100


def check_report(total, count):
    start = time.monotonic()
    report = subprocess.run([os.environ["PROGRAM"], "book.json", "--print"], capture_output=True, check=True).stdout
    totals = [line.split()[-1] for line in report.splitlines() if line.startswith(b"  = Total")]
    assert [int(t.translate(None, b".,")) for t in totals] == [round(total)] * count
    print(f"printed {len(report)} bytes in {time.monotonic() - start:.1f} s")
    return report


report = check_report(total, STATES * SAMPLES)

keyboard, terminal = pty.openpty()
fcntl.ioctl(terminal, termios.TIOCSWINSZ, struct.pack("4H", 40, 140, 0, 0))
program = subprocess.Popen([os.environ["PROGRAM"], "book.json"], stdin=terminal, stdout=terminal)
os.close(terminal)


def press(keys, expected):
    start = time.monotonic()
    os.write(keyboard, keys)
    screen = b""
    while expected not in screen:
        screen += os.read(keyboard, 65536)
    print(f"{keys} took {time.monotonic() - start:.2f} s")


press(b"", b"Invoice total")
press(b"\x1b[F", b"Part 49 (price)")
press(b"\x1b[D", b"Moved Part 49")
with open("worked-calculations.txt", "wb") as file:
    file.write(report + b"My note\n")
press(b"p", b"Replace worked-calculations.txt?")
press(b"y", b"Printed every")
for key, restored in [(b"x", b"Part 49"), (b"D", b"of %d" % SAMPLES), (b"X", b"Previous")]:
    press(key, b"Press y")
    press(b"y", b"Removed")
    press(b"u", restored)
press(b"\rtax 39" + b"\r" * (SAMPLES + 1), b"Tax 39 is a tax in State 0")
press(b"\x1b", b"Tax")
press(b"\x1b[H\x1b[Bb40\r10\rtax 39\r", b"less")
press(b"u", b"Undo")
# Only the cells that change are sent, so a message arrives a word at a time.
press(b"Ua", b"changed.")
press(b"a", b"agree.")
press(b"uu", b"Undo")
press(b"w", b"Step 1")
press(b"qv", b"in every state")
os.write(keyboard, b"qq")
try:
    while os.read(keyboard, 65536):
        pass
except OSError:
    pass  # On Linux, this is how a read says that the program has closed the terminal.

assert program.wait() == 0
with open("book.json") as file:
    changed, *others = json.load(file)["states"]
assert changed["outline"][-1]["depth"] == TAXES - 1 and changed["previous"] == outline
assert [(other["outline"], other.get("previous")) for other in others] == [(outline, None)] * (STATES - 1)

# The deductions hold some of these taxes at zero.
total, inner = Fraction(CHARGES * 10**11), 0
for n in reversed(range(TAXES)):
    [settings] = outline[n]["entry"]["taxes"]
    settings.update(margin=40.000003, reduction=10.000007, less=f"Tax {n + 1}" if n + 1 < TAXES else None)
    share = Fraction(str(settings["rate"])) / 100 * Fraction("1.40000003") * Fraction("0.89999993")
    inner = max((share * total - inner) / (1 - share), 0)
    total += inner

with open("book.json") as file:
    book = json.load(file)
with open("book.json", "w") as file:
    json.dump({**book, "states": [{"name": "State", "outline": outline}]}, file)
check_report(total, SAMPLES)
