#!/usr/bin/env python3
"""Runs the built program, $PROGRAM, on a workbook that's far larger than a real one.

Each state nests self-inclusive taxes one inside another and rounds none, so the fractions grow to
hundreds of digits.

An argument gives the number of sample invoices. slow/large.sh runs it with more than the gate has time for.
"""
import json
import os
import subprocess
import sys
import time
from fractions import Fraction
from pathlib import Path

from terminal import BOTTOM, DOWN, ESCAPE, LEFT, TOP, Run

STATES, CHARGES, TAXES = 27, 50, 40
SAMPLES = int(sys.argv[1]) if len(sys.argv) > 1 else 8
PRICE = 10**9
UNTAXED_CENTAVOS = Fraction(CHARGES * PRICE * 100)
BOOK, REPORT = Path("book.json"), Path("worked-calculations.txt")


def plain_tax(n):
    return {"name": f"Tax {n}", "rate": (1000003 + 7 * n) / 10**6, "is_self_inclusive": True, "mark": "exact"}


def tax_with_settings(n):
    less = f"Tax {n + 1}" if n + 1 < TAXES else None
    return {**plain_tax(n), "margin": 40.000003, "reduction": 10.000007, "less": less}


def percentage(tax, key):
    return Fraction(str(tax[key])) / 100


def outline_of(make_tax):
    taxes = [{"depth": n, "entry": {"taxes": [make_tax(n)]}} for n in range(TAXES)]
    return taxes + [{"depth": TAXES, "entry": {"charge": f"Part {n}"}} for n in range(CHARGES)]


def write_book(outline, states):
    book = {
        "samples": [f"Order {n}" for n in range(SAMPLES)],
        "charges": [{"name": f"Part {n}", "kind": "price", "amounts": [PRICE] * SAMPLES} for n in range(CHARGES)],
        "states": [{"name": f"State {n}", "outline": outline} for n in range(states)],
    }
    BOOK.write_text(json.dumps(book))


def print_book():
    start = time.monotonic()
    report = subprocess.run([os.environ["PROGRAM"], BOOK, "--print"], capture_output=True, check=True).stdout
    print(f"printed {len(report)} bytes in {time.monotonic() - start:.1f} s")
    return report


def totals_in(report):
    totals = [line.split()[-1] for line in report.splitlines() if line.startswith(b"  = Total")]
    return [int(total.translate(None, b".,")) for total in totals]


class TimedRun(Run):
    def press(self, keys, *texts, gone=None):
        start = time.monotonic()
        super().press(keys, *texts, gone=gone)
        print(f"{keys!r} took {time.monotonic() - start:.2f} s")


def check_printing():
    """Returns the report, which takes too long to print twice."""
    total = UNTAXED_CENTAVOS
    for n in range(TAXES):
        total /= 1 - percentage(plain_tax(n), "rate")

    write_book(outline_of(plain_tax), STATES)
    report = print_book()
    assert totals_in(report) == [round(total)] * (STATES * SAMPLES)
    return report


def check_editing(earlier_report):
    """Every change but the first is undone, so the file should end up with just that one."""
    outline = outline_of(plain_tax)
    write_book(outline, STATES)
    REPORT.write_bytes(earlier_report + b"My note\n")
    run = TimedRun(BOOK, rows=40, columns=140)
    run.press(BOTTOM, "Part 49 (price) is in the base of")
    run.press(LEFT, "Moved Part 49 under Tax 38.")
    run.press("p", "Replace worked-calculations.txt?")
    run.press("y", "Printed every worked calculation")

    for key, kind, name, restored in [
        ("x", "charge", "Part 49", "│ Part 49"),
        ("D", "sample invoice", "Order 0", f"Invoice 1 of {SAMPLES}"),
        ("X", "state", "State 0", "Previous"),
    ]:
        run.press(key, f"Remove the {kind} {name}?", "Press y to go ahead")
        run.press("y", f"Removed {name}", gone=restored)
        run.press("u", "Undone.", restored)

    run.press("\rtax 39" + "\r" * (SAMPLES + 1), "Refused: Tax 39 is a tax in State 0.")
    run.press(ESCAPE, gone="Edit price")

    settings = "margin 40%, reduction 10%, less Tax 39"
    run.press(f"{TOP}{DOWN}b40\r10\rtax 39\r", f"Changed Tax 0: {settings}.")
    run.press("u", "Undone.", gone="*Tax 0")
    run.press("Ua", f"Made Tax 0 the same: {STATES - 1} states changed.")
    run.press("a", "Nothing to change: the states that have Tax 0 already agree.")
    run.press("uu", "Undone.", gone="*Tax 0")

    run.press("w", "Step 1: Tax 39")
    run.press("qv", "Order 0, in every state")
    run.type("qq")
    assert run.finish() == 0

    changed, *others = json.loads(BOOK.read_bytes())["states"]
    assert changed["outline"][-1]["depth"] == TAXES - 1 and changed["previous"] == outline
    assert [(other["outline"], other.get("previous")) for other in others] == [(outline, None)] * (STATES - 1)


def check_printing_with_settings():
    """Every tax has a margin and a reduction, and deducts the next one, which holds some of them at zero."""
    total, inner = UNTAXED_CENTAVOS, 0
    for tax in map(tax_with_settings, reversed(range(TAXES))):
        share = percentage(tax, "rate") * (1 + percentage(tax, "margin")) * (1 - percentage(tax, "reduction"))
        inner = max((share * total - inner) / (1 - share), 0)
        total += inner

    write_book(outline_of(tax_with_settings), states=1)
    assert totals_in(print_book()) == [round(total)] * SAMPLES


check_editing(earlier_report=check_printing())
check_printing_with_settings()
