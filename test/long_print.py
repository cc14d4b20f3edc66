#!/usr/bin/env python3
"""Ends the built program, $PROGRAM, while `p` is working out a report that takes many seconds.

A calculation takes no time on a simulated machine, so only the real program can show this.
"""
import json
import os
import signal
import time
from pathlib import Path

from terminal import DOWN, Run

SAMPLES = 200
BOOK, REPORT = Path("book.json"), Path("worked-calculations.txt")

book = json.loads((Path(__file__).parent / "../examples/two-states.json").read_bytes())
outline = book["states"][1]["outline"]
goods = [line["entry"] for line in outline].index({"charge": "Goods"})
for n in range(200):
    book["charges"].append({"name": f"Part {n}", "kind": "price", "amounts": [10]})
    outline.insert(goods, {**outline[goods], "entry": {"charge": f"Part {n}"}})
for charge in book["charges"]:
    charge["amounts"] = charge["amounts"][:1] * SAMPLES
book["samples"] = [f"Order {n}" for n in range(SAMPLES)]
book["states"] = [{"name": f"State {n}", "outline": outline, "previous": outline} for n in range(27)]


def start(**variables):
    BOOK.write_text(json.dumps(book))
    REPORT.unlink(missing_ok=True)
    return Run(BOOK, **variables)


def end_while_printing(run, ending):
    """Returns the exit code, or minus the signal that ended the program."""
    run.type("p")
    time.sleep(2)
    if ending == "close":
        code = run.close()
    else:
        os.kill(run.pid, ending)
        code = run.finish()
    assert not REPORT.exists() or is_complete(REPORT.read_bytes())
    return code


def is_complete(report):
    _, title, last = report.rpartition(b"Order %d, State 26: what changed" % (SAMPLES - 1))
    return title and last.endswith(b"\n") and last.splitlines()[-1].startswith(b"Total")


def has_edit(workbook):
    [ipi] = json.loads(workbook)["states"][0]["outline"][0]["entry"]["taxes"]
    return ipi["name"] == "IPI" and ipi.get("is_self_inclusive", False)


def check_fresh_edit_is_saved(ending, code):
    run = start()
    run.type(f"{DOWN}i")
    time.sleep(0.15)
    assert end_while_printing(run, ending) == code
    assert has_edit(BOOK.read_bytes()), "the edit never reached the file"
    assert b"grace period" not in run.output


def check_unsaved_edit_is_printed():
    run = start()
    theirs = json.dumps(book) + "\n"
    BOOK.write_text(theirs)
    run.press(f"{DOWN}i", "Not saved: the file was changed by someone else")
    end_while_printing(run, signal.SIGTERM)
    assert b"can't save the workbook" in run.output, run.output[-200:]
    assert has_edit(run.output[run.output.index(b"{") : run.output.rindex(b"}") + 1])
    assert BOOK.read_text() == theirs


def check_saving_goes_on_after_a_report_runs_out_of_memory():
    run = start(STET_MEMORY="100M")
    run.type(f"{DOWN}rpiq")
    assert run.finish() == 0, run.output[-200:]
    assert has_edit(BOOK.read_bytes()) and not REPORT.exists()


check_fresh_edit_is_saved(signal.SIGTERM, -signal.SIGTERM)
check_fresh_edit_is_saved("close", -signal.SIGHUP)
check_unsaved_edit_is_printed()
check_saving_goes_on_after_a_report_runs_out_of_memory()
