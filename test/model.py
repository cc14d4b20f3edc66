#!/usr/bin/env python3
"""Checks what the built program, $PROGRAM, prints for random workbooks against a plain model.

The model knows no gross-up formula. It writes one equation for each tax, "the tax is its rate of
its base", and solves those of a shared base by elimination, in Python's own fractions. It then
writes out the whole report, and every line has to match: the worked steps, the invoices, the
previous arrangements, what changed, and the table of all states.
"""
import difflib
import json
import math
import os
import random
import re
import subprocess
from collections import Counter, namedtuple
from fractions import Fraction

CHARGES = {"Goods": "price", "Parts": "price", "Freight": "freight", "Discount": "discount"}
ROUND = {
    "exact": lambda x: x,
    "down": math.floor,
    "half_even": round,
    "half_up": lambda x: math.floor(x + Fraction(1, 2)),
}
DIFFERENCE = "Rounding difference"

# All amounts are in centavos. `parts` has what's nested under a base, and `lines` what's billed.
Step = namedtuple("Step", "taxes parts base exact")
Invoice = namedtuple("Invoice", "steps amounts lines total problem", defaults=[[], {}, {}, None, None])


# A node is a charge's name, or a pair of the taxes on one base and the nodes under them.
def random_nodes(rng, names, depth):
    nodes = []
    for _ in range(rng.randint(1, 3)):
        if depth == 0 or rng.random() < 0.5:
            nodes.append(rng.choice(list(CHARGES)))
            continue
        taxes = [
            {
                "name": next(names),
                "rate": rng.choice([0, 0.5, 1.65, 7.6, 12, 18, 25, 50, rng.randint(1, 300000) / 10000]),
                "is_self_inclusive": rng.random() < 0.5,
                "mark": rng.choice(list(ROUND)),
            }
            for _ in range(rng.choice([1, 1, 2, 3]))
        ]
        nodes.append((taxes, random_nodes(rng, names, depth - 1)))
    return nodes


def as_lines(nodes, depth=0):
    for node in nodes:
        if isinstance(node, str):
            yield {"depth": depth, "entry": {"charge": node}}
        else:
            yield {"depth": depth, "entry": {"taxes": node[0]}}
            yield from as_lines(node[1], depth + 1)


def names_in(nodes):
    found = set()
    for node in nodes:
        found |= {node} if isinstance(node, str) else {t["name"] for t in node[0]} | names_in(node[1])
    return found


def bases(nodes):
    """Yields each base's taxes and the names under it, the innermost first."""
    for node in nodes:
        if not isinstance(node, str):
            yield from bases(node[1])
            yield node[0], names_in(node[1])


def rate(tax):
    return Fraction(str(tax["rate"])) / 100


def is_refused(nodes):
    groups = [taxes for taxes, _ in bases(nodes)]
    groups += [[t for taxes, under in bases(nodes) if name in under for t in taxes] for name in CHARGES]
    return any(sum(rate(t) for t in group if t["is_self_inclusive"]) >= 1 for group in groups)


def solve(rows):
    for i in range(len(rows)):
        rows[i] = [x / rows[i][i] for x in rows[i]]
        for j in range(len(rows)):
            if j != i:
                rows[j] = [x - rows[j][i] * y for x, y in zip(rows[j], rows[i])]
    return [row[-1] for row in rows]


def invoice(nodes, charges):
    groups = [line["entry"]["taxes"] for line in as_lines(nodes) if "taxes" in line["entry"]]
    amounts = {**charges, **{tax["name"]: None for taxes in groups for tax in taxes}}
    steps = []
    for taxes, under in bases(nodes):
        parts = {name: amount for name, amount in amounts.items() if name in under}
        nested = sum(parts.values())
        rows = [
            [(a is b) - rate(a) * b["is_self_inclusive"] for b in taxes] + [rate(a) * nested]
            for a in taxes
        ]
        exact = solve(rows)
        for tax, amount in zip(taxes, exact):
            amounts[tax["name"]] = ROUND[tax["mark"]](amount)
        base = nested + sum(amount for tax, amount in zip(taxes, exact) if tax["is_self_inclusive"])
        steps.append(Step(taxes, parts, base, exact))

    if negative := [step.taxes for step in steps if step.base < 0]:
        blamed = max(negative, key=groups.index)[0]["name"]
        return Invoice(problem=f"the discounts under {blamed} exceed the rest of its base")
    if sum(amounts.values()) < 0:
        return Invoice(problem="the discounts exceed the rest of the invoice")

    lines = {name: ROUND["half_up"](amount) for name, amount in amounts.items()}
    total = ROUND["half_up"](sum(amounts.values()))
    if total != sum(lines.values()):
        lines[DIFFERENCE] = total - sum(lines.values())
    return Invoice(steps, amounts, lines, total)


def reais(centavos):
    millionths = abs(Fraction(centavos)) * 10**4
    whole, places = divmod(math.floor(millionths), 10**6)
    digits = f"{places:06}".rstrip("0").ljust(2, "0") if millionths.denominator == 1 else f"{places:06}…"
    return "-" * (centavos < 0) + f"{whole:,}".replace(",", ".") + "," + digits


def in_full(centavos):
    shown = reais(centavos)
    return f"{shown} (exactly {centavos / 100})" if shown.endswith("…") else shown


def percent(tax):
    return f"{tax['rate']:.6f}".rstrip("0").rstrip(".").replace(".", ",") + "%"


def table(rows):
    widths = [max(map(len, column)) for column in zip(*rows)]
    return ["  ".join([row[0].ljust(widths[0]), *map(str.rjust, row[1:], widths[1:])]).rstrip() for row in rows]


def listed(taxes):
    return " and ".join(tax["name"] for tax in taxes)


def worked_step(step):
    inclusive = [tax for tax in step.taxes if tax["is_self_inclusive"]]
    nested = reais(sum(step.parts.values()))
    rows = [[name, reais(amount)] for name, amount in step.parts.items()]
    yield from table(rows + [["= Nested" if inclusive else "= Base", nested]])
    if inclusive:
        yield f"The base includes {listed(inclusive)} too:"
        yield f"Base = {nested} ÷ (100% - {' - '.join(map(percent, inclusive))})"
        yield f"     = {in_full(step.base)}"
    for tax, exact in zip(step.taxes, step.exact):
        margin = " " * len(tax["name"])
        yield f"{tax['name']} = {percent(tax)} × {reais(step.base)}"
        yield f"{margin} = {in_full(exact)}"
        if tax["mark"] != "exact":
            yield f"{margin} ≈ {reais(ROUND[tax['mark']](exact))}, rounded {tax['mark'].replace('_', ' ')}"


def closing_lines(bill):
    rows = [[name, reais(amount)] for name, amount in bill.lines.items()]
    yield from table(rows + [["= Total", reais(bill.total)]])
    if unrounded := [name for name, amount in bill.amounts.items() if amount % 1]:
        yield f"Shown to the nearest centavo, but added unrounded: {', '.join(unrounded)}."
        yield f"Total = {in_full(sum(bill.amounts.values()))}"
        yield f"      ≈ {reais(bill.total)}, rounded half up"


def calculation(bill):
    if bill.problem:
        return [f"There's no total, because {bill.problem}."]
    text = []
    for number, step in enumerate(bill.steps, 1):
        text += [f"Step {number}: {listed(step.taxes)}", *("  " + line for line in worked_step(step)), ""]
    return text + ["Invoice", *("  " + line for line in closing_lines(bill))]


def titles(bills):
    found = dict.fromkeys(name for bill in bills for name in bill.lines)
    return sorted(found, key=lambda name: name == DIFFERENCE)


def line_cell(bill, name):
    return reais(bill.lines[name]) if name in bill.lines else "-"


def total_cell(bill):
    return "no total" if bill.problem else reais(bill.total)


def change_cell(before, after, amount_of=lambda bill: bill.total):
    if before.problem or after.problem:
        return ""
    change = amount_of(after) - amount_of(before)
    return "+" * (change > 0) + reais(change) if change else ""


def what_changed(previous, now):
    yield ["R$", "Previous", "Now", "Change"]
    for name in titles([now, previous]):
        change = change_cell(previous, now, lambda bill: bill.lines.get(name, 0))
        yield [name, line_cell(previous, name), line_cell(now, name), change]
    yield ["Total", total_cell(previous), total_cell(now), change_cell(previous, now)]


def rate_and_base(bill, name):
    for step in bill.steps:
        for tax in step.taxes:
            if tax["name"] == name:
                return percent(tax) + " incl." * tax["is_self_inclusive"], reais(step.base)
    return "", ""


def in_every_state(names, bills):
    yield ["R$", *names]
    for name in titles(bills):
        yield [name, *(line_cell(bill, name) for bill in bills)]
        if name not in [*CHARGES, DIFFERENCE]:
            yield ["  rate", *(rate_and_base(bill, name)[0] for bill in bills)]
            yield ["  base", *(rate_and_base(bill, name)[1] for bill in bills)]
    yield ["Total", *map(total_cell, bills)]
    yield [f"  against {names[0]}", *(change_cell(bills[0], bill) for bill in bills)]


def sections(samples, states):
    for sample, entered in samples.items():
        charges = {**entered, "Discount": -entered["Discount"]}
        bills = [invoice(state["outline"], charges) for state in states.values()]
        if len(states) > 1:
            yield f"{sample}, in every state", table(list(in_every_state(list(states), bills)))
        for (name, state), now in zip(states.items(), bills):
            yield f"{sample}, {name}", calculation(now)
            if "previous" in state:
                previous = invoice(state["previous"], charges)
                yield f"{sample}, {name}: the previous arrangement", calculation(previous)
                yield f"{sample}, {name}: what changed", table(list(what_changed(previous, now)))


def report(samples, states):
    text = ["Worked calculations, in R$", "≈ marks a step that rounds, and … an exact number with more places."]
    for title, body in sections(samples, states):
        text += ["", title, "-" * len(title), *body]
    return text


def check_printed_sums(output):
    """Adds up each printed invoice as a reader would, without the model."""
    for text in re.findall(r"^Invoice\n(.*?  = Total .*?)$", output, re.M | re.S):
        rows = [line.strip().rsplit(None, 1) for line in text.splitlines()]
        *lines, (_, total) = [(name, int(re.sub("[.,]", "", amount))) for name, amount in rows]
        assert len(dict(lines)) == len(lines) and sum(amount for _, amount in lines) == total, text


def random_outline(rng):
    nodes = random_nodes(rng, (f"T{n}" for n in range(rng.randint(0, 2), 1000)), 3)
    return nodes + sorted(set(CHARGES) - names_in(nodes))


def random_amounts(rng):
    entered = {name: rng.choice([0, 1, 100, rng.randint(1, 10**9)]) for name in CHARGES}
    return {**entered, "Discount": rng.choice([0, 0, rng.randint(1, 500)])}


def random_states(rng):
    """At most one outline breaks the rules, so that most workbooks are printed."""
    states = {name: {} for name in ["São Paulo", "Bahia", "Pará"][: rng.randint(1, 3)]}
    slots = [(state, key) for state in states.values() for key in ["outline", "previous"][: rng.randint(1, 2)]]
    unchecked = rng.randrange(len(slots))
    for at, (state, key) in enumerate(slots):
        state[key] = random_outline(rng)
        while at != unchecked and is_refused(state[key]):
            state[key] = random_outline(rng)
    return states


def print_workbook(samples, states):
    book = {
        "samples": list(samples),
        "charges": [
            {"name": name, "kind": kind, "amounts": [entered[name] / 100 for entered in samples.values()]}
            for name, kind in CHARGES.items()
        ],
        "states": [
            {"name": name, **{key: list(as_lines(nodes)) for key, nodes in state.items()}}
            for name, state in states.items()
        ],
    }
    with open("book.json", "w") as file:
        json.dump(book, file)
    return subprocess.run([os.environ["PROGRAM"], "book.json", "--print"], capture_output=True, encoding="utf-8")


# Each of these has to turn up often, or the workbooks aren't varied enough.
CASES = ["= Total", DIFFERENCE, "rest of its base", "rest of the invoice", "in every state", "what changed"]

seen = Counter(dict.fromkeys([*CASES, "refused outline", "refused previous"], 0))
for seed in range(1500):
    rng = random.Random(seed)
    states = random_states(rng)
    samples = {f"Order {n}": random_amounts(rng) for n in range(rng.randint(1, 3))}
    run = print_workbook(samples, states)
    if refused := [key for state in states.values() for key, nodes in state.items() if is_refused(nodes)]:
        assert run.returncode == 1 and "must stay under 100%" in run.stderr and not run.stdout, (seed, run)
        seen[f"refused {refused[0]}"] += 1
        continue

    assert run.returncode == 0, (seed, run)
    check_printed_sums(run.stdout)
    expected, printed = report(samples, states), run.stdout.splitlines()
    assert printed == expected, "\n".join(difflib.unified_diff(expected, printed, f"seed {seed}", lineterm=""))
    seen.update(case for case in CASES if case in run.stdout)

assert min(seen.values()) >= 20, seen
print(dict(seen))
