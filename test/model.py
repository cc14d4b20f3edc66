#!/usr/bin/env python3
"""Checks what the built program, $PROGRAM, prints for random workbooks against a plain model.

The model knows no gross-up formula. It writes one equation for each tax, "the tax is its rate of
its base", and solves those of a shared base by elimination, in Python's own fractions.
"""
import json
import math
import os
import random
import re
import subprocess
from fractions import Fraction

CHARGES = {"Goods": "price", "Parts": "price", "Freight": "freight", "Discount": "discount"}
ROUND = {
    "exact": lambda x: x,
    "down": math.floor,
    "half_even": round,
    "half_up": lambda x: math.floor(x + Fraction(1, 2)),
}


class NoTotal(Exception):
    pass


# A node is a charge's name, or a pair of the taxes on one base and the nodes under them.
def random_nodes(rng, names, depth):
    nodes = []
    for _ in range(rng.randint(1, 3)):
        if depth == 0 or rng.random() < 0.5:
            nodes.append(rng.choice(list(CHARGES)))
            continue
        taxes = [
            {
                "name": next(names),
                "rate": rng.choice([0, 0.5, 1.65, 7.6, 12, 18, 25, 50, rng.randint(1, 300000) / 10000]),
                "is_self_inclusive": rng.random() < 0.5,
                "mark": rng.choice(list(ROUND)),
            }
            for _ in range(rng.choice([1, 1, 2, 3]))
        ]
        nodes.append((taxes, random_nodes(rng, names, depth - 1)))
    return nodes


def as_lines(nodes, depth=0):
    for node in nodes:
        if isinstance(node, str):
            yield {"depth": depth, "entry": {"charge": node}}
        else:
            yield {"depth": depth, "entry": {"taxes": node[0]}}
            yield from as_lines(node[1], depth + 1)


def names_in(nodes):
    found = set()
    for node in nodes:
        found |= {node} if isinstance(node, str) else {t["name"] for t in node[0]} | names_in(node[1])
    return found


def bases(nodes):
    """Yields each base's taxes and the names under it, the innermost first."""
    for node in nodes:
        if not isinstance(node, str):
            yield from bases(node[1])
            yield node[0], names_in(node[1])


def rate(tax):
    return Fraction(str(tax["rate"])) / 100


def is_refused(nodes):
    groups = [taxes for taxes, _ in bases(nodes)]
    groups += [[t for taxes, under in bases(nodes) if name in under for t in taxes] for name in CHARGES]
    return any(sum(rate(t) for t in group if t["is_self_inclusive"]) >= 1 for group in groups)


def solve(rows):
    for i in range(len(rows)):
        rows[i] = [x / rows[i][i] for x in rows[i]]
        for j in range(len(rows)):
            if j != i:
                rows[j] = [x - rows[j][i] * y for x, y in zip(rows[j], rows[i])]
    return [row[-1] for row in rows]


def invoice(nodes, charges):
    amounts = dict(charges)
    for taxes, under in bases(nodes):
        nested = sum(amounts[name] for name in under)
        if nested < 0:
            raise NoTotal
        rows = [
            [(a is b) - rate(a) * b["is_self_inclusive"] for b in taxes] + [rate(a) * nested]
            for a in taxes
        ]
        for tax, exact in zip(taxes, solve(rows)):
            amounts[tax["name"]] = ROUND[tax["mark"]](exact)
    if sum(amounts.values()) < 0:
        raise NoTotal
    lines = {name: ROUND["half_up"](amount) for name, amount in amounts.items()}
    return lines, ROUND["half_up"](sum(amounts.values()))


def printed_invoice(output):
    rows = re.findall(r"^  (\S.*?)  +(-?[\d.]+,\d\d)$", output.split("\nInvoice\n")[1], re.M)
    *lines, (title, total) = [(name, int(re.sub("[.,]", "", amount))) for name, amount in rows]
    assert title == "= Total" and len(dict(lines)) == len(lines), output
    assert sum(amount for _, amount in lines) == total, output
    return dict(lines), total


seen = {"refused": 0, "no total": 0, "billed": 0, "difference": 0}
for seed in range(1500):
    rng = random.Random(seed)
    nodes = random_nodes(rng, (f"T{n}" for n in range(1000)), 3)
    nodes += sorted(set(CHARGES) - names_in(nodes))
    entered = {name: rng.choice([0, 1, 100, rng.randint(1, 10**9)]) for name in CHARGES}
    entered["Discount"] = rng.choice([0, 0, rng.randint(1, 500)])
    with open("book.json", "w") as file:
        charges = [{"name": n, "kind": k, "amounts": [entered[n] / 100]} for n, k in CHARGES.items()]
        states = [{"name": "State", "outline": list(as_lines(nodes))}]
        json.dump({"samples": ["Sample"], "charges": charges, "states": states}, file)

    run = subprocess.run([os.environ["PROGRAM"], "book.json", "--print"], capture_output=True, encoding="utf-8")
    if is_refused(nodes):
        assert run.returncode == 1 and "must stay under 100%" in run.stderr, (seed, run)
        seen["refused"] += 1
        continue

    assert run.returncode == 0, (seed, run)
    try:
        expected = invoice(nodes, {**entered, "Discount": -entered["Discount"]})
    except NoTotal:
        assert "There's no total" in run.stdout and "= Total" not in run.stdout, (seed, run)
        seen["no total"] += 1
        continue

    lines, total = printed_invoice(run.stdout)
    seen["difference" if lines.pop("Rounding difference", 0) else "billed"] += 1
    assert (lines, total) == expected, (seed, lines, total, expected)

assert min(seen.values()) >= 20, seen
print(seen)
