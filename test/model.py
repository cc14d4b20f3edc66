#!/usr/bin/env python3
"""Checks what the built program, $PROGRAM, prints for random workbooks against a plain model.

The model knows no gross-up formula. It writes one equation for each tax, "the tax is its rate of
its base, less what it deducts", and solves those of a shared base by elimination, in Python's own
fractions, for every choice of which taxes are held at zero. It then writes out the whole report,
and every line has to match: the worked steps, the invoices, the previous arrangements, what
changed, and the table of all states.
"""
import difflib
import itertools
import json
import math
import os
import random
import re
import subprocess
from collections import Counter, namedtuple
from fractions import Fraction

CHARGES = {"Goods": "price", "Parts": "price", "Freight": "freight", "Discount": "discount"}
ROUND = {
    "exact": lambda x: x,
    "down": math.floor,
    "half_even": round,
    "half_up": lambda x: math.floor(x + Fraction(1, 2)),
}
DIFFERENCE = "Rounding difference"
SPELLINGS = ["TÁ", "Tá", "tá"]

# All amounts are in centavos. `parts` has what's nested under a base, and `lines` what's billed.
Step = namedtuple("Step", "taxes parts whole exact held")
Invoice = namedtuple("Invoice", "steps amounts lines total problem", defaults=[[], {}, {}, None, None])


# A node is a charge's name, or a pair of the taxes on one base and the nodes under them.
def random_nodes(rng, names, depth):
    nodes = []
    for _ in range(rng.randint(1, 3)):
        if depth == 0 or rng.random() < 0.5:
            nodes.append(rng.choice(list(CHARGES)))
            continue
        taxes = [
            {
                "name": next(names),
                "rate": rng.choice([0, 0.5, 1.65, 7.6, 12, 18, 25, 50, rng.randint(1, 300000) / 10000]),
                "is_self_inclusive": rng.random() < 0.5,
                "mark": rng.choice(list(ROUND)),
            }
            for _ in range(rng.choice([1, 1, 2, 3]))
        ]
        nodes.append((taxes, random_nodes(rng, names, depth - 1)))
    return nodes


def as_lines(nodes, depth=0):
    for node in nodes:
        if isinstance(node, str):
            yield {"depth": depth, "entry": {"charge": node}}
        else:
            yield {"depth": depth, "entry": {"taxes": node[0]}}
            yield from as_lines(node[1], depth + 1)


def names_in(nodes):
    found = set()
    for node in nodes:
        found |= {node} if isinstance(node, str) else {t["name"] for t in node[0]} | names_in(node[1])
    return found


def bases(nodes):
    """Yields each base's taxes and the names under it, the innermost first."""
    for node in nodes:
        if not isinstance(node, str):
            yield from bases(node[1])
            yield node[0], names_in(node[1])


def rate(tax, setting="rate"):
    return Fraction(str(tax.get(setting, 0))) / 100


def base_of(tax, whole):
    return whole * (1 + rate(tax, "margin")) * (1 - rate(tax, "reduction"))


def share(tax):
    return rate(tax) * base_of(tax, 1)


def deducted(tax, parts):
    return parts[tax["less"]] if "less" in tax else 0


def refusal(nodes):
    """Returns some words of the reason why the outline is refused, if it is."""
    deductions = [(tax["less"], under) for taxes, under in bases(nodes) for tax in taxes if "less" in tax]
    if any(name not in under or name in CHARGES for name, under in deductions):
        return "a tax nested under it"
    if len(dict(deductions)) < len(deductions):
        return "only one of"
    groups = [taxes for taxes, _ in bases(nodes)]
    groups += [[t for taxes, under in bases(nodes) if name in under for t in taxes] for name in CHARGES]
    if any(sum(share(t) for t in group if t["is_self_inclusive"]) >= 1 for group in groups):
        return "must stay under 100%"


def solve(rows):
    for i in range(len(rows)):
        rows[i] = [x / rows[i][i] for x in rows[i]]
        for j in range(len(rows)):
            if j != i:
                rows[j] = [x - rows[j][i] * y for x, y in zip(rows[j], rows[i])]
    return [row[-1] for row in rows]


def possible_steps(taxes, parts):
    nested = sum(parts.values())
    for held in itertools.product([False, True], repeat=len(taxes)):
        rows = [
            [Fraction(a is b) for b in taxes] + [0]
            if is_held
            else [(a is b) - share(a) * b["is_self_inclusive"] for b in taxes] + [share(a) * nested - deducted(a, parts)]
            for a, is_held in zip(taxes, held)
        ]
        exact = solve(rows)
        whole = nested + sum(amount for tax, amount in zip(taxes, exact) if tax["is_self_inclusive"])
        if held == tuple(rate(tax) * base_of(tax, whole) < deducted(tax, parts) for tax in taxes):
            yield Step(taxes, parts, whole, exact, list(itertools.compress(taxes, held)))


def invoice(nodes, charges):
    groups = [line["entry"]["taxes"] for line in as_lines(nodes) if "taxes" in line["entry"]]
    amounts = {**charges, **{tax["name"]: None for taxes in groups for tax in taxes}}
    steps = []
    for taxes, under in bases(nodes):
        parts = {name: amount for name, amount in amounts.items() if name in under}
        steps.append(next(possible_steps(taxes, parts)))
        for tax, amount in zip(taxes, steps[-1].exact):
            amounts[tax["name"]] = ROUND[tax["mark"]](amount)

    if negative := [step.taxes for step in steps if sum(step.parts.values()) < 0]:
        blamed = max(negative, key=groups.index)[0]["name"]
        return Invoice(problem=f"the discounts under {blamed} exceed the rest of its base")
    if sum(amounts.values()) < 0:
        return Invoice(problem="the discounts exceed the rest of the invoice")

    lines = {name: ROUND["half_up"](amount) for name, amount in amounts.items()}
    total = ROUND["half_up"](sum(amounts.values()))
    if total != sum(lines.values()):
        lines[DIFFERENCE] = total - sum(lines.values())
    return Invoice(steps, amounts, lines, total)


def reais(centavos):
    millionths = abs(Fraction(centavos)) * 10**4
    integer, places = divmod(math.floor(millionths), 10**6)
    digits = f"{places:06}".rstrip("0").ljust(2, "0") if millionths.denominator == 1 else f"{places:06}…"
    return "-" * (centavos < 0) + f"{integer:,}".replace(",", ".") + "," + digits


def in_full(centavos):
    shown = reais(centavos)
    return f"{shown} (exactly {centavos / 100})" if shown.endswith("…") else shown


def percent(fraction):
    integer, places = divmod(int(fraction * 10**32), 10**30)
    return f"{integer},{places:030}".rstrip("0").rstrip(",") + "%"


def table(rows):
    widths = [max(map(len, column)) for column in zip(*rows)]
    return ["  ".join([row[0].ljust(widths[0]), *map(str.rjust, row[1:], widths[1:])]).rstrip() for row in rows]


def listed(taxes):
    return " and ".join(tax["name"] for tax in taxes)


def factor(tax, setting):
    sign = "+" if setting == "margin" else "-"
    return f" × (100% {sign} {percent(rate(tax, setting))})" if setting in tax else ""


def factors(tax):
    return factor(tax, "margin") + factor(tax, "reduction")


def worked_whole(step):
    inclusive = [tax for tax in step.taxes if tax["is_self_inclusive"]]
    title = "Whole" if any(map(factors, step.taxes)) else "Base"
    formula = reais(sum(step.parts.values()))
    rows = [[name, reais(amount)] for name, amount in step.parts.items()]
    yield from table(rows + [["= Nested" if inclusive else f"= {title}", formula]])
    if not inclusive:
        return

    yield f"The {title.lower()} includes {listed(inclusive)} too:"
    for tax in inclusive:
        if factors(tax):
            yield f"{tax['name']} counts as {percent(rate(tax))}{factors(tax)} = {percent(share(tax))}"
        if tax in step.held:
            yield f"{tax['name']} is held at zero, so it adds nothing."
    counted = [tax for tax in inclusive if tax not in step.held]
    if deductions := [reais(deducted(tax, step.parts)) for tax in counted if "less" in tax]:
        formula = f"({formula} - {' - '.join(deductions)})"
    if counted:
        formula += f" ÷ (100% - {' - '.join(percent(share(tax)) for tax in counted)})"
    yield f"{title} = {formula}"
    yield f"{' ' * len(title)} = {in_full(step.whole)}"


def worked_step(step):
    yield from worked_whole(step)
    for tax, exact in zip(step.taxes, step.exact):
        name, indent = tax["name"], " " * len(tax["name"])
        raised, base = step.whole * (1 + rate(tax, "margin")), base_of(tax, step.whole)
        if "margin" in tax:
            yield f"Margin of {name}: {reais(step.whole)}{factor(tax, 'margin')} = {reais(raised)}"
        if "reduction" in tax:
            yield f"Reduction of {name}: {reais(raised)}{factor(tax, 'reduction')} = {reais(base)}"
        if factors(tax):
            yield f"Base of {name} = {in_full(base)}"
        yield f"{name} = {percent(rate(tax))} × {reais(base)}" + (f", less {tax['less']}" if "less" in tax else "")
        if "less" in tax:
            yield f"{indent} = {reais(rate(tax) * base)} - {reais(deducted(tax, step.parts))}"
        yield f"{indent} = {in_full(exact)}" + ", held at zero since that's negative" * (tax in step.held)
        if tax["mark"] != "exact":
            yield f"{indent} ≈ {reais(ROUND[tax['mark']](exact))}, rounded {tax['mark'].replace('_', ' ')}"


def closing_lines(bill):
    rows = [[name, reais(amount)] for name, amount in bill.lines.items()]
    yield from table(rows + [["= Total", reais(bill.total)]])
    if unrounded := [name for name, amount in bill.amounts.items() if amount % 1]:
        yield f"Shown to the nearest centavo, but added unrounded: {', '.join(unrounded)}."
        yield f"Total = {in_full(sum(bill.amounts.values()))}"
        yield f"      ≈ {reais(bill.total)}, rounded half up"


def calculation(bill):
    if bill.problem:
        return [f"There's no total, because {bill.problem}."]
    text = []
    for number, step in enumerate(bill.steps, 1):
        text += [f"Step {number}: {listed(step.taxes)}", *("  " + line for line in worked_step(step)), ""]
    return text + ["Invoice", *("  " + line for line in closing_lines(bill))]


def titles(bills):
    """Names that differ only in case have one row, spelled as in the first bill that has it."""
    found = {}
    for bill in bills:
        for name in bill.lines:
            found.setdefault(name.lower(), name)
    return sorted(found.values(), key=lambda name: name == DIFFERENCE)


def billed(bill, title):
    return next((amount for name, amount in bill.lines.items() if name.lower() == title.lower()), None)


def line_cell(bill, name):
    amount = billed(bill, name)
    return "-" if amount is None else reais(amount)


def total_cell(bill):
    return "no total" if bill.problem else reais(bill.total)


def change_cell(before, after, amount_of=lambda bill: bill.total):
    if before.problem or after.problem:
        return ""
    change = amount_of(after) - amount_of(before)
    return "+" * (change > 0) + reais(change) if change else ""


def what_changed(previous, now):
    yield ["R$", "Previous", "Now", "Change"]
    for name in titles([now, previous]):
        change = change_cell(previous, now, lambda bill: billed(bill, name) or 0)
        yield [name, line_cell(previous, name), line_cell(now, name), change]
    yield ["Total", total_cell(previous), total_cell(now), change_cell(previous, now)]


def terms(bill, name):
    found = {}
    for step in bill.steps:
        for tax in step.taxes:
            if tax["name"].lower() == name.lower():
                found = {setting: percent(rate(tax, setting)) for setting in ["rate", "margin", "reduction"] if setting in tax}
                found["rate"] += " incl." * tax["is_self_inclusive"]
                found["base"] = reais(base_of(tax, step.whole))
                if "less" in tax:
                    found["deducted"] = reais(deducted(tax, step.parts))
    return found


def in_every_state(names, bills):
    yield ["R$", *names]
    for name in titles(bills):
        yield [name, *(line_cell(bill, name) for bill in bills)]
        if name not in [*CHARGES, DIFFERENCE]:
            columns = [terms(bill, name) for bill in bills]
            for term in ["rate", "margin", "reduction", "base", "deducted"]:
                if any(term in column for column in columns):
                    yield [f"  {term}", *(column.get(term, "") for column in columns)]
    yield ["Total", *map(total_cell, bills)]
    yield [f"  against {names[0]}", *(change_cell(bills[0], bill) for bill in bills)]


def sections(samples, states):
    for sample, entered in samples.items():
        charges = {**entered, "Discount": -entered["Discount"]}
        bills = [invoice(state["outline"], charges) for state in states.values()]
        if len(states) > 1:
            yield f"{sample}, in every state", table(list(in_every_state(list(states), bills)))
        for (name, state), now in zip(states.items(), bills):
            yield f"{sample}, {name}", calculation(now)
            if "previous" in state:
                previous = invoice(state["previous"], charges)
                yield f"{sample}, {name}: the previous arrangement", calculation(previous)
                yield f"{sample}, {name}: what changed", table(list(what_changed(previous, now)))


def report(samples, states):
    text = ["Worked calculations, in R$", "≈ marks a step that rounds, and … an exact number with more places."]
    for title, body in sections(samples, states):
        text += ["", title, "-" * len(title), *body]
    return text


def check_printed_sums(output):
    """Adds up each printed invoice as a reader would, without the model."""
    for text in re.findall(r"^Invoice\n(.*?  = Total .*?)$", output, re.M | re.S):
        rows = [line.strip().rsplit(None, 1) for line in text.splitlines()]
        *lines, (_, total) = [(name, int(re.sub("[.,]", "", amount))) for name, amount in rows]
        assert len(dict(lines)) == len(lines) and sum(amount for _, amount in lines) == total, text


def add_settings(rng, nodes):
    """Now and then, a deduction breaks the rules."""
    taken = set(CHARGES)
    for taxes, under in bases(nodes):
        for tax in taxes:
            if rng.random() < 0.3:
                tax["margin"] = rng.choice([40, 100, rng.randint(1, 2 * 10**8) / 10**6])
            if rng.random() < 0.3:
                tax["reduction"] = rng.choice([50, 100, rng.randint(1, 10**8) / 10**6])
            choices = rng.choices([set(), under - taken, under - set(CHARGES), names_in(nodes)], [20, 70, 9, 1])[0]
            if choices:
                tax["less"] = rng.choice(sorted(choices))
                taken.add(tax["less"])


def random_outline(rng, has_settings):
    names = (f"{rng.choice(SPELLINGS)}{n}" for n in range(rng.randint(0, 2), 1000))
    nodes = random_nodes(rng, names, 3)
    if has_settings:
        add_settings(rng, nodes)
    return nodes + sorted(set(CHARGES) - names_in(nodes))


def random_amounts(rng):
    entered = {name: rng.choice([0, 1, 100, rng.randint(1, 10**9)]) for name in CHARGES}
    return {**entered, "Discount": rng.choice([0, 0, rng.randint(1, 500)])}


def random_states(rng, has_settings):
    """At most one outline breaks the rules, so that most workbooks are printed."""
    states = {name: {} for name in ["São Paulo", "Bahia", "Pará"][: rng.randint(1, 3)]}
    slots = [(state, key) for state in states.values() for key in ["outline", "previous"][: rng.randint(1, 2)]]
    unchecked = rng.randrange(len(slots))
    for at, (state, key) in enumerate(slots):
        state[key] = random_outline(rng, has_settings)
        while at != unchecked and refusal(state[key]):
            state[key] = random_outline(rng, has_settings)
    return states


def print_workbook(samples, states):
    book = {
        "samples": list(samples),
        "charges": [
            {"name": name, "kind": kind, "amounts": [entered[name] / 100 for entered in samples.values()]}
            for name, kind in CHARGES.items()
        ],
        "states": [
            {"name": name, **{key: list(as_lines(nodes)) for key, nodes in state.items()}}
            for name, state in states.items()
        ],
    }
    with open("book.json", "w") as file:
        json.dump(book, file)
    return subprocess.run([os.environ["PROGRAM"], "book.json", "--print"], capture_output=True, encoding="utf-8")


# Each of these has to turn up often, or the workbooks aren't varied enough.
CASES = ["= Total", DIFFERENCE, "rest of its base", "rest of the invoice", "in every state", "what changed"]
CASES += ["Margin of", "Reduction of", "counts as", "  deducted", ") ÷", "adds nothing"]
REASONS = ["a tax nested under it", "only one of", "must stay under 100%"]

seen = Counter(dict.fromkeys([*CASES, *REASONS, "refused outline", "refused previous"], 0))
for seed in range(2300):
    rng = random.Random(seed)
    states = random_states(rng, has_settings=seed >= 1500)
    samples = {f"Order {n}": random_amounts(rng) for n in range(rng.randint(1, 3))}
    run = print_workbook(samples, states)
    if refused := [(key, refusal(nodes)) for state in states.values() for key, nodes in state.items() if refusal(nodes)]:
        [(key, reason)] = refused
        assert run.returncode == 1 and reason in run.stderr and not run.stdout, (seed, run)
        seen.update([f"refused {key}", reason])
        continue

    assert run.returncode == 0, (seed, run)
    check_printed_sums(run.stdout)
    expected, printed = report(samples, states), run.stdout.splitlines()
    assert printed == expected, "\n".join(difflib.unified_diff(expected, printed, f"seed {seed}", lineterm=""))
    seen.update(case for case in CASES if case in run.stdout)

assert min(seen.values()) >= 20, seen
print(dict(seen))
