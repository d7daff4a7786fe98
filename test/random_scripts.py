#!/usr/bin/env python3
"""Runs the built program on random scripts, and works out the formulas that it prints.

The program checks its formulas before they're written out. This reads the text instead, with a
parser of its own and exact fractions, and tries ponds that the program wasn't shown.

Usage: random_scripts.py [COUNT]
"""
import math
import os
import random
import re
import subprocess
import sys
from fractions import Fraction
from pathlib import Path

from spreadsheet import Sheet

INPUTS = ["a", "b", "c"]

# Every value stays a small multiple of a quarter, so that Python's own answer is exact.
NUMBERS = [
    "({n} + {n})", "({n} - {n})", "(-{n})", "(int({n}) * {n} % 23)", "({n} // {n})", "({n} % {n})", "({n} // -3)",
    "({n} % -4)", "(int({n}) / 4)", "(-int({n}) ** 2 % 11)", "round({n})", "math.ceil({n})", "math.floor({n})",
    "abs({n})", "min({n}, {n})", "max({n}, {n}, 1)", "({n} if {t} else {n})", "({n} or {n})", "({n} and {n})",
    "({n} + {t})",
]
TESTS = [
    "({n} < {n})", "({n} >= {n})", "({n} == {n})", "({n} != {n})", "({n} <= {n} < {n})", "(not {n})", "(not {t})",
    "({t} and {t})", "({t} or {t})", "({n} in (1, {n}))", "({n} > {n})",
]


def expression(rng, forms, depth):
    if depth <= 0 and forms is NUMBERS:
        return rng.choice(INPUTS * 2 + [f"({rng.randint(-5, 5)})"])
    inner = lambda match: expression(rng, NUMBERS if match[1] == "n" else TESTS, depth - rng.randint(1, 2))
    return re.sub(r"\{(.)\}", inner, rng.choice(forms))


def block(rng, depth, in_loop):
    lines = []
    for _ in range(rng.randint(1, 3)):
        (x, y), kind = rng.sample(INPUTS, 2), rng.random()
        if depth > 0 and kind < 0.35:
            for keyword in ["if"] + ["elif"] * rng.choice([0, 0, 1, 5]):
                lines += [f"{keyword} {expression(rng, TESTS, 2)}:", *indented(block(rng, depth - 1, in_loop))]
            if rng.random() < 0.5:
                lines += ["else:", *indented(block(rng, depth - 1, in_loop))]
        elif depth > 0 and kind < 0.55:
            over = rng.choice(["range(3)", "range(4, -2, -2)", "range(0)", f"[{y}, {x}, 2]"])
            lines += [f"for {rng.choice([x, 'week'])} in {over}:", *indented(block(rng, depth - 1, True))]
        elif kind < 0.65:
            lines.append(f"{x}, {y} = {y}, {x} + 1")
        else:
            lines.append(f"{x} = {expression(rng, NUMBERS, 2)} % 19 - 9")
    if depth < 3 and rng.random() < 0.35:
        lines.append(rng.choice([f"return a, b, {rng.randint(100, 999)}"] + ["break", "continue"] * in_loop))
    return lines


def indented(lines):
    return ["    " + line for line in lines]


def outcome(function, inputs):
    try:
        return function(*inputs)
    except ZeroDivisionError:
        return "division by zero"


def run(*options):
    return subprocess.run([os.environ["PROGRAM"], "feed.py", "ponds.csv", *options], capture_output=True, text=True)


def is_shown(value, text):
    if isinstance(value, Fraction):
        return math.isclose(value, float(text), rel_tol=1e-9)
    return text == (str(value).upper() if isinstance(value, bool) else value)


def check_table(table, sheet):
    """The table for reading has the same rows as the sheet for pasting, and shows their values."""
    headings, *lines = table.splitlines()
    value_at, formula_at = headings.index("Input") + len("Input"), headings.index("Formula")
    cells = sheet.calculate()
    for line, (address, (label, text, source)) in zip(lines, sheet.rows.items(), strict=True):
        if source == "input":
            assert line.split(maxsplit=2) == [address, label, text.removeprefix("=")], line
        else:
            assert line[:value_at].rstrip().split(maxsplit=2) == [address, source.removeprefix("line "), label], line
            assert is_shown(cells[address], line[value_at:formula_at].strip()) and line[formula_at:] == text, line


def check(seed):
    """Returns how many ponds gave a result."""
    rng = random.Random(seed)
    script = "\n".join(["import math", "def f(a, b, c):", *indented(block(rng, 3, False)), "    return a, b, c"])
    namespace = {}
    exec(script, namespace)
    ponds = [[rng.randint(-9, 9) for _ in INPUTS] for _ in range(30)]
    expected = [outcome(namespace["f"], pond) for pond in ponds]

    Path("feed.py").write_text(script)
    Path("ponds.csv").write_text("\n".join(",".join(map(str, row)) for row in [INPUTS, *ponds[:10]]))
    ran = run("--tabs")
    context = f"seed {seed}\n{script}\n{ran.stdout}{ran.stderr}"
    has_result = any(isinstance(each, tuple) for each in expected[:10])
    assert ran.returncode == (0 if has_result else 1) and "DIFFERS" not in ran.stderr, context

    sheet = Sheet(ran.stdout)
    assert list(sheet.inputs.values()) == INPUTS

    def results(*pond):
        values = sheet.final_values(pond)
        return tuple(values[f"result {n}"] for n in (1, 2, 3))

    for pond, wanted in zip(ponds, expected):
        assert outcome(results, pond) == wanted, f"{pond} should give {wanted}, in {context}"
    if isinstance(expected[0], tuple):
        assert sheet.calculate() == sheet.calculate(ponds[0]), f"the inputs aren't the first pond's, in {context}"
        check_table(run().stdout, sheet)
    return sum(isinstance(each, tuple) for each in expected)


count = int(sys.argv[1]) if len(sys.argv) > 1 else 150
results = sum(check(seed) for seed in range(count))
assert results > count * 20, "most ponds should give a result, or little was compared"
print(f"{count} scripts agreed on {results} results")
