#!/usr/bin/env python3
"""Runs the built program on random scripts, and works out the formulas that it prints.

The program checks its formulas before they're written out. This reads the text instead, with a
parser of its own and exact fractions, and tries ponds that the program wasn't shown.

Usage: random_scripts.py [COUNT]
"""
import math
import operator
import os
import random
import re
import subprocess
import sys
from fractions import Fraction
from pathlib import Path

INPUTS = ["a", "b", "c"]
TOKEN = re.compile(r'"[^"]*"|[A-Z]+\d*|[\d.]+|<>|<=|>=|.')
LEVELS = [
    {"=": operator.eq, "<>": operator.ne, "<": operator.lt, "<=": operator.le, ">": operator.gt, ">=": operator.ge},
    {"+": operator.add, "-": operator.sub},
    {"*": operator.mul, "/": operator.truediv},
]


def round_half_away(x, places):
    scale = Fraction(10) ** places
    return math.floor(abs(x) * scale + Fraction(1, 2)) / scale * (1 if x > 0 else -1)


FUNCTIONS = {
    "INT": math.floor, "TRUNC": math.trunc, "ABS": abs, "MIN": min, "MAX": max, "POWER": pow,
    "MOD": lambda n, d: n - d * math.floor(n / d), "ROUND": round_half_away,
}
LOGIC = {"AND": all, "OR": any, "NOT": lambda values: not values[0]}


def checked(kind, value):
    assert type(value) is kind, f"{value!r} would need a conversion"
    return value


def parse(tokens, level=0):
    """Returns a function from the cells above to the formula's value."""
    if level == len(LEVELS):
        return parse_operand(tokens)
    left = parse(tokens, level + 1)
    while tokens and tokens[0] in LEVELS[level]:
        left = infix(LEVELS[level][tokens.pop(0)], left, parse(tokens, level + 1))
    return left


def infix(operate, left, right):
    return lambda cells: operate(checked(Fraction, left(cells)), checked(Fraction, right(cells)))


def parse_operand(tokens):
    token = tokens.pop(0)
    if token == "-":
        operand = parse_operand(tokens)
        return lambda cells: -checked(Fraction, operand(cells))
    if token == "(":
        [inner] = parse_arguments(tokens)
        return inner
    if re.fullmatch(r"B\d+", token):
        return lambda cells: cells[token]
    if token in ("TRUE", "FALSE"):
        return lambda cells: token == "TRUE"
    if token.startswith('"'):
        return lambda cells: token[1:-1]
    if token[0].isdigit():
        return lambda cells: Fraction(token)

    assert tokens.pop(0) == "("
    parts = parse_arguments(tokens)
    if token == "IF":
        return lambda cells: parts[1 if checked(bool, parts[0](cells)) else 2](cells)
    if token in LOGIC:
        return lambda cells: LOGIC[token]([checked(bool, part(cells)) for part in parts])
    return lambda cells: Fraction(FUNCTIONS[token](*(checked(Fraction, part(cells)) for part in parts)))


def parse_arguments(tokens):
    parts = [parse(tokens)]
    while tokens.pop(0) == ",":
        parts.append(parse(tokens))
    return parts


def read_sheet(printed):
    """Returns the function that the printed rows calculate."""
    rows = [line.split("\t") for line in printed.splitlines()[1:]]
    assert [label for label, _, source in rows if source == "input"] == INPUTS
    formulas = []
    for row, (label, formula, _) in list(enumerate(rows, 2))[len(INPUTS):]:
        assert all(2 <= int(other) < row for other in re.findall(r"B(\d+)", formula)), f"B{row} reads ahead"
        tokens = TOKEN.findall(formula.removeprefix("="))
        formulas.append((f"B{row}", label, parse(tokens)))
        assert not tokens

    def calculate(*inputs):
        cells, labeled = {f"B{row}": Fraction(value) for row, value in enumerate(inputs, 2)}, {}
        for address, label, formula in formulas:
            cells[address] = labeled[label.partition(" (")[0]] = formula(cells)
        return tuple(labeled[f"result {n}"] for n in (1, 2, 3))

    return calculate


# Every value stays a small multiple of a quarter, so that Python's own answer is exact.
NUMBERS = [
    "({n} + {n})", "({n} - {n})", "(-{n})", "(int({n}) * {n} % 23)", "({n} // {n})", "({n} % {n})", "({n} // -3)",
    "({n} % -4)", "(int({n}) / 4)", "(-int({n}) ** 2 % 11)", "round({n})", "math.ceil({n})", "math.floor({n})",
    "abs({n})", "min({n}, {n})", "max({n}, {n}, 1)", "({n} if {t} else {n})", "({n} or {n})", "({n} and {n})",
    "({n} + {t})",
]
TESTS = [
    "({n} < {n})", "({n} >= {n})", "({n} == {n})", "({n} != {n})", "({n} <= {n} < {n})", "(not {n})", "(not {t})",
    "({t} and {t})", "({t} or {t})", "({n} in (1, {n}))", "({n} > {n})",
]


def expression(rng, forms, depth):
    if depth <= 0 and forms is NUMBERS:
        return rng.choice(INPUTS * 2 + [f"({rng.randint(-5, 5)})"])
    inner = lambda match: expression(rng, NUMBERS if match[1] == "n" else TESTS, depth - rng.randint(1, 2))
    return re.sub(r"\{(.)\}", inner, rng.choice(forms))


def block(rng, depth, in_loop):
    lines = []
    for _ in range(rng.randint(1, 3)):
        (x, y), kind = rng.sample(INPUTS, 2), rng.random()
        if depth > 0 and kind < 0.35:
            for keyword in ["if"] + ["elif"] * rng.choice([0, 0, 1, 5]):
                lines += [f"{keyword} {expression(rng, TESTS, 2)}:", *indented(block(rng, depth - 1, in_loop))]
            if rng.random() < 0.5:
                lines += ["else:", *indented(block(rng, depth - 1, in_loop))]
        elif depth > 0 and kind < 0.55:
            over = rng.choice(["range(3)", "range(4, -2, -2)", "range(0)", f"[{y}, {x}, 2]"])
            lines += [f"for {rng.choice([x, 'week'])} in {over}:", *indented(block(rng, depth - 1, True))]
        elif kind < 0.65:
            lines.append(f"{x}, {y} = {y}, {x} + 1")
        else:
            lines.append(f"{x} = {expression(rng, NUMBERS, 2)} % 19 - 9")
    if depth < 3 and rng.random() < 0.35:
        lines.append(rng.choice([f"return a, b, {rng.randint(100, 999)}"] + ["break", "continue"] * in_loop))
    return lines


def indented(lines):
    return ["    " + line for line in lines]


def outcome(function, inputs):
    try:
        return function(*inputs)
    except ZeroDivisionError:
        return "division by zero"


def check(seed):
    """Returns how many ponds gave a result."""
    rng = random.Random(seed)
    script = "\n".join(["import math", "def f(a, b, c):", *indented(block(rng, 3, False)), "    return a, b, c"])
    namespace = {}
    exec(script, namespace)
    ponds = [[rng.randint(-9, 9) for _ in INPUTS] for _ in range(30)]
    expected = [outcome(namespace["f"], pond) for pond in ponds]

    Path("feed.py").write_text(script)
    Path("ponds.csv").write_text("\n".join(",".join(map(str, row)) for row in [INPUTS, *ponds[:10]]))
    ran = subprocess.run([os.environ["PROGRAM"], "feed.py", "ponds.csv", "--tabs"], capture_output=True, text=True)
    context = f"seed {seed}\n{script}\n{ran.stdout}{ran.stderr}"
    has_result = any(isinstance(each, tuple) for each in expected[:10])
    assert ran.returncode == (0 if has_result else 1) and "DIFFERS" not in ran.stderr, context

    sheet = read_sheet(ran.stdout)
    for pond, wanted in zip(ponds, expected):
        assert outcome(sheet, pond) == wanted, f"{pond} should give {wanted}, in {context}"
    return sum(isinstance(each, tuple) for each in expected)


count = int(sys.argv[1]) if len(sys.argv) > 1 else 150
results = sum(check(seed) for seed in range(count))
assert results > count * 20, "most ponds should give a result, or little was compared"
print(f"{count} scripts agreed on {results} results")
