#!/usr/bin/env python3
"""Runs the built program on random scripts, and works out the formulas that it prints.

The program checks its formulas before they're written out. This reads the text instead, with a
parser of its own and exact fractions, and tries ponds that the program wasn't shown.

Usage: random_scripts.py [COUNT]
"""
import math
import re
from fractions import Fraction

from spreadsheet import NAMES, Sheet
from trials import expand, findings_in, indented, original_function, run, spreadsheet_functions, try_seeds

NUMBER_INPUTS = ["a", "b", "c"]
INPUTS = [*NUMBER_INPUTS, "season", "is_cold"]
RESULTS = [*INPUTS, "growth"]
WORDS = ["dry", "Dry", "wet", '6" fish', "=B2, then"]

# Each <letter> stands for another form. Every number stays a small multiple of a quarter, so that
# Python's own answer is exact.
FORMS = {
    "n": [
        "(<n> + <n>)", "(<n> - <n>)", "(-<n>)", "(int(<n>) * <n> % 23)", "(<n> // <n>)", "(<n> % <n>)", "(<n> // -3)",
        "(<n> % -4)", "(int(<n>) / 4)", "(-int(<n>) ** 2 % 11)", "round(<n>)", "math.ceil(<n>)", "math.floor(<n>)",
        "abs(<n>)", "min(<n>, <n>)", "max(<n>, <n>, 1)", "(<n> if <t> else <n>)", "(<n> or <n>)", "(<n> and <n>)",
        "(<n> + <t>)", "math.trunc(<n>)", "math.fabs(<n>)", "float(<n>)", "round(<n> * 5, -1)",
        "pow(int(<n>) % 3, int(<n>) % 3)", "math.pow(2, int(<n>) % 4 - 2)", "(<n> if <n> else <n>)",
    ],
    "t": [
        "(<n> < <n>)", "(<n> >= <n>)", "(<n> == <n>)", "(<n> != <n>)", "(<n> <= <n> < <n>)", "(not <n>)", "(not <t>)",
        "(<t> and <t>)", "(<t> or <t>)", "(<n> in (1, <n>))", "(<n> > <n>)", "(<t> or <t> or <t>)", "(<t> == <t>)",
        "(<t> if <t> else <t>)", "(<w> == <w>)", "(<w> != <w>)", "(<w> not in [<w>, <w>])", "is_cold",
        "(is_cold and AERATED)", "(is_cold != True)",
    ],
    "w": ["season", "season", "season", "USUAL", "(<w> if <t> else <w>)", *map(repr, WORDS)],

    # These aren't exact, so they're only added to `growth`, which no test reads. None is negative,
    # so no digits cancel.
    "g": [
        "math.sqrt(abs(<n>))", "math.sqrt(<n> + 8)", "math.exp(<n> % 5 - 2)", "math.log(abs(<n>) + 1)",
        "abs(math.log10(<n> + 9))", "math.log(abs(<n>) + 1, 3)", "abs(<n>) ** 0.8", "math.pi", "math.e", "math.tau",
        "abs(<n>) * 1.5e-30 * 1e30", "round(abs(<n>), 1)",
    ],
}
CONSTANT_NUMBERS = ["RATE", "WEEKS", "TEMPS[0]", "TEMPS[-1]", "TEMPS[WEEKS - 2]", "len(TEMPS)"]


def form_for(rng, kind, depth):
    if depth <= 0 and kind == "n":
        return rng.choice(NUMBER_INPUTS * 2 + [f"({rng.randint(-5, 5)})", rng.choice(CONSTANT_NUMBERS)])
    return rng.choice(FORMS[kind])


def expression(rng, kind):
    def choose(inner_kind, depth):
        left = depth - rng.randint(1, 2)
        return form_for(rng, inner_kind, left), left
    return expand(rng.choice(FORMS[kind]), choose)


def block(rng, depth, in_loop, returning):
    lines = []
    for _ in range(rng.randint(1, 3)):
        (x, y), kind = rng.sample(NUMBER_INPUTS, 2), rng.random()
        body = lambda in_loop: indented(block(rng, depth - 1, in_loop, returning))
        if depth > 0 and kind < 0.35:
            for keyword in ["if"] + ["elif"] * rng.choice([0, 0, 1, 5]):
                lines += [f"{keyword} {expression(rng, rng.choice('tttn'))}:", *body(in_loop)]
            if rng.random() < 0.5:
                lines += ["else:", *body(in_loop)]
        elif depth > 0 and kind < 0.55:
            items = f"[{y}, {x}, {rng.choice(['2', f'9 % {y}', expression(rng, 'n') + ' % 19'])}]"
            over = rng.choice(["range(3)", "range(4, -2, -2)", "range(0)", items, "TEMPS", "range(WEEKS)"])
            heading = rng.choice([f"{x} in {over}", f"week in {over}"] * 3 + ["season in (USUAL, 'wet')"])
            lines += [f"for {heading}:", *body(True)]
        elif kind < 0.65:
            lines.append(f"{x}, {y} = {y}, {x} + 1")
        else:
            lines.append(f"{rng.choice([x, x, f'{x} = {y}'])} = {expression(rng, 'n')} % 19 - 9")
        if rng.random() < 0.7:
            target, kind = rng.choice([("season =", "w"), ("is_cold =", "t"), ("growth +=", "g"), ("growth +=", "g")])
            lines.append(f"{target} {expression(rng, kind)}")
    if depth < 3 and rng.random() < 0.35:
        lines.append(rng.choice([returning(c=rng.randint(100, 999))] + ["break", "continue"] * in_loop))
    return lines


def random_script(rng):
    """Returns a script, and the labels that its results should get."""
    is_dict = rng.random() < 0.5

    def returning(c):
        values = {name: name for name in RESULTS} | {"c": str(c)}
        if is_dict:
            return "return {" + ", ".join(f"{name!r}: {value}" for name, value in values.items()) + "}"
        return "return " + ", ".join(values.values())

    lines = [
        "import math",
        f"RATE, WEEKS = {rng.randint(1, 9) / 4}, {rng.randint(1, 3)}",
        f"TEMPS = [{rng.randint(1, 9)}, -RATE, WEEKS * 2]",
        f"USUAL = {rng.choice(WORDS)!r}",
        f"AERATED = {rng.random() < 0.5}",
        "b = 99",  # The input hides this.
        "def f(a, b, c, season, is_cold):",
        *indented(["growth = 0", *block(rng, 3, False, returning), returning(c="c")]),
    ]
    return "\n".join(lines), [f"result: {name}" if is_dict else f"result {n}" for n, name in enumerate(RESULTS, 1)]


def random_pond(rng):
    return [*(rng.randint(-9, 9) for _ in NUMBER_INPUTS), rng.choice(WORDS), rng.random() < 0.5]


def outcome(function, pond):
    """Returns a tuple of results, or the name of an error."""
    try:
        results = function(*pond)
    except (ZeroDivisionError, ValueError) as error:
        return type(error).__name__
    return tuple(results.values()) if isinstance(results, dict) else results


def is_same(found, wanted):
    if isinstance(found, str) or isinstance(wanted, str):
        return found == wanted
    is_truth = type(found[RESULTS.index("is_cold")]) is bool
    return is_truth and found[:-1] == wanted[:-1] and math.isclose(found[-1], wanted[-1], rel_tol=1e-12)


def is_shown(value, text):
    if isinstance(value, Fraction):
        return math.isclose(value, float(text), rel_tol=1e-9)
    return text == (str(value).upper() if isinstance(value, bool) else value)


def check_table(table, sheet):
    """The table for reading has the same rows as the sheet for pasting, and shows their values."""
    headings, *lines = table.splitlines()
    value_at, formula_at = headings.index("Input") + len("Input"), headings.index("Formula")
    cells = sheet.calculate()
    for line, (address, (label, text, source)) in zip(lines, sheet.rows.items(), strict=True):
        if source == "input":
            assert line.split(maxsplit=2) == [address, label, text.removeprefix("=")], line
        else:
            assert line[:value_at].rstrip().split(maxsplit=2) == [address, source.removeprefix("line "), label], line
            assert is_shown(cells[address], line[value_at:formula_at].strip()) and line[formula_at:] == text, line


def check_lines(script, sheet):
    """Each row gives the line of the script that it came from."""
    lines = script.splitlines()
    for label, _, source in sheet.rows.values():
        word = re.match(r"\w+", label)[0]
        if source != "input" and word != "still":
            line = lines[int(source.removeprefix("line ")) - 1]
            spelled = {"result": "return", "item": "for"}.get(word, word)
            assert re.search(rf"{spelled}\b", line), f"{label} isn't on {source}"


def check(rng):
    """Returns how many ponds gave a result, and the functions that the sheet has."""
    script, labels = random_script(rng)
    ponds = [random_pond(rng) for _ in range(30)]
    ran = run(script, INPUTS, ponds[:10], "--tabs")

    original = original_function(script)
    expected = [outcome(original, pond) for pond in ponds]
    findings = ["agrees" if isinstance(each, tuple) else "fails in both" for each in expected[:10]]
    assert findings_in(ran.stderr) == findings, ran.stderr
    assert ran.returncode == (0 if "agrees" in findings else 1), ran.stderr

    sheet = Sheet(ran.stdout)
    assert list(sheet.inputs.values()) == INPUTS
    check_lines(script, sheet)

    def results(*pond):
        values = sheet.final_values(pond)
        return tuple(values[label] for label in labels)

    for pond, wanted in zip(ponds, expected):
        assert is_same(outcome(results, pond), wanted), f"{pond} should give {wanted}, in\n{ran.stdout}"
    if isinstance(expected[0], tuple):
        assert sheet.calculate() == sheet.calculate(ponds[0]), f"the inputs aren't the first pond's, in\n{ran.stdout}"
        check_table(run(script, INPUTS, ponds[:10]).stdout, sheet)
    return sum(isinstance(each, tuple) for each in expected), spreadsheet_functions(ran.stdout)


def main():
    trials = try_seeds(check, 150)
    total = sum(results for results, _ in trials)
    printed = {name for _, functions in trials for name in functions}

    assert total > len(trials) * 20, "most ponds should give a result, or little was compared"
    assert printed == NAMES, f"no script needed {NAMES - printed}"
    print(f"{len(trials)} scripts agreed on {total} results")


main()
