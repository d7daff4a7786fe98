#!/usr/bin/env python3
"""Runs the built program on random scripts with charts and helpers, and works out the formulas that it prints.

Each sheet is tried on ponds that the program wasn't shown, and again after the manager has typed over every
value in the charts.

Usage: random_charts.py [COUNT]
"""
import ast
import re

from spreadsheet import LOOKUP_NAMES, Sheet, parse_cell
from trials import expand, findings_in, indented, original_function, run, spreadsheet_functions, try_seeds

INPUTS = ["a", "b", "season"]
WORDS = ["dry", "Dry", "wet", "d*", "hot"]

# A ? is a number, and a ! a text. No chart's value fixes a loop's length or an index, so every lookup has to follow.
CHARTS = {
    "L": "[?, ?, ?, ?, ?]",
    "D": "{3: ?, -1: ?, 0: ?, 1: ?}",
    "T": "{'dry': (?, ?), 'Dry': (?, ?), 'wet': (?, ?), 'd*': (?, ?)}",
    "R": "[[?, ?], L, (?,), [?, ?, ?]]",
    "G": "[{'dry': ?, 'hot': ?}, {'wet': ?, 'd*': ?, 'Dry': ?, 'dry': ?}]",
    "W": "(!, !)",
}

# Each <letter> stands for another form: a number, a truth, a word, an index, a chart of numbers or a helper's call.
FORMS = {
    "n": [
        "(<n> + <n>)", "(<n> - <n>)", "(<n> if <t> else <n>)", "(<n> and <n>)", "(<n> or <n>)", "(9 // (<n> or <n>))",
        "L[<i>]", "L[-2]", "D[3]", "R[<i>][-1]", "R[<i>][<i> % 2]", "T[<w>][<i> % 2]", "T['wet'][0]", "<c>[<i> % 2]",
        "G[<i> % 2].get(<w>, <n>)", "G[1][<w>]", "D.get(<n>, <n>)", "D.get(<n> / 2, 0)", "D[<i> % 2]", "len(<c>)",
        "sum(<c>)", "min(<c>)", "max(<c>)", "sum(D)", "max(D.values())", "(L[int(a)] if -5 <= a < 5 else 0)",
        "(D[a] if a in D else 1)", "(T[season][0] if season in T else 2)", "(1 + G[0].get(W[0], False))",
        "<h>", "<h>", "<h>", "<h>",
    ],
    "t": [
        "(<n> < <n>)", "(<n> <= <n> < <n>)", "(<t> and <t>)", "(<t> or <t>)", "(not <n>)", "(<n> in <c>)",
        "(<n> not in D)", "(<w> in T)", "(<w> in G[<i> % 2])", "(<w> in W)", "(<w> == <w>)", "(a > b)",
    ],
    "w": ["season", "season", "W[0]", "W[<i> % 2]", "'wet'", "(<w> if <t> else <w>)"],
    "i": ["(int(<n>) % 4)", "(int(<n>) % 4)", "(int(<n>) % 8 - 4)", "(int(<n>) % 11 - 5)"],
    "c": ["L", "R[<i>]", "R[0]", "T[<w>]", "T.get(<w>, L)", "(L if <t> else R[3])"],
}
SIMPLEST = {"n": ["a", "b", "a", "b", "2"], "t": ["(a > b)"], "w": ["season", "W[1]"], "c": ["L", "R[0]"]}
LOOPS = [
    "a in <c>", "b in D", "a, b in D.items()", "season, (a, b) in T.items()", "season in W", "a, b in T.values()",
    "b, a in enumerate(<c>)", "a, b in enumerate(<c>, <i>)", "a, b in zip(<c>, <c>)", "season, b in G[<i> % 2].items()",
    "_ in range(times)",
]


def expanded(rng, form, helpers):
    def choose(kind, depth):
        if kind != "h":
            choices = SIMPLEST.get(kind, FORMS[kind]) if depth <= 0 else FORMS[kind]
        elif helpers:
            arguments = ["<n>, <n>, <w>", "<n>, season=<w>, b=<n>", "<n>", "<n>, times=times - 1"]
            choices = [f"{rng.choice(helpers)}({each})" for each in arguments]
        else:
            choices = SIMPLEST["n"]
        return rng.choice(choices), depth - (kind != "h")
    return expand(form, choose)


def block(rng, depth, in_loop, returning):
    lines = []
    for _ in range(rng.randint(1, 2)):
        kind, body = rng.random(), lambda in_loop: indented(block(rng, depth - 1, in_loop, returning))
        if depth > 0 and kind < 0.3:
            lines += ["if <t>:", *body(in_loop)]
            lines += rng.choice([[], ["elif <t>:", *body(in_loop)], ["else:", *body(in_loop)]])
        elif depth > 0 and kind < 0.5:
            lines += [f"for {rng.choice(LOOPS)}:", *body(True)]
        else:
            others = ["season = <w>", "a, b = T[<w>]", "b, a = pair(<n>, <n>)"]
            lines.append(rng.choice(["a = <n> % 19 - 9", "b = <n> % 19 - 9"] * 3 + others))
    if depth < 2 and rng.random() < 0.4:
        lines.append(rng.choice([returning] + ["break", "continue"] * in_loop))
    return lines


def random_functions(rng):
    lines, helpers = ["def pair(a, b):", "    if a > b: return b, a // (b or 1)", "    return a, b"], []
    for name in ["g", "h", "f"]:
        heading = "f(a, b, season)" if name == "f" else f"{name}(a, b=3, season='dry', times=2)"
        returning = "return a, b, season" if name == "f" else "return <n> % 19 - 9"
        body = ["times = 2"] * (name == "f") + block(rng, 1 + (name == "f"), False, returning) + [returning]
        lines += [f"def {heading}:", *indented(expanded(rng, line, helpers) for line in body)]
        helpers.append(name)
    return "\n".join(lines)


def random_charts(rng, words):
    value = lambda match: repr(rng.randint(-9, 9) if match[0] == "?" else rng.choice(words))
    return "".join(f"{name} = {re.sub('[?!]', value, chart)}\n" for name, chart in CHARTS.items())


def leaves(label, node):
    """Returns the label and the formula for each value that's written in the chart."""
    match node:
        case ast.Name():
            return []
        case ast.Dict(keys, items):
            entries = zip(map(ast.literal_eval, keys), items)
        case ast.List(items) | ast.Tuple(items):
            entries = enumerate(items)
        case _:
            return [(label, "=" + ast.unparse(node).replace("'", '"'))]
    return [leaf for key, item in entries for leaf in leaves(f"{label}[{key!r}]", item)]


def chart_cells(charts):
    return [leaf for node in ast.parse(charts).body for leaf in leaves(node.targets[0].id, node.value)]


def outcome(function, pond):
    """Returns a tuple of results, or None for an error."""
    try:
        return function(*pond)
    except (ZeroDivisionError, LookupError):
        return None


def compare(sheet, script, ponds):
    """Returns the script's outcome for each pond, which the sheet has to share."""
    def results(*pond):
        values = sheet.final_values(pond)
        return tuple(values[f"result {n}"] for n in (1, 2, 3))

    original = original_function(script)
    expected = [outcome(original, pond) for pond in ponds]
    for pond, wanted in zip(ponds, expected):
        assert outcome(results, pond) == wanted, f"{pond} should give {wanted}, for\n{script}"
    return expected


def check(rng):
    """Returns every outcome that was compared, and the functions that the sheet has."""
    charts, functions = random_charts(rng, WORDS[:3]), random_functions(rng)
    ponds = [[rng.randint(-9, 9), rng.randint(-9, 9), rng.choice(WORDS)] for _ in range(20)]
    ran = run(charts + functions, INPUTS, ponds[:8], "--tabs", "--function", "f")
    assert ran.stdout, ran.stderr

    sheet = Sheet(ran.stdout)
    assert list(sheet.inputs.values()) == INPUTS
    before = compare(sheet, charts + functions, ponds)
    findings = ["agrees" if each else "fails in both" for each in before[:8]]
    assert findings_in(ran.stderr) == findings, ran.stderr

    cells = {address: row[:2] for address, row in sheet.rows.items() if re.fullmatch(r"\w(\[[^]]*\])+", row[0])}
    assert [tuple(row) for row in cells.values()] == chart_cells(charts), "each value should have one cell"
    changed = random_charts(rng, WORDS)
    for address, (_, formula) in zip(cells, chart_cells(changed)):
        sheet.formulas[address] = parse_cell(formula)
    return before + compare(sheet, changed + functions, ponds), spreadsheet_functions(ran.stdout)


def main():
    trials = try_seeds(check, 100)
    outcomes = [each for compared, _ in trials for each in compared]
    printed = {name for _, functions in trials for name in functions}

    errors = outcomes.count(None)
    assert len(outcomes) / 20 < errors < len(outcomes) / 2, f"{errors} errors is too few or too many"
    assert printed >= LOOKUP_NAMES, f"no script needed {LOOKUP_NAMES - printed}"
    print(f"{len(trials)} scripts agreed on {len(outcomes) - errors} results and {errors} errors")


main()
