#!/usr/bin/env python3
"""Runs the built program on random scripts with defaults, and works out the formulas that it prints.

Each sheet is tried with some of its inputs typed over, and again after the manager has changed every constant
and every chart's values.

Usage: random_defaults.py [COUNT]
"""
import re

from spreadsheet import Sheet, parse_cell
from trials import expand, findings_in, original_function, run, try_seeds

INPUTS = ["N", "b", "season", "is_cold"]  # The first has a constant's name.
WORDS = ["dry", "Dry", "wet"]

# A ? is a number that the manager changes, and a ! a text. None of them fixes a loop's length or an index.
START = [
    "N = ?", "M = ?", "USUAL = !", "L = [?, ?, ?]", "T = {'dry': (?, ?), 'Dry': (?, ?), 'wet': (?, ?)}", "W = (!, !)",
]
CHANGES = ["N = ?", "M = ?", "N += M", "M, N = N, M", "USUAL = !"]

# Each <letter> stands for another form: a number, a truth, a word or a chart of numbers.
FORMS = {
    "n": [
        "(<n> + <n>)", "(<n> // -3)", "(<n> % 4)", "(<n> if <t> else <n>)", "(<n> or <n>)", "round(<n> / 2)", "L[-1]",
        "T['wet'][0]", "T[W[0]][1]", "<c>[int(abs(<n>)) % 2]", "sum(<c>)", "len(<c>)", "max(<n>, <n>)",
    ],
    "t": ["(<n> < <n>)", "(<t> and <t>)", "(<n> in <c>)", "(<w> == <w>)"],
    "w": ["USUAL", "W[0]", "W[int(<n>) % 2]", "(<w> if <t> else <w>)"],
    "c": ["L", "T['dry']", "T[W[1]]", "(L if <t> else T['Dry'])"],
}
SIMPLEST = {"n": ["N", "M", "2"], "t": ["(N < M)", "True"], "w": ["USUAL", "'wet'"], "c": ["L"]}


def expanded(rng, form):
    def choose(kind, depth):
        is_simple = depth <= 0 or rng.random() < 0.3
        return rng.choice((SIMPLEST if is_simple else FORMS)[kind]), depth - 1
    return expand(form, choose)


def random_template(rng):
    """Returns a script whose constants change between its functions, and after them."""
    def call():
        return f"g({', '.join(rng.sample(['M=N', 'word=season', 'rates=L'], rng.randint(0, 3)))})"

    helper = [
        f"def g(M=<n>, word=<w>, *, rates={rng.choice(['<c>', '[<n>, <n>]'])}):",
        "    return M * 100 + sum(rates) + rates[1] + (word == 'dry')",
    ]
    chosen = [
        "def f(N=<n>, b=<n>, *, season=<w>, is_cold=<t>):",
        f"    M = {call()} if is_cold else b",
        "    for week in range(2):",
        f"        if N > week: M += {call()}",
        f"    return N, b, season, is_cold, M, {call()}, T[season][0]",
    ]
    first, second = rng.sample([helper, chosen], 2)
    lines = [*START, *rng.sample(CHANGES, 2), *first, *rng.sample(CHANGES, 2), *second, *rng.sample(CHANGES, 2)]
    return expanded(rng, "\n".join(lines))


def filled(rng, template):
    """Returns a script, and the line and the formula for each value that was filled in."""
    cells = []

    def value(match):
        text = repr(rng.randint(-9, 9) if match[0] == "?" else rng.choice(WORDS))
        cells.append((template.count("\n", 0, match.start()) + 1, "=" + text.replace("'", '"')))
        return text
    return re.sub("[?!]", value, template), cells


def random_pond(rng):
    own = [rng.randint(-2, 2), rng.randint(-9, 9), rng.choice(WORDS), rng.random() < 0.5]
    return [rng.choice([value, None]) for value in own]


def agreeing_sheet(script, ponds):
    ran = run(script, INPUTS, ponds, "--tabs", "--function", "f")
    assert ran.returncode == 0 and findings_in(ran.stderr) == ["agrees"] * len(ponds), ran.stderr
    return Sheet(ran.stdout)


def compare(sheet, script, first, ponds):
    original = original_function(script)
    for typed in ponds:
        pond = [printed if value is None else value for printed, value in zip(first, typed)]
        wanted = original(**{name: value for name, value in zip(INPUTS, pond) if value is not None})
        values = sheet.final_values(typed)
        found = tuple(values[f"result {n}"] for n in range(1, 8))
        assert found == wanted, f"{pond} should give {wanted}, for\n{script}"


def check(rng):
    template = random_template(rng)
    (script, cells), (changed, new_cells) = filled(rng, template), filled(rng, template)
    ponds = [random_pond(rng) for _ in range(12)]
    sheet = agreeing_sheet(script, ponds[:4])
    assert list(sheet.inputs.values()) == INPUTS
    compare(sheet, script, ponds[0], ponds)

    sources = {f"line {line}" for line, _ in cells}
    addresses = [address for address, (_, _, source) in sheet.rows.items() if source in sources]
    assert [sheet.rows[address][1] for address in addresses] == [formula for _, formula in cells]
    for address, (_, formula) in zip(addresses, new_cells):
        sheet.formulas[address] = parse_cell(formula)
    compare(sheet, changed, ponds[0], ponds)

    # Defaults that no pond needs change nothing.
    own = [[1, 2, "dry", True]]
    without_defaults = re.sub(r"def f\(.*", f"def f({', '.join(INPUTS)}):", script)
    assert agreeing_sheet(script, own).rows == agreeing_sheet(without_defaults, own).rows


def main():
    trials = try_seeds(check, 50)
    print(f"{len(trials)} scripts agreed")


main()
