"""Reads a printed sheet and works it out in exact fractions, going only by the spreadsheets' documentation."""
import math
import operator
import re
from fractions import Fraction

TOKEN = re.compile(r'(?:"[^"]*")+|[A-Z]+\d*|[\d.]+(?:E[-+]\d+)?|<>|<=|>=|.')
LEVELS = [
    {"=": operator.eq, "<>": operator.ne, "<": operator.lt, "<=": operator.le, ">": operator.gt, ">=": operator.ge},
    {"+": operator.add, "-": operator.sub},
    {"*": operator.mul, "/": operator.truediv},
]


def round_half_away(x, decimals):
    scale = Fraction(10) ** decimals
    return math.floor(abs(x) * scale + Fraction(1, 2)) / scale * (1 if x > 0 else -1)


def power(base, exponent):
    if base == exponent == 0:
        raise ValueError("Excel has no answer for 0^0")
    return base ** exponent


FUNCTIONS = {
    "INT": math.floor, "TRUNC": math.trunc, "ABS": abs, "MIN": min, "MAX": max, "POWER": power,
    "MOD": lambda n, d: n - d * math.floor(n / d), "ROUND": round_half_away,
    "SQRT": math.sqrt, "EXP": math.exp, "LN": math.log, "LOG10": math.log10,
}
LOGIC = {"AND": all, "OR": any, "NOT": lambda values: not values[0]}
NAMES = {"IF", "EXACT", *LOGIC, *FUNCTIONS}
OF_RANGES = {"SUM": sum, "MIN": min, "MAX": max}
LOOKUP_NAMES = {"INDEX", "ISNUMBER", "NA", *OF_RANGES}


def checked(kind, value):
    assert type(value) is kind, f"{value!r} would need a conversion"
    return value


def parse(tokens, level=0):
    """Returns a function from the cells above to the formula's value."""
    if level == len(LEVELS):
        return parse_operand(tokens)
    left = parse(tokens, level + 1)
    while tokens and tokens[0] in LEVELS[level]:
        left = infix(LEVELS[level][tokens.pop(0)], left, parse(tokens, level + 1))
    return left


def infix(operate, left, right):
    return lambda cells: operate(checked(Fraction, left(cells)), checked(Fraction, right(cells)))


def parse_operand(tokens):
    token = tokens.pop(0)
    if token == "-":
        operand = parse_operand(tokens)
        return lambda cells: -checked(Fraction, operand(cells))
    if token == "(":
        [inner] = parse_arguments(tokens)
        return inner
    if re.fullmatch(r"B\d+", token):
        return lambda cells: cells[token]
    if token in ("TRUE", "FALSE"):
        return lambda cells: token == "TRUE"
    if token.startswith('"'):
        return lambda cells: token[1:-1].replace('""', '"')
    if token[0].isdigit():
        return lambda cells: Fraction(token)

    assert tokens.pop(0) == "("
    if token == "NA":
        assert tokens.pop(0) == ")"
        return not_available
    if tokens[1] == ":":
        return parse_range_call(token, tokens)
    parts = parse_arguments(tokens)
    if token == "SUM":
        return lambda cells: sum(checked(Fraction, part(cells)) for part in parts)
    if token == "IF":
        return lambda cells: parts[1 if checked(bool, parts[0](cells)) else 2](cells)
    if token == "ISNUMBER":
        return lambda cells: type(parts[0](cells)) is Fraction
    if token == "EXACT":
        return lambda cells: operator.eq(*(checked(str, part(cells)) for part in parts))
    if token in LOGIC:
        return lambda cells: LOGIC[token]([checked(bool, part(cells)) for part in parts])
    return lambda cells: Fraction(FUNCTIONS[token](*(checked(Fraction, part(cells)) for part in parts)))


def not_available(cells):
    raise LookupError("#N/A")


def parse_range_call(name, tokens):
    first, _, last, after = (tokens.pop(0) for _ in range(4))
    addresses = [f"B{row}" for row in range(int(first[1:]), int(last[1:]) + 1)]
    if after == ")":
        return lambda cells: OF_RANGES[name](checked(Fraction, cells[address]) for address in addresses)

    assert name == "INDEX"
    [place] = parse_arguments(tokens)

    def index(cells):
        at = checked(Fraction, place(cells))
        assert at.denominator == 1 and 1 <= at <= len(addresses), f"INDEX at {at} could give a neighbor"
        return cells[addresses[int(at) - 1]]
    return index


def parse_arguments(tokens):
    parts = [parse(tokens)]
    while tokens.pop(0) == ",":
        parts.append(parse(tokens))
    return parts


def parse_cell(text):
    tokens = TOKEN.findall(text.removeprefix("="))
    formula = parse(tokens)
    assert not tokens
    return formula


def references_in(text):
    return [token for token in TOKEN.findall(text) if re.fullmatch(r"B\d+", token)]


class Sheet:
    """What a spreadsheet holds once the rows from --tabs are pasted at A1."""

    def __init__(self, printed):
        rows = {f"B{row}": line.split("\t") for row, line in enumerate(printed.splitlines(), 1)}
        assert rows.pop("B1") == ["Label", "Value", "Source"]
        self.rows = rows
        self.inputs = {address: label for address, (label, _, source) in rows.items() if source == "input"}
        self.formulas = {}

        # A default's formula reads cells below it, so those are worked out before the inputs.
        references = {address: references_in(text) for address, (_, text, _) in rows.items()}
        last_read = max((int(other[1:]) for address in self.inputs for other in references[address]), default=0)
        constants = [f"B{row}" for row in range(len(self.inputs) + 2, last_read + 1)]
        for address in dict.fromkeys([*constants, *rows]):
            assert all(other in self.formulas for other in references[address]), f"{address} reads ahead"
            self.formulas[address] = parse_cell(rows[address][1])

    def calculate(self, pond=()):
        """Returns each cell's value, after typing the pond over the printed inputs. A None leaves one as it is."""
        typed = ((address, value) for address, value in zip(self.inputs, pond) if value is not None)
        cells = {address: value if isinstance(value, (str, bool)) else Fraction(value) for address, value in typed}
        for address, formula in self.formulas.items():
            if address not in cells:
                cells[address] = formula(cells)
        return cells

    def final_values(self, pond):
        """Returns the value in the last row with each label."""
        cells = self.calculate(pond)
        return {label.partition(" (")[0]: cells[address] for address, (label, _, _) in self.rows.items()}
