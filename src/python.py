"""The Python side of python.stet: reads a script into the few forms declared there, and runs the original."""
import ast
import contextlib
import functools
import io
import math
import sys
import tokenize
import unicodedata
import warnings

from stet import (
    Action, Answer, Arithmetic, Arm, Binding, Branch, Comparison, Contents, Default, DefaultValue, Expression, Form,
    Helper, IfBlank, Item, Key, Literal, Logic, Loop, Packing, Parameter, Part, Refusal, Script, Sequence, Statement,
    Summary, Target, WhichFunction,
)

# A warning about the script's style would be mixed into the report on standard error.
warnings.simplefilter("ignore")

ARITHMETIC = {
    ast.Add: Arithmetic.add,
    ast.Sub: Arithmetic.subtract,
    ast.Mult: Arithmetic.multiply,
    ast.Div: Arithmetic.divide,
    ast.FloorDiv: Arithmetic.floor_divide,
    ast.Mod: Arithmetic.remainder,
    ast.Pow: Arithmetic.power,
}

COMPARISONS = {
    ast.Eq: Comparison.equal,
    ast.NotEq: Comparison.not_equal,
    ast.Lt: Comparison.less,
    ast.LtE: Comparison.at_most,
    ast.Gt: Comparison.greater,
    ast.GtE: Comparison.at_least,
}

SUMMARIES = {"len": Summary.length, "sum": Summary.total, "min": Summary.least, "max": Summary.greatest}

MATH_NAMES = {name: f"math.{name}" for name in dir(math) if not name.startswith("_")}

CONSTANTS = {"math.pi": math.pi, "math.e": math.e, "math.tau": math.tau}

# Stet takes a value that nests at most 128 deep. A statement, a comparison or a helper's call uses two levels.
MAX_DEPTH = 120

CHARTS = (ast.List, ast.Tuple, ast.Dict)

ASSIGNMENTS = (ast.Assign, ast.AnnAssign, ast.AugAssign)

# Without a key=, none of these can change a constant or call one of the script's functions.
HARMLESS_CALLS = {"abs", "float", "int", "len", "max", "min", "pow", "round", "sum", *MATH_NAMES.values()}


def read(source, function):
    module = parse(source)
    functions = {node.name: node for node in module.body if isinstance(node, ast.FunctionDef)}
    if function is not None:
        function = unicodedata.normalize("NFKC", function)  # Python has done this to the script's names.
    elif len(functions) == 1:
        [function] = functions
    if function not in functions:
        raise WhichFunction(list(functions))

    chosen = functions[function]
    parameters = parameters_of(chosen)
    reader = Reader(functions, assigned_names(node for node in module.body if isinstance(node, ASSIGNMENTS)))
    constants = reader.top_level(module)
    body = reader.body(chosen)
    helpers = reader.helpers()
    return Script(function, chosen.end_lineno, parameters, sorted(local_names(chosen)), constants, body, helpers)


def run(source, function, arguments):
    try:
        namespace = {"__name__": "script"}
        exec(compiled(source), namespace)
        original = namespace[function]
        code = original.__code__
        values = [
            default_of(original, index) if argument is None else value_of(argument)
            for index, argument in enumerate(arguments)
        ]
        by_keyword = dict(zip(code.co_varnames[code.co_argcount:], values[code.co_argcount:]))
        returned = original(*values[:code.co_argcount], **by_keyword)
    except (Exception, SystemExit) as error:
        return Answer.raised(f"{type(error).__name__}: {error}")
    return answer_of(returned)


def default_of(function, index):
    """Returns Python's own value. It's passed, since a positional argument can't be left out before another."""
    code = function.__code__
    if index < code.co_argcount:
        return function.__defaults__[index - code.co_argcount]
    return function.__kwdefaults__[code.co_varnames[index]]


def value_of(literal):
    match literal:
        case Literal.whole(value) | Literal.real(value) | Literal.truth(value) | Literal.text(value):
            return value


def answer_of(returned):
    if isinstance(returned, dict):
        returned = tuple(returned.values())
    results = []
    for value in returned if isinstance(returned, tuple) else [returned]:
        match value:
            case bool():
                results.append(Literal.truth(value))
            case int() if value.bit_length() < 64:
                results.append(Literal.whole(value))
            case int():
                return Answer.unusable("a whole number that's too long for a cell")
            case float() if math.isfinite(value):
                results.append(Literal.real(value))
            case str():
                results.append(Literal.text(value))
            case _:
                return Answer.unusable(repr(value))
    return Answer.returned(results)


@functools.lru_cache(maxsize=1)
def compiled(source):
    return compile(source, "script", "exec", dont_inherit=True)


def parse(source):
    for line, text in enumerate(source.splitlines(), 1):
        if b"\0" in text:
            raise Refusal(line, "this isn't valid Python: it has a zero byte")
    try:
        # Some mistakes, such as two parameters with one name, only show up in compiling.
        compiled(source)
        return ast.parse(source)
    except SyntaxError as error:
        # An unknown encoding has no line of its own, and is declared at the top.
        raise Refusal(error.lineno or 1, f"this isn't valid Python: {error.msg}") from None
    except UnicodeDecodeError:
        lines = enumerate(source.splitlines(), 1)
        line = next((number for number, text in lines if text.decode(errors="ignore").encode() != text), 1)
        raise Refusal(line, "this isn't valid Python: it isn't UTF-8") from None
    except (RecursionError, MemoryError):
        reason = "the script is nested too deeply for Python, and this is its longest statement"
        raise Refusal(longest_statement(source), reason) from None


def longest_statement(source):
    """Returns the line on which the statement with the most tokens starts."""
    statements = [[]]
    with contextlib.suppress(tokenize.TokenError, SyntaxError):
        for token in tokenize.tokenize(io.BytesIO(source).readline):
            if token.type == tokenize.NEWLINE:
                statements.append([])
            elif token.type in (tokenize.NAME, tokenize.OP):
                statements[-1].append(token.start[0])
    return min(max(statements, key=len), default=1)


def shortened(node):
    try:
        text = ast.unparse(node).partition("\n")[0].rstrip(":")
    except (RecursionError, ValueError):  # It's too deep, or has a number that's too long to print.
        return "..."
    return text if len(text) <= 60 else f"{text[:57]}..."


def excerpt(node):
    return f"`{shortened(node)}`"


def untranslatable(node):
    return Refusal(node.lineno, f"{excerpt(node)} has no spreadsheet form")


def assigned_names(statements):
    nodes = (node for statement in statements for node in ast.walk(statement))
    return {node.id for node in nodes if isinstance(node, ast.Name) and isinstance(node.ctx, ast.Store)}


def parameters_of(function):
    arguments = function.args
    if rest := arguments.vararg or arguments.kwarg:
        raise Refusal(rest.lineno, f"`{rest.arg}` stands for any number of inputs, so it can't have one cell")

    defaults = defaults_of(function)
    return [
        Parameter(argument.arg, argument.lineno, if_blank(defaults.get(argument.arg)))
        for argument in arguments.posonlyargs + arguments.args + arguments.kwonlyargs
    ]


def defaults_of(function):
    """Returns the node for each parameter that has a default."""
    arguments = function.args
    positional = arguments.posonlyargs + arguments.args
    defaults = [None] * (len(positional) - len(arguments.defaults)) + arguments.defaults + arguments.kw_defaults
    return {argument.arg: default for argument, default in zip(positional + arguments.kwonlyargs, defaults) if default}


def if_blank(default):
    if default is None:
        return IfBlank.nothing
    with contextlib.suppress(Refusal):  # That's left until the default is needed.
        if (literal := literal_of(default)) is not None:
            return IfBlank.plain(literal)
    return IfBlank.formula


def local_names(function):
    return {parameter.name for parameter in parameters_of(function)} | assigned_names(function.body)


def fitted_arguments(call, function):
    """Returns the node for each parameter that's given an argument, as Python pairs them."""
    def misfit(reason):
        return Refusal(call.lineno, f"`{function.name}` {reason}")

    names = [parameter.name for parameter in parameters_of(function)]
    if any(isinstance(node, ast.Starred) for node in call.args) or any(each.arg is None for each in call.keywords):
        raise misfit("has to be given its arguments one by one, with no * or **")
    if len(call.args) > len(names) - len(function.args.kwonlyargs):
        raise misfit("is given too many arguments by position")

    given = dict(zip(names, call.args))
    for keyword in call.keywords:
        if keyword.arg not in names[len(function.args.posonlyargs):]:
            raise misfit(f"takes no argument by the name `{keyword.arg}`")
        if keyword.arg in given:
            raise misfit(f"is given `{keyword.arg}` twice")
        given[keyword.arg] = keyword.value
    defaults = defaults_of(function)
    for name in names:
        if name not in given and name not in defaults:
            raise misfit(f"needs an argument for `{name}`, which has no default")
    return given


def literal_of(node):
    """Returns the plain value that the node spells, or None if it's anything else."""
    match node:
        case ast.Constant(bool(value)):
            return Literal.truth(value)
        case ast.Constant(str(value)):
            return Literal.text(printable(value, node))
        case ast.Constant(int(value) | float(value)):
            return number_literal(value, node)
        case ast.UnaryOp(ast.USub(), ast.Constant(int(value) | float(value))):
            return number_literal(-value, node)
    return None


def entries_of(chart):
    """Returns the node for each of a dict's keys."""
    entries = {}
    for node, value in zip(chart.keys, chart.values):
        literal = literal_of(node)
        key = None if literal is None else value_of(literal)
        if type(key) not in (int, str) or type(key) is not type(next(iter(entries), key)):
            raise Refusal((node or value).lineno, "a chart's keys have to be all plain texts or all plain whole numbers")
        if key in entries:
            raise Refusal(node.lineno, f"the chart has the key {key!r} twice")
        entries[key] = value
    return entries


def printable(text, node):
    if not text.isprintable():
        raise Refusal(node.lineno, "a cell's text can't have a line break, a tab or another unprintable character")
    return text


def number_literal(value, node):
    if isinstance(value, int) and abs(value) < 10**15:
        return Literal.whole(value)
    if isinstance(value, float) and math.isfinite(value):
        return Literal.real(value)
    raise Refusal(node.lineno, "this number has more digits than the 15 that a spreadsheet keeps")


def refuse_unloadable(node):
    """Tries an import. If it were left to fail in `run`, every pond would seem to differ."""
    advice = 'so move it under `if __name__ == "__main__":`'
    for alias in node.names:
        module = alias.name if isinstance(node, ast.Import) else "." * node.level + (node.module or "")
        if module.partition(".")[0] not in sys.stdlib_module_names:
            raise Refusal(node.lineno, f"`{module}` isn't part of Python, and the check can't load it, {advice}")
    try:
        exec(compile(ast.Module([node], []), "script", "exec", dont_inherit=True), {"__name__": "script"})
    except (Exception, SystemExit) as error:
        cause = f"{type(error).__name__}: {error}".partition(" (")[0]  # The rest may be a long path.
        raise Refusal(node.lineno, f"the check can't load {excerpt(node)} ({cause}), {advice}") from None


def imported_names(node, alias):
    """Returns the full name for each name that the import brings in."""
    if isinstance(node, ast.Import):
        top = alias.name.partition(".")[0]
        return {alias.asname: alias.name} if alias.asname else {top: top}
    if alias.name != "*":
        return {alias.asname or alias.name: f"{node.module}.{alias.name}"}
    if node.module != "math":
        raise Refusal(node.lineno, "only math can be imported with *")
    return MATH_NAMES


def untranslated_parts(node):
    """Returns every node in the statement's defaults and annotations. Python runs them, even if they get no cells."""
    match node:
        case ast.FunctionDef():
            parts = [node.args, node.returns]
        case ast.AnnAssign():
            parts = [node.annotation]
        case _:
            parts = []
    return [inner for part in parts if part for inner in ast.walk(part)]


def refuse_reused_names(module):
    """A function would replace a constant with its name, and a new __name__ could make the main block run."""
    functions, constants = set(), set()
    for node in module.body:
        if isinstance(node, ast.FunctionDef):
            functions.add(node.name)
            both = {node.name} & constants
        elif isinstance(node, ASSIGNMENTS):
            names = assigned_names([node])
            if "__name__" in names:
                raise Refusal(node.lineno, "`__name__` is Python's own, so it can't be a constant")
            constants |= names
            both = names & functions
        else:
            continue
        if both:
            raise Refusal(node.lineno, f"`{min(both)}` is both a constant and a function")


def pairs(target, value):
    """Returns each target with its value, going into any tuples that are written out on both sides."""
    if not (isinstance(target, ast.Tuple) and isinstance(value, ast.Tuple)):
        return [(target, value)]
    if len(target.elts) != len(value.elts):
        raise unassignable(target)
    return [pair for parts in zip(target.elts, value.elts) for pair in pairs(*parts)]


def unassignable(target):
    return Refusal(target.lineno, f"assigning to {excerpt(target)} has no spreadsheet form")


def is_main_guard(node):
    match node:
        case ast.If(ast.Compare(ast.Name("__name__"), [ast.Eq()], [ast.Constant("__main__")]), _, []):
            return True
    return False


class Reader:
    def __init__(self, functions, constant_names):
        self.functions = functions
        self.own_names = set(functions) | constant_names  # These hide Python's, so `range` may not be the real one.
        self.local_names = set()  # These hide all the others, in the function that's being read.
        self.is_in_function = False
        self.unread = {}  # the functions that have been called since `helpers` last looked
        self.imports = {}
        self.charts = set()
        self.depth = 0

    @contextlib.contextmanager
    def nested(self, node, levels):
        if self.depth + levels > MAX_DEPTH:
            raise Refusal(node.lineno, "this is nested too deeply, so split it into steps")
        self.depth += levels
        try:
            yield
        finally:
            self.depth -= levels

    def body(self, function):
        self.local_names, self.is_in_function = local_names(function), True
        return self.block(function.body)

    def helpers(self):
        """Reads each function that has been called, and those that they call."""
        helpers = {}
        while self.unread:
            name, function = self.unread.popitem()
            if name not in helpers:
                parameters = [parameter.name for parameter in parameters_of(function)]
                body = self.body(function)
                helpers[name] = Helper(name, function.end_lineno, parameters, sorted(self.local_names), body)
        return list(helpers.values())

    def is_chart(self, name):
        return name in self.charts and name not in self.local_names

    def is_helper(self, name):
        return name in self.functions and name not in self.local_names

    def library_name(self, node):
        """Returns the full name of the part of Python that the node refers to, such as math.pi, or None."""
        match node:
            case ast.Name(name) if name not in self.own_names and name not in self.local_names:
                return self.imports.get(name, name)
            case ast.Attribute(ast.Name(name) as module, attribute) if name in self.imports:
                return (prefix := self.library_name(module)) and f"{prefix}.{attribute}"
        return None

    def top_level(self, module):
        """Returns the constants. Anything that could change them behind the sheet's back is refused."""
        refuse_reused_names(module)
        constants = []
        for node in module.body:
            self.refuse_hidden_changes(node)
            match node:
                case ast.FunctionDef(decorator_list=[decorator, *_]):
                    raise Refusal(decorator.lineno, "a decorator has no spreadsheet form")
                case ast.FunctionDef(name):
                    constants += [self.default(name, *each) for each in defaults_of(node).items()]
                case ast.Import() | ast.ImportFrom():
                    self.add_import(node)
                case ast.Expr(ast.Constant()):
                    pass
                case _ if isinstance(node, ASSIGNMENTS):
                    constants += self.constant(node)
                case _ if not is_main_guard(node):
                    reason = "is outside the function, so put it under `if __name__ == \"__main__\":`"
                    raise Refusal(node.lineno, f"{excerpt(node)} {reason}")
        return constants

    def refuse_hidden_changes(self, node):
        for part in untranslated_parts(node):
            match part:
                case ast.Call(function, _, keywords) if keywords or self.library_name(function) not in HARMLESS_CALLS:
                    raise Refusal(part.lineno, f"{excerpt(part)} gets no cell, and could change a constant")
                case ast.NamedExpr() | ast.ListComp() | ast.SetComp() | ast.DictComp() | ast.GeneratorExp():
                    raise untranslatable(part)

    def constant(self, node):
        if isinstance(node, ast.AnnAssign) and isinstance(node.target, ast.Name):
            if node.value is None:
                return []
            node = ast.copy_location(ast.Assign([node.target], node.value), node)
        if changed := assigned_names([node]) & self.charts:
            raise Refusal(node.lineno, f"the chart `{min(changed)}` can be set only once")
        match node:
            case ast.Assign([ast.Name(name)], value) if isinstance(value, CHARTS):
                contents = self.contents(name, value)
                self.charts.add(name)
                return [Statement(node.lineno, Action.define(name, contents))]
        return self.statement(node)

    def default(self, function, parameter, node):
        """Reads it as a constant's value. A refusal is kept, since nothing may need this default."""
        try:
            if isinstance(node, CHARTS):
                value = DefaultValue.chart(self.contents(parameter, node))
            else:
                with self.nested(node, 2):
                    value = DefaultValue.expression(self.expression(node))
        except Refusal as refusal:
            value = DefaultValue.untranslatable(refusal.reason)
        reads = [part.id for part in ast.walk(node) if isinstance(part, ast.Name)]
        return Statement(node.lineno, Action.default(Default(function, parameter, reads, value)))

    def contents(self, label, node):
        if not isinstance(node, ast.Dict):
            return Contents(None, [self.item(f"{label}[{n}]", item) for n, item in enumerate(node.elts)])
        entries = entries_of(node)
        keys = [Key.text(key) if isinstance(key, str) else Key.whole(key) for key in entries]
        return Contents(keys, [self.item(f"{label}[{key!r}]", item) for key, item in entries.items()])

    def item(self, label, node):
        if not isinstance(node, CHARTS):
            return Item.leaf(Binding(label, self.expression(node)))
        with self.nested(node, 2):
            return Item.chart(self.contents(label, node))

    def add_import(self, node):
        refuse_unloadable(node)
        for alias in node.names:
            for name, full_name in imported_names(node, alias).items():
                if name in self.own_names:
                    raise Refusal(node.lineno, f"`{name}` is both imported and defined by the script")
                self.imports[name] = full_name

    def block(self, nodes):
        return [statement for node in nodes for statement in self.statement(node)]

    def statement(self, node):
        with self.nested(node, 2):
            return [Statement(node.lineno, action) for action in self.actions(node)]

    def actions(self, node):
        match node:
            case ast.Pass() | ast.Expr(ast.Constant()) | ast.AnnAssign(ast.Name(), _, None):
                return []
            case ast.Assign(targets, value):
                return [self.assignment(targets, value)]
            case ast.AnnAssign(ast.Name() as target, _, value):
                return [self.assignment([target], value)]
            case ast.AugAssign(ast.Name() as target, operator, value):
                combined = ast.copy_location(ast.BinOp(target, operator, value), node)
                return [self.assignment([target], combined)]
            case ast.If():
                return [Action.branch(self.branch(node))]
            case ast.For(target, over, body, []):
                return [Action.repeat(Loop(self.target(target), self.sequence(over), self.block(body)))]
            case ast.For():
                raise Refusal(node.lineno, "a loop with an `else` has no spreadsheet form")
            case ast.Break():
                return [Action.leave_loop]
            case ast.Continue():
                return [Action.next_pass]
            case ast.Return(value) if value is not None:
                return [Action.finish(*self.results(value))]
        raise untranslatable(node)

    def branch(self, node):
        """To ast, each elif is an if inside an else. That would nest too deeply with an arm for each week."""
        arms, rest = [], [node]
        while len(rest) == 1 and isinstance(arm := rest[0], ast.If):
            arms.append(Arm(arm.lineno, self.expression(arm.test), shortened(arm.test), self.block(arm.body)))
            rest = arm.orelse
        return Branch(arms, self.block(rest))

    def sequence(self, node):
        zero, one = (Expression(node.lineno, Form.literal(Literal.whole(n))) for n in (0, 1))
        match node:
            case ast.List(items) | ast.Tuple(items):
                return Sequence.items(self.expressions(items))
            case ast.Name() | ast.Subscript() | ast.IfExp() | ast.Call(ast.Attribute(_, "keys" | "values" | "get")):
                return Sequence.chart(*self.members(node))
            case ast.Call(ast.Name(name)) if self.is_helper(name):
                return Sequence.chart(*self.members(node))
            case ast.Call(ast.Attribute(chart, "items"), [], []):
                return Sequence.entries(self.expression(chart))
            case ast.Call(function, [_, *_] as parts, []) if self.library_name(function) == "zip":
                with self.nested(node, 1):
                    return Sequence.zipped([self.sequence(part) for part in parts])
            case ast.Call(function, arguments, keywords) if self.library_name(function) == "enumerate":
                match arguments, keywords:
                    case [over], []:
                        with self.nested(node, 1):
                            return Sequence.numbered(self.sequence(over), zero)
                    case ([over, start], []) | ([over], [ast.keyword("start", start)]):
                        with self.nested(node, 1):
                            return Sequence.numbered(self.sequence(over), self.expression(start))
            case ast.Call(function, arguments, []) if self.library_name(function) == "range":
                match self.expressions(arguments):
                    case [stop]:
                        return Sequence.range(zero, stop, one)
                    case [start, stop]:
                        return Sequence.range(start, stop, one)
                    case [start, stop, step]:
                        return Sequence.range(start, stop, step)
        raise Refusal(node.lineno, f"a loop has to be over a fixed range, a list or a chart, and not {excerpt(node)}")

    def assignment(self, targets, value):
        paired = [pair for target in targets for pair in pairs(target, value)]
        # Bindings have the value once for each target, so `x = y = g(a)` would make two calls.
        if all(isinstance(name, ast.Name) for name, _ in paired) and (len(targets) == 1 or not self.calls_helper(value)):
            return Action.assign([Binding(name.id, self.expression(part)) for name, part in paired])
        return Action.unpack([self.target(target) for target in targets], self.packed(value))

    def calls_helper(self, node):
        return any(isinstance(part, ast.Name) and self.is_helper(part.id) for part in ast.walk(node))

    def target(self, node):
        with self.nested(node, 1):
            match node:
                case ast.Name(name):
                    return Target.one(name)
                case ast.Tuple([_, *_] as parts) | ast.List([_, *_] as parts):
                    return Target.several([self.target(part) for part in parts])
        raise unassignable(node)

    def packed(self, node):
        """Reads what's unpacked or returned, which may be a tuple."""
        match node:
            case ast.Tuple([_, *_] as parts):
                with self.nested(node, 1):
                    return Expression(node.lineno, Form.tuple([self.packed(part) for part in parts]))
            case ast.IfExp(test, if_true, if_false):
                with self.nested(node, 1):
                    choice = Form.choice(self.expression(test), self.packed(if_true), self.packed(if_false))
                    return Expression(node.lineno, choice)
        return self.expression(node)

    def results(self, node):
        """Returns how the results are packed, and their values."""
        match node:
            case ast.Tuple([_, *_] as values):
                return Packing.tuple, self.expressions(values)
            case ast.Dict([_, *_] as keys, values):
                if not all(isinstance(key, ast.Constant) and isinstance(key.value, str) for key in keys):
                    raise Refusal(node.lineno, "each key of the result has to be plain text")
                names = [printable(key.value, key) for key in keys]
                if len(set(names)) < len(names):
                    raise Refusal(node.lineno, "the result has the same key twice")
                return Packing.dict(names), self.expressions(values)
        return Packing.single, [self.packed(node)]

    def expression(self, node):
        with self.nested(node, 2 if isinstance(node, ast.Compare) else 1):
            return Expression(node.lineno, self.form(node))

    def expressions(self, nodes):
        return [self.expression(node) for node in nodes]

    def helper_call(self, node, function):
        if not self.is_in_function:
            raise Refusal(node.lineno, f"`{function.name}` can be called only from a function")
        self.unread[function.name] = function
        with self.nested(node, 1):
            arguments = fitted_arguments(node, function).items()
            return Form.helper_call(function.name, [Binding(name, self.expression(value)) for name, value in arguments])

    def among(self, item, group):
        if isinstance(group, (ast.Tuple, ast.List, ast.Set)):
            return Form.among(self.expression(item), self.expressions(group.elts))
        return Form.contains(f"{shortened(item)} in {shortened(group)}", self.expression(item), *self.members(group))

    def members(self, node):
        """Returns a chart, and the part of it that Python goes through."""
        match node:
            case ast.Call(ast.Attribute(chart, "keys" | "values" as part), [], []):
                return self.expression(chart), Part.keys if part == "keys" else Part.values
            case ast.Name(name) if self.is_chart(name):
                return Expression(node.lineno, Form.chart(name)), Part.plain  # This isn't a level of its own.
        return self.expression(node), Part.plain

    def form(self, node):
        if (literal := literal_of(node)) is not None:
            return Form.literal(literal)
        if constant := CONSTANTS.get(self.library_name(node)):
            return Form.literal(Literal.real(constant))
        match node:
            case ast.Name(name) if self.is_chart(name):
                return Form.chart(name)
            case ast.Name(name):
                return Form.variable(name)
            case ast.Subscript(chart, key):
                return Form.lookup(shortened(node), self.expression(chart), self.expression(key), None)
            case ast.Call(function, [chart], []) if (name := self.library_name(function)) in SUMMARIES:
                return Form.summary(shortened(node), SUMMARIES[name], *self.members(chart))
            case ast.Call(ast.Name(name)) if self.is_helper(name):
                return self.helper_call(node, self.functions[name])
            case ast.Call(function, arguments, []) if name := self.library_name(function):
                return Form.call(name, self.expressions(arguments))
            case ast.Call(ast.Attribute(chart, "get"), [key, default], []):
                return Form.lookup(shortened(node), *self.expressions([chart, key, default]))
            case ast.UnaryOp(ast.USub(), operand):
                return Form.negative(self.expression(operand))
            case ast.BinOp(left, operator, right) if type(operator) in ARITHMETIC:
                return Form.arithmetic(ARITHMETIC[type(operator)], self.expression(left), self.expression(right))
            case ast.Compare(first, operators, others) if all(type(each) in COMPARISONS for each in operators):
                links = zip((COMPARISONS[type(each)] for each in operators), self.expressions(others))
                return Form.comparison(self.expression(first), list(links))
            case ast.Compare(item, [ast.In() | ast.NotIn() as operator], [group]):
                among = self.among(item, group)
                return among if isinstance(operator, ast.In) else Form.opposite(Expression(node.lineno, among))
            case ast.UnaryOp(ast.Not(), operand):
                return Form.opposite(self.expression(operand))
            case ast.BoolOp(operator, [first, *others]):
                logic = Logic.both if isinstance(operator, ast.And) else Logic.either
                rest = others[0] if len(others) == 1 else ast.copy_location(ast.BoolOp(operator, others), others[0])
                return Form.logic(logic, self.expression(first), self.expression(rest))
            case ast.IfExp(test, if_true, if_false):
                return Form.choice(*self.expressions([test, if_true, if_false]))
        raise untranslatable(node)
