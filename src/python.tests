// This only reads the script, and doesn't translate it.
fn reading_refusal(source: Str) -> Text {
  _ = Python.read(source, none) catch Refusal(refused) { return "{refused.line}: {refused.reason}" }
  "accepted"
}

test "a script's function, parameters and constants are read" {
  source = """
    "Feeding."
    import math
    RATE = 0.03

    def feed(fish, /, grams=-5, *, season="dry", rate=RATE):
        kg = -fish % 2
        return kg

    if __name__ == "__main__":
        print(feed(1))
    """
  script = Python.read(source, none)
  expect script.function == "feed" and script.last_line == 7
  expect script.parameters.map(parameter => parameter.name) == ["fish", "grams", "season", "rate"]
  expect script.parameters.map(parameter => parameter.if_blank)
    == [:nothing, :plain(:whole(-5)), :plain(:text("dry")), :formula]
  expect script.locals == ["fish", "grams", "kg", "rate", "season"]
  expect script.constants.map(statement => statement.line) == [3, 5, 5, 5]

  fish = Expression { line: 6, form: :negative(Expression { line: 6, form: :variable("fish") }) }
  two = Expression { line: 6, form: :literal(:whole(2)) }
  value = Expression { line: 6, form: :arithmetic(:remainder, fish, two) }
  expect script.body[0] == Statement { line: 6, action: :assign([Binding { name: "kg", value }]) }
}

test "one of several functions has to be named" {
  source = "def a(): return 1\ndef b(): return 2"
  expect Python.read(source, "b").function == "b"
  expect Python.read(source, each(none, "c")) fails WhichFunction { found: ["a", "b"] }
  expect Python.read("", none) fails WhichFunction { found: [] }
}

test "a statement with no spreadsheet form is refused with its line" {
  statement = each(
    "while x: x -= 1",
    "print(x)",
    "global y",
    "del x",
    "import os",
    "assert x",
    "raise ValueError",
    "def g(): pass",
    "return",
    "return None",
    "return \{x: 1}",
    "return \{'a': 1, 'a': 2}",
    "x.a = 1",
    "x <<= 1",
    "x = lambda: 1",
    "x = (y := 1)",
    "x = 1j",
    "x = 1e999",
    "x = 1_000_000_000_000_000",
    "x = 'a\\tb'",
    "x = = 1",
    "break",
    "x = 1\0",
  )
  expect reading_refusal("def f(x):\n  x = 1\n  {statement}\n  return x\n").starts_with("3: ")
}

test "a refusal says what's wrong, on the line where it is" {
  expect reading_refusal("def f(x):\n  return (1 +\n    x.y)") == "3: `x.y` has no spreadsheet form"
  expect reading_refusal("def f(x,\n  *more): return x")
    .starts_with("2: `more` stands for any number")
  expect reading_refusal("def f(x, x): return x")
    .starts_with("1: this isn't valid Python: duplicate")
  expect reading_refusal("\n@cache\ndef f(x): return x") == "2: a decorator has no spreadsheet form"
  expect reading_refusal("def f(x): return x\nprint(f(1))")
    .starts_with("2: `print(f(1))` is outside")
  expect reading_refusal("import numpy\ndef f(x): return x")
    .starts_with("1: `numpy` isn't part of Python")
}

test "a statement that can't even be quoted is refused with its line" {
  statement = each("print(0x{"f".repeat(5000)})", "print(f'\\ud800\{x}')", "x = '\\ud800'")
  expect reading_refusal("def f(x):\n  {statement}").starts_with("2: ")
}

test "a damaged script is read or refused" (position: u16, byte: u8) {
  var source =
    copy "N = [1]\ndef f(a, b='x'):\n  for n in N:\n    if a < n: a //= 2\n  return a\n".bytes
  source[Int(position) % source.size] = byte
  _ = Python.read(source, none) catch e {
    if e is Refusal(refused) { expect 1 <= refused.line <= 6 }
    return
  }
}

test "a byte that isn't UTF-8 is refused with its line" {
  before = "N = [1]\ndef f(a, b='x'):\n  for n in N:\n"
  source = concat([before, [0xe5], "   if a < n: a //= 2\n  return a\n"])
  expect Python.read(source, none) fails Refusal {
    line: 4,
    reason: "this isn't valid Python: it isn't UTF-8",
  }
}

test "a constant can't be changed from a default or an annotation" {
  rest = each(
    "def f(a, b=(RATE := 5)): return RATE",
    "def f(a, *, b=[1, (RATE := 5)]): return RATE",
    "def f(a: (RATE := 5)): return RATE",
    "def f(a) -> (RATE := 5): return RATE",
    "N: (RATE := 5) = 1\ndef f(a): return RATE",
  )
  expect reading_refusal("RATE = 1\n{rest}") == "2: `(RATE := 5)` has no spreadsheet form"
}

test "a constant can't be changed from another function's heading" {
  source = "RATE = 1\ndef g(b=(RATE := 5)): pass\ndef f(a): return RATE"
  expect Python.read(source, "f") fails Refusal { line: 2, .. }
  expect Python.read("def g(): (n := 5)\ndef f(a: int) -> int: return a", "f").function == "f"
}

test "lines are counted as Python counts them, whatever ends them" {
  lines = ["def f(x):", "  x = 1", each("\0", "  x = \0", "  del x"), "  return x"]
  expect reading_refusal(lines.join(each("\n", "\r\n", "\r"))).starts_with("3: ")
}

test "only the real test for the main program is passed over" {
  guard = each(
    "if __name__ == '__main__': pass\nelse: N = 2",
    "if __name__ != '__main__': N = 2",
    "if __name__ == 'script': N = 2",
    "if N == '__main__': N = 2",
  )
  expect reading_refusal("N = 1\n{guard}\ndef f(a): return N").starts_with("2: ")
}

test "only constants, functions and Python's own imports may be outside the function" {
  outside = each(
    "from .math import pi",
    "from . import math",
    "class Pond: pass",
    "async def g(): pass",
    "for N in [2]: pass",
    "del N",
  )
  expect reading_refusal("N = 1\n{outside}\ndef f(a): return N").starts_with("2: ")
}

test "a script is refused if it changes a constant where the sheet can't see" {
  change = each(
    "def f(a, b=load()): return RATE",
    "def RATE(): pass\ndef f(a): return RATE",
    "__name__ = '__main__'\ndef f(a): return RATE\nif __name__ == '__main__': RATE = 5",
  )
  source = "def load(): global RATE; RATE = 5\nRATE = 1\n{change}"
  expect Python.read(source, "f") fails Refusal { line: 3, .. }
}
