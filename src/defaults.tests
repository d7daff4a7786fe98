import ./support { cells, refusal, translated, verdict }

test "a parameter's row holds its default's formula, as if that had been passed" {
  source = """
    import math
    DAYS = 7
    FCR = \{"floating": 1.5, "sinking": 2}
    def g(a, b=?): return a * b
    def f(a): return g(a) + (a and g(1))
    """
  default =
    each("DAYS", "3 / 100", "FCR['sinking'] * DAYS", "round(DAYS / 2)", "len(FCR)", "math.e")
  passed = source.replace("=?", "").replace("g(a)", "g(a, ?)").replace("g(1)", "g(1, ?)")
  expect cells(source.replace("?", default)) == cells(passed.replace("?", default))
  expect verdict(source.replace("?", default), [:whole(each(0, 3))]) is :agrees(_)
}

test "a default has the constants as they were at its def, and nothing hides them" {
  source = each(
    "N = 2\ndef g(b=N): return b\nN = 5\ndef f(a): return g()",
    "N = 2\ndef g(b=N): return b\nN = [5]\ndef f(a): return g()",
    "N = 1\nN += 1\ndef g(N=N): return N\ndef f(a): return g()",
    "a = 2\ndef g(a=9, b=a): return b\ndef f(a): return g(a)",
    "N = 2\ndef g(b=N): return b\ndef f(a):\n  N = 5\n  return g()",
    "N = [2]\ndef g(b=N[0]): return b\ndef f(a):\n  N = 5\n  return g()",
    "N = 5\ndef g(b=N): return b\nN = 2\ndef f(a): return g()\ndef g(b=N): return b",
    "N = 2\ndef g(x=9, /, *, y=9, b=N): return b\ndef f(a): return g(y=1)",
  )
  expect verdict(source, [:whole(7)]) == :agrees("result = 2")
}

test "a default can be a chart to look up, or a whole number that bounds a loop" {
  source = """
    WEEKS = 2
    PRICE = \{"floating": 14, "sinking": 11}
    def cost(kind, prices=?, weeks=WEEKS + 1):
        total = 0
        for week in range(weeks): total += prices[kind]
        return total
    def f(season): return cost(season), cost(season, weeks=1)
    """
  chart = each("PRICE", "\{'sinking': WEEKS + 9}", "PRICE if WEEKS > 1 else PRICE")
  expect verdict(source.replace("?", chart), [:text("sinking")])
    == :agrees("result 1 = 33, result 2 = 11")
  expect verdict(source.replace("?", chart), [:text("crumble")]) is :both_fail(_)
}

test "a default's own rows are made once, and aren't skipped with the first call" {
  source = """
    L = [1, 2]
    def g(rates=(3, 4), total=sum(L)): return rates[1] * total
    def f(a):
        for week in range(1):
            if a: a = g()
        return g()
    """
  expect cells(source) == """
    B3 L[0] =1
    B4 L[1] =2
    B5 week =0
    B6 if a (week 0) =B2<>0
    B7 g: rates[0] =3
    B8 g: rates[1] =4
    B9 g: sum(L) =SUM(B3:B4)
    B10 g: rates (week 0) =IF(B6,1,"")
    B11 g: total (week 0) =IF(B6,B9,"")
    B12 g: result (week 0) =IF(B6,B8*B11,"")
    B13 a (week 0) =IF(B6,B12,B2)
    B14 g: rates =1
    B15 g: total =B9
    B16 g: result =B8*B15
    B17 result =B16
    """
  expect translated(source).sheet.cells[4..9].map(cell => cell.line) == [2, 2, 2, 5, 5]
  expect verdict(source, [:whole(each(0, 1))]) == :agrees("result = 12")
}

test "a default that can't be translated is refused with its line, only if a call needs it" {
  default = each(
    "None",
    "LATER",
    "a",
    "L[2]",
    "L + L",
    "-'x'",
    "float('inf')",
    "lambda: 1",
    "[1,\n None]",
    "\{1: 2, 1: 3}",
    "1_000_000_000_000_000",
    "'a\\tb'",
    "'\\ud800'",
    "'{"x".repeat(256)}'",
    "{"-".repeat(200)}1",
  )
  start = "L = [1, 2]\ndef g(a,\n  b={default}): return a\nLATER = 1\ndef f(a):\n"
  expect refusal("{start}  return g(a, 1) + g(a)").starts_with("3: the default for `b` can't be ")

  body = each("  return a", "  return g(a, 1)", "  for n in range(0): a = g(a)\n  return a")
  expect cells(start + body) == cells(start.replace("b={default}", "b") + body.replace("g(a)", "a"))
}

test "a default may be as deep or as long as a constant, and one that's more can go unused" {
  (before, after) = each(
    ("-", ""),
    ("[", "]"),
    ("\{1: ", "}"),
    ("abs(", ")"),
    ("L[", "]"),
    ("(1 < ", ")"),
    ("(1 not in (2, ", "))"),
    ("round(", ")"),
  )
  depth = each(5, 6, 7, 39, 40, 58, 59, 60, 61, 90, 117, 118, 119, 120)
  if after.size > 1 and depth > 90 { return }  // Python has no more than 200 parentheses.

  value = "{before.repeat(depth)}N{after.repeat(depth)}"
  start = "N = 0\nL = [0]\n"
  helper = "{start}def g(b={value}): return 1\n"
  expect (refusal("{helper}def f(): return g()") == "accepted")
    == (refusal("{start}B = {value}\ndef f(): return 1") == "accepted")
  expect refusal("{helper}def f(): return g(1)") == "accepted"
}

test "a default that could change a constant is refused, even if nothing needs it" {
  default = each("(N := 2)", "D.pop(1)", "D.get(1, 2)", "h()", "[n for n in D]", "max(D, key=h)")
  source = "N = 1\nD = \{1: 2}\ndef h(*_): return 1\ndef g(b={default}): return b\n"
  expect refusal("{source}def f(): return {each("1", "g(1)", "g()")}").starts_with("4: ")
}
