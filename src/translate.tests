import ./support { cells, refusal, translated, verdict }

test "each assignment gets a cell, and a changed input keeps its own" {
  source = """
    RATE = 0.03
    def feed(fish, grams):
        fish -= 10
        kg: float = fish * grams / 1000
        return kg * RATE
    """
  expect translated(source).sheet.inputs == ["fish", "grams"]
  expect cells(source) == """
    B4 RATE =0.03
    B5 fish =B2-10
    B6 kg =B5*B3/1000
    B7 result =B6*B4
    """
}

test "a swap reads both old values, and there can be several results" {
  source = "def f(a, b):\n  a, b = b, a\n  return \{'x': a, 'y': b}"
  expect cells(source) == "B4 a =B3\nB5 b =B2\nB6 result: x =B4\nB7 result: y =B5"
  expect translated(source).results == [4, 5]
}

test "a constant is hidden by a parameter or a local with its name" {
  expect cells("a = 1\ndef f(a): return a") == "B3 a =1\nB4 result =B2"
  expect refusal("n = 1\ndef f():\n  n = n + 1\n  return n") == "3: `n` may have no value here"
  expect refusal("n = a\ndef f(a): return n") == "1: `a` may have no value here"
}

test "a skipped assignment doesn't show the constant that its variable hides" {
  expect cells("n = 1\ndef f(a):\n  if a: n = 2\n  return a").contains("B5 n =IF(B4,2,\"\")")
}

test "a function has to return something" {
  expect refusal("def f(a):\n  b = a") == "2: the function can end here with no result"
}

test "a skipped assignment keeps the old value, and can't show an error" {
  source = """
    def f(kg, days):
        if days > 0:
            kg = kg / days
        return kg
    """
  expect cells(source) == "B4 if days > 0 =B3>0\nB5 kg =IF(B4,B2/B3,B2)\nB6 result =B5"
  expect verdict(source, [:whole(6), :whole(0)]) == :agrees("result = 6")
}

test "only the first test that passes counts" {
  source = """
    def f(temp):
        if temp < 15:
            rate = 0.01
        elif temp < 25:
            rate = 0.02
        else:
            rate = 0.03
        return rate
    """
  expect cells(source) == """
    B3 if temp < 15 =B2<15
    B4 rate =IF(B3,0.01,"")
    B5 if temp < 25 =IF(B3,FALSE,B2<25)
    B6 rate =IF(B5,0.02,B4)
    B7 rate =IF(OR(B3,B5),B6,0.03)
    B8 result =B7
    """
  expect verdict(source, [:whole(each(14, 15, 24, 25))]) is :agrees(_)
}

test "nothing counts after an early return" {
  source = """
    def f(a, b):
        if a > 0:
            if b == 0:
                return "stop"
            a = a // b
        return a / b
    """
  expect cells(source) == """
    B4 if a > 0 =B2>0
    B5 if b == 0 =IF(B4,B3=0,FALSE)
    B6 result =IF(B5,"stop","")
    B7 a =IF(AND(B4,NOT(B5)),ROUND((B2-MOD(B2,B3))/B3,0),B2)
    B8 still going =OR(AND(B4,NOT(B5)),NOT(B4))
    B9 result =IF(B8,B7/B3,B6)
    """
  expect verdict(source, [:whole(each(-7..=7)), :whole(each(-2, 0, 3))]) is not :differs(_)
}

test "a long run of early returns keeps its formulas short" {
  var source = "def f(a):\n"
  for n in 0..20 { source.add("  if a == {n}: return {n * n}\n") }
  source.add("  return -1")
  expect translated(source).sheet.cells.all(cell => cell.formula.written().size < 50)
  expect verdict(source, [:whole(each(0..=20))]) is :agrees(_)
}

test "a branch can have an arm for every day of the year" {
  var source = "def f(a):\n  if a < 0: b = 0\n"
  for day in 0..365 { source.add("  elif a <= {day}: b = {day * day}\n") }
  source.add("  else: b = -1\n  return b")
  expect translated(source).sheet.cells
      .map(cell => cell.formula.written())
      .max_by(text => text.size)
    == "=IF(AND(B227,NOT(OR(B228,B230,B232))),B2<=102,FALSE)"
  expect verdict(source, [:whole(each(-1, 2, 3, 4, 5, 364, 365))]) is :agrees(_)
}

test "what holds in only one branch is refused" {
  expect refusal("def f(a):\n  if a: b = 1\n  return b") == "3: `b` may have no value here"
  expect refusal("def f(a):\n  if a: b = 1\n  else: a = b\n  return a").starts_with("3: `b`")
  expect refusal("def f(a):\n  if a: a = 'x'\n  return a + 1").starts_with("3: a number is needed")
  expect refusal("def f(a):\n  if a: return 1") == "2: the function can end here with no result"
  expect refusal("def f(a):\n  if a: return 1\n  return 1, 2").starts_with("3: every return")
}

test "two returns go together only if they pack the same results in the same way" {
  returned = ["a", "a,", "a, a", "\{'x': a}", "\{'x': a, 'y': a}", "\{'y': a, 'x': a}"]
  (first, second) = (each(returned), each(returned))
  expect refusal("def f(a):\n  if a: return {first}\n  return {second}")
    .starts_with(if first == second { "accepted" } else { "3: every return" })
}

test "a loop becomes rows for each week" {
  source = """
    WEEKS = 2
    def f(kg):
        for week in range(1, WEEKS + 1):
            kg += kg * week
        return kg
    """
  expect cells(source) == """
    B3 WEEKS =2
    B4 week =1
    B5 kg (week 1) =B2+B2*B4
    B6 week =2
    B7 kg (week 2) =B5+B5*B6
    B8 result =B7
    """
}

test "a range has the values that it has in Python" {
  bounds = "{each(-4, 0, 5)}, {each(-7, 0, 6)}, {each(-3, -1, 2)}"
  source = "def f(a):\n  for n in range({bounds}): a = a * 3 + n\n  return a"
  expect verdict(source, [:whole(1)]) is :agrees(_)
}

test "a range's bounds divide as Python does" {
  bound = "{each(-7, 7)} {each("//", "%")} {each(-2, 2)}"
  source = "def f(a):\n  for n in range(-9, {bound}): a = n\n  return a"
  expect verdict(source, [:whole(1)]) is :agrees(_)
}

test "a list is read before its loop starts, and loops can nest" {
  source = """
    def f(a):
        for x in [a, 2]:
            a = 0
            for _ in range(1):
                a += x
        return a
    """
  expect cells(source) == """
    B3 x =B2
    B4 a (pass 1) =0
    B5 _ (pass 1) =0
    B6 a (pass 1, pass 1) =B4+B3
    B7 x =2
    B8 a (pass 2) =0
    B9 _ (pass 2) =0
    B10 a (pass 2, pass 1) =B8+B7
    B11 result =B10
    """
}

test "an error in an item shows, even if the loop never gets to it" {
  source = "def f(a):\n  for x in [1, 1 / a]:\n    if x: break\n  return x"
  expect cells(source).starts_with("B3 item 2 for x =1/B2\nB4 x =1\n")
  expect verdict(source, [:whole(0)]) is :both_fail(_)
}

test "break, continue and return each skip what they should" {
  source = """
    def f(kg, target):
        for week in range(6):
            if week % 3 == 1:
                continue
            kg += week
            if kg == target:
                return -1, kg
            if kg > target:
                break
            kg += 1
        return week, kg
    """
  expect verdict(source, [:whole(3), :whole(each(0..25))]) is :agrees(_)
}

test "a loop that isn't fixed is refused" {
  over = each("range(a)", "range(n)", "range(4 / 2)", "range(1, 2, 0)", "range(10 ** 12)", "a")
  source = "def f(a):\n  n = 2\n  if a: n = 3\n  for week in {over}: a += 1\n  return a"
  expect refusal(source).starts_with("4: ")
}

test "a loop isn't unrolled if it only looks fixed, or has an else" {
  expect refusal("def f(range):\n  for n in range(2): pass\n  return 1")
    .starts_with("2: a loop has")
  expect refusal("def f(a):\n  for n in [1]: pass\n  else: a = 1\n  return a").starts_with("2: ")
  expect refusal("def f(a):\n  for n in []: pass\n  return n") == "3: `n` may have no value here"
}

test "a list of constants has a cell for each item" {
  source = """
    TEMPS = [18, 24.5]
    def f(a):
        for temp in TEMPS:
            a += temp
        for week in range(len(TEMPS)):
            a -= TEMPS[week - 1]
        return a
    """
  expect cells(source) == """
    B3 TEMPS[0] =18
    B4 TEMPS[1] =24.5
    B5 temp =B3
    B6 a (pass 1) =B2+B5
    B7 temp =B4
    B8 a (pass 2) =B6+B7
    B9 week =0
    B10 a (week 0) =B8-B4
    B11 week =1
    B12 a (week 1) =B10-B3
    B13 result =B12
    """
  expect verdict(source, [:whole(1)]) is :agrees(_)
}

test "a list is refused if it's sliced, changed, returned, hidden or indexed past its end" {
  rest = each(
    "def f(a): return L[2]",
    "def f(a): return L[-3]",
    "def f(a): return L[:1]",
    "def f(a): return L",
    "def f(L): return L[0]",
    "def f(a): L[0] = a",
    "L = 1\ndef f(a): return a",
  )
  expect refusal("L = (1, 2)\n{rest}").starts_with("2: ")
}

test "branches that nest too deeply are refused" {
  depth = each(58, 59, 98)
  var source = "def f(a):\n"
  for level in 1..=depth { source.add("{" ".repeat(level)}if a:\n") }
  source.add("{" ".repeat(depth + 1)}a = 1\n return a")
  expect refusal(source).ends_with(if depth == 58 { "accepted" } else { "split it into steps" })
}

const untranslatable_expressions: List<Text> = [
  "~a",
  "a << 1",
  "a >> 1",
  "a & 1",
  "a | 1",
  "a ^ 1",
  "a @ a",
  "a is a",
  "a is not a",
  "a in a",
  "0 < a in (1,)",
  "a.real",
  "a[0]",
  "(b := 1)",
  "lambda: 1",
  "[n for n in L]",
  "\{1}",
  "f'\{a}'",
  "b'x'",
  "None",
  "...",
  "-1_000_000_000_000_000",
  "sum(L, 1)",
  "max(L, 1)",
  "len(a)",
  "str(a)",
  "round(a, ndigits=1)",
  "unknown",
]

// Each is the third line of a script, with a ? for an expression.
const contexts_for_expressions: List<Text> = [
  "unused = ?",
  "a += ?",
  "a: int = ?",
  "a, b = 1, ?",
  "a = 1 + ?",
  "a = -?",
  "a = min(1, ?)",
  "a = round(?)",
  "a = round(a, ?)",
  "a = L[?]",
  "a = 0 < a < ?",
  "a = a in (1, ?)",
  "a = a or ?",
  "a = not ?",
  "a = 1 if a else ?",
  "if ?: pass",
  "for n in [1, ?]: break",
  "for n in range(1, 2, ?): pass",
  "return 1, ?",
  "return \{'kg': ?}",
]

test "an expression with no formula is refused on its own line, wherever it is" {
  for context in contexts_for_expressions {
    source = "L = [1, 2]\ndef f(a):\n  {context}\n  return a"
    expect refusal(source.replace("?", "(\n1)")) == "accepted"
    for expression in untranslatable_expressions {
      expect refusal(source.replace("?", "(\n{expression})")).starts_with("4: ")
    }
  }
}

const untranslatable_statements: List<Text> = [
  "a / 0",
  "abs(a)",
  "yield a",
  "with a: pass",
  "class Pond: pass",
  "a, b = 1, 2, 3",
  "a, b, c = 1, 2",
  "a, *b = 1, 2",
  "L[0] += 1",
  "for a, b in [(1, 2)]: pass",
  "for n in range(4, step=2): pass",
  "for n in range(): pass",
  "for n in 'ab': pass",
  "for n in \{1, 2}: pass",
  "return ()",
]

// Each ends where a statement can go.
const contexts_for_statements: List<Text> = [
  "if a:\n    ",
  "if a: pass\n  elif a < 0:\n    ",
  "if a: pass\n  else:\n    ",
  "for n in L:\n    ",
  "for n in []:\n    ",
  "return a\n  ",
]

test "a statement with no cells is refused on its own line, even if it could never run" {
  for context in contexts_for_statements {
    before = "L = [1, 2]\ndef f(a):\n  {context}"
    expect refusal("{before}a = 1\n  return a") == "accepted"
    for statement in untranslatable_statements {
      expect refusal("{before}{statement}\n  return a").starts_with("{before.lines().size}: ")
    }
  }
}

test "a result's name can't break its row, and so move the cells below it" {
  expect refusal("def f(a):\n  return \{'a{each("\\t", "\\n", "\\r")}b': a}").starts_with("2: ")
}

test "the sheet shows an error exactly when Python stops, wherever the error is" {
  context = each(
    contexts_for_expressions + [
      "for n in [1, ?]: return n",
      "for n in [?, 1]: pass",
      "for n in [1, 2, ?]:\n    if n: break",
      "if a:\n    for n in [1, ?]: break",
      "for m in L:\n    for n in [1, ?]: break",
    ]
  )
  failing = each("1 / a", "1 % a", "round(1 / a)", "1 / a > 0", "(a or 1 / a)", "(a and 1 / a)")
  source = "L = [1, 2]\ndef f(a):\n  {context.replace("?", failing)}\n  return a"
  if refusal(source) == "accepted" {
    expect verdict(source, [:whole(each(0, 1))]) is not :differs(_)
  } else {
    expect ["round(a, ?)", "range("].any(fixed => context.contains(fixed))
  }
}

test "a list of constants can have an annotation" {
  expect refusal("TEMPS: list[float] = [18, 24.5]\ndef f(a): return a + TEMPS[1]") == "accepted"
}

test "an annotation changes nothing in the sheet, wherever it is" {
  parts = """
    RATE? = 0.5
    TEMPS? = [18, RATE]
    DAYS? = (7, 14)
    def f(a?, b? = 1):
        for day in DAYS:
            a? = a + day * RATE
        return a + TEMPS[0]
    """.split('?')
    .list()
  annotation = each(": float", ": list[int]", ": 'kg'")
  at = each(1..parts.size)
  expect cells(parts[..at].join("") + annotation + parts[at..].join("")) == cells(parts.join(""))
}

test "an annotation that has no value changes nothing in the sheet" {
  (list, function) = ("L = [1, 2]\n", "def f(a): return L[0]")
  source = each("L: list\n{list}{function}", "{list}L: list\n{function}")
  expect cells(source) == cells(list + function)
}
