import ./support { cells, refusal, translated, verdict }

test "a call has a row for each parameter, in order, and then the body's" {
  source = """
    def biomass(fish, grams, per=1000):
        kg = fish * grams / per
        return kg
    def f(fish, grams):
        kg = biomass(grams=grams,
                     fish=fish - 1)
        return kg * 0.03
    """
  expect cells(source) == """
    B4 biomass: fish =B2-1
    B5 biomass: grams =B3
    B6 biomass: per =1000
    B7 biomass: kg =B4*B5/B6
    B8 biomass: result =B7
    B9 kg =B8
    B10 result =B9*0.03
    """
  expect translated(source).sheet.cells.map(cell => cell.line) == [5, 5, 5, 2, 3, 5, 7]
}

test "a label has the innermost helper's name, and every loop's pass" {
  source = """
    def rate(a): return a
    def weekly(a):
        for day in range(1): a += rate(a)
        return a
    def f(a):
        for week in range(2, 3): a = weekly(a)
        return a
    """
  expect translated(source).sheet.cells.map(cell => cell.label) == [
    "week",
    "weekly: a (week 2)",
    "weekly: day (week 2)",
    "rate: a (week 2, day 0)",
    "rate: result (week 2, day 0)",
    "weekly: a (week 2, day 0)",
    "weekly: result (week 2)",
    "a (week 2)",
    "result",
  ]
}

test "a call disturbs neither its caller's values nor another call's" {
  source = """
    n = 100
    def g(a, b):
        n = a
        if b > 0:
            a = a * 10
            n = 7
        if b > 1: return n
        return a - b
    def h(b): return b + n
    def f(a, b):
        if a > 0: b = g(b, a) + g(g(a, b), h(a))
        if g(a, b) > 3: a = h(b)
        return a, b, n, g(b, a)
    """
  expect verdict(source, [:whole(each(-1..=2)), :whole(each(-1..=2))]) is :agrees(_)
}

test "a helper sees the constants, and not its caller's variables" {
  expect refusal("def g(): return a\ndef f(a): return g()") == "1: `a` may have no value here"
  expect verdict("a = 5\ndef g(): return a\ndef f(a): return g()", [:whole(1)])
    == :agrees("result = 5")
  expect refusal("n = 5\ndef g():\n  n += 1\n  return n\ndef f(a): return g()").starts_with("3: ")
}

const share = "def share(kg, pens):\n  each = kg // pens\n  return each\n"

test "a call that's skipped shows no error, and one that isn't shows its own" {
  body = each(
    "if b: a = ?",
    "if b == 0: pass\n  elif ? > 1: a = 0",
    "if b == 0: return 0\n  a = ?",
    "for n in range(2):\n    if not b: continue\n    a = ?",
    "for n in range(2):\n    if not b: break\n    a = ?",
    "a = b and ?",
    "a = b != 0 and ? > 1",
    "a = b == 0 or ? > 1",
    "a = a > 0 and (b == 0 or ? > 1) and a < 9",
    "a = (b != 0 and ? > 1) or a > 0",
    "if b and ? and a: a = 0",
    "if b: a = a > 0 and ? > 1",
    "a = ? if b else 0",
    "a = 0 if not b else ?",
    "a = 0 if not b else 1 if ? else ?",
    "a = 0 < b < ?",
    "a = -1 < a > b != 0 < ? < 9",
    "a = b and share(?, b)",
    "a = b and a in (1, ?)",
    "for n in [b and ?]: a = n",
  )
  (a, b) = (each(-3, 7), each(0, 2))
  source = "{share}def f(a, b):\n  {body}\n  return a"
  expect verdict(source.replace("?", "share(a, b)"), [:whole(a), :whole(b)]) is :agrees(_)
  expect verdict(source.replace("?", "share(a, 0)"), [:whole(a), :whole(b)]) is not :differs(_)
}

test "a test inside an expression gets a row only if it may skip some" {
  expect cells("def g(a): return a\ndef f(a): return g(a) > 0 and a < 9 and g(a) < 5") == """
    B3 g: a =B2
    B4 g: result =B3
    B5 still going =B4>0
    B6 still going =IF(B5,B2<9,FALSE)
    B7 g: a =IF(B6,B2,"")
    B8 g: result =IF(B6,B7,"")
    B9 result =IF(B4>0,IF(B2<9,B8<5,FALSE),FALSE)
    """
}

test "an error in an argument shows, even if the helper doesn't use it" {
  expect verdict("def g(a): return 1\ndef f(a): return g(1 / a)", [:whole(0)]) is :both_fail(_)
}

test "text and truths keep their kinds through a call" {
  source = """
    def is_dry(season, usual="dry"): return season == usual
    def f(season, is_cold): return is_dry(season) + is_cold
    """
  expect verdict(source, [:text(each("dry", "Dry")), :truth(true)]) is :agrees(_)
  expect refusal("def g(a):\n  if a: return 'x'\n  return 1\ndef f(a): return g(a) + 1")
    .starts_with("4: a number is needed")
}

test "a fixed whole number stays so as an argument, and as a result" {
  over = "def over(a, weeks=2):\n  for week in range(weeks): a += week\n  return a\n"
  twice = "def twice(n): return n * 2\n"
  call = each("over(a)", "over(a, 3)", "over(a, weeks=twice(2) + 1)", "a and over(a, twice(1))")
  expect verdict("{over}{twice}def f(a): return {call}", [:whole(1)]) is :agrees(_)
  expect refusal("{over}def f(a): return over(1, a)").starts_with("2: a range needs")

  either = "def either(a):\n  if a: return 1\n  return 2\n"
  expect refusal("{over}{either}def f(a): return over(a, either(a))").starts_with("2: a range")
}

test "arguments that don't fit are refused at the call's line" {
  source = "N = 1\ndef g(a, /, b, c=N, *, d): return a\ndef f(a):\n  return (1 +\n    g(?))"
  expect refusal(source.replace("?", each("1, 2, d=3", "1, d=3, c=2, b=1"))) == "accepted"
  misfit = each(
    "1, d=3",
    "1, 2",
    "1, 2, 3, 4",
    "1, 2, b=2, d=3",
    "a=1, b=2, d=3",
    "1, 2, d=3, e=4",
    "*a, d=3",
    "1, 2, **a",
  )
  expect refusal(source.replace("?", misfit)).starts_with("5: `g` ")
}

test "a call outside any function, or to one that's under way, is refused at its line" {
  expect refusal("def g(): return 1\nN = g()\ndef f(a): return a")
    == "2: `g` can be called only from a function"
  again = each("g(a)", "h(a)", "f(a)")
  source = "def g(a): return h(a)\ndef h(a):\n  return a or {again}\ndef f(a): return g(a)"
  expect refusal(source).starts_with("3: `{again[..1]}` is already under way")
}

test "only a function that's called is translated" {
  other = "def g(a):\n  print(a)\n  return a\n"
  expect cells("{other}def f(a): return a") == "B3 result =B2"
  expect refusal("{other}def f(a): return g(a)").starts_with("2: ")
  expect refusal("def g(a):\n  if a: return 1\ndef f(a): return g(a)")
    == "2: the function can end here with no result"
}

test "a call goes to whatever has that name where it's made" {
  expect verdict("def abs(a): return 7\ndef f(a): return abs(a)", [:whole(1)])
    == :agrees("result = 7")
  expect verdict("def g(a): return abs(a)\ndef f(abs): return g(abs)", [:whole(-1)]) is :agrees(_)
  expect verdict("def g(): return 1\ndef f(): return g()\ndef g(): return 2", []) is :agrees(_)
  expect refusal("def g(a): return a\ndef f(g): return g(1)").starts_with("2: ")
}

test "calls of any depth are translated, or refused with their line" {
  depth = each(50, 57, 58, 59, 60, 90, 190)
  outcome = refusal("def g(a): return a\ndef f(a): return {"g(".repeat(depth)}a{")".repeat(depth)}")
  expect outcome == "accepted" or outcome.starts_with("2: ")
}

test "a chain of helpers is refused where it's longer than Python allows" {
  length = each(900, 1200)
  var source = "def f(a): return g1(a)\n"
  for n in 1..length { source.add("def g{n}(a): return g{n + 1}(a)\n") }
  source.add("def g{length}(a): return a")
  expect refusal(source).starts_with(if length == 900 { "accepted" } else { "1000: " })
}

test "a chain of helpers is refused if its expressions nest too deeply in all" {
  var source = "def f(a): return g1(a)\ndef g200(a): return a\n"
  for n in 1..200 {
    source.add("def g{n}(a): return {"-".repeat(100)}g{n + 1}(a)\n")
  }

  expect refusal(source).ends_with("nested too deeply, so split it into steps")
}

test "a helper's tuple is unpacked, or returned" {
  source = """
    def grow(kg): return kg * 2, kg + 1
    def again(kg): return grow(kg)
    def f(kg):
        feed, kg = again(kg)
        return grow(feed - kg)
    """
  expect cells(source) == """
    B3 again: kg =B2
    B4 grow: kg =B3
    B5 grow: result 1 =B4*2
    B6 grow: result 2 =B4+1
    B7 again: result 1 =B5
    B8 again: result 2 =B6
    B9 feed =B7
    B10 kg =B8
    B11 grow: kg =B9-B10
    B12 grow: result 1 =B11*2
    B13 grow: result 2 =B11+1
    B14 result 1 =B12
    B15 result 2 =B13
    """
  expect verdict(source, [:whole(3)]) == :agrees("result 1 = 4, result 2 = 3")
}

const split = "def split(a, b):\n  if a < 0: return 0, a\n  return a // b, a % b\n"

test "every value is read before any variable changes, however a tuple is unpacked" {
  body = each(
    "a, b = split(a, b)",
    "[b, a] = split(a, b)",
    "(a, b), a = split(a, b), a + b",
    "a, b = b, a = split(a, b)",
    "a, b = split(a, b) if b else (b, a)",
    "if a > 0: return split(a, b) if b else split(b, a)",
    "if b: return split(a, b)",
  )
  source = "{split}def f(a, b):\n  {body}\n  return a, b"
  expect verdict(source, [:whole(each(-7, 7)), :whole(each(0, 2))]) is not :differs(_)
}

test "a call that's assigned to several names is made once" {
  expect cells("def g(): return 1\ndef f():\n  x = y = g()\n  return x")
    == "B2 g: result =1\nB3 x =B2\nB4 y =B2\nB5 result =B3"
}

test "a helper's tuple is refused unless it's unpacked or returned, and its dict always is" {
  statement = each(
    "a, b = a",
    "a, b, c = split(a, b)",
    "a, = split(a, b)",
    "a, *b = split(a, b)",
    "a = split(a, b)",
    "a = split(a, b) + 1",
    "a = split(split(a, b), b)",
    "a, b = split(a, b) if a else 1",
    "a, b = split(a, b) if a else (1, 2, 3)",
    "a, b = a and split(a, b)",
    "if split(a, b): pass",
    "return split(a, b), 1",
    "split(a, b)",
    "return named(a)",
  )
  source = "{split}def named(a): return \{'a': a}\ndef f(a, b):\n  {statement}\n  return a"
  expect refusal(source).starts_with("6: ")
}
