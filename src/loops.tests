import ./python { Literal }
import ./support { cells, refusal, verdict }

test "a loop unpacks each row of a chart" {
  source = """
    CHART = [(15, 0.005), (20, 0.015)]
    def f(temp):
        for limit, rate in CHART:
            if temp < limit: return rate
        return 0
    """
  expect cells(source).lines()[4..] == [
    "B7 limit =B3",
    "B8 rate =B4",
    "B9 if temp < limit (pass 1) =B2<B7",
    "B10 result (pass 1) =IF(B9,B8,\"\")",
    "B11 limit =IF(B9,B7,B5)",
    "B12 rate =IF(B9,B8,B6)",
    "B13 if temp < limit (pass 2) =IF(B9,FALSE,B2<B11)",
    "B14 result (pass 2) =IF(B13,B12,B10)",
    "B15 result =IF(OR(B9,B13),B14,0)",
  ]
}

// Each pass leaves its mark on the result, in order.
fn looping(heading: Str, mark: Str) -> Text {
  """
    L = [3, 1, 2]
    D = \{4: 5, -1: 7}
    E = \{8: 9}
    T = \{"dry": (1, 2), "wet": (3, 4)}
    R = [[1], [], [2, 3, 4], [5, 6]]
    P = [[(1, 2)], [(3, 4), (5, 6)], [], [D]]
    def row(n): return R[n]
    def f(a, b):
        total = 0
        for {heading}:
            total = total * 10 + {mark}
            if total == b: break
        return total
    """
}

test "a loop goes over a chart in Python's order, even one whose length differs by pond" {
  (heading, mark) = each(
    ("x in D", "x + D[x]"),
    ("x in D.keys()", "x"),
    ("x in D.values()", "x"),
    ("k, x in D.items()", "k * x"),
    ("k, (x, y) in T.items()", "(k == 'dry') + x - y + T[k][0]"),
    ("n, x in enumerate(L)", "n * x + L[n]"),
    ("n, x in enumerate(L, 1)", "n * x"),
    ("n, x in enumerate(L, start=L[0] - 5)", "L[n] * x"),
    ("n, x in enumerate(L, a)", "n * x"),
    ("x, y in zip(L, D)", "x - y"),
    ("x, in zip(L)", "x"),
    ("n, (x, [k, y]) in enumerate(zip(L, D.items()))", "n + x * k - y"),
    ("x, n in zip([a, b], range(9))", "x + n"),
    ("pair in zip(L, D.values())", "pair[0] - pair[a % 2] + sum(pair) + len(pair)"),
    ("entry in enumerate(T.items(), a)", "entry[0] + entry[1][1][0]"),
    ("each in R", "len(each) + sum(each)"),
    ("x, y in [T['wet'], D]", "x - y"),
    ("x in R[a]", "x"),
    ("x in row(a)", "x"),
    ("x in (L if a else R[a])", "x"),
    ("x in T.get('hot', R[a])", "x"),
    ("n, x in enumerate(R[a])", "n + x"),
    ("x, y in zip(R[a], R[a - 1])", "x * y"),
    ("x, y in P[a]", "x - y"),
    ("k, x in (D if a else E).items()", "k * x"),
  )
  pond: List<Literal> = [:whole(each(-1..=3)), :whole(each(2, 99))]
  expect verdict(looping(heading, mark), pond) is :agrees(_)
}

test "a loop shows an error where Python can't start it" {
  heading = each("x in R[a]", "n, x in enumerate(R[1], a / 2)", "n, x in enumerate(L, a + 0.5)")
  expect verdict(looping(heading, "x"), [:whole(4), :whole(0)]) is :both_fail(_)
}

test "a chart's whole numbers, and enumerate's, can bound an inner loop" {
  source = "C = [(2, 1), (0, 3)]\ndef f(a):\n  for n, (x, y) in enumerate(C, 1):\n    for m in range(x, y + n): a += m\n  return a"
  expect verdict(source, [:whole(0)]) == :agrees("result = 10")
}

test "a loop's variable keeps the value of the last pass that was made" {
  source = "R = [[1], [2, 3], [4, 5, 6]]\ndef f(a):\n  for x in R[a]: pass\n  return x"
  expect verdict(source, [:whole(each(0..3))]) is :agrees(_)
  expect refusal(source.replace("[1]", "[]")) == "4: `x` may have no value here"
}

test "a tuple from a pass that's skipped shows no error" {
  source = """
    L = [1, 2, 3]
    def f(a):
        for pair in enumerate(L, a):
            if pair[0] > 2: break
        return 3 in pair, max(pair), pair[a % 2]
    """
  expect verdict(source, [:whole(each(-1..=3))]) is :agrees(_)
}

test "a looked-up row can be unpacked" {
  source = "C = [(1, 2), (3, 4)]\nX, Y = C[1]\ndef f(a):\n  a, b = C[a] if a < 2 else C[0]\n  return a, b, X, Y"
  expect verdict(source, [:whole(each(-2..=2))]) is :agrees(_)
}

test "a loop is refused if its heading has no spreadsheet form, or its rows don't unpack" {
  heading = each(
    "x, y in L",
    "x, y in R",
    "x, y in zip(L, L, L)",
    "x, *y in T.values()",
    "x, y in L.items()",
    "x in L.values()",
    "x in D.items(1)",
    "x in L[0]",
    "x in zip()",
    "x in zip(L, a)",
    "x in zip(L, L, strict=True)",
    "x in enumerate(L, 1, 2)",
    "x in enumerate(L, step=2)",
    "x in reversed(L)",
    "L[0] in L",
    "x, y in [R[a]]",
  )
  expect refusal(looping(heading, "1")).starts_with("10: ")
}

test "a loop's heading of any depth is translated, or refused with its line" {
  (before, after) = each(("zip(", ")"), ("enumerate(", ")"), ("enumerate(", ", 1)"))
  depth = each(55, 60, 65, 115, 118, 120, 190)
  (over, target) =
    ("{before.repeat(depth)}L{after.repeat(depth)}", "{"(".repeat(depth)}x{",)".repeat(depth)}")
  outcome = refusal(looping(each("x in {over}", "{target} in L"), "1"))
  expect outcome == "accepted" or outcome.starts_with("10: ")
}
