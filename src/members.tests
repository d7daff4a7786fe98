import ./compare { compare }
import ./ponds { read_ponds }
import ./python { Literal, Python, Refusal }
import ./support { cells, refusal, translated, verdict }
import ./translate { translate }

const sample_charts = """
  L = [3, -1.5, 2]
  W = ("dry", 2, True, L)
  N = \{2: 7, -1: 0}
  T = \{"dry": 1, "Wet": 2}
  E = []
  C = [L, N, (0, 1), \{2: 1, -1: 1}, E, \{}]

  """

fn with_charts(expression: Str) -> Text {
  "{sample_charts}def f(a, b, season):\n  return {expression}"
}

fn expect_same_as_python(expression: Str) {
  source = with_charts(expression)
  translation = translated(source)
  for a in [Literal.real(-1.5), :real(2.5)] + List.filled_by(9, n => Literal.whole(n - 2)) {
    for b in -1..=3 {
      for season in ["dry", "wet", "Wet", "d*"] {
        expect compare(source, "f", translation, [a, :whole(b), :text(season)]) is not :differs(_)
      }
    }
  }
}

test "`in` goes by a list's items and a dict's keys" {
  expect_same_as_python(
    each(
      "a in L, a not in N, a in W, a in T, a in E, (a > 0) in W, 2 in N",
      "season in T, season not in W, season in L, season in T.keys(), 'dry' in T",
      "a in N.values(), a in N.keys(), season in T.values()",
      "b in C[a]",
      "a > 0 and a < 6 and b in C[a] and a not in L",
      "N[a] if a in N else T[season] if season in T else -1",
    )
  )
}

test "`get` gives its default for a missing key, and works that out in any case" {
  expect_same_as_python(
    each(
      "N.get(a, 9), T.get(season, b), T.get(a, 0), N.get(season, 'none')",
      "N.get(2, 9), N.get(3, a), T.get('wet', T['Wet'])",
      "N.get(2, 1 / b)",
      "N.get(a, T.get(season, N[b]))",
      "(N if b else T).get(a, b)",
      "b and N.get(a, 1 / b)",
    )
  )
}

test "a number that's all but a key is reported, since spreadsheets vary there" {
  expect verdict("D = \{2: 7}\ndef f(a): return D.get(a, 9)", [:real(2.000_000_000_000_000_4)])
    == :differs("spreadsheets vary here: B4, place of D.get(a, 9), may be 0 or 1")
}

test "len, sum, min and max are Python's" {
  function = each("len", "sum", "min", "max")
  chart = each("L", "N", "N.values()", "N.keys()", "T.values()", "E", "C[a]")
  expect_same_as_python("b > 0 and {function}({chart})")
}

test "sum reads a chart's cells, and len is a plain number" {
  expect cells("L = [1, 2]\ndef f(): return sum(L) / len(L) + round(len(L))").lines()[2..]
    == ["B4 sum(L) =SUM(B2:B3)", "B5 result =B4/2+IF(MOD(2,1)=0.5,2*ROUND(2/2,0),ROUND(2,0))"]
}

test "len, sum, min and max can bound a loop, if they're the same for every pond" {
  source = "L = [1, 3]\nC = [(1, 2), (3, 4)]\nR = [L, [1]]\ndef f(a):\n  for n in range(?): a += n\n  return a"
  bound = each("sum(L)", "min(L)", "max(L)", "len(C[a])", "len(R[1])")
  expect verdict(source.replace("?", bound), [:whole(1)]) is :agrees(_)
  expect refusal(source.replace("?", each("len(R[a])", "sum(C[a])"))).starts_with("5: a range")
}

test "a search, a summary or a method of a chart is refused if it has no spreadsheet form" {
  expression = each(
    "sum(W)",
    "max(T)",
    "min(C)",
    "sum(L, 1)",
    "max(L, default=0)",
    "len(season)",
    "len(L.keys())",
    "a in L.values()",
    "L in C",
    "season in season",
    "L.get(0, 1)",
    "N.get(a)",
    "N.keys()",
    "N.values()[0]",
    "L.index(a)",
    "sorted(L)[0]",
  )
  expect refusal(with_charts(expression)).starts_with("8: ")
  expect refusal("L = [1 if 1 else 'a']\ndef f(season): return season in L").starts_with("2: ")
}

test "`in` and `get` take a list of 366 items, and a dict of 100" {
  items = List.filled_by(366, n => "{n * 2}").join(", ")
  entries = List.filled_by(100, n => "{n * 2}: {n}").join(", ")
  source =
    "L = [{items}]\nD = \{{entries}}\ndef f(a): return a in L, a in D, D.get(a, -1), sum(L), max(D)"
  expect verdict(source, [:whole(each(0, 1, 118, 120, 198, 200, 730, 732))]) is :agrees(_)
}

// Returns the result for a pond whose file spells the grade, or else the line that's refused.
fn found_for(grade: Str, constants: Str, search: Str) -> Text {
  source = "{constants}\ndef f(a, grade):\n  return {search} if a else 0".replace("?", "'{grade}'")
  script = Python.read(source, "f")
  ponds = read_ponds("a,grade\n1,\"{grade}\"", script.parameters)
  translation = translate(script, ponds) catch Refusal(refused) { return "line {refused.line}" }
  :agrees(results) = compare(source, "f", translation, ponds[0].inputs) else return "no agreement"
  results
}

const searches: List<(Text, Text)> = [
  ("C = \{'low': 0, ?: 1}", "C[grade]"),
  ("C = \{'low': 0, ?: 1}", "C.get(grade, 0)"),
  ("C = \{'low': 0, ?: 1}", "int(grade in C)"),
  ("C = [\{'low': 0}, \{?: 1}]", "int(grade in C[a].keys())"),
  ("C = \{1: ?}", "int(grade in C.values())"),
  ("C = [28, 'low', ?]", "1 - (grade not in C)"),
  ("G = ?; C = ['low', G]", "int(grade in C)"),
  ("C = ['low' if 0 else ?]", "int(grade in C)"),
  ("G = ['low', ?]; C = [G[abs(1)]]", "int(grade in C)"),
]

test "a pond that spells a chart's text finds it, or else the script is refused" {
  (constants, search) = each(searches)
  for grade in ["32", "-4", "+7", "007", "3.5", ".5", "1e3", " 32", "32 "] {
    expect found_for(grade, constants, search) == "line 3"
  }

  for grade in ["high", "32%", "3 2", "1,000", "0x10", "e3", "-"] {
    expect found_for(grade, constants, search) == "result = 1"
  }

  for grade in ["5.", "1_000", "1e999", "nan", "inf", "-Infinity", "٣٢"] {
    expect found_for(grade, constants, search) is "line 3" | "result = 1"
  }
}

test "a number is refused among a chart's numerals, but only where those are searched" {
  start = "T = \{'32': 1}\nN = \{0: '32'}\nL = ['32']\ndef f(a, season, is_cold):\n  return "
  refused = each("T[32]", "a and T[32]", "T.get(a / 2, 0)", "32 in L", "T['32'] in N.values()")
  expect refusal(start + refused).starts_with("5: a number can't match")

  accepted = "L[a], N[a], a in N, a in T.values(), T[L[0]], season in L, is_cold in T"
  expect verdict(start + accepted, [:whole(0), :text("32"), :truth(true)]) is :agrees(_)
}

test "a looked-up text refuses a number only if it's the numeral that the key finds" {
  source = "KEY = ['?']\nD = \{'a': 'low', 'b': '32'}\nL = [D[KEY[0]]]\ndef f(a): return a in L"
  expect refusal(source.replace("?", "a")) == "accepted"
  expect refusal(source.replace("?", "b")).starts_with("4: a number can't match")
}
