import ./compare { compare }
import ./python { Literal }
import ./support { cells, refusal, translated, verdict }

test "each of a chart's values has one cell, which a fixed lookup reads" {
  source = """
    FCR = \{"floating": 1.8, "it's": 2.1}
    CHART = [(15, 0.005), \{-1: "x", 7: [round(1 + 0.25), 4]}, FCR]
    def f(a):
        return FCR["it's"] * CHART[0][-1], CHART[-2][7][1], CHART[2]["floating"]
    """
  expect cells(source) == """
    B3 FCR['floating'] =1.8
    B4 FCR["it's"] =2.1
    B5 CHART[0][0] =15
    B6 CHART[0][1] =0.005
    B7 CHART[1][-1] ="x"
    B8 CHART[1][7][0] before rounding =1+0.25
    B9 CHART[1][7][0] =IF(MOD(B8,1)=0.5,2*ROUND(B8/2,0),ROUND(B8,0))
    B10 CHART[1][7][1] =4
    B11 result 1 =B4*B6
    B12 result 2 =B10
    B13 result 3 =B3
    """
  expect verdict(source, [:whole(1)]) is :agrees(_)
}

test "a dict's keys are all texts or all whole numbers, and none is repeated" {
  entry =
    each("1: 3", "0x1: 3", "'a': 3", "2.0: 3", "True: 3", "N: 3", "(2, 3): 4", "None: 3", "**N")
  expect refusal("N = 2\nD = [\{1: 2,\n  {entry}}]\ndef f(a): return a").starts_with("3: ")
  expect refusal("D = \{'a': 1, 'A': 2,\n  'a': 3}\ndef f(a): return a")
    == "2: the chart has the key 'a' twice"
}

test "a chart or a row of one can be given a name, passed or returned by a helper" {
  source = """
    CHART = [[1, 2], [3, 4, 5]]
    LAST = CHART[-1]
    def row(chart, n): return chart[n]
    def f(a):
        first = row(CHART, 0)
        for n in LAST: a = a * 10 + n
        return a, first[1], row(first, 0), len(row(CHART, 1))
    """
  expect verdict(source, [:whole(1)])
    == :agrees("result 1 = 1345, result 2 = 2, result 3 = 1, result 4 = 3")
}

test "a chart's whole number can fix a loop's length or an index" {
  source = "L = [2, 0]\ndef f(a):\n  for n in range(L[0]): a += L[L[n] - 1]\n  return a + n"
  expect verdict(source, [:whole(1)]) == :agrees("result = 2")
}

test "a loop's item that has a lookup gets a row above the loop" {
  source = "L = [2]\ndef f(a):\n  n = L[0]\n  for x in [n * 2, len(L) + 1]: pass\n  return x"
  expect cells(source)
    == "B3 L[0] =2\nB4 n =B3\nB5 item 1 for x =B4*2\nB6 x =B5\nB7 x =1+1\nB8 result =B7"
}

const two_charts = "L = [1, 2]\nD = \{'a': L, 'b': 'x'}\n"

test "a fixed item that's missing is refused, unless a test may skip it" {
  lookup = each(
    "L[2]",
    "L[-3]",
    "L['a']",
    "D['A']",
    "D[0]",
    "D['a'][2]",
    "D['c'][0]",
    "L[0.5]",
    "L[2 / 2]",
  )
  expect refusal("{two_charts}def f(a):\n  return {lookup}").starts_with("4: `")

  body = each(
    "if a: a = ? + 1",
    "if a == 0: return 0\n  a = ?",
    "a = a and ?",
    "a = a != 0 and ? > 1",
    "a = 0 < a < ?",
    "a = (? if a else 2) * 2",
    "if a and ? == 'x': a = 1",
    "if a:\n    for n in range(0, 3, ?): a += L[n]",
  )
  source = "{two_charts}def f(a):\n  {body.replace("?", lookup)}\n  return a"
  expect verdict(source, [:whole(0)]) is :agrees(_)
  expect verdict(source, [:whole(1)]) is :both_fail(_)
}

test "a chart can't be changed, or used as a value" {
  statement = each(
    "D['a'] = 3",
    "D['a'][0] += 1",
    "a, L[0] = 1, 2",
    "del L[0]",
    "L.append(3)",
    "a = L.pop()",
    "a = D.setdefault('c', 1)",
    "a = L; a += L",
    "a = L == L",
    "if L: pass",
    "return D['a']",
    "return 1, L if a else 1",
    "return a or L",
    "a = D['b'][0]",
    "a = D[-'b']",
    "a = [1, 2][0]",
  )
  expect refusal("{two_charts}def f(a):\n  {statement}\n  return a").starts_with("4: ")
  expect refusal("{two_charts}{each("D['a'] = 3", "D = 3", "L += [3]")}\ndef f(a): return a")
    .starts_with("3: ")
}

test "a chart of any depth is translated, or refused with its line" {
  (before, after) = each(("[", "]"), ("\{1: ", "}"), ("-", ""))
  depth = each(58, 59, 60, 61, 118, 119, 120, 190)
  chart = "[{before.repeat(depth)}N{after.repeat(depth)}]"
  outcome = refusal("N = 1\nL = {chart}\ndef f(a): return a")
  expect outcome == "accepted" or outcome.starts_with("2: ")
}

test "an index may differ from pond to pond" {
  expect cells("RATES = [1, 2, 3]\ndef f(month): return 2 * RATES[month - 1]").lines()[3..] == [
    "B6 key for RATES[month - 1] =B2-1",
    "B7 place of RATES[month - 1] =IF(AND(MOD(B6,1)=0,MOD(B2,1)=0,B6>=-3,B6<3),MOD(B6,3)+1,0)",
    "B8 value of RATES[month - 1] =IF(B7=0,NA(),INDEX(B3:B5,B7))",
    "B9 result =2*B8",
  ]
}

test "a dict's key may differ from pond to pond" {
  expect cells("D = \{'a': 1, 'b': 2}\ndef f(season): return D[season]").lines()[2..] == [
    "B5 place of D[season] =IF(EXACT(B2,\"a\"),1,IF(EXACT(B2,\"b\"),2,0))",
    "B6 value of D[season] =IF(B5=0,NA(),INDEX(B3:B4,B5))",
    "B7 result =B6",
  ]
}

const near_misses: List<Literal> = [
  :real(0.5),
  :real(-0.5),
  :real(1.000_000_000_000_000_2),
  :real(0.999_999_999_999_999_9),
  :real(-1e-20),
  :real(1e300),
  :whole(999_999_999_999_999),
]

test "a lookup gives the script's item or an error, and never a neighbor" {
  chart = each(
    "[[10, 11, 12], [20, 21], [], [40, 41, 42]]",
    "[(10, 11), (20, 21), (30, 31)]",
    "\{-1: [10, 11], 2: [20], 0: [30, 31, 32]}",
    "[\{1: 10, 0: 11}, \{0: 20, 1: 21}, \{0: 30, 1: 31}, \{-1: 40}, \{}]",
    "[ROW, \{'o': 20}, \{1: 30}, ROW, [round(50.25), 51]]",
  )
  lookup = each("C[a][b]", "C[a][1] + C[0][b]", "(C[0] if a else ROW)[b]", "C[ROW[b]][a]")
  source = "ROW = [1, -1]\nC = {chart}\ndef f(a, b): return {lookup}"
  translation = translated(source)
  keys = List.filled_by(12, n => Literal.whole(n - 6)) + near_misses
  for a in keys {
    for b in keys {
      expect compare(source, "f", translation, [a, b]) is not :differs(_)
    }
  }
}

test "text matches exactly, in case too, with no wildcards" {
  source = "D = \{'float': 1, 'Float': 2, 's*': 3, '': 4, '1': 5}\ndef f(season): return D[season]"
  expect verdict(source, [:text(each("float", "Float", "s*", "", "1"))]) is :agrees(_)
  expect verdict(source, [:text(each("FLOAT", "f*", "fl?at", "sink", "float "))]) is :both_fail(_)
}

test "a key of another kind is missing, though True is 1" {
  source =
    "L = [5, 6]\nN = \{1: 5}\nT = \{'1': 5}; W = \{'a': 5}\ndef f(a, season, is_cold): return "
  pond: List<Literal> = [:whole(1), :text("1"), :truth(true)]
  expect verdict(source + each("L[season]", "N[season]", "W[a]", "T[is_cold]"), pond)
    is :both_fail(_)
  expect verdict(source + each("L[is_cold]", "N[is_cold]", "L[a > 1]", "N[a / 1]"), pond)
    is :agrees(_)
  expect refusal(source + each("L[L]", "T[a]", "N[a if a else season]")).starts_with("4: ")
}

test "a chart's items may be of several kinds, if that can't matter" {
  source = "C = [('dry', 2, [3, 4]), ('wet', 5, [6])]\ndef f(a): return "
  expect verdict(source + "C[a][0] == 'dry', C[a][1] * C[a][2][a - 1]", [:whole(each(0, 1))])
    is :agrees(_)
  expect refusal(source + each("C[0][a]", "C[0][a] + 1", "C[0][a][0]")).starts_with("2: ")
}

test "a lookup that's skipped shows no error" {
  body = each(
    "if a < 2: a = ?",
    "a = a < 2 and ? > 1",
    "a = a >= 2 or ? > 1",
    "a = ? if a < 2 else 0",
    "a = a < 2 < ?",
  )
  source = "C = [[3], [4, 5]]\ndef f(a):\n  {body.replace("?", "C[a][a]")}\n  return a"
  expect verdict(source, [:whole(each(0..4))]) is :agrees(_)
}

fn listed(count: Size, item: fn(Int) -> Text) -> Text {
  List.filled_by(count, n => item(n)).join(", ")
}

test "a pond can look up a list of 366 items, at any level" {
  (item, inner) = each(("N", ""), ("(0, N)", "[1]"), ("(0, N)", "[b]"), ("\{N: N}", "[a % 366]"))
  source = "C = [{listed(366, n => item.replace("N", "{n}"))}]\ndef f(a, b): return C[a]{inner}"
  translation = translated(source)
  for a in [0, 1, 39, 40, 41, 325, 326, 365, -1, -366] {
    expect compare(source, "f", translation, [:whole(a), :whole(1)])
      == :agrees("result = {a.floor_mod(366)}")
  }

  expect compare(source, "f", translation, [:whole(366), :whole(1)]) is :both_fail(_)
}

test "a pond can look up a dict of 100 items, however long its keys" {
  stem = each("k", "\"".repeat(253))
  source = "D = \{{listed(100, n => "'{stem}{n}': {n}")}}\ndef f(season): return season != '' and D[season]"
  translation = translated(source)
  for n in 0..100 {
    expect compare(source, "f", translation, [:text("{stem}{n}")]) == :agrees("result = {n}")
  }

  expect compare(source, "f", translation, [:text(stem)]) is :both_fail(_)
}

test "a float is no index, even where it comes out whole" {
  index = each(
    "a / 1",
    "a * 1.0",
    "a // 5",
    "a - a",
    "abs(a) // 5",
    "round(a, 0)",
    "float(0 * a)",
    "min(a // 5, 2.0)",
    "pow(a, 0)",
    "n",
    "min(a // 5, 1)",
    "max(1, a // 5)",
    "a // 5 or 1",
    "g(a)",
    "a // 5 if a else 0.0",
    "int(a / 5)",
    "round(a) // 5",
  )
  source = "L = [5, 6, 7]\ndef g(a): return a // 5\ndef f(a):\n  n = -a // 5\n  return L[{index}]"
  a: Literal = each(:whole(0), :whole(2), :whole(7), :real(1.5), :real(7.5))
  expect verdict(source, [a]) is not :differs(_)
}
