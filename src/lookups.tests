import ./helpers { cells, refusal, translated, verdict }

test "each of a chart's values has one cell, which a fixed lookup reads" {
  source = """
    FCR = \{"floating": 1.8, "it's": 2.1}
    CHART = [(15, 0.005), \{-1: "x", 7: [round(1 + 0.25), 4]}, FCR]
    def f(a):
        return FCR["it's"] * CHART[0][-1], CHART[-2][7][1], CHART[2]["floating"]
    """
  expect cells(source) == """
    B3 FCR['floating'] =1.8
    B4 FCR["it's"] =2.1
    B5 CHART[0][0] =15
    B6 CHART[0][1] =0.005
    B7 CHART[1][-1] ="x"
    B8 CHART[1][7][0] before rounding =1+0.25
    B9 CHART[1][7][0] =IF(MOD(B8,1)=0.5,2*ROUND(B8/2,0),ROUND(B8,0))
    B10 CHART[1][7][1] =4
    B11 result 1 =B4*B6
    B12 result 2 =B10
    B13 result 3 =B3
    """
  expect verdict(source, [:whole(1)]) is :agrees(_)
}

test "a dict's keys are all texts or all whole numbers, and none is repeated" {
  entry =
    each("1: 3", "0x1: 3", "'a': 3", "2.0: 3", "True: 3", "N: 3", "(2, 3): 4", "None: 3", "**N")
  expect refusal("N = 2\nD = [\{1: 2,\n  {entry}}]\ndef f(a): return a").starts_with("3: ")
  expect refusal("D = \{'a': 1, 'A': 2,\n  'a': 3}\ndef f(a): return a")
    == "2: the chart has the key 'a' twice"
}

test "a chart or a row of one can be given a name, passed or returned by a helper" {
  source = """
    CHART = [[1, 2], [3, 4, 5]]
    LAST = CHART[-1]
    def row(chart, n): return chart[n]
    def f(a):
        first = row(CHART, 0)
        for n in LAST: a = a * 10 + n
        return a, first[1], row(first, 0), len(row(CHART, 1))
    """
  expect verdict(source, [:whole(1)])
    == :agrees("result 1 = 1345, result 2 = 2, result 3 = 1, result 4 = 3")
}

test "a chart's whole number can fix a loop's length or an index" {
  source = "L = [2, 0]\ndef f(a):\n  for n in range(L[0]): a += L[L[n] - 1]\n  return a + n"
  expect verdict(source, [:whole(1)]) == :agrees("result = 2")
}

test "a loop's item that has a lookup gets a row above the loop" {
  source = "L = [2]\ndef f(a):\n  n = L[0]\n  for x in [n * 2, len(L) + 1]: pass\n  return x"
  expect cells(source)
    == "B3 L[0] =2\nB4 n =B3\nB5 item 1 for x =B4*2\nB6 x =B5\nB7 x =1+1\nB8 result =B7"
}

const two_charts = "L = [1, 2]\nD = \{'a': L, 'b': 'x'}\n"

test "a fixed item that's missing is refused, unless a test may skip it" {
  lookup = each("L[2]", "L[-3]", "L['a']", "D['A']", "D[0]", "D['a'][2]", "D['c'][0]")
  expect refusal("{two_charts}def f(a):\n  return {lookup}").starts_with("4: `")

  body = each(
    "if a: a = ? + 1",
    "if a == 0: return 0\n  a = ?",
    "a = a and ?",
    "a = a != 0 and ? > 1",
    "a = 0 < a < ?",
    "a = (? if a else 2) * 2",
    "if a and ? == 'x': a = 1",
    "if a:\n    for n in range(0, 3, ?): a += L[n]",
  )
  source = "{two_charts}def f(a):\n  {body.replace("?", lookup)}\n  return a"
  expect verdict(source, [:whole(0)]) is :agrees(_)
  expect verdict(source, [:whole(1)]) is :both_fail(_)
}

test "a chart can't be changed, or used as a value" {
  statement = each(
    "D['a'] = 3",
    "D['a'][0] += 1",
    "a, L[0] = 1, 2",
    "del L[0]",
    "L.append(3)",
    "a = L.pop()",
    "a = D.setdefault('c', 1)",
    "a = L; a += L",
    "a = L == L",
    "if L: pass",
    "return D['a']",
    "return 1, L if a else 1",
    "return a or L",
    "a = D['b'][0]",
    "a = [1, 2][0]",
  )
  expect refusal("{two_charts}def f(a):\n  {statement}\n  return a").starts_with("4: ")
  expect refusal("{two_charts}{each("D['a'] = 3", "D = 3", "L += [3]")}\ndef f(a): return a")
    .starts_with("3: ")
}

test "a chart of any depth is translated, or refused with its line" {
  (before, after) = each(("[", "]"), ("\{1: ", "}"), ("-", ""))
  depth = each(58, 59, 60, 61, 118, 119, 120, 190)
  chart = "[{before.repeat(depth)}N{after.repeat(depth)}]"
  outcome = refusal("N = 1\nL = {chart}\ndef f(a): return a")
  expect outcome == "accepted" or outcome.starts_with("2: ")
}
