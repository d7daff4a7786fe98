// Tries each way for an item to be missing, with each way to hand it on and each way to use it.
import ./compare { compare }
import ./python { Literal }
import ./support { cells, retyped, shown, translated, verdict }

const constants = """
  L = [1, 0, 1]
  N = \{0: 5, 1: 6}
  USUAL = \{"right": "dry", "wrong": "Dry"}
  D = \{"dry": 1, "wet": 2}
  ROWS = [(1, 2), (0, 1)]
  ONE = [(1, 2)]
  RAGGED = [(1, 2), (0, 1, 1)]
  TABLES = [\{0: 1, 1: 2}, \{0: 3, 1: 4}]
  PLANS = \{"dry": (1, 2), "wet": (0, 1)}
  def same(x): return x

  """

// The statements are skipped if `a` is negative.
fn script(statements: [Text]) -> Text {
  body = statements.flat_map(each => each.lines().map(line => "    {line}\n")).join("")
  "{constants}def f(a):\n  total = 7\n  if a >= 0:\n{body}  return total"
}

fn expect_no_figure_where_it_stops(source: Str) {
  translation = translated(source)
  expect compare(source, "f", translation, [:whole(-1)]) == :agrees("result = 7")
  expect compare(source, "f", translation, [:whole(5)]) is :both_fail(_)
  for a in [0, 5] {
    expect compare(source, "f", translation, [:whole(a)]) is :agrees(_)
      or shown(translation, "result", [:whole(a)]) == "#N/A"
  }
}

test "a stage that's missing picks no rate" {
  source = """
    STAGE = [0, 0, 2]
    RATES = [0.05, 0.03, 0.01]
    def plan(kg, weeks):
        total = 0
        for week in range(4):
            if week < weeks:
                total += kg * RATES[STAGE[week]]
        return total
    """
  name = each("total", "result")
  expect shown(translated(source), name, [:whole(1000), :whole(4)]) == "#N/A"
  expect shown(translated(source), name, [:whole(1000), :whole(3)]) == "110"
}

test "a misspelled key gives a loop no length, and round no decimals" {
  statement =
    each("for week in range(WEEKS['Winter']): total += kg", "total = round(kg, WEEKS['Winter'])")
  source = """
    WEEKS = \{"winter": 3}
    def plan(kg, is_cold):
        total = 0
        if is_cold:
            {statement}
        return total
    """
  name = each("total", "result")
  expect shown(translated(source), name, [:whole(100), :truth(true)]) == "#N/A"
  expect shown(translated(source), name, [:whole(100), :truth(false)]) == "0"
}

test "a result shows an error if it needs a number that's missing" {
  number = each("L[9]", "D['Dry']", "D[USUAL['wrong']]", "sum(ROWS[9])", "(len(ROWS[a]) - 1)")
  handing_on = each(
    "n = ?",
    "n = 2 * same(?) - 1",
    "n = ROWS[?][1]",
    "if a > 1: n = ?\nelse: n = 1",
    "for n in [?]: pass",
    "for n, _ in enumerate(ONE, ?): pass",
    "n = 0\nfor _ in range(?): n += 1",
  )
  use = each(
    "total += L[n]",
    "total += ROWS[n][0]",
    "total += N[n] + N.get(n, 0)",
    "total += n in L",
    "total = round(total / 8, n)",
    "for week in range(n): total += 1",
    "for week in range(1, n): total += 1",
    "for week in range(n, 3): total += 1",
    "for week in range(0, 3, n): total += 1",
    "for week in range(n):\n  for day in range(week): total += 1",
    "for week in range(n): return 1",
    "for x, week in zip(L, range(n)): total += x",
  )
  expect_no_figure_where_it_stops(script([handing_on.replace("?", number), use]))
}

const chart_uses: List<Text> = [
  "total += row[0]",
  "total += row[a % 2]",
  "total += len(row)",
  "total += max(row)",
  "total += 1 in row",
  "total, _ = row",
  "for x in row: total += x",
  "for x in row: total += 1",
  "for x in row: return 1",
  "for x in row:\n  if a > 2: break\n  total += x",
  "for x in row:\n  if x > 0: total += 1",
  "for n, x in enumerate(row): total += n",
  "for x, y in zip(row, ONE): total += y[0]",
  "for week in range(len(row)): total += L[week]",
  "n = 0\nfor x in row: n += 1\ntotal += same(n)",
]

test "a result shows an error if it needs a chart that's missing" {
  chart = each("ROWS[a]", "ONE[a]", "TABLES[a]", "ROWS[9]", "ROWS[L[9]]", "PLANS[USUAL['wrong']]")
  handing_on = each(
    "row = ?",
    "row = same(?)",
    "row = ? if a > 1 else ONE[0]",
    "if a > 1: row = ?\nelse: row = ONE[0]",
    "for row in [?]: pass",
    "row = PLANS.get('hot', ?)",
  )
  expect_no_figure_where_it_stops(script([handing_on.replace("?", chart), each(chart_uses)]))
}

test "a result shows an error if it loops over a missing chart whose length differs by pond" {
  use = each(chart_uses.filter(each => each.contains("for x") or each.contains("for n")))
  expect_no_figure_where_it_stops(script(["row = RAGGED[a]", use]))
}

test "a result shows an error if its chart goes missing when the manager changes a key" {
  source = script(["row = PLANS[USUAL['right']]", each(chart_uses)])
  expect verdict(source, [:whole(0)]) is :agrees(_)
  expect shown(retyped(source, "USUAL['right']", :text("Dry")), "result", [:whole(0)]) == "#N/A"
}

test "once a misspelled key is corrected in the sheet, it doesn't pick another stage's rate" {
  source = """
    STOCK = \{"nursery": "Fry"}
    STAGE = \{"fry": 0, "grower": 2}
    RATES = [0.05, 0.03, 0.01]
    def plan(kg, is_cold):
        return kg * RATES[STAGE[STOCK["nursery"]]] if is_cold else 0
    """
  pond: List<Literal> = [:whole(1000), :truth(true)]
  expect shown(translated(source), "result", pond) == "#N/A"
  expect shown(translated(source), "result", [:whole(1000), :truth(false)]) == "0"
  expect shown(retyped(source, "STOCK['nursery']", :text("fry")), "result", pond) == "#N/A"
}

test "once a misspelled key is corrected, a result is the script's or is still an error" {
  source = script([
    "n = D[USUAL['wrong']]",
    each(
      "total += L[n - 1]",
      "total += N.get(n, 0)",
      "total = round(total / 8, n)",
      "for week in range(n): total += 1",
      "for week in range(n, n + 1): total += L[week - 1]",
      "for x in RAGGED[n - 1]: total += x",
      "for x in RAGGED[2 - n]: total += x",
    ),
  ])
  key = each("dry", "wet")
  corrected = retyped(source, "USUAL['wrong']", :text(key))
  expect compare(source.replace("Dry", key), "f", corrected, [:whole(0)]) is :agrees(_)
    or shown(corrected, "result", [:whole(0)]) == "#N/A"
}

test "a loop gets a row for its chart's error only if that could miss a result" {
  body = each(
    "for x in ROWS[a]: total += x",
    "for x in RAGGED[a]: total += 1",
    "for x in ROWS[a]:\n  if x > a: return 1",
    "for x in ROWS[0]: total += 1",
    "for x in PLANS.get(a, ONE[0]): total += 1",
    "for week in range(D[USUAL['right']]): total += 1",
  )
  expect not cells(script([body])).contains("stopped")

  expect cells("C = [[], []]\ndef f(a):\n  for x in C[a]: pass\n  return a").lines()[2..]
    == ["B5 stopped at chart for x =IF(B4>=0,FALSE,NA())", "B6 result =IF(B5,NA(),B2)"]
}

test "a result shows the error even if it's returned from inside the function's last loop" {
  source = "{constants}def f(a):\n  for x in ROWS[a]: return 1, x"
  expect verdict(source, [:whole(0)]) == :agrees("result 1 = 1, result 2 = 1")
  expect shown(translated(source), each("result 1", "result 2"), [:whole(5)]) == "#N/A"
}

test "an error that stops one statement reaches the result, whatever is checked after it" {
  stopping = each("for x in ONE[a]: total += 1", "for week in range(len(ONE[a])): total += 1")
  passing = each(
    "for x in ROWS[a % 2]: total += 1",
    "for week in range(len(ROWS[a % 2])): total += 1",
    "x, y = UNEVEN[USUAL['right']]",
  )
  source = "UNEVEN = \{'dry': (1, 2), 'wet': (3,)}\n{script([stopping, passing, passing])}"
  expect cells(source).count("stopped at") == 3
  expect_no_figure_where_it_stops(source)
}

test "an index that may be missing still picks just one item, whatever the others are" {
  statement = each(
    "total += MIXED[a][len(MIXED[a]) - 1]",
    "total += MIXED[a][L[9]]",
    "for week in range(ONE[L[9]][0]): total += 1",
  )
  expect_no_figure_where_it_stops("MIXED = [('dry', 1), ('wet', 2)]\n{script([statement])}")
}

test "a key that's missing gives an error, even in a chart that has nothing to match it" {
  key = each("L[9]", "abs(-L[a] + 1)", "WORDS[a]", "D[USUAL['wrong']]")
  search = each("? in EMPTY", "EMPTY.get(?, 1)", "N.get(?, 1)", "? not in D")
  source = script(["total += {search.replace("?", key)}"])
  expect_no_figure_where_it_stops("EMPTY = \{}\nWORDS = ['dry']\n{source}")
}
