// Changes a figure in the printed sheet, and compares that with a script which has the new figure.
import ./compare { compare }
import ./support { cells, retyped, shown, translated, verdict }

// The constants have a ? for the figure, whose cell has the label. The statements give it to `n`.
data Figure { constants: Text, label: Text, statements: Text }

fn in_a_list(statements: Str) -> Figure {
  Figure { constants: "L = [?]\ndef usual(n=L[0]): return n", label: "L[0]", statements }
}

fn in_a_default(statements: Str) -> Figure {
  constants = "K = ?\nM = K + 1\ndef usual(n=K, m=M): return n, m"
  Figure { constants, label: "K", statements }
}

const in_charts: List<Figure> = [
  in_a_list("n = L[0]"),
  in_a_list("n = sum(L)"),
  in_a_list("n = usual()"),
  in_a_list("n, = L\nn = usual(2 * n - n)"),
  in_a_list("for n in L: pass"),
  in_a_list("for _, n in enumerate(L): pass"),
  in_a_list("for x in L:\n  for n, _ in enumerate(L, x): pass"),
  in_a_list("for x in L:\n  for n in range(x, x + 1): pass"),
  in_a_list("for pair in zip(L, L): _, n = pair"),
  in_a_list("if a > 0: n, = L\nelse: n = 2"),
  Figure { constants: "D = \{'a': ?}", label: "D['a']", statements: "for _, n in D.items(): pass" },
  Figure { constants: "R = (0, ?)\n_, N = R", label: "R[1]", statements: "n = N" },
]

const in_defaults: List<Figure> = [
  in_a_default("n, _ = usual()"),
  in_a_default("_, n = usual()\nn -= 1"),
  in_a_default("n = K\nif a < 0: total, _ = usual()"),
]

fn script(figure: Figure, use: Str) -> Text {
  body = "total = 0\n{figure.statements}\n{use}\nreturn total".replace("\n", "\n  ")
  "{figure.constants}\ndef f(a):\n  {body}"
}

// The figure is 2 when the sheet is printed.
fn expect_follows(figure: Figure, use: Str, changed: Int) {
  template = script(figure, use)
  translation = retyped(template.replace("?", "2"), figure.label, :number(F64(changed)))
  expect compare(template.replace("?", "{changed}"), "f", translation, [:whole(617)]) is :agrees(_)
}

test "a loop's weeks follow a change to the default that starts its range" {
  source = """
    START = 3
    def feed(kg, start=START):
        total = 0
        for week in range(start, start + 2):
            total += kg * week
        return total
    def f(kg):
        return feed(kg)
    """
  expect shown(translated(source), "result", [:whole(100)]) == "700"
  expect shown(retyped(source, "START", :number(10.0)), "result", [:whole(100)]) == "2100"
}

test "a loop's variable follows any change that leaves the number of passes alone" {
  over = each(
    "range(n, n + 3)",
    "range(n + 5, n, -2)",
    "range(1, 1 + 3 * n, n)",
    "range(0, -2 * n, -n)",
    "range(n * n, n * n - 3 * n, -n)",
    "range(n % 2, 6, 2)",
  )
  use = each(
    "for week in {over}: total = total * 10 + week",
    "for _, week in enumerate({over}):\n  if week < a: total = total * 10 + week",
    "for week in {over}:\n  for day in range(week, week + 2): total = total * 10 + day",
  )
  expect_follows(each(in_charts + in_defaults), use, each(2, 7, -3))
}

test "round follows decimals that are looked up in a chart" {
  decimals = each(-2..=3)
  source = "P = \{'kg': {decimals}}\ndef f(a): return round(a / 16, P['kg']), round(a * 5, P['kg'])"
  expect cells(source).contains("ROUND(B4,B3)")
  for a in -50..=50 { expect verdict(source, [:whole(a)]) is :agrees(_) }
}

test "round follows decimals that are unpacked from a chart" {
  source = """
    FEEDS = [(0.0312, 0), (0.0234, 1)]
    def plan(kg):
        total = 0
        for rate, decimals in FEEDS:
            total += round(kg * rate, decimals)
        return total
    """
  expect shown(translated(source), "result", [:whole(617)]) == "33.4"
  expect shown(retyped(source, "FEEDS[0][1]", :number(2.0)), "result", [:whole(617)]) == "33.65"

  no_loop =
    "ROW = (0.0312, 0)\ndef f(kg):\n  rate, decimals = ROW\n  return round(kg * rate, decimals)"
  expect shown(retyped(no_loop, "ROW[1]", :number(2.0)), "result", [:whole(617)]) == "19.25"
}

test "round follows decimals that come from a range whose start is changed" {
  use = "for decimals in range(n, n + 2): total += round(a * 0.03123, decimals)"
  expect_follows(each(in_charts + in_defaults), use, each(2, 0, -1))
}

test "a loop keeps its plain numbers if only its stop has a cell" {
  source = "N = 2\nL = [2]\ndef f(a):\n  first = 1\n  for week in range(?): pass\n  return a"
  bounds = each("1, N + 1", "first, L[0] + 1", "len(L), 3")
  expect cells(source.replace("?", bounds)).lines()[3..5] == ["B6 week =1", "B7 week =2"]
  expect cells(source.replace("?", "N, 4")).lines()[3..5] == ["B6 week =B3", "B7 week =B3+1"]
}

test "a changed chart's value is followed wherever it isn't a loop's length or an index" {
  use = each(
    "total = round(a * 0.03123, n)",
    "total = 1 + round(a * 0.03123, 1 - n)",
    "for decimals in [n, n + 1]: total += round(a * 0.03123, decimals)",
    "total = a // n + a % n + a ** n + max(n, 1)",
    "if n > 1: total = 1",
    "total = n in (2, 3)",
    "for week, x in enumerate([a, a], n): total += week * x",
  )
  expect_follows(each(in_charts), use, each(2, 1, -1))
}

test "a number that a changed key finds isn't counted as 1" {
  (chart, lookup) = each(
    ("\{'sinking': 40}", "EXTRA.get(USUAL['fry'], False)"),
    ("\{'crumble': False, 'sinking': 40}", "EXTRA[USUAL['fry']]"),
  )
  source = "USUAL = \{'fry': 'crumble'}\nEXTRA = {chart}\ndef f(kg): return kg + {lookup}"
  expect shown(translated(source), "result", [:whole(1000)]) == "1000"
  expect shown(retyped(source, "USUAL['fry']", :text("sinking")), "result", [:whole(1000)])
    == "1040"
}

// Each gives `x` the value OLD, or NEW once KEY[0] has been changed.
const keyed: List<(Text, Text)> = [
  ("V = \{'old': OLD, 'new': NEW}", "x = V[KEY[0]]"),
  ("V = \{'new': NEW}", "x = V.get(KEY[0], OLD)"),
  ("V = \{'old': OLD}", "x = V.get(KEY[0], NEW)"),
  ("V = \{'old': [OLD], 'new': [NEW]}", "x = V[KEY[0]][0]"),
  (
    "V = \{'old': \{'new': OLD, 'old': OLD}, 'new': \{'old': NEW, 'new': NEW}}",
    "x = V[KEY[0]][KEY[0]]",
  ),
  ("V = \{'old': [OLD], 'new': [NEW]}", "x, = V[KEY[0]]"),
  ("V = \{'old': [OLD], 'new': [NEW]}", "for x in V[KEY[0]]: pass"),
  ("V = \{'old': OLD, 'new': NEW}\ndef usual(x=V[KEY[0]]): return x", "x = usual()"),
  ("V = \{'old': OLD, 'new': NEW}", "x = V[KEY[0]] if a else OLD"),
]

fn keyed_script(way: (Text, Text), before: Str, after: Str, result: Str) -> Text {
  source =
    "KEY = ['?']\nROW = [7]\nN = \{0: 5, 1: 6, 40: 7}\n{way.0}\ndef f(a):\n  {way.1}\n  {result}"
  source.replace("OLD", before).replace("NEW", after)
}

// Returns "agrees", or else what the result shows.
fn with_new_key(template: Str) -> Text {
  expect verdict(template.replace("?", "old"), [:whole(0)]) is :agrees(_)

  translation = retyped(template.replace("?", "old"), "KEY[0]", :text("new"))
  if compare(template.replace("?", "new"), "f", translation, [:whole(1000)]) is :agrees(_) {
    return "agrees"
  }

  shown(translation, "result", [:whole(1000)])
}

const number_uses: List<Text> = [
  "return a + x",
  "return x > 2",
  "return x == 1",
  "return max(x, 2)",
  "return x or False",
  "return x and a > 0",
  "return 3 if x else 4",
  "return N.get(x, 9)",
]

test "a changed key may find a number in place of true or false, or the reverse" {
  (before, after) = each(("False", "40"), ("True", "0"), ("40", "True"), ("40", "False"))
  use = each(number_uses + ["return x"])
  expect with_new_key(keyed_script(each(keyed), before, after, use)) == "agrees"
}

test "a changed key that finds a text or a chart gives the script's result or an error" {
  (before, after) = each(("40", "'lots'"), ("False", "'lots'"), ("40", "ROW"), ("False", "ROW"))
  use = each(number_uses)

  // A result that may be a whole chart is refused.
  if after == "ROW" and use is "return x or False" | "return x and a > 0" { return }

  outcome = with_new_key(keyed_script(each(keyed), before, after, use))
  expect outcome == "agrees" or outcome.starts_with("#")
}

test "a changed key may find a text or stop finding one, if its value is only returned" {
  (before, after) = each(("40", "'lots'"), ("'lots'", "False"))
  expect with_new_key(keyed_script(each(keyed), before, after, "return x")) == "agrees"
}

test "a changed key that finds a value in place of a chart gives an error" {
  use = each("return x[0]", "return len(x)", "for y in x: a += 1\n  return a")
  expect with_new_key(keyed_script(each(keyed), "ROW", each("2", "3", "'lots'"), use)) == "#N/A"
}

test "a changed key that finds a row that's too long to unpack gives an error" {
  template = keyed_script(keyed[0], "(1, 2)", "(3, 4, 5)", "y, z = x\n  return y + z")
  expect with_new_key(template) == "#N/A"
}

test "a corrected key's value is used as the kind that it is" {
  way: (Text, Text) = ("V = \{'new': NEW, 'other': OLD}", "if not a: return 0\n  x = V[KEY[0]]")
  template = keyed_script(way, each("40", "True"), each("40", "True"), each(number_uses))
  expect with_new_key(template) == "agrees"
}

test "a tuple can still be added up if a changed key puts true in it" {
  template = keyed_script(keyed[0], "40", "True", "for pair in zip([x], [2]): return sum(pair)")
  expect with_new_key(template) == "agrees"
}

test "a formula allows for another kind only where that could give a wrong figure" {
  (after, use, formula) = each(
    ("41", "x > a", "=B12>B2"),
    ("'lots'", "a + x", "=B2+B12"),
    ("False", "x", "=B12"),
    ("False", "a + x", "=B2+IF(ISNUMBER(B12),B12,IF(B12,1,0))"),
  )
  expect cells(keyed_script(keyed[0], "40", after, "return {use}").replace("?", "old"))
    .ends_with("result {formula}")
}
