import ./support { refusal, translated, verdict }

// a is B2, b is B3, season is B4 and is_cold is B5.
fn returning(expression: Str) -> Text { "def f(a, b, season, is_cold):\n  return {expression}" }

fn written(expression: Str) -> Text {
  sheet = translated(returning(expression)).sheet
  sheet.cells[sheet.cells.size - 1].formula.written()
}

test "each arithmetic operator has its formula" {
  expect written("(a + b) * 2.5 - a / -4") == "=(B2+B3)*2.5-B2/-4"
  expect written("a // b") == "=ROUND((B2-MOD(B2,B3))/B3,0)"
  expect written("a // (b * 2)") == "=ROUND((B2-MOD(B2,B3*2))/(B3*2),0)"
  expect written("-a % b") == "=MOD(-B2,B3)"
  expect written("-a ** 2") == "=-POWER(B2,2)"
  expect written("a ** b") == "=IF(AND(B2=0,B3=0),1,POWER(B2,B3))"
}

test "true and false count as 1 and 0, but text isn't a number" {
  expect written("a * is_cold") == "=B2*IF(B5,1,0)"
  expect refusal(returning("season * 2")) == "2: a number is needed here, but this is text"
}

test "a comparison, a chain of them and `in` each have their formula" {
  expect written("a <= b + 1") == "=B2<=B3+1"
  expect written("0 < a <= b != 9") == "=AND(0<B2,B2<=B3,B3<>9)"
  expect written("(a > b) == is_cold") == "=IF(B2>B3,1,0)=IF(B5,1,0)"
  expect written("a not in (1, b)") == "=NOT(OR(B2=1,B2=B3))"
  expect written("a in \{1, b}") == "=OR(B2=1,B2=B3)"
}

test "text is compared exactly, and only with text" {
  expect written("season == 'dry'") == "=EXACT(B4,\"dry\")"
  expect written("season != 'dry'") == "=NOT(EXACT(B4,\"dry\"))"
  expect refusal(returning(each("season < 'dry'", "season == 1", "not season", "a in ()")))
    .starts_with("2: ")
}

test "`and`, `or` and chains stop early if the rest could fail" {
  expect written("a > 0 and is_cold and b < 2") == "=AND(B2>0,B5,B3<2)"
  expect written("b != 0 and a / b > 1") == "=IF(B3<>0,B2/B3>1,FALSE)"
  expect written("not (b == 0 or a % b)") == "=NOT(IF(B3=0,TRUE,MOD(B2,B3)<>0))"
  expect written("0 < b < a / b") == "=IF(0<B3,B3<B2/B3,FALSE)"
}

test "an error in an operand that Python skips doesn't reach the cell" {
  failing = each(
    "b + b",
    "-b - b",
    "b * b",
    "1 / a",
    "-(1 / a)",
    "1 // a",
    "1 % a",
    "a ** -1",
    "math.sqrt(-b)",
    "math.exp(b)",
    "math.log(a)",
    "math.log10(a)",
    "abs(1 / a)",
    "(not 1 / a)",
    "(1 if a else 1 / a)",
  )
  for form in ["a != 0 and ? > 0", "a == 0 or 0 < ?", "0 < a < ?", "not (a and ?)", "a and ?"] {
    source = "import math\ndef f(a, b): return {form.replace("?", failing)}"
    expect verdict(source, [:whole(0), :real(1e308)]) is :agrees(_)
  }
}

test "`and` and `or` give one of their operands" {
  expect written("a or 0.02") == "=IF(B2<>0,B2,0.02)"
  expect written("a and b") == "=IF(B2<>0,B3,B2)"
}

test "a choice between two kinds can be returned, but not calculated with" {
  expect written("'none' if is_cold else a") == "=IF(B5,\"none\",B2)"
  expect refusal(returning("('none' if is_cold else a) + 1"))
    == "2: a number is needed here, but this is a different kind of value in each branch"
  expect refusal(returning("not ('none' if is_cold else a)"))
    .starts_with("2: true or false is needed here")
}

fn nested(before: Str, after: Str, depth: Int) -> Text {
  before.repeat(depth) + "a" + after.repeat(depth)
}

test "a formula is refused just beyond each of a spreadsheet's limits" {
  expect refusal(returning(nested("abs(", ")", 64))) == "accepted"
  expect refusal(returning(nested("abs(", ")", 65))).contains("more than 64 nested functions")
  expect refusal(returning("min(a{",a".repeat(254)})")) == "accepted"
  expect refusal(returning("min(a{",a".repeat(255)})")).contains("more than 255 arguments")
  expect refusal(returning("'{"x".repeat(255)}'")) == "accepted"
  expect refusal(returning("'{"x".repeat(256)}'")).contains("more than 255 characters")
  expect refusal(returning(nested("round(", ")", 60)))
    == "2: the formula would have more than 8,192 characters, so split this into steps"
}

test "a formula can have 8,192 characters, and no more" {
  texts = "'{"é".repeat(200)}', ".repeat(38)
  expect written("season in ({texts}'{"x".repeat(81)}')").char_count() == 8192
  expect refusal(returning("season in ({texts}'{"x".repeat(82)}')")).contains("8,192")
}

test "functions count as nested even with an operator between them" {
  (before, after) = each(("abs(abs(-", "))"), ("abs(abs(1 + ", "))"), ("abs(abs(", " + 1))"))
  expect refusal(returning(nested(before, after, 33))).contains("more than 64 nested functions")
}

test "a branch's IF counts toward the limit" {
  source = "def f(a):\n  if a:\n    a = {nested("abs(", ")", 64)}\n  return a"
  expect refusal(source).starts_with("3: the formula would have more than 64")
}

table Nesting | before: Str    | after: Str {
  sum         | ""             | "+a"
  sign        | "-"            | ""
  call        | "min(1,"       | ")"
  chain       | "a<"           | ""
  comparison  | "(0<"          | ")"
  group       | "(0 in ["      | "])"
  logic       | "a and "       | ""
  choice      | "1 if a else " | ""
  attribute   | ""             | ".b"
  lookup      | "a["           | "]"
  get         | "a.get(1, "    | ")"
  contains    | "(1 in "       | ".keys())"
  summary     | "len("         | ")"
}

test "an expression of any depth is translated, or refused with its line" {
  nesting = each(Nesting.all)
  depth = each(60, 90, 115, 116, 117, 118, 130, 900, 20_000)
  outcome = refusal(returning(nested(nesting.before, nesting.after, depth)))
  expect outcome == "accepted" or outcome.starts_with("2: ")
}
