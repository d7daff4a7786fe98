import ./support { translated, verdict }

test "a sheet agrees with its function" {
  source = "def f(a, *, b, season):\n  return a / b, season"
  expect verdict(source, [:whole(1), :real(0.5), :text("dry")])
    == :agrees("result 1 = 2, result 2 = \"dry\"")
}

test "a sheet that was made from another function differs" {
  wrong = translated("def f(a): return a, a + 1")
  expect compare("def f(a): return a, a - 1", "f", wrong, [:whole(5)])
    == :differs("the sheet has result 1 = 5, result 2 = 6, but the script returns 5, 4")

  other = each("a", "a, a + 1, a", "a, 1 / 0", "a, 1e308 * 10", "a, 'x'", "a, 9 ** 99", "None")
  expect compare("def f(a): return {other}", "f", wrong, [:whole(5)]) is :differs(_)
}

test "an error in any cell has to be one in the script too" {
  source = "def f(a):\n  unused = 1 // a\n  return 2"
  expect verdict(source, [:whole(0)]) is :both_fail(both)
    and both.starts_with("B3, unused, shows #DIV/0!, and the script stops with ZeroDivisionError")
  expect compare("def f(a): return 2", "f", translated(source), [:whole(0)]) is :differs(_)
}

test "whole numbers have to match exactly, and others to nine digits" {
  expect verdict("def f(a): return a * a", [:whole(999_999_999)]) is :differs(_)
  expect not is_match(:whole(2), :number(2.0000000000001), :first)
  expect is_match(:real(2.0), :number(2.0000000000001), :first)
  expect not is_match(:real(2.0), :number(2.00000001), :first)
  expect not is_match(:real(0.0), :number(1e-20), :first)
  expect not is_match(:text("Dry"), :text("dry"), :first)
}

test "no answer from Python is never taken for agreement" {
  Python.run.answer_next(each(:timed_out, :malformed, :canceled))
  expect verdict("def f(a): return a", [:whole(1)]) fails NoAnswer {}
}

// Each result, and the only values that agree with it.
const agreeing: List<(Literal, List<Value>)> = [
  (:truth(true), [:truth(true), :number(1.0)]),
  (:truth(false), [:truth(false), :number(0.0)]),
  (:whole(0), [:number(0.0)]),
  (:whole(1), [:number(1.0)]),
  (:whole(-1), [:number(-1.0)]),
  (:whole(999_999_999_999_998), [:number(999_999_999_999_998.0)]),
  (:whole(999_999_999_999_999), [:number(999_999_999_999_999.0)]),
  (:real(0.0), [:number(0.0)]),
  (:real(1.0), [:number(1.0), :number(1.000_000_000_9), :number(0.999_999_999_1)]),
  (:real(-1.0), [:number(-1.0), :number(-1.000_000_000_9)]),
  (:real(1.000_000_002), [:number(1.000_000_001_1)]),
  (:real(1e-20), [:number(1e-20)]),
  (:text(""), [:text("")]),
  (:text("1"), [:text("1")]),
  (:text("1 "), [:text("1 ")]),
  (:text("TRUE"), [:text("TRUE")]),
]

test "a result agrees with its own value, and with no other result's" {
  for (expected, own) in agreeing {
    for shown in agreeing.flat_map(((_, values)) => values) {
      expect is_match(expected, shown, :first) == own.has(shown)
    }
  }
}

test "a sheet's FALSE differs from the script's True, in any result" {
  sheet = translated("def f(a): return a < 0, a < 0, a < 0")
  expect compare("def f(a): return False, False, False", "f", sheet, [:whole(1)]) is :agrees(_)

  other = each("True, False, False", "False, True, False", "False, False, True")
  expect compare("def f(a): return {other}", "f", sheet, [:whole(1)]) is :differs(_)
}

test "a pond fails in both only if the script stops" {
  expect verdict("def f(a): return a * 1e308", [:whole(10)])
    == :differs("B3, result, shows #NUM!, and the script returns inf")
}

test "a whole number on either side of 64 bits is judged, and doesn't end the run" {
  result = each("2 ** 63 - 1", "2 ** 63 + 1", "-2 ** 63 - 1", "2 ** 64 - 1")
  expect verdict("def f(a): return {result}", [:whole(0)]) is :differs(_)
}

test "a float gets its nine digits even if it has no fraction" {
  // Python has 9999999999.0, and the second working 10000000000.
  expect verdict("def f(a): return a // 0.1", [:whole(1_000_000_000)])
    == :agrees("result = 9999999999")
}

test "a result of 16 digits differs, since a spreadsheet loses the last one" {
  expect verdict("def f(a): return a * 10 + 7", [:whole(123_456_789_012_345)])
    == :differs("the sheet has result = 1234567890123460, but the script returns 1234567890123457")
}

test "a whole number agrees only if 15 digits can hold it, even on the way to a result" {
  a = each(1, -1) * each(12_345_678_901_234, 99_999_999_999_999, 123_456_789_012_345)
  (scale, last) = (each(10, 100), each(0, 1))
  long = "a * {scale} + {last}"
  result = each(long, "{long} - a * {scale}", "({long}) % 10", "{long} > a * {scale}")

  fits = (a * scale + last).abs() < 10.pow(15) or last == 0
  found = verdict("def f(a): return {result}", [:whole(a)])
  expect if fits { found is :agrees(_) } else { found is :differs(_) }
}

type Hundredths = Int where 1 <= it <= 9999
type Bags = Int where 1 <= it <= 200

// In decimals, each is 0 exactly when the stock is n full bags.
const leftovers: List<Text> = [
  "stock % bag",
  "-stock % bag",
  "stock % -bag",
  "stock - n * bag",
  "n * bag - stock",
  "-stock + n * bag",
]

test "a pond agrees just if decimals give the script's answer" (bag: Hundredths, n: Bags) {
  for leftover in leftovers {
    source = "def f(stock, bag, n): return {leftover} == 0"
    for extra in [0, bag / 2] {
      (stock_kg, bag_kg) = (F64.from_decimal(n * bag + extra, -2), F64.from_decimal(bag, -2))
      inputs: List<Literal> = [:real(stock_kg), :real(bag_kg), :whole(n)]
      answer = Python.run(source, "f", inputs.map(input => some(input)))
      is_as_in_decimals = answer == :ok(:returned([:truth(extra == 0)]))
      expect (verdict(source, inputs) is :agrees(_)) == is_as_in_decimals
    }
  }
}

test "in the second working alone, a float may be out by a billionth" {
  expect is_match(:real(each(1e-9, -1e-9)), :number(0.0), :second)
  expect not is_match(:real(1e-9), :number(0.0), :first)
  expect not is_match(:real(1.1e-9), :number(0.0), :second)
  expect not is_match(:whole(0), :number(1e-20), :second)
  expect is_match(:real(1e12), :number(1e12 + 1.0), :second)
}

test "a pond that varies is reported at the first cell where the workings part" {
  rest = each(
    "return left * 1e20",
    "return 'short' if left else 'fed'",
    "return 1 if left else 0",
    "unused = 1 / left\n  return 1",
    "loose = 1 % 0.1\n  return loose",
  )
  expect verdict("def f(a):\n  fed = a + 0.2\n  left = fed - 0.3\n  {rest}", [:real(0.1)])
    == :differs("spreadsheets vary here: B4, left, may be 5.551115123125783E-17 or 0")
}

test "the cell where the workings part may have an error in the second" {
  expect verdict("def f(a): return 1 / (a + 0.2 - 0.3) > 0", [:real(0.1)])
    == :differs("spreadsheets vary here: B3, result, may be TRUE or #DIV/0!")
}
