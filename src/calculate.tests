import ./formula { number, truth }

fn call(function: Function, numbers: [F64]) -> Outcome {
  outcome_of(:call(function, numbers.map(x => number(x))), [], :first)
}

fn gives(x: F64) -> Outcome { :value(:number(x)) }

test "each cell is worked out from those above it, and errors spread" {
  var sheet = Sheet(["kg", "days"])
  _ = sheet.add(Cell { label: "a day", line: 2, formula: :infix(:divide, :cell(0), :cell(1)) })
  _ = sheet.add(Cell { label: "negated", line: 3, formula: :negate(:cell(2)) })
  expect calculate(sheet, [:number(9.0), :number(2.0)], :first)[3] == gives(-4.5)
  expect calculate(sheet, [:number(9.0), :number(0.0)], :first)[3] == :error(:division_by_zero)
}

test "an input with no value has its default, which is worked out after the constants" {
  var sheet = Sheet(["kg", "rate"])
  _ = sheet.add(Cell { label: "PERCENT", line: 1, formula: number(25.0) })
  sheet.set_defaults(Map.of_pairs([(1, Formula.infix(:divide, :cell(2), number(100.0)))]))
  _ = sheet.add(Cell { label: "feed", line: 3, formula: :infix(:multiply, :cell(0), :cell(1)) })
  expect calculate(sheet, [:number(8.0), none], :first)
    == [gives(8.0), gives(0.25), gives(25.0), gives(2.0)]
  expect calculate(sheet, [:number(8.0), :number(0.0)], :first)
    == [gives(8.0), gives(0.0), gives(25.0), gives(0.0)]
}

test "IF skips the other branch, but AND and OR don't stop early" {
  broken = Formula.infix(:less, :infix(:divide, number(1.0), number(0.0)), number(1.0))
  expect outcome_of(:call(:branch, [truth(false), broken, number(2.0)]), [], :first) == gives(2.0)
  expect outcome_of(:call(:all_of, [truth(false), broken]), [], :first) == :error(:division_by_zero)
  expect outcome_of(:call(:any_of, [truth(true), broken]), [], :first) == :error(:division_by_zero)
}

test "ISNUMBER is FALSE for anything but a number, even an error" {
  other: Formula = each(truth(true), :constant(:text("1")), :call(:not_available, []))
  expect outcome_of(:call(:is_number, [other]), [], :first) == :value(:truth(false))
  expect call(:is_number, [0.0]) == :value(:truth(true))
}

// These are the examples in Excel's own help.
test "functions give their documented answers" {
  expect call(:int, [8.9]) == gives(8.0) and call(:int, [-8.9]) == gives(-9.0)
  expect call(:trunc, [8.9]) == gives(8.0) and call(:trunc, [-8.9]) == gives(-8.0)
  expect call(:mod, [3.0, 2.0]) == gives(1.0) and call(:mod, [-3.0, 2.0]) == gives(1.0)
  expect call(:mod, [3.0, -2.0]) == gives(-1.0) and call(:mod, [-3.0, -2.0]) == gives(-1.0)
  expect call(:round, [2.15, 1.0]) == gives(2.2) and call(:round, [2.149, 1.0]) == gives(2.1)
  expect call(:round, [-1.475, 2.0]) == gives(-1.48) and call(:round, [21.5, -1.0]) == gives(20.0)
  expect call(:round, [626.3, -3.0]) == gives(1000.0) and call(:round, [1.98, -1.0]) == gives(0.0)
  expect call(:round, [-50.55, -2.0]) == gives(-100.0)
}

test "a number with no answer is an error" {
  expect call(:mod, [1.0, 0.0]) == :error(:division_by_zero)
  expect call(:power, [0.0, -1.0]) == :error(:division_by_zero)
  expect call(:power, [0.0, 0.0]) == :error(:bad_number)
  expect call(:power, [-8.0, 0.5]) == :error(:bad_number)
  expect call(:sqrt, [-1.0]) == :error(:bad_number)
  expect call(:ln, [0.0]) == :error(:bad_number)
  expect call(:exp, [1000.0]) == :error(:bad_number)
  expect outcome_of(:infix(:add, truth(true), number(1.0)), [], :first) == :error(:wrong_kind)
}

test "only 15 digits count in comparing and rounding" {
  expect outcome_of(:infix(:equal, number(0.1 + 0.2), number(0.3)), [], :first)
    == :value(:truth(true))
  expect outcome_of(:infix(:less, number(1.0), number(1.00000000000001)), [], :first)
    == :value(:truth(true))
  expect call(:int, [0.29 * 100.0]) == gives(29.0)
}

test "no number makes rounding panic" (x: F64, decimals: i16) {
  if x.is_finite() { _ = call(:round, [x, F64(decimals)]) }
}

test "the largest number is too large once it's rounded to 15 digits, and causes no panic" {
  expect call(:round, [F64.max_value(), 0.0]) == :error(:bad_number)
}

// If one of these went by Python's digits, a pond would agree that a real sheet gets wrong.
test "every comparison and every way of rounding goes by 15 digits" {
  (a, b) = each((0.1 + 0.2, 0.3), (0.3, 0.1 + 0.2))
  for operator in [Operator.equal, :not_equal, :less, :at_most, :greater, :at_least] {
    expect outcome_of(:infix(operator, number(a), number(b)), [], :first)
      == :value(:truth(operator is :equal | :at_most | :at_least))
  }

  expect call(:trunc, [-0.29 * 100.0]) == gives(-29.0)
  expect call(:round, [0.285 * 100.0, 0.0]) == gives(29.0)
}

test "no value is converted to another kind" {
  blank = Formula.constant(:text(""))
  formula: Formula = each(
    :call(:branch, [number(0.0), truth(true), truth(false)]),
    :call(:any_of, [truth(true), blank]),
    :call(:exact, [number(1.0), number(1.0)]),
    :call(:min, [number(1.0), truth(false)]),
    :infix(:equal, blank, number(0.0)),
    :negate(blank),
  )
  expect outcome_of(formula, [], :first) == :error(:wrong_kind)
}

// Returns what the formula gives in the first working and in the second.
fn in_both(formula: Formula) -> (Outcome, Outcome) {
  (outcome_of(formula, [], :first), outcome_of(formula, [], :second))
}

test "the second working takes a sum as 0 if its sides cancel at 15 digits" {
  (a, b, cancels) = each(
    (0.1 + 0.2, 0.3, true),
    (1.000_000_000_000_004, 1.0, true),
    (1.000_000_000_000_006, 1.0, false),
    (1.000_000_000_000_006, 1.000_000_000_000_004, false),
    (1.000_000_000_000_014_9, 1.000_000_000_000_005_1, true),
    (999_999_999_999_998.9, 999_999_999_999_999.0, true),
    (999_999_999_999_998.0, 999_999_999_999_999.0, false),
    (1e-20, 0.0, false),
    (0.3, -0.3, false),
  )
  expected = (gives(a - b), gives(if cancels { 0.0 } else { a - b }))
  expect in_both(:infix(:subtract, number(a), number(b))) == expected
  expect in_both(:infix(:add, number(-b), number(a))) == expected
}

test "the second working takes a remainder as 0 if its quotient is whole at 15 digits" {
  (x, divisor, first, second) = each(
    (1.0, 0.1, 0.099_999_999_999_999_95, 0.0),
    (-1.0, -0.1, -0.099_999_999_999_999_95, 0.0),
    (100_000_000_000_000.25, 1.0, 0.25, 0.0),
    (10_000_000_000_000.25, 1.0, 0.25, 0.25),
    (999_999_999_999_998.0, 3.0, 2.0, 2.0),
    (1e-300, 1e300, 1e-300, 1e-300),
    (1e308, 0.25, 0.0, 0.0),
  )
  expect in_both(:call(:mod, [number(x), number(divisor)])) == (gives(first), gives(second))
}

test "no number makes either working panic" (a: F64, b: F64) {
  _ = in_both(:infix(:add, number(a), number(b)))
  _ = in_both(:call(:mod, [number(a), number(b)]))
}

test "INDEX counts from 1, and reads only the cell that it picks" {
  above: List<Outcome> = [gives(9.0), gives(10.0), :error(:bad_number), gives(30.0), gives(9.0)]
  (place, wanted) = each(
    (1.0, gives(10.0)),
    (1.9, gives(10.0)),
    (2.0, Outcome.error(:bad_number)),
    (3.0, gives(30.0)),
    (4.0, Outcome.error(:bad_reference)),
    (0.0, Outcome.error(:bad_reference)),
    (-1.0, Outcome.error(:bad_reference)),
  )
  expect outcome_of(:call(:index, [:range(1, 3), number(place)]), above, :first) == wanted
  expect outcome_of(:call(:not_available, []), [], :first) == :error(:not_available)
}

test "SUM, MIN and MAX take every cell of a range, and no other" {
  above = [-9.0, 0.3, -0.1, -0.2, 9.0].map(x => gives(x))
  expect outcome_of(:call(:min, [:range(1, 3)]), above, :first) == gives(-0.2)
  expect outcome_of(:call(:max, [:range(1, 3)]), above, :first) == gives(0.3)
  expect outcome_of(:call(:sum, [:range(1, 3)]), above, :first) == gives(0.3 - 0.1 - 0.2)
  expect outcome_of(:call(:sum, [:range(1, 3)]), above, :second) == gives(0.0)
}
