// Works out a sheet as a spreadsheet would. It knows nothing about Python.
import ./formula { Formula, Function, Operator, Value }
import ./sheet { Cell, Sheet }

pub table CellError | code: Str {
  division_by_zero  | "#DIV/0!"
  bad_number        | "#NUM!"
  wrong_kind        | "#VALUE!"
  bad_reference     | "#REF!"
  not_available     | "#N/A"
}

pub type Outcome = value(Value) | error(CellError)

// Spreadsheets vary where fractions leave a sum or a remainder that's nearly 0. The first working
// keeps what binary arithmetic gives, and the second takes it as exactly 0.
pub type Working = first | second

// Returns what every cell shows, by position. An input with no value has its default's formula.
pub fn calculate(sheet: Sheet, inputs: [Value?], working: Working) -> List<Outcome> {
  require inputs.size == sheet.inputs.size

  // A pond's own value always wins.
  claim result.size == sheet.size()
  claim every position, input in inputs {
    if input is some(value) { identical(result[position], Outcome.value(value)) }
  }

  // The constants read no input, so a default's cell can wait until they're done.
  var outcomes: List<Outcome> = inputs.map(input => {
    if input is some(value) { Outcome.value(value) } else { Outcome.error(:not_available) }
  })

  work_out(sheet.cells[..sheet.constant_count], edit outcomes, working)
  for position, input in inputs {
    if input is none {
      outcomes[position] = outcome_of(sheet.default_at(position), outcomes, working)
    }
  }

  work_out(sheet.cells[sheet.constant_count..], edit outcomes, working)
  outcomes
}

fn work_out(cells: [Cell], edit outcomes: List<Outcome>, working: Working) {
  for cell in cells { outcomes.push(outcome_of(cell.formula, outcomes, working)) }
}

fn outcome_of(formula: Formula, above: [Outcome], working: Working) -> Outcome {
  :value(evaluate(formula, above, working) catch error { return :error(error) })
}

fn evaluate(formula: Formula, above: [Outcome], working: Working) -> Value fails CellError {
  match formula {
    :constant(value) => value
    :cell(position) => above[position].or_fail()
    :range(_, _) => fail CellError.wrong_kind
    :negate(operand) => :number(-as_number(evaluate(operand, above, working)))
    :infix(operator, left, right) => {
      operate(operator, evaluate(left, above, working), evaluate(right, above, working), working)
    }

    // Only IF leaves an argument alone. AND and OR work out all of theirs, and pass on any error.
    :call(:branch, [test, if_true, if_false]) => {
      if as_truth(evaluate(test, above, working)) {
        evaluate(if_true, above, working)
      } else {
        evaluate(if_false, above, working)
      }
    }
    :call(:not_available, []) => fail CellError.not_available
    :call(:is_number, [operand]) => {
      value = evaluate(operand, above, working) catch _ { return :truth(false) }
      :truth(value is :number(_))
    }

    // INDEX reads only the cell that it picks, and drops any fraction from the place.
    :call(:index, [:range(first, last), place]) => {
      cells = between(first, last, above)
      picked = as_number(evaluate(place, above, working)).to_int(1, cells.size)
        else fail CellError.bad_reference
      cells[picked - 1].or_fail()
    }
    :call(function, [:range(first, last)]) if function is :sum | :min | :max => {
      apply(function, between(first, last, above).map(outcome => outcome.or_fail()), working)
    }
    :call(function, arguments) => {
      apply(function, arguments.map(argument => evaluate(argument, above, working)), working)
    }
  }
}

fn between(a: Size, b: Size, above: [Outcome]) -> [Outcome] { above[min(a, b)..max(a, b) + 1] }

fn Outcome.or_fail(self) -> Value {
  match self {
    :value(value) => value
    :error(error) => fail error
  }
}

// Spreadsheets convert text and TRUE to numbers in ways that differ, so this never does. A
// translation that relied on a conversion would fail its check.
fn as_number(value: Value) -> F64 {
  :number(number) = value else fail CellError.wrong_kind
  held(number)
}

fn as_truth(value: Value) -> Bool {
  :truth(truth) = value else fail CellError.wrong_kind
  truth
}

fn finite(number: F64) -> Value { :number(held(number)) }

// A cell can't hold an infinity, or a 16th digit before the point.
fn held(number: F64) -> F64 {
  is_long = number.is_finite() and number.abs() >= 1e15
  kept = if is_long { to_digits(number, 15) } else { number }
  if not kept.is_finite() { fail CellError.bad_number }
  kept
}

fn nonzero(divisor: F64) -> F64 {
  if divisor == 0.0 { fail CellError.division_by_zero }
  divisor
}

fn operate(operator: Operator, left: Value, right: Value, working: Working) -> Value {
  a = as_number(left)
  b = as_number(right)
  match operator {
    :add => finite(sum(a, b, working))
    :subtract => finite(sum(a, -b, working))
    :multiply => finite(a * b)
    :divide => finite(a / nonzero(b))
    :equal => :truth(visible(a) == visible(b))
    :not_equal => :truth(visible(a) != visible(b))
    :less => :truth(visible(a) < visible(b))
    :at_most => :truth(visible(a) <= visible(b))
    :greater => :truth(visible(a) > visible(b))
    :at_least => :truth(visible(a) >= visible(b))
  }
}

fn sum(a: F64, b: F64, working: Working) -> F64 {
  if may_become_zero(a, b, working) and cancel(a, b) { 0.0 } else { a + b }
}

// Rounding is slow, so it's skipped for sides that are too far apart to share 15 digits.
fn cancel(a: F64, b: F64) -> Bool {
  (a + b).abs() <= 1e-13 * a.abs() and visible(a) == -visible(b)
}

fn remainder(x: F64, divisor: F64, working: Working) -> F64 {
  // A quotient that's too small to hold comes out as 0, but it isn't whole.
  quotient = x / divisor
  if may_become_zero(x, divisor, working) and quotient != 0.0 and is_whole(visible(quotient)) {
    return 0.0
  }

  // floor_mod would give 0 for MOD(-1E-20,25), which is 25 to the nearest number that a cell holds.
  rest = x % divisor
  if rest != 0.0 and (rest < 0.0) != (divisor < 0.0) { rest + divisor } else { rest }
}

fn may_become_zero(a: F64, b: F64, working: Working) -> Bool {
  working == :second and not (is_whole(a) and is_whole(b))
}

fn is_whole(number: F64) -> Bool { number == number.trunc() }

fn apply(function: Function, arguments: [Value], working: Working) -> Value {
  match (function, arguments) {
    (:all_of, [_, ..]) => :truth(not arguments.map(argument => as_truth(argument)).has(false))
    (:any_of, [_, ..]) => :truth(arguments.map(argument => as_truth(argument)).has(true))
    (:opposite, [argument]) => :truth(not as_truth(argument))
    (:exact, [:text(a), :text(b)]) => :truth(a == b)
    else => {
      finite(apply_to_numbers(function, arguments.map(argument => as_number(argument)), working))
    }
  }
}

fn apply_to_numbers(function: Function, numbers: [F64], working: Working) -> F64 {
  match (function, numbers) {
    (:int, [x]) => visible(x).floor()
    (:trunc, [x]) => visible(x).trunc()
    (:mod, [x, divisor]) => remainder(x, nonzero(divisor), working)

    // No number has digits beyond 400 decimals, on either side of the point.
    (:round, [x, decimals]) => round_half_away(visible(x), decimals.to_int_clamped(-400, 400))
    (:abs, [x]) => x.abs()
    (:min, [first, ..]) => numbers.min_by(x => x) else first
    (:max, [first, ..]) => numbers.max_by(x => x) else first
    (:sum, [_, ..]) => {
      var total = 0.0
      for x in numbers { total = held(sum(total, x, working)) }
      total
    }
    (:power, [base, exponent]) => {
      if base == 0.0 and exponent == 0.0 { fail CellError.bad_number }
      if exponent < 0.0 { nonzero(base).pow(exponent) } else { base.pow(exponent) }
    }
    (:sqrt, [x]) => x.sqrt()
    (:exp, [x]) => x.exp()
    (:ln, [x]) => x.ln()
    (:log10, [x]) => x.log10()
    else => fail CellError.wrong_kind
  }
}

// Spreadsheets compare and round a number by its first 15 digits, so that 0.1+0.2 equals 0.3.
// Python doesn't, and the check has to notice when that changes an answer.
fn visible(number: F64) -> F64 { shortened(number, 15) }

// Rounds a fraction to this many significant digits, and leaves a whole number alone.
pub fn shortened(number: F64, significant_digits: Int) -> F64 {
  if is_whole(number) { number } else { to_digits(number, significant_digits) }
}

fn to_digits(number: F64, significant_digits: Int) -> F64 {
  (digits, exponent) = number.decimal_digits() else panic("a cell's number is finite")
  round_half_away(number, significant_digits - "{digits.abs()}".size - exponent)
}

// This rounds the decimal digits, so 2.675 becomes 2.68 although its binary value is a little less.
fn round_half_away(number: F64, decimals: Int) -> F64 {
  (digits, exponent) = number.decimal_digits() else panic("a cell's number is finite")
  dropped = -decimals - exponent
  if dropped <= 0 { return number }
  if dropped > "{digits.abs()}".size { return 0.0 }

  unit = 10.pow(dropped)
  F64.from_decimal(digits.sign() * ((digits.abs() + unit / 2) / unit), -decimals)
}
