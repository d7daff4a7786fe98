// Formulas for the Python functions that a script may call.
import ./formula { Formula, Function, branch, number }

// The functions of one number that a spreadsheet has under another name.
table same_function(name: Str) -> Function? {
  "abs"        => :abs
  "int"        => :trunc
  "math.fabs"  => :abs
  "math.floor" => :int
  "math.trunc" => :trunc
  "math.sqrt"  => :sqrt
  "math.exp"   => :exp
  "math.log"   => :ln
  "math.log10" => :log10
  else         => none
}

// Returns none if the function has no formula, or not with this many arguments.
pub fn call(name: Str, arguments: [Formula]) -> Formula? {
  match (name, arguments) {
    ("float", [x]) => x
    ("min", [_, _, ..]) => :call(:min, arguments)
    ("max", [_, _, ..]) => :call(:max, arguments)
    ("pow" | "math.pow", [base, exponent]) => power(base, exponent)
    ("math.log", [x, base]) => :infix(:divide, :call(:ln, [x]), :call(:ln, [base]))

    // Spreadsheets don't agree on what CEILING does with a negative number.
    ("math.ceil", [x]) => :negate(:call(:int, [:negate(x)]))
    (_, [x]) => :call(try same_function(name), [x])
    else => none
  }
}

// 0 ** 0 is 1 in Python, but an error in Excel.
pub fn power(base: Formula, exponent: Formula) -> Formula {
  plain = Formula.call(:power, [base, exponent])
  if is_nonzero_constant(base) or is_nonzero_constant(exponent) { return plain }

  both_zero = Formula.call(:all_of, [
    :infix(:equal, base, number(0.0)),
    :infix(:equal, exponent, number(0.0)),
  ])
  branch(both_zero, number(1.0), plain)
}

fn is_nonzero_constant(formula: Formula) -> Bool {
  formula is :constant(:number(value)) and value != 0.0
}

// How many digits `round` keeps after the point. A spreadsheet has only 15.
pub type Decimals = Int where -15 <= it <= 15

// Python rounds an exact half to the even neighbor, and ROUND takes it away from zero. In binary,
// the exact halves at one decimal are the odd multiples of 0.25, at two of 0.125, and so on.
pub fn round_half_even(x: Formula, decimals: Decimals) -> Formula {
  period = if decimals >= 0 { 0.5.powi(decimals) } else { 10.0.powi(-decimals) }
  rounded(x, number(F64(decimals)), number(period), number(period / 2.0))
}

// This is the same, for decimals that the manager may change.
pub fn round_half_even_following(x: Formula, decimals: Formula) -> Formula {
  base = branch(:infix(:at_least, decimals, number(0.0)), number(2.0), number(10.0))
  period = Formula.call(:power, [base, :negate(decimals)])
  rounded(x, decimals, period, :infix(:divide, period, number(2.0)))
}

fn rounded(x: Formula, decimals: Formula, period: Formula, half_period: Formula) -> Formula {
  is_half = Formula.infix(:equal, :call(:mod, [x, period]), half_period)
  halved = Formula.call(:round, [:infix(:divide, x, number(2.0)), decimals])
  branch(is_half, :infix(:multiply, number(2.0), halved), :call(:round, [x, decimals]))
}
