// Formulas for Python's arithmetic operators.
import ./calls { power }
import ./formula { Formula, number }
import ./python { Arithmetic }

pub fn combine(operator: Arithmetic, left: Formula, right: Formula) -> Formula {
  match operator {
    :add => :infix(:add, left, right)
    :subtract => :infix(:subtract, left, right)
    :multiply => :infix(:multiply, left, right)
    :divide => :infix(:divide, left, right)
    :floor_divide => floor_divide(left, right)
    :remainder => :call(:mod, [left, right])
    :power => power(left, right)
  }
}

// INT(a/b) can be one too high, since it sees a quotient that's rounded to 15 digits. Taking the
// remainder off first, as Python does, leaves a whole quotient that goes with whatever MOD gives.
// ROUND only clears an error in the last digits.
fn floor_divide(dividend: Formula, divisor: Formula) -> Formula {
  multiple = Formula.infix(:subtract, dividend, :call(:mod, [dividend, divisor]))
  :call(:round, [:infix(:divide, multiple, divisor), number(0.0)])
}

// What spreadsheets document a formula to give for whole numbers, in exact arithmetic. It's none
// for an error, and for any formula that isn't covered here. That includes one with a fraction on
// the way, since rounding that to 15 digits can change its whole part.
pub spec fn documented(formula: Formula, cells: [Int]) -> Int? {
  match formula {
    :constant(:number(value)) if value.to_int() is some(whole) and F64(whole) == value => whole
    :cell(position) => cells.get(position)
    :negate(operand) => -(try documented(operand, cells))
    :infix(:add, a, b) => (try documented(a, cells)) + (try documented(b, cells))
    :infix(:subtract, a, b) => (try documented(a, cells)) - (try documented(b, cells))
    :infix(:multiply, a, b) => (try documented(a, cells)) * (try documented(b, cells))
    :infix(:divide, a, b) => {
      (n, d) = (try documented(a, cells), try documented(b, cells))
      if d != 0 and n % d == 0 { n / d } else { none }
    }
    :call(:round, [a, :constant(:number(decimals))]) if decimals == 0.0 => documented(a, cells)
    :call(:mod, [a, b]) => {
      (n, d) = (try documented(a, cells), try documented(b, cells))
      n - d * (try rounded_down(n, d))
    }
    else => none
  }
}

spec fn rounded_down(n: Int, d: Int) -> Int? {
  if d == 0 { return none }
  if n % d != 0 and (n < 0) != (d < 0) { n / d - 1 } else { n / d }
}

// This is how Python's reference defines // and %. The quotient and the remainder make up the
// dividend, and the remainder is smaller than the divisor and has its sign.
pub spec fn is_python_division(dividend: Int, divisor: Int, quotient: Int, remainder: Int) -> Bool {
  quotient * divisor + remainder == dividend
    and (0 <= remainder < divisor or divisor < remainder <= 0)
}

pub proof fn division_keeps_its_meaning(left: Formula, right: Formula, cells: [Int]) {
  claim if documented(left, cells) is some(dividend)
      and documented(right, cells) is some(divisor)
      and divisor != 0 {
    documented(combine(:floor_divide, left, right), cells) is some(quotient)
      and documented(combine(:remainder, left, right), cells) is some(remainder)
      and is_python_division(dividend, divisor, quotient, remainder)
  }
}
