// Works out whole numbers that are the same for every pond, such as how often a loop runs.
import ./python { Arithmetic, Expression }
import ./scopes { Scope }
import ./whole_numbers { python_value }

// A cell holds 15 digits exactly.
pub type Fixed = Int where -999_999_999_999_999 <= it <= 999_999_999_999_999

// Returns none if the value may depend on an input, or isn't a whole number that a cell can hold.
pub fn fixed_value(expression: Expression, scope: Scope) -> Fixed? {
  // It's Python's value, given that each fixed variable's is.
  claim every cells: List<Int> {
    if holds_fixed_values(cells, scope)
        and result is some(fixed)
        and python_value(expression, scope, cells) is some(value) {
      fixed == value
    }
  }

  match expression.form {
    :literal(:whole(value)) => Fixed.of(value)
    :variable(name) => (try scope.get(name)).fixed
    :step(index) => scope.steps[index].fixed
    :negative(operand) => -(try fixed_value(operand, scope))
    :arithmetic(operator, left, right) => {
      Fixed.of(try fold(operator, try fixed_value(left, scope), try fixed_value(right, scope)))
    }
    else => none
  }
}

spec fn holds_fixed_values(cells: [Int], scope: Scope) -> Bool {
  every name: Text {
    if scope.get(name) is some(variable) and variable.fixed is some(fixed) {
      cells.get(variable.position) == fixed
    }
  }
}

fn fold(operator: Arithmetic, a: Fixed, b: Fixed) -> Int? {
  match operator {
    :add => a + b
    :subtract => a - b
    :multiply => a.checked_mul(b)
    :floor_divide => if b == 0 { none } else { a.floor_div(b) }
    :remainder => if b == 0 { none } else { a.floor_mod(b) }
    :power => if b < 0 { none } else { a.checked_pow(b) }
    :divide => none  // In Python, even 4 / 2 isn't an int.
  }
}
