// What whole-number arithmetic means in Python. Only claims use this.
import ./arithmetic { documented, is_python_division }
import ./python { Arithmetic, Expression }
import ./scopes { Scope }
import ./terms { Term }

// Returns none for an error, and for an operator that isn't covered here.
pub spec fn python_result(operator: Arithmetic, a: Int, b: Int) -> Int? {
  match operator {
    :add => a + b
    :subtract => a - b
    :multiply => a * b
    :floor_divide => (try python_divmod(a, b)).0
    :remainder => (try python_divmod(a, b)).1
    :divide | :power => none
  }
}

spec fn python_divmod(a: Int, b: Int) -> (Int, Int)? {
  claim if result is some((quotient, remainder)) {
    is_python_division(a, b, quotient, remainder)
  } else {
    b == 0
  }

  if b == 0 { none } else { (a.floor_div(b), a.floor_mod(b)) }
}

// The expression's value, if each variable has the whole number that's in its cell.
pub spec fn python_value(expression: Expression, scope: Scope, cells: [Int]) -> Int? {
  match expression.form {
    :literal(:whole(value)) if -999_999_999_999_999 <= value <= 999_999_999_999_999 => value
    :variable(name) => {
      variable = try scope.get(name)
      if variable.kind == :number { cells.get(variable.position) } else { none }
    }
    :negative(operand) => -(try python_value(operand, scope, cells))
    :arithmetic(operator, a, b) => {
      python_result(operator, try python_value(a, scope, cells), try python_value(b, scope, cells))
    }
    else => none
  }
}

// Whether the term gives the expression's value, whatever whole numbers the cells hold.
pub spec fn keeps_meaning(term: Term, expression: Expression, scope: Scope) -> Bool {
  every cells: List<Int> {
    if python_value(expression, scope, cells) is some(value) {
      term.kind == :number and documented(term.formula, cells) == value
    }
  }
}

// Which of a list's items an index picks, from 0. Python adds the size to a negative index, once.
pub spec fn python_position(index: Int, size: Int) -> Int? {
  position = if index < 0 { index + size } else { index }
  if 0 <= position < size { position } else { none }
}
