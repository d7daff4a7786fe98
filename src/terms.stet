// Turns one Python expression into one formula.
import ./formula { Formula, Value, number }
import ./python { Arithmetic, Expression, Literal, Refusal }

// Python converts between these in ways that a spreadsheet doesn't, so each formula's kind is
// tracked, and every conversion is written out.
pub table Kind | noun: Str {
  number       | "a number"
  truth        | "true or false"
  text         | "text"
}

pub data Term { formula: Formula, kind: Kind }

pub data Variable { position: Size, kind: Kind }

// The variables that are sure to have a value.
pub type Scope = Map<Text, Variable>

pub fn value_of(literal: Literal) -> Value {
  match literal {
    :whole(value) => :number(F64(value))
    :real(value) => :number(value)
    :truth(value) => :truth(value)
    :text(value) => :text(value)
  }
}

pub fn kind_of(literal: Literal) -> Kind {
  match literal {
    :whole(_) | :real(_) => :number
    :truth(_) => :truth
    :text(_) => :text
  }
}

pub fn term(expression: Expression, scope: Scope) -> Term fails Refusal {
  line = expression.line
  match expression.form {
    :literal(literal) => Term { formula: :constant(value_of(literal)), kind: kind_of(literal) }
    :variable(name) => {
      variable = scope.get(name)
        else fail Refusal { line, reason: "`{name}` may have no value here" }
      Term { formula: :cell(variable.position), kind: variable.kind }
    }
    :negative(operand) => Term { formula: :negate(numeric(operand, scope)), kind: :number }
    :arithmetic(operator, left, right) => {
      Term {
        formula: combine(operator, numeric(left, scope), numeric(right, scope)),
        kind: :number,
      }
    }
  }
}

fn numeric(expression: Expression, scope: Scope) -> Formula fails Refusal {
  term(expression, scope).as_number(expression.line)
}

fn Term.as_number(self, line: Int) -> Formula {
  match @kind {
    :number => @formula
    :truth => :call(:branch, [@formula, number(1.0), number(0.0)])
    :text => fail Refusal { line, reason: "a number is needed here, but this is {@kind.noun}" }
  }
}

fn combine(operator: Arithmetic, left: Formula, right: Formula) -> Formula {
  match operator {
    :add => :infix(:add, left, right)
    :subtract => :infix(:subtract, left, right)
    :multiply => :infix(:multiply, left, right)
    :divide => :infix(:divide, left, right)

    // INT rounds down, as Python does. QUOTIENT and TRUNC would round toward zero.
    :floor_divide => :call(:int, [:infix(:divide, left, right)])
    :remainder => :call(:mod, [left, right])
    :power => power(left, right)
  }
}

// 0 ** 0 is 1 in Python, but an error in Excel.
fn power(base: Formula, exponent: Formula) -> Formula {
  plain = Formula.call(:power, [base, exponent])
  if is_nonzero_constant(base) or is_nonzero_constant(exponent) { return plain }

  both_zero = Formula.call(:all_of, [
    :infix(:equal, base, number(0.0)),
    :infix(:equal, exponent, number(0.0)),
  ])
  :call(:branch, [both_zero, number(1.0), plain])
}

fn is_nonzero_constant(formula: Formula) -> Bool {
  formula is :constant(:number(value)) and value != 0.0
}
