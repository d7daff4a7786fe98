// Formulas that find where something is in a chart. A place counts from 1, as INDEX does, and is 0
// for what isn't there. None of them uses MATCH or VLOOKUP, which ignore case and have wildcards.
import ./arithmetic { documented }
import ./facts { facts_of }
import ./formula { Formula, flattened_arguments, branch, number, truth }
import ./python { Comparison, Expression, Refusal }
import ./scopes { Scope }
import ./sheet { max_cells }
import ./terms { Term, condition }
import ./tracked { Tracked }
import ./whole_numbers { python_position }

// One way for a choice to go.
pub data Case { test: Formula, value: Formula }

// INDEX would drop a fraction, and give a neighboring item or a whole column. So that's ruled out.
pub fn place_in_list(index: Formula, is_int: Formula, size: Size) -> Formula {
  // For an int, it's the place of Python's item, and 0 exactly where Python has no item.
  claim every cells: List<Int> {
    if size <= max_cells and documented(index, cells) is some(whole) and holds(is_int, cells) {
      documented_choice(result, cells)
        == if python_position(whole, size) is some(at) { at + 1 } else { 0 }
    }
  }

  if size == 0 or is_int == truth(false) { return number(0.0) }

  is_inside: List<Formula> = [
    :infix(:at_least, index, number(F64(-size))),
    :infix(:less, index, number(F64(size))),
  ]
  place = Formula.infix(:add, :call(:mod, [index, number(F64(size))]), number(1.0))
  branch(:call(:all_of, flattened_arguments(:all_of, is_int) + is_inside), place, number(0.0))
}

// What spreadsheets document IF to give, for the tests that `holds` covers.
spec fn documented_choice(formula: Formula, cells: [Int]) -> Int? {
  match formula {
    :call(:branch, [test, a, b]) => documented(if holds(test, cells) { a } else { b }, cells)
    else => documented(formula, cells)
  }
}

// It's false for any test that isn't covered here.
spec fn holds(test: Formula, cells: [Int]) -> Bool {
  match test {
    :call(:all_of, parts) => every part in parts { holds(part, cells) }
    :infix(operator, left, right) => {
      documented(left, cells) is some(a)
        and documented(right, cells) is some(b)
        and match operator {
          :equal => a == b
          :less => a < b
          :at_least => a >= b
          else => false
        }
    }
    else => false
  }
}

// Returns a formula for whether Python has an int for the expression, whose value is in the term.
pub fn int_test(value: Term, expression: Expression, scope: Scope) -> Formula {
  is_no_float = no_float_test(expression, scope)
  if value.kind == :text or is_no_float == truth(false) { return truth(false) }

  is_whole = has_no_fraction(value.formula)
  if is_no_float == truth(true) or is_no_float == is_whole { return is_whole }
  :call(:all_of, [is_whole] + flattened_arguments(:all_of, is_no_float))
}

// Where the expression picks one of two operands, that one decides.
fn no_float_test(expression: Expression, scope: Scope) -> Formula fails Refusal {
  match expression.form {
    :choice(test, a, b) => picking(test, a, b, scope)
    :logic(:both, a, b) => picking(a, b, a, scope)
    :logic(:either, a, b) => picking(a, a, b, scope)
    :call(name, [a, b]) if name is "min" | "max" => {
      comparison: Comparison = if name == "min" { :at_most } else { :at_least }
      picking(Expression { line: a.line, form: :comparison(a, [(comparison, b)]) }, a, b, scope)
    }
    else => {
      float = facts_of(expression, scope).float
      if float.always or float.inputs.is_empty() { return truth(not float.always) }
      tests = float.inputs.map(input => has_no_fraction(:cell(input)))
      if tests is [only] { only } else { :call(:all_of, tests) }
    }
  }
}

fn picking(test: Expression, a: Expression, b: Expression, scope: Scope) -> Formula fails Refusal {
  (if_true, if_false) = (no_float_test(a, scope), no_float_test(b, scope))
  if if_true == if_false { if_true } else { branch(condition(test, scope), if_true, if_false) }
}

fn has_no_fraction(value: Formula) -> Formula { equals(:call(:mod, [value, number(1.0)]), 0) }

pub fn equals(value: Formula, whole: Int) -> Formula { :infix(:equal, value, number(F64(whole))) }

// Returns a case for each member that could equal what's sought, with that member's place.
pub fn places_among(sought: Term, members: [Tracked], line: Int) -> List<Case> {
  var cases = List<Case>()
  for index, member in members {
    if is_same(sought, member.term, line) is some(test) {
      cases.push(Case { test, value: number(F64(index + 1)) })
    }
  }

  cases
}

// Returns none if they're of kinds that are never equal.
fn is_same(sought: Term, member: Term, line: Int) -> Formula? {
  if sought.kind.merged(member.kind) == :text {
    return :call(:exact, [sought.formula, member.formula])
  }

  if member.kind is :text | :chart or (sought.kind == :text and member.kind != :mixed) {
    return none
  }

  // A spreadsheet's = would take 6.000000000000001 for 6.
  equals(:infix(:subtract, sought.number_or_error(line), member.number_or_error(line)), 0)
}
