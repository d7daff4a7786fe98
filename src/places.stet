// Formulas that find where something is in a chart. A place counts from 1, as INDEX does, and is 0
// for what isn't there. None of them uses MATCH or VLOOKUP, which ignore case and have wildcards.
import ./facts { facts_of }
import ./formula { Formula, branch, number, truth }
import ./python { Comparison, Expression, Refusal }
import ./terms { Assigned, Scope, Term, arguments_for, condition }

// One way for a choice to go.
pub data Case { test: Formula, value: Formula }

// INDEX would drop a fraction, and give a neighboring item or a whole column. So that's ruled out.
pub fn place_in_list(index: Formula, is_int: Formula, size: Size) -> Formula {
  if size == 0 or is_int == truth(false) { return number(0.0) }

  is_inside: List<Formula> = [
    :infix(:at_least, index, number(F64(-size))),
    :infix(:less, index, number(F64(size))),
  ]
  place = Formula.infix(:add, :call(:mod, [index, number(F64(size))]), number(1.0))
  branch(:call(:all_of, arguments_for(:all_of, is_int) + is_inside), place, number(0.0))
}

// Returns a formula for whether Python has an int for the expression, whose value is in the term.
pub fn int_test(value: Term, expression: Expression, scope: Scope) -> Formula {
  is_no_float = no_float_test(expression, scope)
  if value.kind == :text or is_no_float == truth(false) { return truth(false) }

  is_whole = has_no_fraction(value.formula)
  if is_no_float == truth(true) or is_no_float == is_whole { return is_whole }
  :call(:all_of, [is_whole] + arguments_for(:all_of, is_no_float))
}

// Where the expression picks one of two operands, that one decides.
fn no_float_test(expression: Expression, scope: Scope) -> Formula fails Refusal {
  match expression.form {
    :choice(test, a, b) => picking(test, a, b, scope)
    :logic(:both, a, b) => picking(a, b, a, scope)
    :logic(:either, a, b) => picking(a, a, b, scope)
    :call(name, [a, b]) if name is "min" | "max" => {
      comparison: Comparison = if name == "min" { :at_most } else { :at_least }
      picking(Expression { line: a.line, form: :comparison(a, [(comparison, b)]) }, a, b, scope)
    }
    else => {
      float = facts_of(expression, scope).float
      if float.always or float.inputs.is_empty() { return truth(not float.always) }
      tests = float.inputs.map(input => has_no_fraction(:cell(input)))
      if tests is [only] { only } else { :call(:all_of, tests) }
    }
  }
}

fn picking(test: Expression, a: Expression, b: Expression, scope: Scope) -> Formula fails Refusal {
  (if_true, if_false) = (no_float_test(a, scope), no_float_test(b, scope))
  if if_true == if_false { if_true } else { branch(condition(test, scope), if_true, if_false) }
}

fn has_no_fraction(value: Formula) -> Formula { equals(:call(:mod, [value, number(1.0)]), 0) }

pub fn equals(value: Formula, whole: Int) -> Formula { :infix(:equal, value, number(F64(whole))) }

// Returns a case for each member that could equal what's sought, with that member's place.
pub fn places_among(sought: Term, members: [Assigned], line: Int) -> List<Case> {
  var cases = List<Case>()
  for index, member in members {
    if is_same(sought, member.term, line) is some(test) {
      cases.push(Case { test, value: number(F64(index + 1)) })
    }
  }

  cases
}

// Returns none if they're of kinds that are never equal.
fn is_same(sought: Term, member: Term, line: Int) -> Formula? {
  if sought.kind.merged(member.kind) == :text {
    return :call(:exact, [sought.formula, member.formula])
  }

  if member.kind is :text | :chart or (sought.kind == :text and member.kind != :mixed) {
    return none
  }

  // A spreadsheet's = would take 6.000000000000001 for 6.
  equals(:infix(:subtract, sought.as_number(line), member.as_number(line)), 0)
}
