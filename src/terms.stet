// Turns one Python expression into one formula.
import ./arithmetic { combine }
import ./calls
import ./facts { facts_of }
import ./fixed { fixed_value }
import ./formula {
  Formula, Operator, flattened_arguments, branch, can_fail, not_available, number, truth,
}
import ./kinds { Kind, kind_of, wrong_kind }
import ./literals { value_of }
import ./python { Comparison, Expression, Logic, Refusal }
import ./scopes { Scope }
import ./whole_numbers { keeps_meaning }

pub data Term { formula: Formula, kind: Kind }

pub fn Term.standing_for(self, expected: Kind?) -> Formula {
  if @kind.can_stand_for(expected) { @formula } else { not_available() }
}

pub fn check_fits(formula: Formula, line: Int) {
  if formula.excess() is some(excess) {
    fail Refusal { line, reason: "the formula would have {excess}, so split this into steps" }
  }
}

// Some formulas repeat an operand, and so can double in size at each level. Checking every level
// stops that early.
pub fn term(expression: Expression, scope: Scope) -> Term fails Refusal {
  claim if succeeds { keeps_meaning(result, expression, scope) }

  translated = unchecked_term(expression, scope)
  check_fits(translated.formula, expression.line)
  translated
}

fn unchecked_term(expression: Expression, scope: Scope) -> Term fails Refusal {
  claim if succeeds { keeps_meaning(result, expression, scope) }

  line = expression.line
  match expression.form {
    :literal(literal) => Term { formula: :constant(value_of(literal)), kind: kind_of(literal) }
    :variable(name) => reference(name, line, scope)
    :negative(operand) => Term {
      formula: :negate(arithmetic_operand(operand, scope)),
      kind: :number,
    }
    :arithmetic(operator, left, right) => {
      formula = combine(operator, arithmetic_operand(left, scope), arithmetic_operand(right, scope))
      Term { formula, kind: :number }
    }
    :call(name, arguments) => Term { formula: call(name, arguments, line, scope), kind: :number }
    :comparison(first, links) => Term { formula: chain(first, links, scope), kind: :truth }
    :among(item, group) => Term { formula: among(item, group, scope), kind: :truth }
    :opposite(operand) => {
      Term { formula: :call(:opposite, [condition(operand, scope)]), kind: :truth }
    }
    :logic(logic, left, right) => {
      either_operand(logic, term(left, scope), term(right, scope), line, scope)
    }
    :choice(test, if_true, if_false) => {
      select(condition(test, scope), term(if_true, scope), term(if_false, scope))
    }
    :step(index) => scope.steps[index].term
    :tuple(_) => fail Refusal { line, reason: "a tuple has to be unpacked or returned" }
    :chart(_)
      | :lookup(_, _, _, _)
      | :contains(_, _, _, _)
      | :summary(_, _, _, _)
      | :helper_call(_, _) => panic("this has been replaced by a step")
  }
}

fn reference(name: Str, line: Int, scope: Scope) -> Term {
  variable = scope.get(name) else fail Refusal { line, reason: "`{name}` may have no value here" }
  Term { formula: :cell(variable.position), kind: variable.kind }
}

// Returns a formula for whether Python counts the expression as true.
pub fn condition(expression: Expression, scope: Scope) -> Formula fails Refusal {
  if expression.form is :logic(logic, left, right) {
    return connect(logic, condition(left, scope), condition(right, scope), scope)
  }

  term(expression, scope).as_truth(expression.line)
}

// This may let a text through, so it's only for a formula that then gives an error, as arithmetic
// does. Anywhere else, use `number_or_error`.
fn arithmetic_operand(expression: Expression, scope: Scope) -> Formula fails Refusal {
  claim if succeeds {
    keeps_meaning(Term { formula: result, kind: :number }, expression, scope)
  }

  operand = term(expression, scope)
  if operand.kind == :number_or_text {
    operand.formula
  } else {
    operand.number_or_error(expression.line)
  }
}

// TRUE and FALSE become 1 and 0, and a text that a changed key finds gives an error.
pub fn Term.number_or_error(self, line: Int) -> Formula {
  match @kind {
    :number | :missing => @formula
    :truth => one_if(@formula)
    :number_or_text | :number_or_truth =>
      branch(:call(:is_number, [@formula]), @formula, one_if(@formula))
    :text | :chart | :mixed => fail wrong_kind(:number, @kind, line)
  }
}

// A text gives an error.
fn one_if(test: Formula) -> Formula { branch(test, number(1.0), number(0.0)) }

// Python counts even the text "no" as true, which is never what a pond's file means.
fn Term.as_truth(self, line: Int) -> Formula {
  match @kind {
    :number | :number_or_text | :number_or_truth =>
      :infix(:not_equal, @number_or_error(line), number(0.0))
    :truth | :missing => @formula
    :text | :chart | :mixed => fail wrong_kind(:truth, @kind, line)
  }
}

fn call(name: Str, arguments: [Expression], line: Int, scope: Scope) -> Formula fails Refusal {
  match (name, arguments) {
    ("round", [x]) => calls.round_half_even(arithmetic_operand(x, scope), 0)
    ("round", [x, decimals]) => {
      (operand, fixed) = (arithmetic_operand(x, scope), fixed_decimals(decimals, scope))
      if facts_of(decimals, scope).source.round_follows {
        calls.round_half_even_following(operand, arithmetic_operand(decimals, scope))
      } else {
        calls.round_half_even(operand, fixed)
      }
    }
    else => {
      numbers = if name is "min" | "max" {
        // MIN and MAX would pass over a text.
        arguments.map(argument => term(argument, scope).number_or_error(argument.line))
      } else {
        arguments.map(argument => arithmetic_operand(argument, scope))
      }

      calls.call(name, numbers) else {
        given = arguments.size.with_noun("argument", "arguments")
        fail Refusal { line, reason: "`{name}` with {given} has no spreadsheet form" }
      }
    }
  }
}

fn fixed_decimals(decimals: Expression, scope: Scope) -> calls.Decimals {
  if fixed_value(decimals, scope) is some(whole) and calls.Decimals.of(whole) is some(fixed) {
    return fixed
  }

  fail Refusal {
    line: decimals.line,
    reason: "round needs a fixed number of places, from -15 to 15",
  }
}

fn select(test: Formula, if_true: Term, if_false: Term) -> Term {
  formula = branch(test, if_true.formula, if_false.formula)
  Term { formula, kind: if_true.kind.merged(if_false.kind) }
}

// Python's `and` and `or` give one of their operands, so `rate or 0.02` is a number.
fn either_operand(logic: Logic, left: Term, right: Term, line: Int, scope: Scope) -> Term {
  if left.kind == :truth and right.kind == :truth {
    return Term { formula: connect(logic, left.formula, right.formula, scope), kind: :truth }
  }

  match logic {
    :both => select(left.as_truth(line), right, left)
    :either => select(left.as_truth(line), left, right)
  }
}

// AND and OR don't stop early as Python does, so `b != 0 and a / b > 1` needs an IF. So does an
// operand that reads a step which may have been skipped, and left blank.
fn connect(logic: Logic, take left: Formula, take right: Formula, scope: Scope) -> Formula {
  needs_if =
    can_fail(right) or (scope.skippable_from is some(first) and not right.reads_only_above(first))
  match logic {
    :both if needs_if => branch(left, right, truth(false))
    :either if needs_if => branch(left, truth(true), right)
    :both =>
      :call(:all_of, flattened_arguments(:all_of, left) + flattened_arguments(:all_of, right))
    :either =>
      :call(:any_of, flattened_arguments(:any_of, left) + flattened_arguments(:any_of, right))
  }
}

fn chain(first: Expression, links: [(Comparison, Expression)], scope: Scope) -> Formula
    fails Refusal {
  // With `map` here, the prover reports a bug of its own in proving the claim on `term`.
  var operands: List<Term> = [term(first, scope)]
  for (_, operand) in links { operands.push(term(operand, scope)) }

  var tests = List<Formula>()
  for index, (comparison, _) in links {
    tests.push(compare(comparison, operands[index], operands[index + 1], first.line))
  }

  var formula = tests.pop() else panic("a comparison has an operator")
  for test in reverse tests {
    formula = connect(:both, test, formula, scope)
    check_fits(formula, first.line)
  }

  formula
}

fn among(item: Expression, group: [Expression], scope: Scope) -> Formula fails Refusal {
  if group.is_empty() {
    fail Refusal { line: item.line, reason: "nothing is in an empty group" }
  }

  sought = term(item, scope)
  :call(:any_of, group.map(each => compare(:equal, sought, term(each, scope), each.line)))
}

fn compare(comparison: Comparison, left: Term, right: Term, line: Int) -> Formula {
  if left.kind.merged(right.kind) != :text {
    return :infix(operator_for(comparison), left.number_or_error(line), right.number_or_error(line))
  }

  // A spreadsheet's = ignores case, and its < goes by the user's language.
  same = Formula.call(:exact, [left.formula, right.formula])
  match comparison {
    :equal => same
    :not_equal => :call(:opposite, [same])
    else => fail Refusal { line, reason: "a spreadsheet doesn't order text as Python does" }
  }
}

table operator_for(comparison: Comparison) -> Operator {
  :equal     => :equal
  :not_equal => :not_equal
  :less      => :less
  :at_most   => :at_most
  :greater   => :greater
  :at_least  => :at_least
}
