// Some parts of an expression, such as a call to a helper, need rows of their own. Each is given
// its rows and replaced by a step, which stands for its value. What's left becomes one formula.
part of translate

fn Builder.in_steps(edit self, expression: Expression, edit flow: Flow) -> Expression
    fails Refusal {
  claim @sheet.inputs == old @sheet.inputs
  claim if succeeds {
    identical(@frame, old @frame) and identical(flow.scope.variables, old flow.scope.variables)
  }

  line = expression.line
  @depth += 1
  form: Form = match expression.form {
    :literal(_) | :variable(_) | :step(_) => expression.form
    :negative(operand) => :negative(@in_steps(operand, edit flow))
    :opposite(operand) => :opposite(@in_steps(operand, edit flow))
    :arithmetic(operator, left, right) => {
      :arithmetic(operator, @in_steps(left, edit flow), @in_steps(right, edit flow))
    }
    :call(name, arguments) => :call(name, @all_in_steps(arguments, edit flow))
    :tuple(parts) => :tuple(@all_in_steps(parts, edit flow))
    :among(item, group) => :among(@in_steps(item, edit flow), @all_in_steps(group, edit flow))
    :comparison(first, links) => @chain_in_steps(first, links, edit flow)
    :logic(logic, left, right) => {
      first = @in_steps(left, edit flow)
      goes_on = if logic == :both { first } else { opposite(first) }
      :logic(logic, first, @in_steps_if(goes_on, right, edit flow))
    }
    :choice(test, if_true, if_false) => {
      plain = @in_steps(test, edit flow)
      first = @in_steps_if(plain, if_true, edit flow)
      :choice(plain, first, @in_steps_if(opposite(plain), if_false, edit flow))
    }
    :chart(name) => {
      step(chart_value(@named_charts.get(name) else panic("a chart is defined first")), edit flow)
    }
    :lookup(wording, chart, key, default) => {
      outer = @settled_in_steps("chart for {wording}", chart, edit flow)
      plain = @in_steps(key, edit flow)
      var lookup = Lookup { wording, line, chart: outer, key: LookupKey(plain, flow.scope) }

      // Python works out a default even if it isn't needed.
      if default is some(given) {
        lookup.default = @settled_in_steps("default for {wording}", given, edit flow)
      }

      step(@look_up(lookup, edit flow), edit flow)
    }
    :contains(wording, item, over, part) => {
      plain = @in_steps(item, edit flow)
      chart = @settled_in_steps("chart for {wording}", over, edit flow)
      step(@contains(wording, plain, chart, part, edit flow), edit flow)
    }
    :summary(wording, summary, over, part) => {
      chart = @settled_in_steps("chart for {wording}", over, edit flow)
      value = @summarize(wording, summary, chart, part, over.line, edit flow)
      if value.term.formula is :constant(_) and value.fixed is some(whole) {
        :literal(:whole(whole))
      } else {
        step(value, edit flow)
      }
    }
    :helper_call(name, arguments) => @call_helper(name, arguments, line, edit flow)
  }

  @depth -= 1
  Expression { line, form }
}

fn Builder.settled_in_steps(
  edit self,
  name: Str,
  expression: Expression,
  edit flow: Flow,
) -> Tracked fails Refusal {
  claim @sheet.inputs == old @sheet.inputs
  claim if succeeds {
    identical(@frame, old @frame) and identical(flow.scope.variables, old flow.scope.variables)
  }

  plain = @in_steps(expression, edit flow)
  @settled(name, track(plain, flow.scope), expression.line, edit flow)
}

fn Builder.all_in_steps(edit self, expressions: [Expression], edit flow: Flow) -> List<Expression>
    fails Refusal {
  claim @sheet.inputs == old @sheet.inputs
  claim if succeeds {
    identical(@frame, old @frame) and identical(flow.scope.variables, old flow.scope.variables)
  }

  var all = List<Expression>()
  for expression in expressions { all.push(@in_steps(expression, edit flow)) }
  all
}

fn Builder.bindings_in_steps(edit self, bindings: [Binding], edit flow: Flow) -> List<Binding>
    fails Refusal {
  claim @sheet.inputs == old @sheet.inputs
  claim if succeeds {
    identical(@frame, old @frame) and identical(flow.scope.variables, old flow.scope.variables)
  }

  var all = List<Binding>()
  for binding in bindings {
    all.push(Binding { name: binding.name, value: @in_steps(binding.value, edit flow) })
  }

  all
}

// This is for an operand that Python skips unless the test passes.
fn Builder.in_steps_if(
  edit self,
  take test: Expression,
  operand: Expression,
  edit flow: Flow,
) -> Expression fails Refusal {
  claim @sheet.inputs == old @sheet.inputs
  claim if succeeds {
    identical(@frame, old @frame) and identical(flow.scope.variables, old flow.scope.variables)
  }

  flow.inner_tests.push(InnerTest { test })
  plain = @in_steps(operand, edit flow)
  _ = flow.inner_tests.pop()
  plain
}

// Python stops at the first link that doesn't hold.
fn Builder.chain_in_steps(
  edit self,
  first: Expression,
  links: [(Comparison, Expression)],
  edit flow: Flow,
) -> Form fails Refusal {
  claim @sheet.inputs == old @sheet.inputs
  claim if succeeds {
    identical(@frame, old @frame) and identical(flow.scope.variables, old flow.scope.variables)
  }

  depth = flow.inner_tests.size
  start = @in_steps(first, edit flow)
  var done = List<(Comparison, Expression)>()
  for (comparison, operand) in links {
    if done.last() is some(link) {
      left = if done.size == 1 { start } else { done[done.size - 2].1 }
      test = Expression { line: first.line, form: :comparison(left, [link]) }
      flow.inner_tests.push(InnerTest { test })
    }

    done.push((comparison, @in_steps(operand, edit flow)))
  }

  flow.inner_tests.truncate(depth)
  :comparison(start, done)
}

fn opposite(test: Expression) -> Expression {
  Expression { line: test.line, form: :opposite(test) }
}

// Returns the guard for a step's rows, which has the tests inside the expression too.
fn Builder.step_guard(edit self, edit flow: Flow) -> Guard {
  var guard = flow.guard
  for edit inner in flow.inner_tests {
    position = inner.position else {
      formula = guard.around(condition(inner.test, flow.scope), truth(false))
      @add("still going", formula, inner.test.line)
    }

    inner.position = position
    flow.scope.skippable_from = flow.scope.skippable_from else position
    guard = passing(position)
  }

  guard
}

// Gives the formula a row, unless it's only a cell or a constant. After that it's cheap to repeat,
// and any error in it shows whether it's used or not.
fn Builder.step_row(
  edit self,
  name: Str,
  take formula: Formula,
  line: Int,
  edit flow: Flow,
) -> Formula {
  if formula is :constant(_) | :cell(_) { return formula }

  guard = @step_guard(edit flow)
  :cell(@add(name, guard.around(formula, blank()), line))
}

fn Builder.settled(
  edit self,
  name: Str,
  take value: Tracked,
  line: Int,
  edit flow: Flow,
) -> Tracked {
  value.term.formula = @step_row(name, value.term.formula, line, edit flow)
  value
}

// Returns a cell or a constant for the value. TRUE and FALSE become 1 and 0.
fn Builder.settled_text_or_number(
  edit self,
  name: Str,
  value: Term,
  line: Int,
  edit flow: Flow,
) -> Term {
  if value.kind is :text | :missing {
    return Term { formula: @step_row(name, value.formula, line, edit flow), kind: value.kind }
  }

  Term { formula: @step_row(name, value.number_or_error(line), line, edit flow), kind: :number }
}

fn step(take value: Tracked, edit flow: Flow) -> Form {
  index = flow.scope.steps.size
  flow.scope.steps.push(value)
  :step(index)
}
