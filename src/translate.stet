// Turns a function into a sheet, with a cell for each assignment and each test.
import ./fixed { Fixed, fixed_value }
import ./flow { Flow, Guard, common_scope, passing }
import ./formula { Formula, number, truth }
import ./python { Binding, Branch, Expression, Loop, Refusal, Script, Statement }
import ./sheet { Cell, Sheet, max_cells }
import ./terms { Kind, Scope, Term, Variable, can_fail, check_fits, condition, term }

// `results` has the positions of the cells that hold what the function returns.
pub data Translation { sheet: Sheet, results: List<Size> }

// `kinds` has the kind of each parameter.
pub fn translate(script: Script, kinds: [Kind]) -> Translation {
  require kinds.size == script.parameters.size

  // The sheet's inputs are the function's parameters, and a Sheet has no input twice.
  claim if succeeds {
    result.sheet.inputs == script.parameters.map(parameter => parameter.name)
  }

  var builder = Builder { sheet: Sheet(script.parameters.map(parameter => parameter.name)) }
  outside = builder.block(script.constants, Flow { guard: Guard {}, scope: Scope {} }).onward
    else panic("the constants are only assignments")

  var constants = outside.scope.variables
  constants.retain((name, _) => not script.locals.has(name))
  builder.latest.retain((name, _) => not script.locals.has(name))

  var flow = Flow { guard: Guard {}, scope: Scope { constants: Frozen.of(constants) } }
  for position, parameter in script.parameters {
    flow.scope.variables[parameter.name] = Variable { position, kind: kinds[position] }
    builder.latest[parameter.name] = position
  }

  if builder.block(script.body, flow).onward is not none {
    fail Refusal { line: script.last_line, reason: "the function can end here with no result" }
  }

  Translation { sheet: builder.sheet, results: builder.results.values() }
}

type Builder {
  sheet: Sheet,
  latest: Map<Text, Size> = Map(),   // each variable's last cell, in whichever branch
  results: Map<Text, Size> = Map(),  // the same for each result
  passes: List<Text> = [],           // where each enclosing loop has got to, as in "week 3"
}

// The ways out of some statements. `onward` is none if nothing gets to their end.
type Exits {
  onward: Flow? = none,
  breaks: List<Flow> = [],
  continues: List<Flow> = [],
  returns: Bool = false,
}

// Adds the other's jumps to these, and returns its onward flow.
fn Exits.absorb(edit self, take other: Exits) -> Flow? {
  Exits { onward, breaks, continues, returns } = take other
  @breaks.append(breaks)
  @continues.append(continues)
  @returns = @returns or returns
  onward
}

fn Exits.has_jumps(self) -> Bool {
  @returns or not @breaks.is_empty() or not @continues.is_empty()
}

// A value that's about to be assigned.
type Assigned { term: Term, fixed: Fixed? }

fn assigned(expression: Expression, scope: Scope) -> Assigned {
  Assigned { term: term(expression, scope), fixed: fixed_value(expression, scope) }
}

fn Builder.block(edit self, statements: [Statement], take start: Flow) -> Exits fails Refusal {
  claim @sheet.inputs == old @sheet.inputs

  var exits = Exits { onward: start }
  for statement in statements {
    var flow = exits.onward.take() else break
    @shorten(edit flow.guard, statement.line)
    exits.onward = exits.absorb(@statement(statement, flow))
  }

  exits
}

fn Builder.statement(edit self, statement: Statement, take flow: Flow) -> Exits fails Refusal {
  claim @sheet.inputs == old @sheet.inputs

  line = statement.line
  match statement.action {
    :assign(bindings) => {
      // Every value is read before any variable changes.
      values = bindings.map(binding => @prepare(binding, line, flow))
      for index, binding in bindings { @assign(binding.name, values[index], line, edit flow) }
      Exits { onward: flow }
    }
    :branch(branch) => @branch(branch, line, flow)
    :repeat(repeat) => @unroll(repeat, line, flow)
    :leave_loop => Exits { breaks: [flow] }
    :next_pass => Exits { continues: [flow] }
    :finish(results) => {
      @finish(results, line, flow)
      Exits { returns: true }
    }
  }
}

// The formula for round has its operand three times, so a long operand gets a cell of its own.
fn Builder.prepare(edit self, binding: Binding, line: Int, flow: Flow) -> Assigned {
  :call("round", [operand, ..]) = binding.value.form else return assigned(binding.value, flow.scope)
  if operand.form is :variable(_) | :literal(_) { return assigned(binding.value, flow.scope) }

  name = "{binding.name} before rounding"
  var inner = copy flow
  @assign(name, assigned(operand, flow.scope), line, edit inner)

  var rounded = copy binding.value
  if edit rounded.form is :call(_, arguments) { arguments[0].form = :variable(name) }
  assigned(rounded, inner.scope)
}

fn Builder.assign(edit self, name: Str, value: Assigned, line: Int, edit flow: Flow) {
  position = @add(name, flow.guard.around(value.term.formula, unchanged(@latest, name)), line)
  @latest[name] = position
  flow.scope.variables[name] = Variable { position, kind: value.term.kind, fixed: value.fixed }
}

fn Builder.finish(edit self, results: [Binding], line: Int, flow: Flow) {
  if not @results.is_empty() and @results.keys() != results.map(binding => binding.name) {
    fail Refusal { line, reason: "every return has to give the same results, in the same order" }
  }

  for binding in results {
    value = @prepare(binding, line, flow).term.formula
    position = @add(binding.name, flow.guard.around(value, unchanged(@results, binding.name)), line)
    @results[binding.name] = position
  }
}

// What a skipped assignment's cell shows: the previous value, or else a blank.
fn unchanged(latest: Map<Text, Size>, name: Str) -> Formula {
  if latest.get(name) is some(position) { :cell(position) } else { blank() }
}

fn blank() -> Formula { :constant(:text("")) }

fn Builder.branch(edit self, branch: Branch, line: Int, flow: Flow) -> Exits fails Refusal {
  claim @sheet.inputs == old @sheet.inputs

  var exits = Exits {}, ends = List<Flow>(), untaken = copy flow
  for arm in branch.arms {
    @shorten(edit untaken.guard, arm.line)
    formula = untaken.guard.around(condition(arm.test, flow.scope), truth(false))
    test = @add("if {arm.wording}", formula, arm.line)
    taken = Flow { guard: passing(test), scope: flow.scope }
    if exits.absorb(@block(arm.body, taken)) is some(end) { ends.push(end) }
    untaken.guard.failed.push(test)
  }

  if exits.absorb(@block(branch.otherwise, untaken)) is some(end) { ends.push(end) }
  exits.onward = @join(ends, if exits.has_jumps() { none } else { flow.guard }, line)
  exits
}

// Gives each pass of a loop its own rows, starting with one for the loop's variable.
fn Builder.unroll(edit self, repeat: Loop, line: Int, start: Flow) -> Exits fails Refusal {
  claim @sheet.inputs == old @sheet.inputs

  values = @loop_values(repeat, line, start)
  var exits = Exits { onward: start }
  for index, value in values {
    var flow = exits.onward.take() else break
    @assign(repeat.variable, value, line, edit flow)
    guard = flow.guard

    @passes.push(pass_name(repeat, index, value.fixed))
    var pass = @block(repeat.body, flow)
    var ends = replace(edit pass.continues, [])
    known: Guard? = if pass.has_jumps() { none } else { guard }
    if exits.absorb(pass) is some(end) { ends.push(end) }
    exits.onward = @join(ends, known, line)
    _ = @passes.pop()
  }

  var ends = take exits.breaks
  if exits.onward is some(end) { ends.push(end) }
  returns = exits.returns
  Exits { onward: @join(ends, if returns { none } else { start.guard }, line), returns }
}

fn Builder.loop_values(edit self, repeat: Loop, line: Int, flow: Flow) -> List<Assigned> {
  scope = flow.scope
  match repeat.over {
    :items(items) => {
      var values = List<Assigned>()
      for index, item in items {
        values.push(@list_item("item {index + 1} for {repeat.variable}", item, line, flow))
      }

      values
    }
    :range(start, stop, step) => {
      values = range_values(bound(start, scope), bound(stop, scope), bound(step, scope), line)
      values.map(value => {
        Assigned { term: Term { formula: number(F64(value)), kind: :number }, fixed: value }
      })
    }
  }
}

// Python works out a whole list before its loop starts. So an item that could fail gets a cell
// above the loop, where its error shows even if the loop ends early.
fn Builder.list_item(edit self, name: Str, item: Expression, line: Int, flow: Flow) -> Assigned {
  var value = assigned(item, flow.scope)
  if value.fixed is none and can_fail(value.term.formula) {
    value.term.formula = :cell(@add(name, flow.guard.around(value.term.formula, blank()), line))
  }

  value
}

fn bound(expression: Expression, scope: Scope) -> Fixed {
  fixed_value(expression, scope) else {
    reason = "a range needs whole numbers that are the same for every pond, to become rows"
    fail Refusal { line: expression.line, reason }
  }
}

fn range_values(start: Fixed, stop: Fixed, step: Fixed, line: Int) -> List<Fixed> {
  // As in Python, it has each step from the start that's short of the stop, and no other.
  claim if succeeds {
    every index, value in result {
      value == start + index * step and is_short_of(value, stop, step)
    } and not is_short_of(start + result.size * step, stop, step)
  }

  claim fails == (step == 0 or is_short_of(start + max_cells * step, stop, step))

  if step == 0 {
    fail Refusal { line, reason: "a range can't have a step of 0" }
  }

  count = max(((stop - start) * step.sign()).ceil_div(step.abs()), 0)
  if count > max_cells { fail too_many_rows(line) }
  List.filled_by(count, index => start + index * step)
}

spec fn is_short_of(value: Int, stop: Int, step: Int) -> Bool {
  if step > 0 { value < stop } else { value > stop }
}

fn pass_name(repeat: Loop, index: Int, value: Fixed?) -> Text {
  if repeat.over is :range(_, _, _) and repeat.variable != "_" and value is some(whole) {
    return "{repeat.variable} {whole}"
  }

  "pass {index + 1}"
}

// Merges flows where they meet. If nothing left by another way, `known` is the guard from before
// they parted, which saves working it out.
fn Builder.join(edit self, flows: [Flow], known: Guard?, line: Int) -> Flow? {
  var joined = copy (try flows.first())
  for flow in flows[1..] {
    joined.scope = common_scope(joined.scope, flow.scope)
    if known is none {
      joined.guard =
        @guard_cell(:call(:any_of, [joined.guard.formula(), flow.guard.formula()]), line)
    }
  }

  if known is some(guard) { joined.guard = guard }
  joined
}

// A long guard gets a cell of its own, so that formulas stay short.
fn Builder.shorten(edit self, edit guard: Guard, line: Int) {
  if guard.failed.size > 3 { guard = @guard_cell(guard.formula(), line) }
}

fn Builder.guard_cell(edit self, formula: Formula, line: Int) -> Guard {
  passing(@add("still going", formula, line))
}

fn Builder.add(edit self, name: Str, take formula: Formula, line: Int) -> Size {
  if @sheet.size() >= max_cells { fail too_many_rows(line) }
  check_fits(formula, line)

  label = if @passes.is_empty() { "{name}" } else { "{name} ({@passes.join(", ")})" }

  // allow(slow-guard): it reads the formula once, and is what rules out a cycle.
  @sheet.add(Cell { label, line, formula })
}

fn too_many_rows(line: Int) -> Refusal {
  Refusal { line, reason: "this needs more rows than a spreadsheet has" }
}
