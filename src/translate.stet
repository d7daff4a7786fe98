// Turns a function into a sheet, with a cell for each assignment and each test.
import ./flow { Flow, Guard, common_scope, passing }
import ./formula { Formula, truth }
import ./python { Binding, Branch, Refusal, Script, Statement }
import ./sheet { Cell, Sheet }
import ./terms { Kind, Scope, Term, Variable, condition, term }

// `results` has the positions of the cells that hold what the function returns.
pub data Translation { sheet: Sheet, results: List<Size> }

// `kinds` has the kind of each parameter.
pub fn translate(script: Script, kinds: [Kind]) -> Translation {
  require kinds.size == script.parameters.size

  var builder = Builder { sheet: Sheet(script.parameters.map(parameter => parameter.name)) }
  var flow = builder.block(script.constants, Flow { guard: Guard {}, scope: Scope() }).onward
    else panic("the constants are only assignments")

  flow.scope.retain((name, _) => not script.locals.has(name))
  builder.latest.retain((name, _) => not script.locals.has(name))
  for position, parameter in script.parameters {
    flow.scope[parameter.name] = Variable { position, kind: kinds[position] }
    builder.latest[parameter.name] = position
  }

  if builder.block(script.body, flow).onward is not none {
    fail Refusal { line: script.last_line, reason: "the function can end here with no result" }
  }

  Translation { sheet: builder.sheet, results: builder.results.values() }
}

type Builder {
  sheet: Sheet,
  latest: Map<Text, Size> = Map(),   // each variable's last cell, in whichever branch
  results: Map<Text, Size> = Map(),  // the same for each result
}

// The ways out of some statements. `onward` is none if nothing gets to their end.
type Exits { onward: Flow? = none, returns: Bool = false }

// A longer guard gets a cell of its own, so that formulas stay short.
const max_failed_tests = 3

fn Builder.block(edit self, statements: [Statement], take start: Flow) -> Exits fails Refusal {
  var exits = Exits { onward: start }
  for statement in statements {
    var flow = exits.onward.take() else break
    if flow.guard.failed.size > max_failed_tests {
      flow.guard = @guard_cell(flow.guard.formula(), statement.line)
    }

    next = @statement(statement, flow)
    exits = Exits { onward: next.onward, returns: exits.returns or next.returns }
  }

  exits
}

fn Builder.statement(edit self, statement: Statement, take flow: Flow) -> Exits fails Refusal {
  line = statement.line
  match statement.action {
    :assign(bindings) => {
      // Every value is read before any variable changes.
      values = bindings.map(binding => term(binding.value, flow.scope))
      for index, binding in bindings { @assign(binding.name, values[index], line, edit flow) }
      Exits { onward: flow }
    }
    :branch(branch) => @branch(branch, line, flow)
    :finish(results) => {
      @finish(results, line, flow)
      Exits { returns: true }
    }
  }
}

fn Builder.assign(edit self, name: Str, value: Term, line: Int, edit flow: Flow) {
  position = @add(name, flow.guard.around(value.formula, unchanged(@latest, name)), line)
  @latest[name] = position
  flow.scope[name] = Variable { position, kind: value.kind }
}

fn Builder.finish(edit self, results: [Binding], line: Int, flow: Flow) {
  if not @results.is_empty() and @results.keys() != results.map(binding => binding.name) {
    fail Refusal { line, reason: "every return has to give the same results, in the same order" }
  }

  for binding in results {
    value = term(binding.value, flow.scope).formula
    position = @add(binding.name, flow.guard.around(value, unchanged(@results, binding.name)), line)
    @results[binding.name] = position
  }
}

// What a skipped assignment's cell shows: the previous value, or else a blank.
fn unchanged(latest: Map<Text, Size>, name: Str) -> Formula {
  if latest.get(name) is some(position) { :cell(position) } else { :constant(:text("")) }
}

fn Builder.branch(edit self, branch: Branch, line: Int, flow: Flow) -> Exits fails Refusal {
  formula = flow.guard.around(condition(branch.test, flow.scope), truth(false))
  test = @add("if {branch.wording}", formula, line)
  taken = @block(branch.if_true, Flow { guard: passing(test), scope: flow.scope })
  other = @block(branch.if_false, Flow { guard: flow.guard.failing(test), scope: flow.scope })

  returns = taken.returns or other.returns
  ends = [taken.onward, other.onward].filter_map(end => end)
  Exits { onward: @join(ends, if returns { none } else { flow.guard }, line), returns }
}

// Merges flows where they meet. If nothing left by another way, `known` is the guard from before
// they parted, which saves working it out.
fn Builder.join(edit self, flows: [Flow], known: Guard?, line: Int) -> Flow? {
  var joined = copy (try flows.first())
  for flow in flows[1..] {
    joined.scope = common_scope(joined.scope, flow.scope)
    if known is none {
      joined.guard =
        @guard_cell(:call(:any_of, [joined.guard.formula(), flow.guard.formula()]), line)
    }
  }

  if known is some(guard) { joined.guard = guard }
  joined
}

fn Builder.guard_cell(edit self, formula: Formula, line: Int) -> Guard {
  passing(@add("still going", formula, line))
}

fn Builder.add(edit self, label: Str, take formula: Formula, line: Int) -> Size {
  @sheet.add(Cell { label, line, formula })
}
