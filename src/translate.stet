// Turns a function into a sheet, with a cell for each assignment and each test.
part steps, helper_calls, results, defaults, unpacking, loops
part definitions, lookups, searches, choosing, members, missing

import ./arithmetic { documented }
import ./charts { Chart, Shape, chart_value, missing_value, shape_of }
import ./facts { Facts, Source, facts_of }
import ./fixed { Fixed, fixed_value }
import ./floats { Floatness }
import ./flow { Flow, Guard, InnerTest, passing }
import ./formula { Formula, Function, branch, can_fail, not_available, number, truth }
import ./kinds { Kind, wrong_kind }
import ./places { Case, equals, int_test, place_in_list, places_among }
import ./ponds { Pond, input_kinds }
import ./python {
  Binding, Branch, Comparison, Contents, Default, Expression, Form, Helper, Key, Loop, Packing,
  Part, Refusal, Script, Sequence, Statement, Summary, Target,
}
import ./scopes { Scope, Variable, common_scope }
import ./sheet { Cell, Sheet, max_cells }
import ./terms { Term, check_fits, condition, term }
import ./tracked { Tracked, track, whole_value }

// `results` has the positions of the cells that hold what the function returns.
pub data Translation { sheet: Sheet, results: List<Size> }

// The ponds say what kind each input is, and which defaults are needed.
pub fn translate(script: Script, ponds: [Pond]) -> Translation {
  require ponds.size > 0

  // The sheet's inputs are the function's parameters, and a Sheet has no input twice.
  claim if succeeds {
    result.sheet.inputs == script.parameters.map(parameter => parameter.name)
  }

  var builder = Builder {
    sheet: Sheet(script.parameters.map(parameter => parameter.name)),
    helpers: Map.of(script.helpers, helper => (helper.name, Frozen.of(helper))),
    under_way: Set.of([script.function]),
    frame: Frame { role: :chosen },
  }

  outside = builder.block(script.constants, Flow { guard: Guard {}, scope: Scope {} }).onward
    else panic("the constants are only assignments")

  kinds = input_kinds(ponds, script.parameters, builder.input_defaults(script, ponds))
  locals = Frozen.of(Set.of(script.locals))
  builder.frame.latest.retain((name, _) => not locals.has(name))

  constants = outside.scope.variables.map((name, variable) => (name, variable.as_constant()))
  scope = Scope { constants: Frozen.of(Map.of_pairs(constants)), locals }
  var flow = Flow { guard: Guard {}, scope }
  for position, parameter in script.parameters {
    kind = kinds[position]
    float = Floatness { inputs: if kind == :number { Set.of([position]) } else { Set() } }
    flow.scope.variables[parameter.name] = Variable { position, kind, facts: Facts { float } }
    builder.frame.latest[parameter.name] = position
  }

  builder.body(script.body, script.last_line, flow)
  results = builder.final_results()
  Translation { sheet: builder.sheet, results }
}

type Builder {
  sheet: Sheet,
  helpers: Map<Text, Frozen<Helper>>,
  under_way: Set<Text>,              // the functions that have been called, and haven't returned
  frame: Frame,                      // for the innermost of those
  passes: List<Text> = [],           // where each enclosing loop has got to, as in "week 3"
  depth: Int = 0,                    // how many blocks and expressions are under way
  charts: List<Frozen<Chart>> = [],  // by their numbers
  stopped: Size? = none,             // the latest row from `stop_unless`
  named_charts: Map<Text, Size> = Map(),
  defaults: Map<(Text, Text), KeptDefault> = Map(),  // by function and parameter
}

// The chosen function's parameters and results are the sheet's own. A helper's rows have its name.
type Role = chosen | helper(name: Text)

// What belongs to one call of a function.
type Frame {
  role: Role,
  latest: Map<Text, Size> = Map(),  // each variable's last cell, in whichever branch
  results: List<Variable> = [],     // the same for each result, once there has been a return
  packing: Packing = :single,       // how every return holds those
}

// The ways out of some statements. `onward` is none if nothing gets to their end.
type Exits {
  onward: Flow? = none,
  breaks: List<Flow> = [],
  continues: List<Flow> = [],
  returns: Bool = false,
}

// Adds the other's jumps to these, and returns its onward flow.
fn Exits.absorb(edit self, take other: Exits) -> Flow? {
  Exits { onward, breaks, continues, returns } = take other
  @breaks.append(breaks)
  @continues.append(continues)
  @returns = @returns or returns
  onward
}

fn Exits.has_jumps(self) -> Bool {
  @returns or not @breaks.is_empty() or not @continues.is_empty()
}

fn Builder.body(edit self, statements: [Statement], last_line: Int, take flow: Flow) fails Refusal {
  claim @sheet.inputs == old @sheet.inputs

  if @block(statements, flow).onward is not none {
    fail Refusal { line: last_line, reason: "the function can end here with no result" }
  }
}

fn Builder.block(edit self, statements: [Statement], take start: Flow) -> Exits fails Refusal {
  claim @sheet.inputs == old @sheet.inputs

  @depth += 1
  var exits = Exits { onward: start }
  for statement in statements {
    var flow = exits.onward.take() else break
    @shorten(edit flow.guard, statement.line)
    exits.onward = exits.absorb(@statement(statement, flow))
  }

  @depth -= 1
  exits
}

fn Builder.statement(edit self, statement: Statement, take flow: Flow) -> Exits fails Refusal {
  claim @sheet.inputs == old @sheet.inputs

  line = statement.line
  flow.scope.steps.clear()
  flow.scope.skippable_from = none
  match statement.action {
    :assign(bindings) => {
      // Every value is read before any variable changes.
      values = @bindings_in_steps(bindings, edit flow).map(binding => @prepare(binding, line, flow))
      for index, binding in bindings { @assign(binding.name, values[index], line, edit flow) }
      Exits { onward: flow }
    }
    :unpack(targets, value) => {
      plain = @in_steps(value, edit flow)
      packed = bundle(plain, flow.scope)
      for target in targets { @unpack(target, packed, line, edit flow) }
      Exits { onward: flow }
    }
    :define(name, contents) => {
      id = @register(@define(contents, line, edit flow))
      @named_charts[name] = id
      Exits { onward: flow }
    }
    :default(default) => {
      @keep_default(default, line, flow.scope)
      Exits { onward: flow }
    }
    :branch(branch) => @branch(branch, line, flow)
    :repeat(repeat) => @unroll(repeat, line, flow)
    :leave_loop => Exits { breaks: [flow] }
    :next_pass => Exits { continues: [flow] }
    :finish(packing, values) => {
      @finish(spread(packing, @all_in_steps(values, edit flow)), line, flow)
      Exits { returns: true }
    }
  }
}

// The formula for round has its operand three times, so a long operand gets a cell of its own.
fn Builder.prepare(edit self, binding: Binding, line: Int, flow: Flow) -> Tracked {
  :call("round", [operand, ..]) = binding.value.form else return track(binding.value, flow.scope)
  if operand.form is :variable(_) | :literal(_) { return track(binding.value, flow.scope) }

  name = "{binding.name} before rounding"
  var inner = copy flow
  @assign(name, track(operand, flow.scope), line, edit inner)

  var rounded = copy binding.value
  if edit rounded.form is :call(_, arguments) { arguments[0].form = :variable(name) }
  track(rounded, inner.scope)
}

fn Builder.assign(edit self, name: Str, value: Tracked, line: Int, edit flow: Flow) {
  skipped = unchanged(@frame.latest.get(name))
  position = @add(name, flow.guard.around(value.term.formula, skipped), line)
  @frame.latest[name] = position
  flow.scope.variables[name] = value.kept_at(position)
}

// What a skipped assignment's cell shows: the previous value, or else a blank.
fn unchanged(previous: Size?) -> Formula {
  if previous is some(position) { :cell(position) } else { blank() }
}

fn blank() -> Formula { :constant(:text("")) }

fn Builder.branch(edit self, branch: Branch, line: Int, flow: Flow) -> Exits fails Refusal {
  claim @sheet.inputs == old @sheet.inputs

  var exits = Exits {}, ends = List<Flow>(), untaken = copy flow
  for arm in branch.arms {
    @shorten(edit untaken.guard, arm.line)
    expression = @in_steps(arm.test, edit untaken)
    formula = untaken.guard.around(condition(expression, untaken.scope), truth(false))
    test = @add("if {arm.wording}", formula, arm.line)
    taken = Flow { guard: passing(test), scope: flow.scope }
    if exits.absorb(@block(arm.body, taken)) is some(end) { ends.push(end) }
    untaken.guard.failed.push(test)
  }

  if exits.absorb(@block(branch.otherwise, untaken)) is some(end) { ends.push(end) }
  exits.onward = @join(ends, if exits.has_jumps() { none } else { flow.guard }, line)
  exits
}

// Merges flows where they meet. If nothing left by another way, `known` is the guard from before
// they parted, which saves working it out.
fn Builder.join(edit self, flows: [Flow], known: Guard?, line: Int) -> Flow? {
  var joined = copy (try flows.first())
  for flow in flows[1..] {
    joined.scope = common_scope(joined.scope, flow.scope)
    if known is none {
      joined.guard =
        @guard_cell(:call(:any_of, [joined.guard.formula(), flow.guard.formula()]), line)
    }
  }

  if known is some(guard) { joined.guard = guard }
  joined
}

// A long guard gets a cell of its own, so that formulas stay short.
fn Builder.shorten(edit self, edit guard: Guard, line: Int) {
  if guard.failed.size > 3 { guard = @guard_cell(guard.formula(), line) }
}

fn Builder.guard_cell(edit self, formula: Formula, line: Int) -> Guard {
  passing(@add("still going", formula, line))
}

fn Builder.add(edit self, name: Str, take formula: Formula, line: Int) -> Size {
  if @sheet.size() >= max_cells { fail too_many_rows(line) }
  check_fits(formula, line)

  var label: Text = if @frame.role is :helper(helper) { "{helper}: {name}" } else { name }
  if not @passes.is_empty() { label.add(" ({@passes.join(", ")})") }

  // allow(slow-guard): it reads the formula once, and is what rules out a cycle.
  @sheet.add(Cell { label, line, formula })
}

fn too_many_rows(line: Int) -> Refusal {
  Refusal { line, reason: "this needs more rows than a spreadsheet has" }
}
