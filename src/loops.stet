// Unrolls loops into rows.
part of translate

// One pass of a loop. If a chart's length differs from pond to pond, so may the number of passes,
// and this one is made only if all its `tests` hold.
data Pass { value: Bundle, tests: List<Formula> = [] }

// Gives each pass of a loop its own rows, starting with one for each of the loop's variables.
fn Builder.unroll(edit self, repeat: Loop, line: Int, take start: Flow) -> Exits fails Refusal {
  claim @sheet.inputs == old @sheet.inputs

  (name, first, stopped) = (written(repeat.target), @sheet.size(), @stopped)
  var charts = List<Tracked>()
  passes = @passes_over(repeat.over, name, line, edit charts, edit start)

  // Under a test, a bound may be missing for every pond, so the passes are made up. They mustn't
  // show figures either.
  var entering = copy start
  if @stopped != stopped and start.may_be_skipped() and @stopped is some(row) {
    entering.guard.failed.push(row)
  }

  var exits = Exits { onward: entering }
  for index, pass in passes {
    var flow = exits.onward.take() else break
    for test in pass.tests {
      position = @add("still going", flow.guard.around(test, truth(false)), line)
      var ended = copy flow
      ended.guard.failed.push(position)
      exits.breaks.push(ended)
      flow.guard = passing(position)
    }

    @unpack(repeat.target, pass.value, line, edit flow)
    guard = flow.guard

    @passes.push(pass_name(repeat, index, pass.value))
    var body = @block(repeat.body, flow)
    var ends = replace(edit body.continues, [])
    known: Guard? = if body.has_jumps() { none } else { guard }
    if exits.absorb(body) is some(end) { ends.push(end) }
    exits.onward = @join(ends, known, line)
    _ = @passes.pop()
  }

  for chart in charts {
    @check_looped(chart, "chart for {name}", first, line, edit start)
  }

  var ends = take exits.breaks
  if exits.onward is some(end) { ends.push(end) }
  returns = exits.returns
  Exits { onward: @join(ends, if returns { none } else { start.guard }, line), returns }
}

// `name` is for the labels of any rows that go above the loop. `charts` gets those that it goes
// over.
fn Builder.passes_over(
  edit self,
  sequence: Sequence,
  name: Str,
  line: Int,
  edit charts: List<Tracked>,
  edit flow: Flow,
) -> List<Pass> fails Refusal {
  claim @sheet.inputs == old @sheet.inputs

  match sequence {
    :items(items) => {
      var passes = List<Pass>()
      for index, item in @all_in_steps(items, edit flow) {
        passes.push(Pass {
          value: :one(@list_item("item {index + 1} for {name}", item, line, flow)),
        })
      }

      passes
    }
    :range(start, stop, step) => {
      bounds = (@bound(start, edit flow), @bound(stop, edit flow), @bound(step, edit flow))
      @range_passes(bounds.0, bounds.1, bounds.2, name, line, edit flow)
    }
    :chart(over, part) => {
      chart = @settled_in_steps("chart for {name}", over, edit flow)
      charts.push(chart)
      @members_of(chart, part, name, over.line, edit flow)
    }
    :entries(over) => {
      chart = @settled_in_steps("chart for {name}", over, edit flow)
      charts.push(chart)
      keys = @members_of(chart, :keys, name, over.line, edit flow)
      zipped([keys, @members_of(chart, :values, name, over.line, edit flow)])
    }
    :numbered(over, start) => {
      passes = @passes_over(over, name, line, edit charts, edit flow)
      first = @count_start(@in_steps(start, edit flow), name, edit flow)
      zipped([
        List.filled_by(passes.size, index => Pass { value: :one(counted(first, index)) }),
        passes,
      ])
    }
    :zipped(parts) => {
      var columns = List<List<Pass>>()
      for part in parts {
        columns.push(@passes_over(part, name, line, edit charts, edit flow))
      }

      zipped(columns)
    }
  }
}

// As in Python, it stops with the shortest.
fn zipped(columns: [List<Pass>]) -> List<Pass> {
  size = columns.map(column => column.size).min() else 0
  List.filled_by(size, index => Pass {
    value: :several(columns.map(column => column[index].value)),
    tests: columns.flat_map(column => column[index].tests),
  })
}

// Python stops unless `enumerate` starts from an int.
fn Builder.count_start(edit self, start: Expression, name: Str, edit flow: Flow) -> Tracked {
  (label, line) = ("start for {name}", start.line)
  value = track(start, flow.scope)
  first = @settled_text_or_number(label, value.term, line, edit flow)
  if value.fixed is not none { return Tracked { ..value, term: first } }

  is_int = int_test(first, start, flow.scope)
  formula = branch(is_int, first.formula, not_available())
  Tracked { term: Term { formula: @step_row(label, formula, line, edit flow), kind: :number } }
}

fn counted(first: Tracked, index: Size) -> Tracked {
  fixed = if first.fixed is some(start) { Fixed.of(start + index) } else { none }
  if first.term.formula is :constant(_) and fixed is some(whole) { return whole_value(whole) }

  formula = Formula.infix(:add, first.term.formula, number(F64(index)))
  Tracked { term: Term { formula, kind: :number }, fixed, facts: first.facts }
}

// Python works out a whole list before its loop starts. So an item that could fail gets a cell
// above the loop, where its error shows even if the loop ends early.
fn Builder.list_item(edit self, name: Str, item: Expression, line: Int, flow: Flow) -> Tracked {
  var value = track(item, flow.scope)
  may_change = value.fixed is none or value.facts.source == :lookup
  if may_change and can_fail(value.term.formula) {
    value.term.formula = :cell(@add(name, flow.guard.around(value.term.formula, blank()), line))
  }

  value
}

// A range's start, stop or step.
data Bound { value: Fixed, formula: Formula, source: Source }

fn Builder.bound(edit self, expression: Expression, edit flow: Flow) -> Bound fails Refusal {
  claim @sheet.inputs == old @sheet.inputs

  plain = @in_steps(expression, edit flow)
  value = fixed_value(plain, flow.scope) else {
    reason = "a range needs whole numbers that are the same for every pond, to become rows"
    fail Refusal { line: expression.line, reason }
  }

  source = facts_of(plain, flow.scope).source
  if not source.range_follows { return Bound { value, formula: number(F64(value)), source } }
  Bound { value, formula: term(plain, flow.scope).number_or_error(expression.line), source }
}

fn Builder.range_passes(
  edit self,
  start: Bound,
  stop: Bound,
  step: Bound,
  name: Str,
  line: Int,
  edit flow: Flow,
) -> List<Pass> {
  values = range_values(start.value, stop.value, step.value, line)
  @check_range(start, stop, step, values.size, name, line, flow.guard)

  // The manager may change the start or the step. That moves no reference, unless one is assumed.
  source = start.source.with_also(step.source)
  List.filled_by(values.size, index => {
    var value = whole_value(values[index])
    if source.range_follows {
      value.term.formula = stepped(start.formula, step.formula, index)
      value.facts.source = if source == :assumed { :assumed } else { :count }
    }

    Pass { value: :one(value) }
  })
}

fn stepped(start: Formula, step: Formula, count: Size) -> Formula {
  claim every cells: List<Int> {
    if count <= max_cells
        and documented(start, cells) is some(first)
        and documented(step, cells) is some(stride) {
      documented(result, cells) == first + count * stride
    }
  }

  if count == 0 { return start }
  times = number(F64(count))
  :infix(:add, start, if step == number(1.0) { times } else { :infix(:multiply, times, step) })
}

fn range_values(start: Fixed, stop: Fixed, step: Fixed, line: Int) -> List<Fixed> {
  // As in Python, it has each step from the start that's short of the stop, and no other.
  claim if succeeds {
    every index, value in result {
      value == start + index * step and is_short_of(value, stop, step)
    } and not is_short_of(start + result.size * step, stop, step)
  }

  claim fails == (step == 0 or is_short_of(start + max_cells * step, stop, step))

  if step == 0 {
    fail Refusal { line, reason: "a range can't have a step of 0" }
  }

  count = max(((stop - start) * step.sign()).ceil_div(step.abs()), 0)
  if count > max_cells { fail too_many_rows(line) }
  List.filled_by(count, index => start + index * step)
}

spec fn is_short_of(value: Int, stop: Int, step: Int) -> Bool {
  if step > 0 { value < stop } else { value > stop }
}

fn pass_name(repeat: Loop, index: Int, packed: Bundle) -> Text {
  if repeat.over is :range(_, _, _)
      and repeat.target is :one(variable)
      and variable != "_"
      and packed is :one(value)
      and value.fixed is some(whole) {
    return "{variable} {whole}"
  }

  "pass {index + 1}"
}
