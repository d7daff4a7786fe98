// Unrolls loops into rows.
part of translate

// Gives each pass of a loop its own rows, starting with one for the loop's variable.
fn Builder.unroll(edit self, repeat: Loop, line: Int, take start: Flow) -> Exits fails Refusal {
  claim @sheet.inputs == old @sheet.inputs

  values = @loop_values(repeat, line, edit start)
  var exits = Exits { onward: start }
  for index, value in values {
    var flow = exits.onward.take() else break
    @assign(repeat.variable, value, line, edit flow)
    guard = flow.guard

    @passes.push(pass_name(repeat, index, value.fixed))
    var pass = @block(repeat.body, flow)
    var ends = replace(edit pass.continues, [])
    known: Guard? = if pass.has_jumps() { none } else { guard }
    if exits.absorb(pass) is some(end) { ends.push(end) }
    exits.onward = @join(ends, known, line)
    _ = @passes.pop()
  }

  var ends = take exits.breaks
  if exits.onward is some(end) { ends.push(end) }
  returns = exits.returns
  Exits { onward: @join(ends, if returns { none } else { start.guard }, line), returns }
}

fn Builder.loop_values(edit self, repeat: Loop, line: Int, edit flow: Flow) -> List<Assigned>
    fails Refusal {
  claim @sheet.inputs == old @sheet.inputs

  match repeat.over {
    :items(items) => {
      var values = List<Assigned>()
      for index, item in @all_in_steps(items, edit flow) {
        values.push(@list_item("item {index + 1} for {repeat.variable}", item, line, flow))
      }

      values
    }
    :range(start, stop, step) => {
      values = range_values(
        @bound(start, edit flow),
        @bound(stop, edit flow),
        @bound(step, edit flow),
        line,
      )
      values.map(value => whole_value(value))
    }
    :chart(over) => {
      value = @settled_in_steps("chart for {repeat.variable}", over, edit flow)
      chart = @known_chart(value)
        else fail Refusal { line, reason: "a loop needs a chart that's the same for every pond" }
      if chart.keys is not none { fail Refusal { line, reason: "a loop can't be over a dict" } }
      chart.items
    }
  }
}

// Python works out a whole list before its loop starts. So an item that could fail gets a cell
// above the loop, where its error shows even if the loop ends early.
fn Builder.list_item(edit self, name: Str, item: Expression, line: Int, flow: Flow) -> Assigned {
  var value = assigned(item, flow.scope)
  may_change = value.fixed is none or value.facts.source == :lookup
  if may_change and can_fail(value.term.formula) {
    value.term.formula = :cell(@add(name, flow.guard.around(value.term.formula, blank()), line))
  }

  value
}

fn Builder.bound(edit self, expression: Expression, edit flow: Flow) -> Fixed fails Refusal {
  claim @sheet.inputs == old @sheet.inputs

  plain = @in_steps(expression, edit flow)
  fixed_value(plain, flow.scope) else {
    reason = "a range needs whole numbers that are the same for every pond, to become rows"
    fail Refusal { line: expression.line, reason }
  }
}

fn range_values(start: Fixed, stop: Fixed, step: Fixed, line: Int) -> List<Fixed> {
  // As in Python, it has each step from the start that's short of the stop, and no other.
  claim if succeeds {
    every index, value in result {
      value == start + index * step and is_short_of(value, stop, step)
    } and not is_short_of(start + result.size * step, stop, step)
  }

  claim fails == (step == 0 or is_short_of(start + max_cells * step, stop, step))

  if step == 0 {
    fail Refusal { line, reason: "a range can't have a step of 0" }
  }

  count = max(((stop - start) * step.sign()).ceil_div(step.abs()), 0)
  if count > max_cells { fail too_many_rows(line) }
  List.filled_by(count, index => start + index * step)
}

spec fn is_short_of(value: Int, stop: Int, step: Int) -> Bool {
  if step > 0 { value < stop } else { value > stop }
}

fn pass_name(repeat: Loop, index: Int, value: Fixed?) -> Text {
  if repeat.over is :range(_, _, _) and repeat.variable != "_" and value is some(whole) {
    return "{repeat.variable} {whole}"
  }

  "pass {index + 1}"
}
