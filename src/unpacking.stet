// Takes tuples and charts apart, where they're assigned or returned.
part of translate

// A value or a tuple, that's about to be assigned.
type Bundle = one(Tracked) | several(List<Bundle>)

fn bundle(expression: Expression, scope: Scope) -> Bundle fails Refusal {
  parts = tuple_parts(expression) else return :one(track(expression, scope))
  :several(parts.map(part => bundle(part, scope)))
}

// Returns none unless it's a tuple, or a choice between tuples of one size.
fn tuple_parts(expression: Expression) -> List<Expression>? {
  match expression.form {
    :tuple(parts) => parts
    :choice(test, if_true, if_false) => {
      (firsts, seconds) = (try tuple_parts(if_true), try tuple_parts(if_false))
      if firsts.size != seconds.size { return none }
      List.filled_by(firsts.size, index => {
        Expression { line: expression.line, form: :choice(test, firsts[index], seconds[index]) }
      })
    }
    else => none
  }
}

fn Builder.unpack(edit self, target: Target, packed: Bundle, line: Int, edit flow: Flow)
    fails Refusal {
  claim @sheet.inputs == old @sheet.inputs

  match target {
    :one(name) => @assign(name, @as_one(name, packed, line, edit flow), line, edit flow)
    :several(targets) => {
      for index, part in @parts_of(packed, targets.size, written(target), line, edit flow) {
        @unpack(targets[index], part, line, edit flow)
      }
    }
  }
}

// A tuple that gets one name, as in `for pair in zip(A, B)`, becomes a chart.
fn Builder.as_one(edit self, name: Str, packed: Bundle, line: Int, edit flow: Flow) -> Tracked
    fails Refusal {
  claim @sheet.inputs == old @sheet.inputs

  match packed {
    :one(value) => value
    :several(parts) => {
      var items = List<Tracked>()
      for index, part in parts {
        label = "item {index + 1} for {name}"
        items.push(@settled(label, @as_one(label, part, line, edit flow), line, edit flow))
      }

      chart_value(@register(Chart(none, items)))
    }
  }
}

fn Builder.parts_of(
  edit self,
  packed: Bundle,
  count: Size,
  name: Str,
  line: Int,
  edit flow: Flow,
) -> List<Bundle> {
  misfit = Refusal { line, reason: "this doesn't always give one value for each of `{name}`" }
  parts = match packed {
    :several(all) => all
    :one(value) => {
      chart = @settled("chart for {name}", value, line, edit flow)
      if @charts_for(chart, line).is_empty() { return List.filled(count, Bundle.one(chart)) }

      members = @members_of(chart, :plain, name, line, edit flow)
      if members.any(member => not member.tests.is_empty()) { fail misfit }

      // The manager may change a key, so that it finds a row of another length.
      if @charts_for(chart, line).any(each => each.items.size != count) {
        @stop_unless_sized("chart for {name}", chart, count, line, edit flow)
      }

      members.map(member => member.value)
    }
  }

  if parts.size != count { fail misfit }
  parts
}

fn written(target: Target) -> Text {
  match target {
    :one(name) => name
    :several(parts) => parts.map(part => written(part)).join(", ")
  }
}
