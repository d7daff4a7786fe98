// Gives each call to one of the script's functions its own rows.
part of translate

// Python stops with a RecursionError before it has this many calls under way.
const max_calls = 1000

// Each function nests at most 120 deep, but that adds up through calls, and the stack has an end.
const max_depth = 10_000

// Returns what stands for the call's value, or for each part of its tuple.
fn Builder.call_helper(
  edit self,
  name: Str,
  arguments: [Binding],
  line: Int,
  edit flow: Flow,
) -> Form fails Refusal {
  claim @sheet.inputs == old @sheet.inputs

  // Each of the caller's variables and results keeps its cell.
  claim if succeeds {
    identical(@frame, old @frame) and identical(flow.scope.variables, old flow.scope.variables)
  }

  if @under_way.has(name) {
    fail Refusal { line, reason: "`{name}` is already under way, so its rows would never end" }
  }

  if @under_way.size >= max_calls {
    fail Refusal { line, reason: "this is more calls, one inside another, than Python allows" }
  }

  if @depth > max_depth {
    fail Refusal { line, reason: "this is nested too deeply, so split it into steps" }
  }

  helper = copy (@helpers.get(name) else panic("every function that's called was read"))
  role = Role.helper(name)
  given = @bindings_in_steps(arguments, edit flow)
  var values = Map.of(given, argument => (argument.name, track(argument.value, flow.scope)))
  for parameter in helper.parameters {
    if not values.has(parameter) { values[parameter] = @default_for(name, parameter, role) }
  }

  // The helper sees none of its caller's variables, and can't change them.
  scope = Scope { constants: flow.scope.constants, locals: Frozen.of(Set.of(helper.locals)) }
  var inner = Flow { guard: @step_guard(edit flow), scope }
  caller = replace(edit @frame, Frame { role })
  @under_way.add(name)
  for parameter in helper.parameters {
    value = values.get(parameter) else panic("every parameter has an argument")
    @assign(parameter, value, line, edit inner)
  }

  @body(helper.body, helper.last_line, inner)
  _ = @under_way.swap_remove(name)
  finished = replace(edit @frame, caller)

  results = finished.results
  match finished.packing {
    :single => step(results[0].value(), edit flow)
    :tuple => :tuple(results.map(part => Expression { line, form: step(part.value(), edit flow) }))
    :dict(_) => {
      reason = "`{name}` returns a dict, and a helper can only return a value or a tuple"
      fail Refusal { line, reason }
    }
  }
}
