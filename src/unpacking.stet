// Takes tuples apart, where they're assigned or returned.
part of translate

// A value or a tuple, that's about to be assigned.
type Bundle = one(Assigned) | several(List<Bundle>)

fn bundle(expression: Expression, scope: Scope) -> Bundle fails Refusal {
  parts = tuple_parts(expression) else return :one(assigned(expression, scope))
  :several(parts.map(part => bundle(part, scope)))
}

// Returns none unless it's a tuple, or a choice between tuples of one size.
fn tuple_parts(expression: Expression) -> List<Expression>? {
  match expression.form {
    :tuple(parts) => parts
    :choice(test, if_true, if_false) => {
      (firsts, seconds) = (try tuple_parts(if_true), try tuple_parts(if_false))
      if firsts.size != seconds.size { return none }
      List.filled_by(firsts.size, index => {
        Expression { line: expression.line, form: :choice(test, firsts[index], seconds[index]) }
      })
    }
    else => none
  }
}

// Returning a helper's tuple gives the same results as writing that tuple out.
fn spread(take results: List<Binding>) -> List<Binding> {
  if results is [single] and single.name == "result" and tuple_parts(single.value) is some(parts) {
    return List.filled_by(parts.size, index => Binding {
      name: "result {index + 1}",
      value: parts[index],
    })
  }

  results
}

fn Builder.unpack(edit self, target: Target, packed: Bundle, line: Int, edit flow: Flow)
    fails Refusal {
  claim @sheet.inputs == old @sheet.inputs

  match (target, packed) {
    (:one(name), :one(value)) => @assign(name, value, line, edit flow)
    (:several(targets), :several(parts)) if targets.size == parts.size => {
      for index, part in parts { @unpack(targets[index], part, line, edit flow) }
    }
    else => fail Refusal { line, reason: "this doesn't give one value for each name" }
  }
}
