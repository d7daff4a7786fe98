// Gives a function's results their rows and their labels.
part of translate

// What one `return` gives.
data Returned { packing: Packing, values: List<Expression> }

// Returning a helper's tuple gives the same results as writing that tuple out.
fn spread(packing: Packing, take values: List<Expression>) -> Returned {
  if packing is :single and tuple_parts(values[0]) is some(parts) {
    return Returned { packing: :tuple, values: parts }
  }

  Returned { packing, values }
}

fn result_label(packing: Packing, index: Size) -> Text {
  match packing {
    :single => "result"
    :tuple => "result {index + 1}"
    :dict(keys) => "result: {keys[index]}"
  }
}

fn Builder.finish(edit self, take returned: Returned, line: Int, flow: Flow) {
  Returned { packing, values } = take returned
  if @frame.results.is_empty() {
    @frame.packing = packing
  } else if packing != @frame.packing or values.size != @frame.results.size {
    fail Refusal { line, reason: "every return has to give the same results, in the same order" }
  }

  for index, expression in take values {
    row = Binding { name: result_label(@frame.packing, index), value: expression }
    value = @prepare(row, line, flow)
    if @frame.role is :chosen and not value.facts.may_be.charts.is_empty() {
      fail Refusal { line, reason: "a whole chart doesn't fit in one cell" }
    }

    earlier: Variable? = copy @frame.results.get(index)
    var formula = flow.guard.around(value.term.formula, unchanged(earlier?.position))
    if @frame.role is :chosen { formula = @unless_stopped(formula) }
    latest = value.kept_at(@add(row.name, formula, line))
    if earlier is some(other) {
      @frame.results[index] = other.merged(latest)
    } else {
      @frame.results.push(latest)
    }
  }
}
