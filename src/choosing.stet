// Chooses among more cases than one formula can hold.
part of translate

// These leave room, within a spreadsheet's limits, for one more case and for a guard.
const cases_in_a_row = 40
const characters_in_a_row = 5000

// Returns a formula for the first case whose test passes. If there are many, the later ones are
// tried in rows above, so `otherwise` mustn't be an error.
fn Builder.first_match(
  edit self,
  name: Str,
  cases: [Case],
  take otherwise: Formula,
  line: Int,
  edit flow: Flow,
) -> Formula {
  var formula = otherwise, count = 0, characters = 0
  for case in reverse cases {
    if count == cases_in_a_row or characters > characters_in_a_row {
      formula = @step_row("{name}, further on", formula, line, edit flow)
      (count, characters) = (0, 0)
    }

    count += 1
    characters += branch(case.test, case.value, blank()).written().size
    formula = branch(case.test, case.value, formula)
  }

  formula
}

// Returns a formula for whichever of the values goes with the chart. There's one for each chart
// that it may be, in order.
fn Builder.by_chart(
  edit self,
  name: Str,
  chart: Tracked,
  values: [Formula],
  line: Int,
  edit flow: Flow,
) -> Formula {
  if values.first() is some(first) and values.all(value => value == first) { return first }

  var cases = List<Case>()
  for index, id in chart.facts.may_be.charts.keys() {
    cases.push(Case { test: equals(chart.term.formula, id), value: values[index] })
  }

  @first_match(name, cases, blank(), line, edit flow)
}
