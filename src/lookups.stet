// Gives each of a chart's values a cell, and looks them up.
part of translate

// A chart that's inside another, or that's named there, gets no second cell.
fn Builder.define(edit self, contents: Contents, line: Int, edit flow: Flow) -> Chart
    fails Refusal {
  claim @sheet.inputs == old @sheet.inputs

  // Any rows that the values need come first, so that the values' own cells are together.
  leaves = contents.items.filter_map(item => if item is :leaf(leaf) { leaf } else { none })
  var values = @bindings_in_steps(leaves, edit flow).map(leaf => @prepare(leaf, line, flow))
  values.reverse()

  var items = List<Assigned>()
  for item in contents.items {
    items.push(match item {
      :leaf(leaf) => @leaf(leaf.name, values.pop() else panic("each leaf has a value"), line)
      :chart(inner) => chart_value(@register(@define(inner, line, edit flow)))
    })
  }

  Chart(contents.keys, items)
}

fn Builder.leaf(edit self, name: Str, take value: Assigned, line: Int) -> Assigned {
  if value.term.kind == :chart and value.term.formula is :constant(_) { return value }

  value.facts.source = value.facts.source.with_also(:item)
  value.kept_at(@add(name, value.term.formula, line)).value()
}

// Returns the chart's number.
fn Builder.register(edit self, take chart: Chart) -> Size {
  id = @charts.size
  @charts.push(Frozen.of(chart))
  id
}

fn Builder.chart_in(self, value: Assigned, line: Int) -> Frozen<Chart> {
  if value.term.kind != :chart { fail wrong_kind(:chart, value.term.kind, line) }
  :chart(id) = value.facts.same
    else fail Refusal { line, reason: "a chart has to be the same for every pond" }
  @charts[id]
}

fn Builder.look_up(
  edit self,
  wording: Str,
  chart: Assigned,
  key: Expression,
  edit flow: Flow,
) -> Assigned {
  line = key.line
  if chart.term.kind == :missing { return chart }

  known = known_key(key, flow.scope)
    else fail Refusal { line, reason: "an index has to be the same for every pond" }
  var found = @chart_in(chart, line).find(known) else {
    if not flow.may_be_skipped() {
      fail Refusal { line, reason: "`{wording}` isn't in the chart" }
    }

    missing_value()
  }

  found.facts.source = :lookup
  @settled("value of {wording}", found, line, edit flow)
}

// Returns none unless it's the same for every pond.
fn known_key(key: Expression, scope: Scope) -> Key? {
  if fixed_value(key, scope) is some(whole) { return :whole(whole) }
  if facts_of(key, scope).same is some(:text(text)) { :text(text) } else { none }
}
