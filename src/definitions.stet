// Gives each of a chart's values a cell, and keeps the charts by their numbers.
part of translate

// A chart that's inside another, or that's named there, gets no second cell.
fn Builder.define(edit self, contents: Contents, line: Int, edit flow: Flow) -> Chart
    fails Refusal {
  claim @sheet.inputs == old @sheet.inputs

  // Any rows that the values need come first, so that the values' own cells are together.
  leaves = contents.items.filter_map(item => if item is :leaf(leaf) { leaf } else { none })
  var values = @bindings_in_steps(leaves, edit flow).map(leaf => @prepare(leaf, line, flow))
  values.reverse()

  var items = List<Tracked>(), inner_charts = List<(Size, Chart)>()
  for index, item in contents.items {
    match item {
      :leaf(leaf) =>
        items.push(@leaf(leaf.name, values.pop() else panic("each leaf has a value"), line))
      :chart(inner) => inner_charts.push((index, @define(inner, line, edit flow)))
    }
  }

  // The inner charts are numbered together too, so that a place gives one's number.
  for (index, chart) in take inner_charts { items.insert(index, chart_value(@register(chart))) }
  Chart(contents.keys, items)
}

fn Builder.leaf(edit self, name: Str, take value: Tracked, line: Int) -> Tracked {
  if value.term.kind == :chart and value.term.formula is :constant(_) { return value }

  position = @add(name, value.term.formula, line)
  value.also_from(:item).kept_at(position).value()
}

// Returns the chart's number.
fn Builder.register(edit self, take chart: Chart) -> Size {
  id = @charts.size
  @charts.push(Frozen.of(chart))
  id
}

// Returns each chart that the value may be. If it's missing, there may be none.
fn Builder.charts_for(self, value: Tracked, line: Int) -> List<Frozen<Chart>> {
  if value.term.kind is not :chart | :missing { fail wrong_kind(:chart, value.term.kind, line) }
  value.facts.may_be.charts.map(id => @charts[id])
}

// Returns none unless it's the same chart for every pond.
fn Builder.known_chart(self, value: Tracked) -> Frozen<Chart>? {
  if value.facts.same is some(:chart(id)) { @charts[id] } else { none }
}
