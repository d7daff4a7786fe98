// Python stops at a missing item, and a formula that reads the item's cell shows its error. But a
// loop's length, or what several charts have in common, is known without reading any cell. This
// gets the error to the results even so, and checks each assumed value that the rows rely on.
part of translate

// Adds a row that's FALSE if the test passes or is skipped. Otherwise it shows an error, and so
// does every result.
fn Builder.stop_unless(edit self, name: Str, take test: Formula, line: Int, guard: Guard) {
  var formula = guard.around(branch(test, truth(false), not_available()), truth(false))
  if @stopped is some(earlier) { formula = :call(:any_of, [:cell(earlier), formula]) }
  @stopped = @add("stopped at {name}", formula, line)
}

fn Builder.unless_stopped(self, take result: Formula) -> Formula {
  if @stopped is some(row) { branch(:cell(row), not_available(), result) } else { result }
}

// Returns the position of each result. A loop that always returns is checked below its results, so
// those get another row.
fn Builder.final_results(edit self) -> List<Size> {
  var positions = List<Size>()
  for index, result in copy @frame.results {
    if @stopped is some(row) and row > result.position {
      line = @sheet.cells[result.position - @sheet.inputs.size].line
      name = result_label(@frame.packing, index)
      positions.push(@add(name, @unless_stopped(:cell(result.position)), line))
    } else {
      positions.push(result.position)
    }
  }

  positions
}

// This is `by_chart`, for a value that's an error wherever the chart is missing.
fn Builder.from_chart(
  edit self,
  name: Str,
  chart: Tracked,
  values: [Formula],
  line: Int,
  edit flow: Flow,
) -> Formula {
  formula = @by_chart(name, chart, values, line, edit flow)
  if chart.facts.may_be.missing and formula == values[0] and formula != not_available() {
    return branch(is_there(chart), formula, not_available())
  }

  formula
}

fn is_there(chart: Tracked) -> Formula { :infix(:at_least, chart.term.formula, number(0.0)) }

// This is the place of a key in a chart that has nothing to compare it with.
fn zero_unless_missing(key: Tracked) -> Formula {
  (formula, zero) = (key.term.formula, number(0.0))
  if not key.facts.may_be.missing { return zero }
  if key.term.kind != :text { return :infix(:multiply, zero, formula) }
  branch(:call(:exact, [formula, blank()]), zero, zero)
}

fn Builder.stop_unless_sized(
  edit self,
  name: Str,
  chart: Tracked,
  size: Size,
  line: Int,
  edit flow: Flow,
) {
  fits = @charts_for(chart, line).map(each => truth(each.items.size == size))
  @stop_unless(name, @from_chart(name, chart, fits, line, edit flow), line, flow.guard)
}

// An assumed index gives its item only if that's what the sheet has for the index.
fn Found.if_as_assumed(take self, index: Formula, assumed: Int) -> Found {
  @shape.may_be.missing = true
  Found { formula: branch(equals(index, assumed), @formula, not_available()), shape: @shape }
}

// A loop over the range gets `count` passes. If a bound is assumed, the sheet may have another.
fn Builder.check_range(
  edit self,
  start: Bound,
  stop: Bound,
  step: Bound,
  count: Size,
  name: Str,
  line: Int,
  guard: Guard,
) {
  if [start.source, stop.source, step.source].has(:assumed) {
    @stop_unless("range for {name}", equals(pass_count(start, stop, step), count), line, guard)
  }
}

fn pass_count(start: Bound, stop: Bound, step: Bound) -> Formula {
  backward = Formula.infix(:divide, :infix(:subtract, start.formula, stop.formula), step.formula)
  :call(:max, [number(0.0), :negate(:call(:int, [backward]))])
}

// A loop over the chart has been given the rows from `first` on.
fn Builder.check_looped(
  edit self,
  chart: Tracked,
  name: Str,
  first: Size,
  line: Int,
  edit flow: Flow,
) {
  if chart.facts.is_assumed() and @known_chart(chart) is some(assumed) {
    @stop_unless_sized(name, chart, assumed.items.size, line, edit flow)
  } else if chart.facts.may_be.missing and not @passes_on_error(chart, first, flow.guard) {
    @stop_unless(name, is_there(chart), line, flow.guard)
  }
}

// Whether an error in the value's cell is sure to reach each variable and result that has a row
// from `first` on, given that the guard holds. It's false if there's none.
fn Builder.passes_on_error(self, value: Tracked, first: Size, guard: Guard) -> Bool {
  :cell(source) = value.term.formula else return false
  var failing = Set.of([source])
  for position in first..@sheet.size() {
    formula = guard.inside(@sheet.cells[position - @sheet.inputs.size].formula)
    if formula.is_sure_to_read(failing) { failing.add(position) }
  }

  latest = @frame.latest.values() + @frame.results.map(result => result.position)
  changed = latest.filter(position => position >= first)
  not changed.is_empty() and changed.all(position => failing.has(position))
}
