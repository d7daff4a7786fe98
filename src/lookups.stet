// Gives each of a chart's values a cell, and looks them up.
part of translate

// A chart that's inside another, or that's named there, gets no second cell.
fn Builder.define(edit self, contents: Contents, line: Int, edit flow: Flow) -> Chart
    fails Refusal {
  claim @sheet.inputs == old @sheet.inputs

  // Any rows that the values need come first, so that the values' own cells are together.
  leaves = contents.items.filter_map(item => if item is :leaf(leaf) { leaf } else { none })
  var values = @bindings_in_steps(leaves, edit flow).map(leaf => @prepare(leaf, line, flow))
  values.reverse()

  var items = List<Assigned>(), inner_charts = List<(Size, Chart)>()
  for index, item in contents.items {
    match item {
      :leaf(leaf) =>
        items.push(@leaf(leaf.name, values.pop() else panic("each leaf has a value"), line))
      :chart(inner) => inner_charts.push((index, @define(inner, line, edit flow)))
    }
  }

  // The inner charts are numbered together too, so that a place gives one's number.
  for (index, chart) in take inner_charts { items.insert(index, chart_value(@register(chart))) }
  Chart(contents.keys, items)
}

fn Builder.leaf(edit self, name: Str, take value: Assigned, line: Int) -> Assigned {
  if value.term.kind == :chart and value.term.formula is :constant(_) { return value }

  value.facts.source = value.facts.source.with_also(:item)
  value.kept_at(@add(name, value.term.formula, line)).value()
}

// Returns the chart's number.
fn Builder.register(edit self, take chart: Chart) -> Size {
  id = @charts.size
  @charts.push(Frozen.of(chart))
  id
}

// Returns each chart that the value may be. If it's missing, there may be none.
fn Builder.charts_for(self, value: Assigned, line: Int) -> List<Frozen<Chart>> {
  if value.term.kind is not :chart | :missing { fail wrong_kind(:chart, value.term.kind, line) }
  value.facts.charts.map(id => @charts[id])
}

// Returns none unless it's the same chart for every pond.
fn Builder.known_chart(self, value: Assigned) -> Frozen<Chart>? {
  if value.facts.same is some(:chart(id)) { @charts[id] } else { none }
}

data Lookup {
  wording: Text,
  line: Int,
  chart: Assigned,
  key: Expression,
  default: Assigned? = none,
}

// What it gives for a key that isn't there.
fn Lookup.absent(self) -> Assigned { @default else missing_value() }

fn Builder.look_up(edit self, lookup: Lookup, edit flow: Flow) -> Assigned {
  candidates = @charts_for(lookup.chart, lookup.line)
  if candidates.is_empty() { return lookup.chart }
  if lookup.default is not none and candidates.any(chart => chart.keys is none) {
    fail Refusal { line: lookup.line, reason: "only a dict has `get`" }
  }

  check_can_match(lookup.key, candidates, :keys, lookup.line, flow.scope)
  (key, facts) = (known_key(lookup.key, flow.scope), facts_of(lookup.key, flow.scope))
  chart = @known_chart(lookup.chart)
  expected = if chart is some(one) { [one] } else { candidates }
  is_missing =
    lookup.default is none and expected.all(each => is_fixed_and_missing(key, facts, each.value))
  if is_missing and not flow.may_be_skipped() {
    fail Refusal { line: lookup.line, reason: "`{lookup.wording}` isn't in the chart" }
  }

  known: Assigned? = if is_missing {
    missing_value()
  } else if key is some(fixed) and chart is some(one) {
    one.find(fixed) else lookup.absent()
  } else {
    none
  }

  // A chart's value can fix an index. But as a dict's key, it's followed if the manager changes it.
  is_followed = facts.source.dict_follows and candidates.any(each => each.keys is not none)
  kind = known?.term.kind
  var found = if key is some(fixed) and not is_followed {
    @item_by_key(lookup, candidates, fixed, kind, edit flow)
  } else {
    @item_by_place(lookup, candidates, kind, edit flow)
  }

  if facts.is_assumed() and not is_followed and key is some(:whole(index)) {
    actual = term(lookup.key, flow.scope).as_number(lookup.line)
    found.term.formula = if_as_assumed(actual, index, found.term.formula)
    found.facts.may_be_missing = true
  }

  if lookup.chart.facts.may_be_missing or facts.may_be_missing { found.facts.may_be_missing = true }
  if known is some(item) {
    if key is none { found.term.kind = :missing }  // A float is no index, whatever is changed.
    found.take_to_be(item, facts.source.with_also(lookup.chart.facts.source).with_also(:lookup))
  }

  @settled("value of {lookup.wording}", found, lookup.line, edit flow)
}

fn Builder.item_by_key(
  edit self,
  lookup: Lookup,
  candidates: [Frozen<Chart>],
  key: Key,
  expected: Kind?,
  edit flow: Flow,
) -> Assigned {
  items = candidates.map(chart => chart.find(key) else lookup.absent())
  values = items.map(item => item.term.standing_for(expected))
  name = "value of {lookup.wording}"
  formula = @from_chart(name, lookup.chart, values, lookup.line, edit flow)
  shape_of(items).given_by(formula, expected)
}

fn Builder.item_by_place(
  edit self,
  lookup: Lookup,
  candidates: [Frozen<Chart>],
  expected: Kind?,
  edit flow: Flow,
) -> Assigned {
  (name, line) = ("value of {lookup.wording}", lookup.line)
  key = @sought("key for {lookup.wording}", term(lookup.key, flow.scope), line, edit flow)
  search = Search.subscript(int_test(key, lookup.key, flow.scope))
  sought = Assigned { term: key, facts: facts_of(lookup.key, flow.scope) }
  place = @place_of(lookup.wording, sought, search, lookup.chart, line, edit flow)
  absent = lookup.absent()

  var shape = shape_of([absent]), values = List<Formula>()
  for chart in candidates {
    shape.include(chart.shape)
    item = chart.item_at(place) else {
      cases = List.filled_by(chart.items.size, index => {
        Case { test: equals(place, index + 1), value: chart.items[index].term.formula }
      })

      any_item = @first_match("item for {lookup.wording}", cases, blank(), line, edit flow)
      @step_row("item for {lookup.wording}", any_item, line, edit flow)
    }

    checked = @unless_misfit(name, chart.misfits(expected), place, item, line, edit flow)
    values.push(branch(equals(place, 0), absent.term.standing_for(expected), checked))
  }

  shape.given_by(@from_chart(name, lookup.chart, values, line, edit flow), expected)
}

// Returns a formula that gives the item, or an error if the place is one of the misfits'.
fn Builder.unless_misfit(
  edit self,
  name: Str,
  misfits: [Size],
  place: Formula,
  item: Formula,
  line: Int,
  edit flow: Flow,
) -> Formula {
  if misfits.is_empty() { return item }

  cases = misfits.map(index => Case { test: equals(place, index + 1), value: truth(true) })
  branch(@first_match(name, cases, truth(false), line, edit flow), not_available(), item)
}

// A subscript goes by a list's indexes, and `in` by its items.
type Search = subscript(is_int: Formula) | among(Part)

// Returns a cell or a constant for the place of what's sought, in whichever chart it is.
fn Builder.place_of(
  edit self,
  wording: Str,
  sought: Assigned,
  search: Search,
  outer: Assigned,
  line: Int,
  edit flow: Flow,
) -> Formula {
  name = "place of {wording}"
  (ids, candidates) = (outer.facts.charts.keys(), @charts_for(outer, line))
  var places = List<Formula>()
  for index, chart in candidates {
    part: Part = if search is :among(given) { given } else { :plain }
    ignores_items = search is :subscript(_) or chart.gives_keys(part)
    if ignores_items and index > 0 and chart.has_same_keys(candidates[index - 1].value) {
      places.push(places[index - 1])
    } else if search is :subscript(is_int) and chart.keys is none {
      places.push(place_in_list(sought.term.formula, is_int, chart.items.size))
    } else {
      var cases = places_among(sought.term, chart.members(part, line), line)
      if not ignores_items and candidates.size > 1 {
        // Another chart's items may be blank, if it's a tuple from a pass that was skipped.
        is_this = equals(outer.term.formula, ids[index])
        for edit case in cases { case.test = branch(is_this, case.test, truth(false)) }
      }

      nowhere = if cases.is_empty() { zero_unless_missing(sought) } else { number(0.0) }
      places.push(
        @step_row(name, @first_match(name, cases, nowhere, line, edit flow), line, edit flow)
      )
    }
  }

  // A subscript goes on to read the chart's cell for its value.
  place = match search {
    :subscript(_) => @by_chart(name, outer, places, line, edit flow)
    :among(_) => @from_chart(name, outer, places, line, edit flow)
  }

  @step_row(name, place, line, edit flow)
}

// Returns a cell or a constant for what's looked for, as text or as a number.
fn Builder.sought(edit self, name: Str, value: Term, line: Int, edit flow: Flow) -> Term {
  if value.kind is :text | :missing {
    return Term { formula: @step_row(name, value.formula, line, edit flow), kind: value.kind }
  }

  Term { formula: @step_row(name, value.as_number(line), line, edit flow), kind: :number }
}

// A pond's 32 can't say whether it's a number or a text. As a number it would never find "32", in
// the sheet or in the check, so the two would agree on the wrong figure.
fn check_can_match(
  sought: Expression,
  candidates: [Frozen<Chart>],
  part: Part,
  line: Int,
  scope: Scope,
) {
  numerals = candidates.filter_map(chart => chart.numeral_in(part))
  if numerals.first() is some(text) and term(sought, scope).kind.may_be_number() {
    reason = "a number can't match the chart's text \"{text}\", so write such texts as numbers"
    fail Refusal { line, reason }
  }
}

// Returns none unless it's the same for every pond.
fn known_key(key: Expression, scope: Scope) -> Key? {
  if fixed_value(key, scope) is some(whole) { return :whole(whole) }
  if facts_of(key, scope).same is some(:text(text)) { :text(text) } else { none }
}

fn is_fixed_and_missing(key: Key?, facts: Facts, chart: Chart) -> Bool {
  if key is some(fixed) { return chart.find(fixed) is none }
  chart.keys is none and facts.float.always and not facts.depends_on_pond()
}
