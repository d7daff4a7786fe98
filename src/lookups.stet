// Looks up one of a chart's items, for `CHART[key]` or `CHART.get(key, default)`.
part of translate

data Lookup {
  wording: Text,
  line: Int,
  chart: Assigned,
  key: Expression,
  default: Assigned? = none,
}

// What it gives for a key that isn't there.
fn Lookup.absent(self) -> Assigned { @default else missing_value() }

fn Builder.look_up(edit self, lookup: Lookup, edit flow: Flow) -> Assigned {
  candidates = @charts_for(lookup.chart, lookup.line)
  if candidates.is_empty() { return lookup.chart }
  if lookup.default is not none and candidates.any(chart => chart.keys is none) {
    fail Refusal { line: lookup.line, reason: "only a dict has `get`" }
  }

  check_can_match(lookup.key, candidates, :keys, lookup.line, flow.scope)
  (key, facts) = (known_key(lookup.key, flow.scope), facts_of(lookup.key, flow.scope))
  chart = @known_chart(lookup.chart)
  expected = if chart is some(one) { [one] } else { candidates }
  is_missing =
    lookup.default is none and expected.all(each => is_fixed_and_missing(key, facts, each.value))
  if is_missing and not flow.may_be_skipped() {
    fail Refusal { line: lookup.line, reason: "`{lookup.wording}` isn't in the chart" }
  }

  known: Assigned? = if is_missing {
    missing_value()
  } else if key is some(fixed) and chart is some(one) {
    one.find(fixed) else lookup.absent()
  } else {
    none
  }

  // A chart's value can fix an index. But as a dict's key, it's followed if the manager changes it.
  is_followed = facts.source.dict_follows and candidates.any(each => each.keys is not none)
  kind = known?.term.kind
  var found = if key is some(fixed) and not is_followed {
    @item_by_key(lookup, candidates, fixed, kind, edit flow)
  } else {
    @item_by_place(lookup, candidates, kind, edit flow)
  }

  if facts.is_assumed() and not is_followed and key is some(:whole(index)) {
    actual = term(lookup.key, flow.scope).as_number(lookup.line)
    found.term.formula = if_as_assumed(actual, index, found.term.formula)
    found.facts.may_be_missing = true
  }

  if lookup.chart.facts.may_be_missing or facts.may_be_missing { found.facts.may_be_missing = true }
  if known is some(item) {
    if key is none { found.term.kind = :missing }  // A float is no index, whatever is changed.
    found.take_to_be(item, facts.source.with_also(lookup.chart.facts.source).with_also(:lookup))
  }

  @settled("value of {lookup.wording}", found, lookup.line, edit flow)
}

fn Builder.item_by_key(
  edit self,
  lookup: Lookup,
  candidates: [Frozen<Chart>],
  key: Key,
  expected: Kind?,
  edit flow: Flow,
) -> Assigned {
  items = candidates.map(chart => chart.find(key) else lookup.absent())
  values = items.map(item => item.term.standing_for(expected))
  name = "value of {lookup.wording}"
  formula = @from_chart(name, lookup.chart, values, lookup.line, edit flow)
  shape_of(items).given_by(formula, expected)
}

fn Builder.item_by_place(
  edit self,
  lookup: Lookup,
  candidates: [Frozen<Chart>],
  expected: Kind?,
  edit flow: Flow,
) -> Assigned {
  (name, line) = ("value of {lookup.wording}", lookup.line)
  place = @place_of_key(lookup.wording, lookup.key, lookup.chart, line, edit flow)
  absent = lookup.absent()

  var shape = shape_of([absent]), values = List<Formula>()
  for chart in candidates {
    shape.include(chart.shape)
    item = chart.item_at(place) else {
      cases = List.filled_by(chart.items.size, index => {
        Case { test: equals(place, index + 1), value: chart.items[index].term.formula }
      })

      any_item = @first_match("item for {lookup.wording}", cases, blank(), line, edit flow)
      @step_row("item for {lookup.wording}", any_item, line, edit flow)
    }

    checked = @unless_misfit(name, chart.misfits(expected), place, item, line, edit flow)
    values.push(branch(equals(place, 0), absent.term.standing_for(expected), checked))
  }

  shape.given_by(@from_chart(name, lookup.chart, values, line, edit flow), expected)
}

// Returns a formula that gives the item, or an error if the place is one of the misfits'.
fn Builder.unless_misfit(
  edit self,
  name: Str,
  misfits: [Size],
  place: Formula,
  item: Formula,
  line: Int,
  edit flow: Flow,
) -> Formula {
  if misfits.is_empty() { return item }

  cases = misfits.map(index => Case { test: equals(place, index + 1), value: truth(true) })
  branch(@first_match(name, cases, truth(false), line, edit flow), not_available(), item)
}

// Returns none unless it's the same for every pond.
fn known_key(key: Expression, scope: Scope) -> Key? {
  if fixed_value(key, scope) is some(whole) { return :whole(whole) }
  if facts_of(key, scope).same is some(:text(text)) { :text(text) } else { none }
}

fn is_fixed_and_missing(key: Key?, facts: Facts, chart: Chart) -> Bool {
  if key is some(fixed) { return chart.find(fixed) is none }
  chart.keys is none and facts.float.always and not facts.depends_on_pond()
}
