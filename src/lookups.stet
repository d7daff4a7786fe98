// Looks up one of a chart's items, for `CHART[key]` or `CHART.get(key, default)`.
part of translate

data Lookup { wording: Text, line: Int, chart: Tracked, key: LookupKey, default: Tracked? = none }

// A dict's key or a list's index. `known` is none unless it's the same for every pond.
data LookupKey { expression: Expression, known: Key?, facts: Facts }

fn LookupKey.new(take expression: Expression, scope: Scope) -> LookupKey {
  facts = facts_of(expression, scope)
  known: Key? = match (fixed_value(expression, scope), facts.same) {
    (some(whole), _) => :whole(whole)
    (_, some(:text(text))) => :text(text)
    else => none
  }

  LookupKey { expression, known, facts }
}

// What it gives for a key that isn't there.
fn Lookup.absent(self) -> Tracked { @default else missing_value() }

fn Lookup.label(self) -> Text { "value of {@wording}" }

// What a lookup gives for every pond, unless the manager changes the sheet.
type Prediction =
  | unknown
  | item(Tracked)  // It may be the lookup's default.
  | missing_key
  | float_index  // Python stops at this, even if it's 2.0.

// How a lookup's formula gets to the item.
type Method =
  | by_key(Key)            // It reads the item's own cell.
  | by_assumed_index(Int)  // It does that too, once it has checked the index.
  | by_place               // The sheet searches for the key.

// A lookup's formula, and all that it may give.
data Found { formula: Formula, shape: Shape }

fn Builder.look_up(edit self, lookup: Lookup, edit flow: Flow) -> Tracked {
  candidates = @charts_for(lookup.chart, lookup.line)
  if candidates.is_empty() { return lookup.chart }

  prediction = @predict(lookup, candidates)
  lookup.check(candidates, prediction, flow)

  expected_kind = prediction.kind()
  found = match lookup.key.method(candidates) {
    :by_key(key) => @item_by_key(lookup, candidates, key, expected_kind, edit flow)
    :by_assumed_index(index) => {
      item = @item_by_key(lookup, candidates, :whole(index), expected_kind, edit flow)
      item.if_as_assumed(
        term(lookup.key.expression, flow.scope).number_or_error(lookup.line),
        index,
      )
    }
    :by_place => @item_by_place(lookup, candidates, expected_kind, edit flow)
  }

  @settled(lookup.label(), lookup.value(found, prediction), lookup.line, edit flow)
}

fn Builder.predict(self, lookup: Lookup, candidates: [Frozen<Chart>]) -> Prediction {
  chart = @known_chart(lookup.chart)
  misses = if chart is some(one) {
    lookup.key.always_misses(one.value)
  } else {
    candidates.all(each => lookup.key.always_misses(each.value))
  }

  if misses and lookup.default is none {
    return if lookup.key.known is none { :float_index } else { :missing_key }
  }

  if lookup.key.known is some(key) and chart is some(one) {
    return :item(one.find(key) else lookup.absent())
  }

  :unknown
}

fn LookupKey.always_misses(self, chart: Chart) -> Bool {
  if @known is some(key) { return chart.find(key) is none }
  chart.keys is none and @facts.float.always and not @facts.depends_on_pond()
}

fn Prediction.kind(self) -> Kind? {
  match self {
    :unknown => none
    :item(item) => item.term.kind
    :missing_key | :float_index => :missing
  }
}

fn Lookup.check(self, candidates: [Frozen<Chart>], prediction: Prediction, flow: Flow) {
  if @default is not none and candidates.any(chart => chart.keys is none) {
    fail Refusal { line: @line, reason: "only a dict has `get`" }
  }

  check_can_match(@key.expression, candidates, :keys, @line, flow.scope)
  if prediction is :missing_key | :float_index and not flow.may_be_skipped() {
    fail Refusal { line: @line, reason: "`{@wording}` isn't in the chart" }
  }
}

// A chart's value can fix an index. But as a dict's key, it's followed if the manager changes it.
fn LookupKey.method(self, candidates: [Frozen<Chart>]) -> Method {
  key = @known else return :by_place
  if @facts.source.dict_follows and candidates.any(chart => chart.keys is not none) {
    return :by_place
  }

  if @facts.is_assumed() and key is :whole(index) { :by_assumed_index(index) } else { :by_key(key) }
}

fn Lookup.value(self, take found: Found, take prediction: Prediction) -> Tracked {
  var shape = take found.shape
  if @chart.facts.may_be.missing or @key.facts.may_be.missing { shape.may_be.missing = true }

  source = @key.facts.source.with_also(@chart.facts.source).with_also(:lookup)
  match take prediction {
    :unknown => shape.given_by(found.formula, none)
    :item(item) => shape.given_by(found.formula, item.also_from(source))
    :missing_key => shape.given_by(found.formula, missing_value())

    // No changed key can find an item, so the items' kinds don't count.
    :float_index => Shape { ..shape, kinds: Set() }.given_by(found.formula, missing_value())
  }
}

fn Builder.item_by_key(
  edit self,
  lookup: Lookup,
  candidates: [Frozen<Chart>],
  key: Key,
  expected_kind: Kind?,
  edit flow: Flow,
) -> Found {
  items = candidates.map(chart => chart.find(key) else lookup.absent())
  values = items.map(item => item.term.standing_for(expected_kind))
  formula = @from_chart(lookup.label(), lookup.chart, values, lookup.line, edit flow)
  Found { formula, shape: shape_of(items) }
}

fn Builder.item_by_place(
  edit self,
  lookup: Lookup,
  candidates: [Frozen<Chart>],
  expected_kind: Kind?,
  edit flow: Flow,
) -> Found {
  (name, line) = (lookup.label(), lookup.line)
  place = @place_of_key(lookup.wording, lookup.key.expression, lookup.chart, line, edit flow)
  absent = lookup.absent()

  var shape = shape_of([absent]), values = List<Formula>()
  for chart in candidates {
    shape.include(chart.shape)
    item = chart.item_at(place) else {
      cases = List.filled_by(chart.items.size, index => {
        Case { test: equals(place, index + 1), value: chart.items[index].term.formula }
      })

      any_item = @first_match("item for {lookup.wording}", cases, blank(), line, edit flow)
      @step_row("item for {lookup.wording}", any_item, line, edit flow)
    }

    checked = @unless_misfit(name, chart.misfits(expected_kind), place, item, line, edit flow)
    values.push(branch(equals(place, 0), absent.term.standing_for(expected_kind), checked))
  }

  Found { formula: @from_chart(name, lookup.chart, values, line, edit flow), shape }
}

// Returns a formula that gives the item, or an error if the place is one of the misfits'.
fn Builder.unless_misfit(
  edit self,
  name: Str,
  misfits: [Size],
  place: Formula,
  item: Formula,
  line: Int,
  edit flow: Flow,
) -> Formula {
  if misfits.is_empty() { return item }

  cases = misfits.map(index => Case { test: equals(place, index + 1), value: truth(true) })
  branch(@first_match(name, cases, truth(false), line, edit flow), not_available(), item)
}
