// Makes the rows that search a chart, for a lookup or for `in`. Their formulas are in places.stet.
part of translate

// Returns a cell or a constant for the place of a list's index or a dict's key, in whichever chart
// `outer` is.
fn Builder.place_of_key(
  edit self,
  wording: Str,
  key: Expression,
  outer: Tracked,
  line: Int,
  edit flow: Flow,
) -> Formula {
  name = "place of {wording}"
  sought = @sought(wording, key, line, edit flow)
  is_int = int_test(sought.term, key, flow.scope)
  candidates = @charts_for(outer, line)
  var places = List<Formula>()
  for index, chart in candidates {
    if index > 0 and chart.has_same_keys(candidates[index - 1].value) {
      places.push(places[index - 1])
    } else if chart.keys is none {
      places.push(place_in_list(sought.term.formula, is_int, chart.items.size))
    } else {
      cases = places_among(sought.term, chart.members(:keys, line), line)
      places.push(@first_place(name, sought, cases, line, edit flow))
    }
  }

  // This needn't show that the chart is missing, since the lookup reads its cell for the value.
  @step_row(name, @by_chart(name, outer, places, line, edit flow), line, edit flow)
}

// Returns a cell or a constant for the item's place among the members that `in` goes through.
fn Builder.place_of_member(
  edit self,
  wording: Str,
  item: Expression,
  outer: Tracked,
  part: Part,
  edit flow: Flow,
) -> Formula {
  (name, line) = ("place of {wording}", item.line)
  sought = @sought(wording, item, line, edit flow)
  (ids, candidates) = (outer.facts.may_be.charts.keys(), @charts_for(outer, line))
  var places = List<Formula>()
  for index, chart in candidates {
    if chart.gives_keys(part) and index > 0 and chart.has_same_keys(candidates[index - 1].value) {
      places.push(places[index - 1])
      continue
    }

    var cases = places_among(sought.term, chart.members(part, line), line)
    if not chart.gives_keys(part) and candidates.size > 1 {
      // Another chart's items may be blank, if it's a tuple from a pass that was skipped.
      is_this = equals(outer.term.formula, ids[index])
      for edit case in cases { case.test = branch(is_this, case.test, truth(false)) }
    }

    places.push(@first_place(name, sought, cases, line, edit flow))
  }

  @step_row(name, @from_chart(name, outer, places, line, edit flow), line, edit flow)
}

// Returns a cell or a constant for the place in the first case that matches, or else 0.
fn Builder.first_place(
  edit self,
  name: Str,
  sought: Tracked,
  cases: [Case],
  line: Int,
  edit flow: Flow,
) -> Formula {
  nowhere = if cases.is_empty() { zero_unless_missing(sought) } else { number(0.0) }
  @step_row(name, @first_match(name, cases, nowhere, line, edit flow), line, edit flow)
}

// Returns what's looked for, in a cell or as a constant, since a search repeats it.
fn Builder.sought(edit self, wording: Str, key: Expression, line: Int, edit flow: Flow) -> Tracked {
  settled = @settled_text_or_number("key for {wording}", term(key, flow.scope), line, edit flow)
  Tracked { term: settled, facts: facts_of(key, flow.scope) }
}

// A pond's 32 can't say whether it's a number or a text. As a number it would never find "32", in
// the sheet or in the check, so the two would agree on the wrong figure.
fn check_can_match(
  sought: Expression,
  candidates: [Frozen<Chart>],
  part: Part,
  line: Int,
  scope: Scope,
) {
  numerals = candidates.filter_map(chart => chart.numeral_in(part))
  if numerals.first() is some(text) and term(sought, scope).kind.may_be_number() {
    reason = "a number can't match the chart's text \"{text}\", so write such texts as numbers"
    fail Refusal { line, reason }
  }
}
