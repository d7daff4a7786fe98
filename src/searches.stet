// Makes the rows that search a chart, for a lookup or for `in`. Their formulas are in places.stet.
part of translate

// A subscript goes by a list's indexes, and `in` by its items.
type Search = subscript(is_int: Formula) | among(Part)

// Returns a cell or a constant for the place of what's sought, in whichever chart it is.
fn Builder.place_of(
  edit self,
  wording: Str,
  sought: Assigned,
  search: Search,
  outer: Assigned,
  line: Int,
  edit flow: Flow,
) -> Formula {
  name = "place of {wording}"
  (ids, candidates) = (outer.facts.charts.keys(), @charts_for(outer, line))
  var places = List<Formula>()
  for index, chart in candidates {
    part: Part = if search is :among(given) { given } else { :plain }
    ignores_items = search is :subscript(_) or chart.gives_keys(part)
    if ignores_items and index > 0 and chart.has_same_keys(candidates[index - 1].value) {
      places.push(places[index - 1])
    } else if search is :subscript(is_int) and chart.keys is none {
      places.push(place_in_list(sought.term.formula, is_int, chart.items.size))
    } else {
      var cases = places_among(sought.term, chart.members(part, line), line)
      if not ignores_items and candidates.size > 1 {
        // Another chart's items may be blank, if it's a tuple from a pass that was skipped.
        is_this = equals(outer.term.formula, ids[index])
        for edit case in cases { case.test = branch(is_this, case.test, truth(false)) }
      }

      nowhere = if cases.is_empty() { zero_unless_missing(sought) } else { number(0.0) }
      places.push(
        @step_row(name, @first_match(name, cases, nowhere, line, edit flow), line, edit flow)
      )
    }
  }

  // A subscript goes on to read the chart's cell for its value.
  place = match search {
    :subscript(_) => @by_chart(name, outer, places, line, edit flow)
    :among(_) => @from_chart(name, outer, places, line, edit flow)
  }

  @step_row(name, place, line, edit flow)
}

// Returns a cell or a constant for what's looked for, as text or as a number.
fn Builder.sought(edit self, name: Str, value: Term, line: Int, edit flow: Flow) -> Term {
  if value.kind is :text | :missing {
    return Term { formula: @step_row(name, value.formula, line, edit flow), kind: value.kind }
  }

  Term { formula: @step_row(name, value.as_number(line), line, edit flow), kind: :number }
}

// A pond's 32 can't say whether it's a number or a text. As a number it would never find "32", in
// the sheet or in the check, so the two would agree on the wrong figure.
fn check_can_match(
  sought: Expression,
  candidates: [Frozen<Chart>],
  part: Part,
  line: Int,
  scope: Scope,
) {
  numerals = candidates.filter_map(chart => chart.numeral_in(part))
  if numerals.first() is some(text) and term(sought, scope).kind.may_be_number() {
    reason = "a number can't match the chart's text \"{text}\", so write such texts as numbers"
    fail Refusal { line, reason }
  }
}
