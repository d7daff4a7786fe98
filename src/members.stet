// Asks about all of a chart's members at once: `in`, `len`, `sum`, `min`, `max` and loops.
part of translate

fn Builder.contains(
  edit self,
  wording: Str,
  item: Expression,
  chart: Tracked,
  part: Part,
  edit flow: Flow,
) -> Tracked {
  line = item.line
  candidates = @charts_for(chart, line)
  if candidates.is_empty() { return chart }

  check_can_match(item, candidates, part, line, flow.scope)
  place = @place_of_member(wording, item, chart, part, edit flow)
  Tracked { term: Term { formula: :infix(:greater, place, number(0.0)), kind: :truth } }
}

fn Builder.summarize(
  edit self,
  wording: Str,
  summary: Summary,
  chart: Tracked,
  part: Part,
  line: Int,
  edit flow: Flow,
) -> Tracked {
  values = @charts_for(chart, line).map(each => summary_of(each.value, summary, part, line))
  first = values.first() else return chart

  var fixed: Fixed? = none, source = Source.lookup
  if summary == :length and values.all(value => value.fixed == first.fixed) {
    fixed = first.fixed
    if chart.facts.may_be.missing { source = :assumed }
  } else if @known_chart(chart) is some(one) {
    fixed = summary_of(one.value, summary, part, line).fixed
    source = source.with_also(chart.facts.source)
  }

  formula = @from_chart(wording, chart, values.map(value => value.formula), line, edit flow)
  value = Tracked { term: Term { formula, kind: :number }, fixed, facts: Facts { source } }
  @settled(wording, value, line, edit flow)
}

data Summarized { formula: Formula, fixed: Fixed? }

fn summary_of(chart: Chart, summary: Summary, part: Part, line: Int) -> Summarized {
  chart.check_has(part, line)
  size = chart.items.size
  if summary == :length or (summary == :total and size == 0) {
    return Summarized { formula: number(F64(size)), fixed: Fixed.of(size) }
  }

  if size == 0 { return Summarized { formula: not_available(), fixed: none } }

  // In a range, a spreadsheet would pass over text, TRUE and FALSE.
  members = chart.members(part, line)
  uncertain = members.filter(member => member.term.kind is not :number | :missing)
  if uncertain.first_where(member => not member.term.kind.may_be_number()) is some(other) {
    fail wrong_kind(:number, other.term.kind, line)
  }

  can_use_range = uncertain.is_empty() and not chart.gives_keys(part)
  arguments: List<Formula> = if can_use_range and chart.range() is some(range) {
    [range]
  } else {
    members.map(member => member.term.number_or_error(line))
  }

  function: Function = match summary {
    :least => :min
    :greatest => :max
    else => :sum
  }

  Summarized { formula: :call(function, arguments), fixed: fixed_summary(members, summary) }
}

fn fixed_summary(members: [Tracked], summary: Summary) -> Fixed? {
  var so_far = try (try members.first()).fixed
  for member in members[1..] {
    next = try member.fixed
    so_far = match summary {
      :least => min(so_far, next)
      :greatest => max(so_far, next)
      else => try Fixed.of(so_far + next)
    }
  }

  so_far
}

// Returns the chart's members in order, each as a pass of a loop over them.
fn Builder.members_of(
  edit self,
  chart: Tracked,
  part: Part,
  name: Str,
  line: Int,
  edit flow: Flow,
) -> List<Pass> {
  lists = @charts_for(chart, line).map(each => each.members(part, line))
  known = @known_chart(chart).map(one => one.members(part, line))
  sizes: List<Size> = if known is some(all) { [all.size] } else { lists.map(all => all.size) }
  label = "length for {name}"
  lengths = sizes.map(size => number(F64(size)))
  length = @step_row(label, @by_chart(label, chart, lengths, line, edit flow), line, edit flow)

  (shortest, longest) = (sizes.min() else 0, sizes.max() else 0)
  past_the_end = Tracked { term: Term { formula: blank(), kind: :missing } }
  var passes = List<Pass>()
  for index in 0..longest {
    members = lists.map(all => if index < all.size { all[index] } else { past_the_end })
    predicted = known.map(all => all[index].also_from(chart.facts.source))
    formulas = members.map(member => member.term.standing_for(predicted?.term.kind))
    formula = @from_chart("item {index + 1} for {name}", chart, formulas, line, edit flow)
    var shape = shape_of(members)
    if chart.facts.may_be.missing { shape.may_be.missing = true }

    var pass = Pass { value: :one(shape.given_by(formula, predicted)) }
    if index >= shortest {
      pass.tests.push(:infix(:greater, length, number(F64(index))))
    }

    passes.push(pass)
  }

  passes
}
