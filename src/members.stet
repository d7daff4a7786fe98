// Asks about all of a chart's members at once: `in`, `len`, `sum`, `min` and `max`.
part of translate

fn Builder.contains(
  edit self,
  wording: Str,
  item: Expression,
  chart: Assigned,
  part: Part,
  edit flow: Flow,
) -> Assigned {
  line = item.line
  if @charts_for(chart, line).is_empty() { return chart }

  sought = @sought("key for {wording}", term(item, flow.scope), line, edit flow)
  place = @place_of(wording, sought, :among(part), chart, line, edit flow)
  Assigned { term: Term { formula: :infix(:greater, place, number(0.0)), kind: :truth } }
}

fn Builder.summarize(
  edit self,
  wording: Str,
  summary: Summary,
  chart: Assigned,
  part: Part,
  line: Int,
  edit flow: Flow,
) -> Assigned {
  values = @charts_for(chart, line).map(each => summary_of(each.value, summary, part, line))
  first = values.first() else return chart

  fixed: Fixed? = if @known_chart(chart) is some(one) {
    summary_of(one.value, summary, part, line).fixed
  } else if summary == :length and values.all(value => value.fixed == first.fixed) {
    first.fixed
  } else {
    none
  }

  formula = @by_chart(wording, chart, values.map(value => value.formula), line, edit flow)
  value = Assigned {
    term: Term { formula, kind: :number },
    fixed,
    facts: Facts { source: :lookup },
  }

  @settled(wording, value, line, edit flow)
}

data Summarized { formula: Formula, fixed: Fixed? }

fn summary_of(chart: Chart, summary: Summary, part: Part, line: Int) -> Summarized {
  chart.check_has(part, line)
  size = chart.items.size
  if summary == :length or (summary == :total and size == 0) {
    return Summarized { formula: number(F64(size)), fixed: Fixed.of(size) }
  }

  if size == 0 {
    return Summarized { formula: missing_value().term.formula, fixed: none }
  }

  // In a range, a spreadsheet would pass over text, TRUE and FALSE.
  members = chart.members(part, line)
  if members.first_where(member => member.term.kind is not :number | :missing) is some(other) {
    fail wrong_kind(:number, other.term.kind, line)
  }

  arguments: List<Formula> = if not chart.gives_keys(part) and chart.range() is some(range) {
    [range]
  } else {
    members.map(member => member.term.formula)
  }

  function: Function = match summary {
    :least => :min
    :greatest => :max
    else => :sum
  }

  Summarized { formula: :call(function, arguments), fixed: fixed_summary(members, summary) }
}

fn fixed_summary(members: [Assigned], summary: Summary) -> Fixed? {
  var so_far = try (try members.first()).fixed
  for member in members[1..] {
    next = try member.fixed
    so_far = match summary {
      :least => min(so_far, next)
      :greatest => max(so_far, next)
      else => try Fixed.of(so_far + next)
    }
  }

  so_far
}
