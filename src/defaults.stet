// Gives a parameter's default a formula. Python works out every default once, at its `def`, but
// here one gets rows, or is refused, only when it's first needed.
part of translate

// `scope` has the constants that the default reads, as they were at its `def`.
type Pending { default: Default, line: Int, scope: Scope }

type KeptDefault = pending(Frozen<Pending>) | translated(Tracked)

fn Builder.keep_default(edit self, default: Default, line: Int, outside: Scope) {
  var scope = Scope {}
  for name in default.reads {
    if outside.get(name) is some(constant) { scope.variables[name] = constant.as_constant() }
  }

  @defaults[(default.function, default.parameter)] =
    :pending(Frozen.of(Pending { default, line, scope }))
}

// Gives the sheet a formula for each default that some pond takes. Returns the kind of each of
// those, by its input's position.
fn Builder.input_defaults(edit self, script: Script, ponds: [Pond]) -> Map<Size, Kind>
    fails Refusal {
  claim @sheet.inputs == old @sheet.inputs

  var formulas = Map<Size, Formula>(), kinds = Map<Size, Kind>()
  for position, parameter in script.parameters {
    if ponds.any(pond => pond.inputs[position] is none) {
      value = @default_for(script.function, parameter.name, :chosen)
      formulas[position] = value.term.formula
      kinds[position] = value.term.kind
    }
  }

  if not formulas.is_empty() { @sheet.set_defaults(formulas) }
  kinds
}

// The formula reads only the constants, and rows that are never skipped.
fn Builder.default_for(edit self, function: Str, parameter: Str, role: Role) -> Tracked
    fails Refusal {
  claim @sheet.inputs == old @sheet.inputs
  claim if succeeds { identical(@frame, old @frame) }

  key: (Text, Text) = (function, parameter)
  pending = match @defaults.get(key) else panic("only a parameter with a default is left out") {
    :translated(value) => return value
    :pending(kept) => copy kept
  }

  caller = replace(edit @frame, Frame { role })
  passes = replace(edit @passes, [])
  value = @translate_default(pending.value, role) catch refusal {
    reason = "the default for `{parameter}` can't be used: {refusal.reason}"
    fail Refusal { line: pending.line, reason }
  }

  @frame = caller
  @passes = passes
  @defaults[key] = :translated(value)
  value
}

fn Builder.translate_default(edit self, pending: Pending, role: Role) -> Tracked fails Refusal {
  claim @sheet.inputs == old @sheet.inputs

  line = pending.line
  var flow = Flow { guard: Guard {}, scope: pending.scope }
  value = match pending.default.value {
    :untranslatable(reason) => fail Refusal { line, reason }
    :chart(contents) => chart_value(@register(@define(contents, line, edit flow)))
    :expression(expression) => {
      plain = @in_steps(expression, edit flow)

      // As in an argument, round's operand stays in the formula, unless it's too long for that.
      track(plain, flow.scope) catch _ {
        @prepare(Binding { name: pending.default.parameter, value: plain }, line, flow)
      }
    }
  }

  may_be_chart = value.term.kind is :chart | :mixed and not value.facts.may_be.charts.is_empty()
  if role is :chosen and may_be_chart {
    fail Refusal { line, reason: "a whole chart doesn't fit in one cell" }
  }

  value
}
