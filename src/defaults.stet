// Gives a parameter's default a formula. Python works out every default once, at its `def`, but
// here one gets rows, or is refused, only when it's first needed.
part of translate

// `scope` has the constants that the default reads, as they were at its `def`.
type Pending { default: Default, line: Int, scope: Scope }

type KeptDefault = pending(Frozen<Pending>) | translated(Assigned)

fn Builder.keep_default(edit self, default: Default, line: Int, outside: Scope) {
  var scope = Scope {}
  for name in default.reads {
    if outside.get(name) is some(constant) { scope.variables[name] = constant }
  }

  @defaults[(default.function, default.parameter)] =
    :pending(Frozen.of(Pending { default, line, scope }))
}

// The formula reads only the constants, and rows that are never skipped.
fn Builder.default_for(edit self, function: Str, parameter: Str) -> Assigned fails Refusal {
  claim @sheet.inputs == old @sheet.inputs
  claim if succeeds { identical(@frame, old @frame) }

  key: (Text, Text) = (function, parameter)
  pending = match @defaults.get(key) else panic("only a parameter with a default is left out") {
    :translated(value) => return value
    :pending(kept) => copy kept
  }

  caller = replace(edit @frame, Frame { prefix: "{function}: " })
  passes = replace(edit @passes, [])
  value = @translate_default(pending.value) catch refusal {
    reason = "the default for `{parameter}` can't be used: {refusal.reason}"
    fail Refusal { line: pending.line, reason }
  }

  @frame = caller
  @passes = passes
  @defaults[key] = :translated(value)
  value
}

fn Builder.translate_default(edit self, pending: Pending) -> Assigned fails Refusal {
  claim @sheet.inputs == old @sheet.inputs

  line = pending.line
  var flow = Flow { guard: Guard {}, scope: pending.scope }
  match pending.default.value {
    :untranslatable(reason) => fail Refusal { line, reason }
    :chart(contents) => chart_value(@register(@define(contents, line, edit flow)))
    :expression(expression) => {
      value = @in_steps(expression, edit flow)

      // As in an argument, round's operand stays in the formula, unless it's too long for that.
      assigned(value, flow.scope) catch _ {
        @prepare(Binding { name: pending.default.parameter, value }, line, flow)
      }
    }
  }
}
