// A value as the translation follows it: its formula, and what's known about it before any pond is.
import ./facts { Facts, Source, facts_of }
import ./fixed { Fixed, fixed_value }
import ./formula { number }
import ./python { Expression }
import ./scopes { Scope, Variable }
import ./terms { Term, term }

// `fixed` is the value itself, if that's the same whole number for every pond.
pub data Tracked { term: Term, fixed: Fixed? = none, facts: Facts = Facts {} }

pub fn track(expression: Expression, scope: Scope) -> Tracked {
  Tracked {
    term: term(expression, scope),
    fixed: fixed_value(expression, scope),
    facts: facts_of(expression, scope),
  }
}

// A whole number that the script gives.
pub fn whole_value(value: Fixed) -> Tracked {
  Tracked {
    term: Term { formula: number(F64(value)), kind: :number },
    fixed: value,
    facts: Facts { source: :script },
  }
}

pub fn Tracked.also_from(take self, source: Source) -> Tracked {
  @facts.source = @facts.source.with_also(source)
  self
}

pub fn Tracked.kept_at(self, position: Size) -> Variable {
  Variable { position, kind: @term.kind, fixed: @fixed, facts: @facts }
}
