// A value as the translation follows it: its formula, and what's known about it before any pond is.
import ./facts { Facts, Source, facts_of }
import ./fixed { Fixed, fixed_value }
import ./formula { number }
import ./python { Expression }
import ./scopes { Scope, Variable }
import ./terms { Term, term }

// A value that's about to be assigned or used.
pub data Assigned { term: Term, fixed: Fixed? = none, facts: Facts = Facts {} }

pub fn assigned(expression: Expression, scope: Scope) -> Assigned {
  Assigned {
    term: term(expression, scope),
    fixed: fixed_value(expression, scope),
    facts: facts_of(expression, scope),
  }
}

// A whole number that the script gives.
pub fn whole_value(value: Fixed) -> Assigned {
  Assigned {
    term: Term { formula: number(F64(value)), kind: :number },
    fixed: value,
    facts: Facts { source: :script },
  }
}

pub fn Assigned.also_from(take self, source: Source) -> Assigned {
  @facts.source = @facts.source.with_also(source)
  self
}

pub fn Assigned.kept_at(self, position: Size) -> Variable {
  Variable { position, kind: @term.kind, fixed: @fixed, facts: @facts }
}
