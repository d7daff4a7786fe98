// The variables and constants that an expression can read, and the cell that each is in.
import ./facts { Facts }
import ./fixed { Fixed }
import ./kinds { Kind }
import ./terms { Term }
import ./tracked { Tracked }

// `fixed` is the variable's value, if that's the same whole number for every pond.
pub data Variable { position: Size, kind: Kind, fixed: Fixed? = none, facts: Facts = Facts {} }

pub fn Variable.value(self) -> Tracked {
  Tracked { term: Term { formula: :cell(@position), kind: @kind }, fixed: @fixed, facts: @facts }
}

pub fn Variable.as_constant(self) -> Variable {
  if @fixed is none { return self }
  Variable { ..self, facts: Facts { ..@facts, source: @facts.source.with_also(:constant) } }
}

// A skipped assignment's cell repeats the variable's previous cell, so the later of the two is
// right whichever side was taken.
pub fn Variable.merged(self, other: Variable) -> Variable {
  Variable {
    position: max(@position, other.position),
    kind: @kind.merged(other.kind),
    fixed: if @fixed == other.fixed { @fixed } else { none },
    facts: @facts.merged(other.facts),
  }
}

// The names that are sure to have a value. Every branch and every pass of a loop copies its scope,
// so the constants, which the function can't change, are shared.
pub data Scope {
  variables: Map<Text, Variable> = Map(),
  constants: Frozen<Map<Text, Variable>> = Frozen.of(Map()),
  locals: Frozen<Set<Text>> = Frozen.of(Set()),  // These hide the constants.
  steps: List<Tracked> = [],                     // the steps of the statement that's under way
  skippable_from: Size? = none,                  // the first of its cells that may be skipped
}

pub fn Scope.get(self, name: Str) -> Variable? {
  @variables.get(name) else if @locals.has(name) { none } else { @constants.get(name) }
}

// Keeps the variables that have a value on both sides.
pub fn common_scope(a: Scope, b: Scope) -> Scope {
  var common = Scope { constants: a.constants, locals: a.locals }
  for name, in_a in a.variables {
    if b.variables.get(name) is some(in_b) { common.variables[name] = in_a.merged(in_b) }
  }

  common
}
