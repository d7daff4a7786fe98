// What's known about a value before any pond is, besides its kind and any fixed whole number.
import ./python { Expression }
import ./terms { Scope }

// What a value comes from. Each may include those before it.
pub type Source =
  | script  // only what the script spells out
  | item    // a chart's value, which the manager may change
  | lookup  // a value that was looked up
  | pond

// A value that's the same for every pond. A chart goes by its number.
pub type Same = text(Text) | chart(Size)

// `charts` has every chart that the value may be, even after the manager's changes.
pub data Facts { source: Source = :pond, same: Same? = none, charts: Set<Size> = Set() }

pub fn Source.with_also(self, other: Source) -> Source {
  if Int(self) < Int(other) { other } else { self }
}

// The facts about a value that may come from either of two branches.
pub fn Facts.merged(self, other: Facts) -> Facts {
  Facts {
    source: @source.with_also(other.source),
    same: if @same == other.same { @same } else { none },
    charts: @charts.union(other.charts),
  }
}

pub fn facts_of(expression: Expression, scope: Scope) -> Facts {
  match expression.form {
    :literal(:text(text)) => Facts { source: :script, same: :text(text) }
    :literal(_) => Facts { source: :script }
    :variable(name) => scope.get(name)?.facts else Facts {}
    :step(index) => scope.steps[index].facts
    :negative(operand) => Facts { source: facts_of(operand, scope).source }
    :arithmetic(_, left, right) => {
      Facts { source: facts_of(left, scope).source.with_also(facts_of(right, scope).source) }
    }
    :logic(_, a, b) | :choice(_, a, b) => {
      Facts { charts: facts_of(a, scope).charts.union(facts_of(b, scope).charts) }
    }
    else => Facts {}
  }
}
