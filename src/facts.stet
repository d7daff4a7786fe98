// What's known about a value before any pond is, besides its kind and any fixed whole number.
import ./floats { Floatness }
import ./ponds { is_numeral }
import ./python { Expression }
import ./terms { Scope }

// What a value comes from. Each may include those before it. If one that comes from the pond has a
// fixed number or is a known chart, that's only assumed, and its cell may show an error instead.
pub type Source =
  | script    // only what the script spells out
  | constant  // a whole number that's named outside the function
  | count     // a range's value, whose start or step the manager may change
  | item      // a chart's value, which the manager may change
  | lookup    // a value that was looked up
  | pond

// A value that's the same for every pond. A chart goes by its number.
pub type Same = text(Text) | chart(Size)

// `charts` has every chart that the value may be, even after the manager's changes.
pub data Facts {
  source: Source = :pond,
  same: Same? = none,
  charts: Set<Size> = Set(),
  float: Floatness = Floatness {},
  may_be_missing: Bool = false,  // It may come from a lookup that finds nothing.
  numeral: Text? = none,         // a text that it may be, which a pond would give as a number
}

pub fn Source.with_also(self, other: Source) -> Source {
  if @includes(other) { self } else { other }
}

pub fn Source.includes(self, other: Source) -> Bool { Int(self) >= Int(other) }

// The facts about a value that may come from either of two branches.
pub fn Facts.merged(self, other: Facts) -> Facts {
  Facts {
    source: @source.with_also(other.source),
    same: if @same == other.same { @same } else { none },
    charts: @charts.union(other.charts),
    float: @float.merged(other.float),
    may_be_missing: @may_be_missing or other.may_be_missing,
    numeral: @numeral else other.numeral,
  }
}

pub fn text_facts(text: Str) -> Facts {
  Facts { source: :script, same: :text(text), numeral: if is_numeral(text) { text } else { none } }
}

pub fn facts_of(expression: Expression, scope: Scope) -> Facts {
  match expression.form {
    :literal(:text(text)) => text_facts(text)
    :literal(:real(_)) => Facts { source: :script, float: Floatness { always: true } }
    :literal(_) => Facts { source: :script }
    :variable(name) => scope.get(name)?.facts else Facts {}
    :step(index) => scope.steps[index].facts
    :negative(operand) => Facts { ..facts_of(operand, scope), same: none }
    :arithmetic(operator, left, right) => {
      (a, b) = (facts_of(left, scope), facts_of(right, scope))
      Facts {
        source: a.source.with_also(b.source),
        float: floats.of_arithmetic(operator, a.float, b.float),
        may_be_missing: a.may_be_missing or b.may_be_missing,
      }
    }
    :call(name, arguments) => {
      all = arguments.map(each => facts_of(each, scope))
      Facts {
        float: floats.of_call(name, all.map(each => each.float)),
        may_be_missing: all.any(each => each.may_be_missing),
      }
    }
    :logic(_, a, b) | :choice(_, a, b) => {
      Facts { ..facts_of(a, scope).merged(facts_of(b, scope)), source: :pond, same: none }
    }
    else => Facts {}
  }
}
