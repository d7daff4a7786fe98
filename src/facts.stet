// What's known about a value before any pond is, besides its kind and any fixed whole number.
import ./floats { Floatness }
import ./ponds { is_numeral }
import ./python { Expression }
import ./scopes { Scope }

// What a value comes from. If that's several things, the one with the highest rank counts.
// - script: only what the script spells out
// - constant: a whole number that's named outside the function
// - count: a range's value, whose start or step the manager may change
// - item: a chart's value, which the manager may change
// - lookup: a value that was looked up
// - pond: an input, or anything else that's left for the sheet to work out
// - assumed: an item that may be missing. The rows are made as if any number, text or chart that's
//   known for it were right, so whatever relies on that has to check its cell (see missing.stet).
//
// A known value could be written into a formula. The last three columns say where its cell is read
// instead: for a range's bound, for round's decimals, and for a dict's key.
pub table Source | rank: Int | range_follows: Bool | round_follows: Bool | dict_follows: Bool {
  script         | 0         | false               | false               | false
  constant       | 1         | true                | false               | false
  count          | 2         | true                | true                | false
  item           | 3         | true                | true                | true
  lookup         | 4         | true                | true                | true
  pond           | 5         | true                | true                | true
  assumed        | 6         | true                | true                | true
}

pub fn Source.with_also(self, other: Source) -> Source {
  // Whatever follows a part of a value follows the whole, and an assumption is never forgotten.
  claim result.range_follows == (@range_follows or other.range_follows)
    and result.round_follows == (@round_follows or other.round_follows)
    and result.dict_follows == (@dict_follows or other.dict_follows)
    and (result == :assumed) == (self == :assumed or other == :assumed)

  if @rank >= other.rank { self } else { other }
}

// A value that's the same for every pond. A chart goes by its number.
pub type Same = text(Text) | chart(Size)

// What a value may turn out to be, for some pond or after the manager's changes.
pub data Possibilities {
  charts: Set<Size> = Set(),  // any of these charts
  missing: Bool = false,      // an error, from a lookup that finds nothing
  numeral: Text? = none,      // a text such as this one, which a pond would give as a number
}

pub fn Possibilities.include(edit self, other: Possibilities) {
  @charts.add_all(other.charts)
  @missing = @missing or other.missing
  @numeral = @numeral else other.numeral
}

pub data Facts {
  source: Source = :pond,
  same: Same? = none,
  float: Floatness = Floatness {},
  may_be: Possibilities = Possibilities {},
}

pub fn Facts.is_assumed(self) -> Bool { @source == :assumed }

pub fn Facts.depends_on_pond(self) -> Bool { @source is :pond | :assumed }

// The facts about a value that may come from either of two branches.
pub fn Facts.merged(self, other: Facts) -> Facts {
  var may_be = @may_be
  may_be.include(other.may_be)
  Facts {
    source: @source.with_also(other.source),
    same: if @same == other.same { @same } else { none },
    float: @float.merged(other.float),
    may_be,
  }
}

pub fn text_facts(text: Str) -> Facts {
  may_be = Possibilities { numeral: if is_numeral(text) { text } else { none } }
  Facts { source: :script, same: :text(text), may_be }
}

pub fn facts_of(expression: Expression, scope: Scope) -> Facts {
  match expression.form {
    :literal(:text(text)) => text_facts(text)
    :literal(:real(_)) => Facts { source: :script, float: Floatness { always: true } }
    :literal(_) => Facts { source: :script }
    :variable(name) => scope.get(name)?.facts else Facts {}
    :step(index) => scope.steps[index].facts
    :negative(operand) => Facts { ..facts_of(operand, scope), same: none }
    :arithmetic(operator, left, right) => {
      (a, b) = (facts_of(left, scope), facts_of(right, scope))
      Facts {
        source: a.source.with_also(b.source),
        float: floats.of_arithmetic(operator, a.float, b.float),
        may_be: Possibilities { missing: a.may_be.missing or b.may_be.missing },
      }
    }
    :call(name, arguments) => {
      all = arguments.map(each => facts_of(each, scope))
      Facts {
        float: floats.of_call(name, all.map(each => each.float)),
        may_be: Possibilities { missing: all.any(each => each.may_be.missing) },
      }
    }
    :logic(_, a, b) | :choice(_, a, b) => {
      Facts { ..facts_of(a, scope).merged(facts_of(b, scope)), source: :pond, same: none }
    }
    else => Facts {}
  }
}
