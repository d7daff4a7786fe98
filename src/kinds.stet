// The kinds of value, and which one a value has if it may be any of several.
import ./python { Literal, Refusal }

// Python converts between these in ways that a spreadsheet doesn't, so each formula's kind is
// tracked, and every conversion is written out. The last two are for a lookup that finds another
// kind if the manager changes a key. Either may be a text then, which has to give an error.
// `missing` is for an item that its chart doesn't have.
pub table Kind    | noun: Str {
  number          | "a number"
  truth           | "true or false"
  text            | "text"
  chart           | "a chart"
  missing         | "missing"
  mixed           | "a different kind of value in each branch"
  number_or_text  | "a number"
  number_or_truth | "a number, or true or false"
}

// The kind of a value that may come from either of two branches. Python stops at a missing
// item, so that goes with any kind.
pub fn Kind.merged(self, other: Kind) -> Kind {
  if self == :missing { return other }
  if self == other or other == :missing { return self }
  match (self, other) {
    (:number, :number_or_text) | (:number_or_text, :number) => :number_or_text
    (:number_or_truth, :number | :truth | :number_or_text) => :number_or_truth
    (:number | :truth | :number_or_text, :number_or_truth) => :number_or_truth
    else => :mixed
  }
}

// The kind of a value that may have any of these. With none to choose from, it's missing.
// `expected` is the kind that it has for every pond, unless the manager changes a key. Of several
// kinds, that one says how the value may be used.
pub fn kind_among(kinds: Set<Kind>, expected: Kind?) -> Kind {
  var merged = Kind.missing
  for kind in kinds { merged = merged.merged(kind) }
  if merged != :mixed { return merged }

  printed = expected else return :mixed
  is_used_as_number =
    printed.may_be_number() or printed == :truth or (printed == :missing and not kinds.has(:chart))
  if not is_used_as_number or not kinds.any(kind => kind.may_be_number()) { return printed }
  if kinds.any(kind => kind is :truth | :number_or_truth | :mixed) { return :number_or_truth }

  // Otherwise it's a number, unless it's a text. A chart gives an error.
  if kinds.any(kind => kind is :text | :number_or_text) { :number_or_text } else { :number }
}

pub fn Kind.may_be_number(self) -> Bool { self is :number | :number_or_text | :number_or_truth }

// A chart's number mustn't pass for a value, or a value for a chart's number.
pub fn Kind.can_stand_for(self, expected: Kind?) -> Bool {
  kind = expected else return true
  self == :missing or kind is :missing | :mixed or (self == :chart) == (kind == :chart)
}

pub fn kind_of(literal: Literal) -> Kind {
  match literal {
    :whole(_) | :real(_) => :number
    :truth(_) => :truth
    :text(_) => :text
  }
}

pub fn wrong_kind(needed: Kind, found: Kind, line: Int) -> Refusal {
  Refusal { line, reason: "{needed.noun} is needed here, but this is {found.noun}" }
}
