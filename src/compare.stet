// Compares a sheet with the function that it came from, for one set of inputs.
import ./calculate { Outcome, calculate }
import ./formula { Value, address }
import ./python { Answer, Literal, Python }
import ./terms { value_of }
import ./translate { Translation }

// Each case holds what the two gave, in words.
pub type Verdict = agrees(Text) | both_fail(Text) | differs(Text)

// The two may work out a power or a logarithm differently in the last digits.
const relative_tolerance = 1e-9

pub fn compare(
  source: [u8],
  function: Str,
  translation: Translation,
  inputs: [Literal],
) -> Verdict {
  :ok(answer) = Python.run(source, function, inputs) else fail NoAnswer {}
  judge(answer, translation, calculate(translation.sheet, inputs.map(input => value_of(input))))
}

fn judge(answer: Answer, translation: Translation, outcomes: [Outcome]) -> Verdict {
  sheet = translation.sheet

  // An error counts even in a cell that no result needs, since Python would have stopped there.
  var shown = List<Value>()
  for position, outcome in outcomes {
    match outcome {
      :value(value) => shown.push(value)
      :error(error) => {
        cell = "{address(position)}, {sheet.label(position)}, shows {error.code}"
        both = "{cell}, and the script {describe(answer)}"
        return if answer is :raised(_) { :both_fail(both) } else { :differs(both) }
      }
    }
  }

  results = translation.results
  summary =
    results.map(position => "{sheet.label(position)} = {shown[position].written()}").join(", ")
  if answer is :returned(expected)
      and all_match(expected, results.map(position => shown[position])) {
    return :agrees(summary)
  }

  :differs("the sheet has {summary}, but the script {describe(answer)}")
}

fn describe(answer: Answer) -> Text {
  match answer {
    :returned(results) => "returns {results.map(each => written(each)).join(", ")}"
    :raised(error) => "stops with {error}"
    :unusable(what) => "returns {what}"
  }
}

// A long whole number would lose its last digits as a Value.
fn written(literal: Literal) -> Text {
  if literal is :whole(whole) { "{whole}" } else { value_of(literal).written() }
}

fn all_match(expected: [Literal], shown: [Value]) -> Bool {
  if expected.size != shown.size { return false }
  for index, value in shown {
    if not is_match(expected[index], value) { return false }
  }

  true
}

fn is_match(expected: Literal, shown: Value) -> Bool {
  match (expected, shown) {
    (:whole(a), :number(b)) => b == b.trunc() and b.to_int() == a
    (:real(a), :number(b)) => (a - b).abs() <= relative_tolerance * a.abs()
    (:truth(a), :truth(b)) => a == b
    (:text(a), :text(b)) => a == b

    // In Python, True equals 1.
    (:truth(a), :number(b)) => b == if a { 1.0 } else { 0.0 }
    else => false
  }
}
