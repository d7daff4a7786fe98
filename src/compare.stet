// Compares a sheet with the function that it came from, for one set of inputs.
import ./calculate { Outcome, calculate }
import ./formula { Value, address }
import ./python { Answer, Literal, Python }
import ./terms { value_of }
import ./translate { Translation }

// Each case holds what the two gave, in words.
pub type Verdict = agrees(Text) | both_fail(Text) | differs(Text)

// The two may work out a power or a logarithm differently in the last digits.
const relative_tolerance = 1e-9

pub fn compare(
  source: [u8],
  function: Str,
  translation: Translation,
  inputs: [Literal],
) -> Verdict {
  // The verdict is about what Python and the sheet each gave for these inputs.
  claim if succeeds {
    any Python.run(script, called_function, arguments) returned :ok(answer) {
      outcomes = calculate(translation.sheet, inputs.map(input => value_of(input)))
      script == source
        and called_function == function
        and identical(arguments, inputs)
        and is_earned(result, answer, translation.results, outcomes)
    }
  }

  :ok(answer) = Python.run(source, function, inputs) else fail NoAnswer {}
  judge(answer, translation, calculate(translation.sheet, inputs.map(input => value_of(input))))
}

fn judge(answer: Answer, translation: Translation, outcomes: [Outcome]) -> Verdict {
  claim is_earned(result, answer, translation.results, outcomes)

  sheet = translation.sheet

  // An error counts even in a cell that no result needs, since Python would have stopped there.
  var shown = List<Value>()
  for position, outcome in outcomes {
    invariant shown.size == position
    invariant every above in 0..position { identical(outcomes[above], Outcome.value(shown[above])) }

    match outcome {
      :value(value) => shown.push(value)
      :error(error) => {
        cell = "{address(position)}, {sheet.label(position)}, shows {error.code}"
        both = "{cell}, and the script {describe(answer)}"
        return if answer is :raised(_) { :both_fail(both) } else { :differs(both) }
      }
    }
  }

  results = translation.results
  summary =
    results.map(position => "{sheet.label(position)} = {shown[position].written()}").join(", ")
  if answer is :returned(expected)
      and all_match(expected, results.map(position => shown[position])) {
    return :agrees(summary)
  }

  :differs("the sheet has {summary}, but the script {describe(answer)}")
}

fn describe(answer: Answer) -> Text {
  match answer {
    :returned(results) => "returns {results.map(each => written(each)).join(", ")}"
    :raised(error) => "stops with {error}"
    :unusable(what) => "returns {what}"
  }
}

// A long whole number would lose its last digits as a Value.
fn written(literal: Literal) -> Text {
  if literal is :whole(whole) { "{whole}" } else { value_of(literal).written() }
}

fn all_match(expected: [Literal], shown: [Value]) -> Bool {
  claim result
    == (expected.size == shown.size
      and every index, value in shown { is_same_result(expected[index], value) })

  if expected.size != shown.size { return false }
  for index, value in shown {
    if not is_match(expected[index], value) { return false }
  }

  true
}

fn is_match(expected: Literal, shown: Value) -> Bool {
  claim result == is_same_result(expected, shown)

  match (expected, shown) {
    (:whole(a), :number(b)) => b == b.trunc() and b.to_int() == a
    (:real(a), :number(b)) => (a - b).abs() <= relative_tolerance * a.abs()
    (:truth(a), :truth(b)) => a == b
    (:text(a), :text(b)) => a == b

    // In Python, True equals 1.
    (:truth(a), :number(b)) => b == if a { 1.0 } else { 0.0 }
    else => false
  }
}

// A pond agrees if the script returned, no cell shows an error, and each result's cell shows what
// the script gave. It fails in both if each has an error. Anything else is a difference.
spec fn is_earned(verdict: Verdict, answer: Answer, results: [Size], outcomes: [Outcome]) -> Bool {
  has_error = any outcome in outcomes { outcome is :error(_) }
  is_agreed =
    not has_error and answer is :returned(expected) and shows_all(expected, results, outcomes)
  (verdict is :agrees(_)) == is_agreed
    and (verdict is :both_fail(_)) == (has_error and answer is :raised(_))
}

spec fn shows_all(expected: [Literal], results: [Size], outcomes: [Outcome]) -> Bool {
  expected.size == results.size and every index, position in results {
    position < outcomes.size
      and outcomes[position] is :value(shown)
      and is_same_result(expected[index], shown)
  }
}

// This has its own copy of the nine digits, so that loosening the code's tolerance breaks the
// proof.
spec fn is_same_result(expected: Literal, shown: Value) -> Bool {
  match shown {
    :text(text) => expected is :text(wanted) and wanted == text
    :truth(truth) => expected is :truth(wanted) and wanted == truth
    :number(number) => match expected {
      :whole(wanted) => number == number.trunc() and number.to_int() == wanted
      :real(wanted) => (wanted - number).abs() <= 0.000_000_001 * wanted.abs()
      :truth(wanted) => (wanted and number == 1.0) or (not wanted and number == 0.0)
      :text(_) => false
    }
  }
}

// Only a float has any leeway. Otherwise a cell that agrees with the script would differ from one
// that returned anything else, except that True equals 1 and False equals 0.
pub proof fn a_cell_agrees_with_one_result(a: Literal, b: Literal, shown: Value) {
  require a is not :real(_), b is not :real(_), is_match(a, shown), is_match(b, shown)

  claim match (a, b) {
    (:truth(truth), :whole(whole)) | (:whole(whole), :truth(truth)) => whole == Int(truth)
    else => a == b
  }
}
