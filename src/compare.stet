// Compares a sheet with the function that it came from, for one set of inputs.
import ./calculate { Outcome, Working, calculate }
import ./formula { Value, address }
import ./literals { value_of, values_of }
import ./python { Answer, Literal, Python }
import ./sheet { Sheet }
import ./translate { Translation }

// Each case holds what the two gave, in words.
pub type Verdict = agrees(Text) | both_fail(Text) | differs(Text)

// The two may work out a power or a logarithm differently in the last digits.
const relative_tolerance = 1e-9

// The second working may have 0 where the script has a float that's only nearly 0.
const absolute_tolerance = 1e-9

pub fn compare(
  source: [u8],
  function: Str,
  translation: Translation,
  inputs: [Literal?],
) -> Verdict {
  // The verdict is about what Python and the sheet each gave for these inputs.
  claim if succeeds {
    any Python.run(script, called_function, arguments) returned :ok(answer) {
      values = values_of(inputs)
      first = calculate(translation.sheet, values, :first)
      second = calculate(translation.sheet, values, :second)
      script == source
        and called_function == function
        and identical(arguments, inputs)
        and (result is :agrees(_))
          == (agrees_in(:first, answer, translation.results, first)
            and agrees_in(:second, answer, translation.results, second))
        and (result is :both_fail(_)) == fails_in_both(answer, first)
    }
  }

  :ok(answer) = Python.run(source, function, inputs) else fail NoAnswer {}
  sheet = translation.sheet
  values = values_of(inputs)
  first = calculate(sheet, values, :first)
  verdict = judge(answer, translation, first, :first)
  if verdict is not :agrees(_) { return verdict }

  second = calculate(sheet, values, :second)
  if judge(answer, translation, second, :second) is :agrees(_) { return verdict }
  :differs("spreadsheets vary here: {first_parting(sheet, first, second)}")
}

// Describes the first cell where the two workings part.
fn first_parting(sheet: Sheet, first: [Outcome], second: [Outcome]) -> Text {
  for position, outcome in first {
    if outcome != second[position] {
      cell = "{address(position)}, {sheet.label(position)}"
      return "{cell}, may be {in_full(outcome)} or {in_full(second[position])}"
    }
  }

  panic("the second working agrees if it's the same as a first that does")
}

// This keeps every digit, since two workings may part only in the last.
fn in_full(outcome: Outcome) -> Text {
  match outcome {
    :value(value) => value.written()
    :error(error) => error.code
  }
}

fn judge(
  answer: Answer,
  translation: Translation,
  outcomes: [Outcome],
  working: Working,
) -> Verdict {
  claim (result is :agrees(_)) == agrees_in(working, answer, translation.results, outcomes)
  claim (result is :both_fail(_)) == fails_in_both(answer, outcomes)

  sheet = translation.sheet

  // An error counts even in a cell that no result needs, since Python would have stopped there.
  var shown = List<Value>()
  for position, outcome in outcomes {
    invariant shown.size == position
    invariant every above in 0..position { identical(outcomes[above], Outcome.value(shown[above])) }

    match outcome {
      :value(value) => shown.push(value)
      :error(error) => {
        cell = "{address(position)}, {sheet.label(position)}, shows {error.code}"
        both = "{cell}, and the script {describe(answer)}"
        return if answer is :raised(_) { :both_fail(both) } else { :differs(both) }
      }
    }
  }

  results = translation.results
  summary =
    results.map(position => "{sheet.label(position)} = {shown[position].written()}").join(", ")
  if answer is :returned(expected)
      and all_match(expected, results.map(position => shown[position]), working) {
    return :agrees(summary)
  }

  :differs("the sheet has {summary}, but the script {describe(answer)}")
}

fn describe(answer: Answer) -> Text {
  match answer {
    :returned(results) => "returns {results.map(each => written(each)).join(", ")}"
    :raised(error) => "stops with {error}"
    :unusable(what) => "returns {what}"
  }
}

// A long whole number would lose its last digits as a Value.
fn written(literal: Literal) -> Text {
  if literal is :whole(whole) { "{whole}" } else { value_of(literal).written() }
}

fn all_match(expected: [Literal], shown: [Value], working: Working) -> Bool {
  claim result
    == (expected.size == shown.size
      and every index, value in shown { is_same_result(expected[index], value, working) })

  if expected.size != shown.size { return false }
  for index, value in shown {
    if not is_match(expected[index], value, working) { return false }
  }

  true
}

fn is_match(expected: Literal, shown: Value, working: Working) -> Bool {
  claim result == is_same_result(expected, shown, working)

  match (expected, shown) {
    (:whole(a), :number(b)) => b == b.trunc() and b.to_int() == a
    (:real(a), :number(b)) => {
      gap = (a - b).abs()
      gap <= relative_tolerance * a.abs() or (working == :second and gap <= absolute_tolerance)
    }
    (:truth(a), :truth(b)) => a == b
    (:text(a), :text(b)) => a == b

    // In Python, True equals 1.
    (:truth(a), :number(b)) => b == if a { 1.0 } else { 0.0 }
    else => false
  }
}

// A working agrees if the script returned, no cell shows an error, and each result's cell shows
// what the script gave.
spec fn agrees_in(working: Working, answer: Answer, results: [Size], outcomes: [Outcome]) -> Bool {
  not has_error(outcomes)
    and answer is :returned(expected)
    and shows_all(expected, results, outcomes, working)
}

spec fn fails_in_both(answer: Answer, outcomes: [Outcome]) -> Bool {
  has_error(outcomes) and answer is :raised(_)
}

spec fn has_error(outcomes: [Outcome]) -> Bool {
  any outcome in outcomes { outcome is :error(_) }
}

spec fn shows_all(
  expected: [Literal],
  results: [Size],
  outcomes: [Outcome],
  working: Working,
) -> Bool {
  expected.size == results.size and every index, position in results {
    position < outcomes.size
      and outcomes[position] is :value(shown)
      and is_same_result(expected[index], shown, working)
  }
}

// This has its own copy of each tolerance, so that loosening the code's breaks the proof.
spec fn is_same_result(expected: Literal, shown: Value, working: Working) -> Bool {
  match shown {
    :text(text) => expected is :text(wanted) and wanted == text
    :truth(truth) => expected is :truth(wanted) and wanted == truth
    :number(number) => match expected {
      :whole(wanted) => number == number.trunc() and number.to_int() == wanted
      :real(wanted) => {
        (wanted - number).abs() <= 0.000_000_001 * wanted.abs()
          or (working == :second and (wanted - number).abs() <= 0.000_000_001)
      }
      :truth(wanted) => (wanted and number == 1.0) or (not wanted and number == 0.0)
      :text(_) => false
    }
  }
}

// Only a float has any leeway. Otherwise a cell that agrees with the script would differ from one
// that returned anything else, except that True equals 1 and False equals 0.
pub proof fn a_cell_agrees_with_one_result(a: Literal, b: Literal, shown: Value, working: Working) {
  require a is not :real(_),
    b is not :real(_),
    is_match(a, shown, working),
    is_match(b, shown, working)

  claim match (a, b) {
    (:truth(truth), :whole(whole)) | (:whole(whole), :truth(truth)) => whole == Int(truth)
    else => a == b
  }
}
