// What's known at one point of the function, and how that's combined where branches meet.
import ./formula { Formula, branch, truth }
import ./python { Expression }
import ./scopes { Scope }

// A spreadsheet works out every cell, whichever branch it's in. So each formula is guarded by the
// tests that lead to it: the cell `passed` has to be TRUE, and those in `failed` FALSE.
pub data Guard { passed: Size? = none, failed: List<Size> = [] }

// A test inside an expression, which has to pass for some part of it to be worked out. It gets a
// cell only if that part needs rows.
pub data InnerTest { test: Expression, position: Size? = none }

pub data Flow { guard: Guard, scope: Scope, inner_tests: List<InnerTest> = [] }

pub fn Flow.may_be_skipped(self) -> Bool { @guard != Guard {} or not @inner_tests.is_empty() }

// A test's cell has the guard around it, so passing it implies all the rest.
pub fn passing(test: Size) -> Guard { Guard { passed: test } }

// Returns a formula that gives `reached` if the guard holds, and otherwise `skipped`.
pub fn Guard.around(self, reached: Formula, skipped: Formula) -> Formula {
  if @passed is not none { return branch(@formula(), reached, skipped) }
  if @failed.is_empty() { reached } else { branch(@any_holds(), skipped, reached) }
}

// Returns what the formula gives if the guard holds. This undoes `around`.
pub fn Guard.inside(self, formula: Formula) -> Formula {
  if formula is :call(:branch, [_, a, b]) {
    if formula == @around(a, b) { return a }
    if formula == @around(b, a) { return b }
  }

  formula
}

// Returns a formula for whether the guard holds.
pub fn Guard.formula(self) -> Formula {
  if @failed.is_empty() {
    return if @passed is some(test) { :cell(test) } else { truth(true) }
  }

  none_holds = Formula.call(:opposite, [@any_holds()])
  if @passed is some(test) { :call(:all_of, [:cell(test), none_holds]) } else { none_holds }
}

fn Guard.any_holds(self) -> Formula {
  if @failed is [test] {
    :cell(test)
  } else {
    :call(:any_of, @failed.map(test => Formula.cell(test)))
  }
}
