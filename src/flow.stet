// What's known at one point of the function, and how that's combined where branches meet.
import ./formula { Formula, branch, truth }
import ./terms { Scope, Variable }

// A spreadsheet works out every cell, whichever branch it's in. So each formula is guarded by the
// tests that lead to it: the cell `passed` has to be TRUE, and those in `failed` FALSE.
pub data Guard { passed: Size? = none, failed: List<Size> = [] }

pub data Flow { guard: Guard, scope: Scope }

// A test's cell has the guard around it, so passing it implies all the rest.
pub fn passing(test: Size) -> Guard { Guard { passed: test } }

// Returns a formula that gives `reached` if the guard holds, and otherwise `skipped`.
pub fn Guard.around(self, reached: Formula, skipped: Formula) -> Formula {
  if @passed is not none { return branch(@formula(), reached, skipped) }
  if @failed.is_empty() { reached } else { branch(@any_holds(), skipped, reached) }
}

// Returns a formula for whether the guard holds.
pub fn Guard.formula(self) -> Formula {
  if @failed.is_empty() {
    return if @passed is some(test) { :cell(test) } else { truth(true) }
  }

  none_holds = Formula.call(:opposite, [@any_holds()])
  if @passed is some(test) { :call(:all_of, [:cell(test), none_holds]) } else { none_holds }
}

fn Guard.any_holds(self) -> Formula {
  if @failed is [test] {
    :cell(test)
  } else {
    :call(:any_of, @failed.map(test => Formula.cell(test)))
  }
}

// Keeps the variables that have a value on both sides. A skipped assignment's cell repeats the
// variable's previous cell, so the later of the two is right whichever side was taken.
pub fn common_scope(a: Scope, b: Scope) -> Scope {
  var common = Scope { constants: a.constants }
  for name, in_a in a.variables {
    in_b = b.variables.get(name) else continue
    position = max(in_a.position, in_b.position)
    fixed = if in_a.fixed == in_b.fixed { in_a.fixed } else { none }
    common.variables[name] = Variable { position, kind: in_a.kind.merged(in_b.kind), fixed }
  }

  common
}
