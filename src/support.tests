// What the tests share: ways to translate a script, change its sheet and see what that gives.
import ./calculate { calculate }
import ./compare { Verdict, compare }
import ./formula { Value, address }
import ./literals { value_of }
import ./ponds { Pond }
import ./python { Literal, Python, Refusal, WhichFunction }
import ./sheet { Cell, Sheet }
import ./translate { Translation, translate }

// Of several functions, `f` is chosen. A parameter is a number, unless it's named `season` or
// `is_cold`.
pub fn translated(source: Str) -> Translation {
  script = Python.read(source, "f") catch WhichFunction(_) { Python.read(source, none) }
  inputs = script.parameters.map(parameter => some(match parameter.name {
    "season" => Literal.text("dry")
    "is_cold" => Literal.truth(true)
    else => Literal.whole(1)
  }))

  translate(script, [Pond { name: "North", line: 2, inputs }])
}

// Returns a line such as "B4 feed =B2*B3" for each formula.
pub fn cells(source: Str) -> Text {
  sheet = translated(source).sheet
  var lines = List<Text>()
  for index, cell in sheet.cells {
    lines.push("{address(sheet.inputs.size + index)} {cell.label} {cell.formula.written()}")
  }

  lines.join("\n")
}

pub fn refusal(source: Str) -> Text {
  _ = translated(source) catch Refusal(refused) { return "{refused.line}: {refused.reason}" }
  "accepted"
}

// Compares the function `f` with its own sheet.
pub fn verdict(source: Str, inputs: [Literal]) -> Verdict {
  compare(source, "f", translated(source), inputs.map(input => some(input)))
}

// Returns the source's sheet, once the manager has typed over the first cell with the label.
pub fn retyped(source: Str, label: Str, value: Value) -> Translation {
  printed = translated(source)
  changed = printed.sheet.cells.find_where(cell => cell.label == label) else panic("no {label}")
  var sheet = Sheet(printed.sheet.inputs)
  for index, cell in printed.sheet.cells {
    _ = sheet.add(if index == changed { Cell { ..cell, formula: :constant(value) } } else { cell })
  }

  Translation { sheet, results: printed.results }
}

// Returns what's in the last row whose label begins with the name.
pub fn shown(translation: Translation, name: Str, inputs: [Literal]) -> Text {
  sheet = translation.sheet
  index = sheet.cells.find_last_where(cell => cell.label.starts_with(name)) else panic("no {name}")
  outcomes = calculate(sheet, inputs.map(input => some(value_of(input))), :first)
  match outcomes[sheet.inputs.size + index] {
    :value(value) => value.written()
    :error(error) => error.code
  }
}
