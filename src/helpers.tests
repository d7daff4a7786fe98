import ./compare { Verdict, compare }
import ./formula { address }
import ./python { Literal, Python, Refusal, WhichFunction }
import ./terms { Kind }
import ./translate { Translation, translate }

// Of several functions, `f` is chosen. A parameter is a number, unless it's named `season` or
// `is_cold`.
pub fn translated(source: Str) -> Translation {
  script = Python.read(source, "f") catch WhichFunction(_) { Python.read(source, none) }
  translate(script, script.parameters.map(parameter => match parameter.name {
    "season" => Kind.text
    "is_cold" => Kind.truth
    else => Kind.number
  }))
}

// Returns a line such as "B4 feed =B2*B3" for each formula.
pub fn cells(source: Str) -> Text {
  sheet = translated(source).sheet
  var lines = List<Text>()
  for index, cell in sheet.cells {
    lines.push("{address(sheet.inputs.size + index)} {cell.label} {cell.formula.written()}")
  }

  lines.join("\n")
}

pub fn refusal(source: Str) -> Text {
  _ = translated(source) catch Refusal(refused) { return "{refused.line}: {refused.reason}" }
  "accepted"
}

// Compares the function `f` with its own sheet.
pub fn verdict(source: Str, inputs: [Literal]) -> Verdict {
  compare(source, "f", translated(source), inputs)
}
