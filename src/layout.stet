// Lays a sheet out as text.
import unicode
import ./calculate { Outcome, calculate, shortened }
import ./formula { Value, address }
import ./sheet { Sheet }

// A table to read, filled in for one pond. The formulas come last, since some are long.
pub fn text_table(sheet: Sheet, inputs: [Value?]) -> Text {
  outcomes = calculate(sheet, inputs, :first)
  var rows: List<List<Text>> = [["Cell", "Line", "Label", "Input", "Value", "Formula"]]
  for position, name in sheet.inputs {
    if inputs[position] is some(input) {
      rows.push([address(position), "", name, input.written()])
    } else {
      formula = sheet.default_at(position).written()
      rows.push([address(position), "", name, "", shown(outcomes[position]), formula])
    }
  }

  for index, cell in sheet.cells {
    position = sheet.inputs.size + index
    value = shown(outcomes[position])
    rows.push([address(position), "{cell.line}", cell.label, "", value, cell.formula.written()])
  }

  unicode.format_table(rows, [:left, :right, :left, :right, :right])
}

// Tab-separated rows to paste at A1. No label or text has a tab or a line break.
pub fn tab_separated(sheet: Sheet, inputs: [Value?]) -> Text {
  var text = "Label\tValue\tSource\n"
  for position, name in sheet.inputs {
    entry = inputs[position].map(input => typed(input)) else sheet.default_at(position).written()
    text.add("{name}\t{entry}\tinput\n")
  }

  for cell in sheet.cells {
    text.add("{cell.label}\t{cell.formula.written()}\tline {cell.line}\n")
  }

  text
}

// Bare text could be taken for a date, or run as a formula.
fn typed(input: Value) -> Text {
  if input is :text(_) { "={input.written()}" } else { input.written() }
}

fn shown(outcome: Outcome) -> Text {
  match outcome {
    :value(:number(number)) => Value.number(shortened(number, 10)).written()
    :value(:truth(truth)) => Value.truth(truth).written()
    :value(:text(text)) => text
    :error(error) => error.code
  }
}
