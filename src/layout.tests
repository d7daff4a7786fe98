import ./formula { Formula, number }
import ./sheet { Cell }

fn with_default() -> Sheet {
  var sheet = Sheet(["rate", "kg"])
  _ = sheet.add(Cell { label: "RATE", line: 1, formula: number(0.03) })
  sheet.set_defaults(Map.of_pairs([(0, Formula.cell(2))]))
  sheet
}

test "an input that's left to its default shows the formula, in its place" {
  expect text_table(with_default(), [none, :number(600.0)]).lines() == [
    "Cell  Line  Label  Input  Value  Formula",
    "B2          rate           0.03  =B4",
    "B3          kg       600",
    "B4       1  RATE           0.03  =0.03",
  ]
  expect tab_separated(with_default(), [none, :number(600.0)]).lines()[1..3]
    == ["rate\t=B4\tinput", "kg\t600\tinput"]
}

test "a pond's own value takes the formula's place" {
  inputs: List<Value?> = [:number(0.0), :number(600.0)]
  expect text_table(with_default(), inputs).lines()[1] == "B2          rate       0"
  expect tab_separated(with_default(), inputs).lines()[1] == "rate\t0\tinput"
}
