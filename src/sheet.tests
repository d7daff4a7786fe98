test "cells go below the inputs, in order" {
  var sheet = Sheet(["fish", "grams"])
  expect sheet.add(Cell { label: "a", line: 2, formula: :cell(1) }) == 2
  expect sheet.add(Cell { label: "b", line: 3, formula: :cell(2) }) == 3
  expect sheet.size() == 4
}

test "a reference is found wherever it is in a formula" {
  formula: Formula = each(
    :cell(3),
    :range(1, 3),
    :range(3, 1),
    :negate(:cell(3)),
    :infix(:add, :cell(3), :cell(0)),
    :infix(:add, :cell(0), :cell(3)),
    :call(:branch, [:cell(0), :cell(1), :cell(3)]),
  )
  expect formula.reads_only_above(4) and not formula.reads_only_above(3)
  expect not formula.reads_only(4, 9)
}
