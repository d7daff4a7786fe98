import ./read_back { read_back }

test "constants are written as a spreadsheet reads them" {
  expect number(3.0).written() == "=3"
  expect number(-0.025).written() == "=-0.025"
  expect number(-0.0).written() == "=0"
  expect number(1.5e-30).written() == "=1.5E-30"
  expect truth(true).written() == "=TRUE"
  expect Value.text("6\" fish").written() == "\"6\"\" fish\""
}

test "parentheses appear where they matter, and between two signs" {
  sum = Formula.infix(:add, :cell(0), :cell(1))
  product = Formula.infix(:multiply, :cell(0), :cell(1))
  expect Formula.infix(:multiply, sum, number(2.0)).written() == "=(B2+B3)*2"
  expect Formula.infix(:add, product, number(2.0)).written() == "=B2*B3+2"
  expect Formula.infix(:subtract, sum, sum).written() == "=B2+B3-(B2+B3)"
  expect Formula.infix(:divide, number(1.0), product).written() == "=1/(B2*B3)"
  expect Formula.infix(:subtract, :cell(0), :negate(:cell(1))).written() == "=B2-(-B3)"
  expect Formula.negate(sum).written() == "=-(B2+B3)"
  expect Formula.negate(number(-1.0)).written() == "=-(-1)"
  expect Formula.call(:min, [sum, number(-1.0)]).written() == "=MIN(B2+B3,-1)"
}

// A spreadsheet reads -3 as a sign and a number.
fn with_signs_apart(formula: Formula) -> Formula {
  match formula {
    :constant(:number(value)) if value < 0.0 => :negate(number(-value))
    :constant(_) | :cell(_) | :range(_, _) => formula
    :negate(operand) => :negate(with_signs_apart(operand))
    :infix(operator, a, b) => :infix(operator, with_signs_apart(a), with_signs_apart(b))
    :call(function, arguments) => :call(function, arguments.map(each => with_signs_apart(each)))
  }
}

fn expect_reads_back(formula: Formula) {
  expect read_back(formula.written()) == with_signs_apart(formula)
}

test "every function is written by the name that spreadsheets give it" {
  expect_reads_back(:call(each(Function.all), [:cell(0), :cell(1)]))
}

test "every operator keeps its operands, whatever they are" {
  var operands = Operator.all.map(inner => Formula.infix(inner, number(-1.0), :cell(1)))
  operands.append([
    :cell(0),
    :negate(:cell(0)),
    number(-2.0),
    number(1e-30),
    :call(:ln, [:cell(0)]),
  ])
  for left in operands {
    expect_reads_back(:negate(left))
    for right in operands {
      for outer in Operator.all { expect_reads_back(:infix(outer, left, right)) }
    }
  }
}

// Neither a script nor a pond can give a formula an infinity or a NaN.
fn is_finite(formula: Formula) -> Bool {
  match formula {
    :constant(:number(value)) => value.is_finite()
    :constant(_) | :cell(_) | :range(_, _) => true
    :negate(operand) => is_finite(operand)
    :infix(_, left, right) => is_finite(left) and is_finite(right)
    :call(_, arguments) => arguments.all(argument => is_finite(argument))
  }
}

test "a number keeps every digit, and a text every character" (value: F64, text: Text) {
  if value.is_finite() { expect_reads_back(number(value)) }
  expect_reads_back(:constant(:text("{text}\"{text}")))
}

test "the formula that's printed is the one that was checked" (formula: Formula) {
  if is_finite(formula) { expect_reads_back(formula) }
}
