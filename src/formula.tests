test "constants are written as a spreadsheet reads them" {
  expect number(3.0).written() == "=3"
  expect number(-0.025).written() == "=-0.025"
  expect number(-0.0).written() == "=0"
  expect number(1.5e-30).written() == "=1.5E-30"
  expect truth(true).written() == "=TRUE"
  expect Value.text("6\" fish").written() == "\"6\"\" fish\""
}

test "parentheses appear where they matter, and between two signs" {
  sum = Formula.infix(:add, :cell(0), :cell(1))
  product = Formula.infix(:multiply, :cell(0), :cell(1))
  expect Formula.infix(:multiply, sum, number(2.0)).written() == "=(B2+B3)*2"
  expect Formula.infix(:add, product, number(2.0)).written() == "=B2*B3+2"
  expect Formula.infix(:subtract, sum, sum).written() == "=B2+B3-(B2+B3)"
  expect Formula.infix(:divide, number(1.0), product).written() == "=1/(B2*B3)"
  expect Formula.infix(:subtract, :cell(0), :negate(:cell(1))).written() == "=B2-(-B3)"
  expect Formula.negate(sum).written() == "=-(B2+B3)"
  expect Formula.negate(number(-1.0)).written() == "=-(-1)"
  expect Formula.call(:min, [sum, number(-1.0)]).written() == "=MIN(B2+B3,-1)"
}
