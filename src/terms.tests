import ./helpers { refusal, translated }

// a is B2, b is B3, season is B4 and is_cold is B5.
fn returning(expression: Str) -> Text { "def f(a, b, season, is_cold):\n  return {expression}" }

fn written(expression: Str) -> Text {
  sheet = translated(returning(expression)).sheet
  sheet.cells[sheet.cells.size - 1].formula.written()
}

test "arithmetic" {
  expect written("(a + b) * 2.5 - a / -4") == "=(B2+B3)*2.5-B2/-4"
  expect written("a // b") == "=INT(B2/B3)"
  expect written("a // (b * 2)") == "=INT(B2/(B3*2))"
  expect written("-a % b") == "=MOD(-B2,B3)"
  expect written("-a ** 2") == "=-POWER(B2,2)"
  expect written("a ** b") == "=IF(AND(B2=0,B3=0),1,POWER(B2,B3))"
}

test "true and false count as 1 and 0, but text isn't a number" {
  expect written("a * is_cold") == "=B2*IF(B5,1,0)"
  expect refusal(returning("season * 2")) == "2: a number is needed here, but this is text"
}
