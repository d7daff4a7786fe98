import ./support { refusal, verdict }

// The result is the last value of the range, so it shows what the bound was taken to be.
fn counting_to(bound: Str) -> Text {
  "def f(a):\n  for n in range(-30, {bound}): a = n\n  return a"
}

test "a bound has Python's value, or is refused if Python has no whole number for it" {
  operator = each("+", "-", "*", "/", "//", "%", "**")
  for a in -3..=3 {
    for b in -3..=3 {
      source = counting_to("({a}) {operator} ({b})")
      if operator == "/" or (operator is "//" | "%" and b == 0) or (operator == "**" and b < 0) {
        expect refusal(source).starts_with("2: a range needs whole numbers")
      } else {
        expect verdict(source, [:whole(0)]) is :agrees(_)
      }
    }
  }
}

test "a bound is refused if a cell couldn't hold some part of it" {
  part = each("999999999999999 + 1", "999999999999999 * 999999999999999", "2 ** 999999999999999")
  expect refusal(counting_to("({part}) % 7")).starts_with("2: a range needs whole numbers")
}
