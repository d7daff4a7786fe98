import ./helpers { verdict }

const division = "def f(a, b): return a // b, a % b"

test "division and remainders agree with Python for every pair of small numbers" {
  for a in -12..=12 {
    for b in -5..=5 {
      found = verdict(division, [:whole(a), :whole(b)])
      expect if b == 0 { found is :both_fail(_) } else { found is :agrees(_) }
    }
  }

  expect verdict(division, [:whole(-7), :whole(2)]) == :agrees("result 1 = -4, result 2 = 1")
  expect verdict(division, [:whole(7), :whole(-2)]) == :agrees("result 1 = -4, result 2 = -1")
}

// The proof is in exact arithmetic. A spreadsheet's 15 digits leave room for a dividend of 14.
type Large = Int where -99_999_999_999_999 <= it <= 99_999_999_999_999

test "they agree for large numbers too" (a: Large, b: Large) {
  if b != 0 {
    expect verdict(division, [:whole(a), :whole(b)]) is :agrees(_)
  }
}

test "a quotient that's barely short of a whole number isn't rounded up" {
  a = each(1, -1) * each(99_999_999_999_998, 99_999_999_999_997, 10_000_000_000_001)
  b = each(1, -1) * each(3, 9, 99_999_999_999_999, 11_111_111_111_111)
  expect verdict(division, [:whole(a), :whole(b)]) is :agrees(_)
}

test "with a dividend of 15 digits the quotient can be one too high, and that's reported" {
  expect verdict("def f(a): return a // 3", [:whole(999_999_999_999_998)])
    == :differs("the sheet has result = 333333333333333, but the script returns 333333333333332")
}
