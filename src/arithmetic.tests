import ./calculate { Working, calculate }
import ./sheet { Sheet }
import ./support { translated, verdict }

const division = "def f(a, b): return a // b, a % b"

test "division and remainders agree with Python for every pair of small numbers" {
  for a in -12..=12 {
    for b in -5..=5 {
      found = verdict(division, [:whole(a), :whole(b)])
      expect if b == 0 { found is :both_fail(_) } else { found is :agrees(_) }
    }
  }

  expect verdict(division, [:whole(-7), :whole(2)]) == :agrees("result 1 = -4, result 2 = 1")
  expect verdict(division, [:whole(7), :whole(-2)]) == :agrees("result 1 = -4, result 2 = -1")
}

// The proof is in exact arithmetic. These try it with a spreadsheet's 15 digits.
const largest = 999_999_999_999_999

type Large = Int where -largest <= it <= largest

test "division and remainders agree with Python for large numbers" (a: Large, b: Large) {
  if b != 0 {
    expect verdict(division, [:whole(a), :whole(b)]) is :agrees(_)
  }
}

test "a quotient that's barely short of a whole number isn't rounded up" {
  a = each(1, -1) * each(99_999_999_999_998, 99_999_999_999_997, 10_000_000_000_001)
  b = each(1, -1) * each(3, 9, 99_999_999_999_999, 11_111_111_111_111)
  expect verdict(division, [:whole(a), :whole(b)]) is :agrees(_)
}

test "a quotient that has 15 digits before the point isn't rounded up" {
  expect verdict("def f(a): return a // 3", [:whole(999_999_999_999_998)])
    == :agrees("result = 333333333333332")
}

// Returns the quotient and the remainder that the sheet for `division` shows.
fn divided(sheet: Sheet, a: F64, b: F64, working: Working) -> (F64, F64) {
  outcomes = calculate(sheet, [:number(a), :number(b)], working)
  [_, _, :value(:number(quotient)), :value(:number(remainder))] =
    outcomes else panic("{a} divided by {b} shows an error")
  (quotient, remainder)
}

fn expect_exact(sheet: Sheet, dividend: Int, divisor: Int) {
  for a in [dividend, -dividend] {
    for b in [divisor, -divisor] {
      for working in Working.all {
        expect divided(sheet, F64(a), F64(b), working) == (F64(a.floor_div(b)), F64(a.floor_mod(b)))
      }
    }
  }
}

test "whole numbers of every length divide exactly" (a: Large, b: Large) {
  sheet = translated(division).sheet
  for digits in 1..=15 {
    divisor = b.abs() % (10.pow(digits) - 1) + 1
    for dividend in [a, largest - a.abs()] { expect_exact(sheet, dividend, divisor) }
  }
}

// Here the quotient times the divisor can have a 16th digit, which a cell loses.
test "the largest whole numbers divide exactly" {
  sheet = translated(division).sheet
  for divisor in 1..=100 {
    for below in 0..=divisor { expect_exact(sheet, largest - below, divisor) }
  }
}

fn expect_adds_back(sheet: Sheet, dividend: F64, divisor: F64) {
  for a in [dividend, -dividend] {
    for b in [divisor, -divisor] {
      for working in Working.all {
        (quotient, remainder) = divided(sheet, a, b, working)
        expect quotient == quotient.trunc() and 0.0 <= remainder / b <= 1.0
        expect (quotient * b + remainder - a).abs() <= 2e-14 * max(dividend, divisor)
      }
    }
  }
}

type Hundredths = Int where 1 <= it <= 9999

test "any number of full bags adds back to the stock" (drawn: Hundredths) {
  sheet = translated(division).sheet
  for bag in [2270, drawn] {
    for bags in 1..=200 {
      expect_adds_back(sheet, F64.from_decimal(bags * bag, -2), F64.from_decimal(bag, -2))
    }
  }
}

type Digits = Int where 1 <= it <= largest
type Decimals = Int where 0 <= it <= 20

test "fractions of any size divide and add back" (a: Digits, b: Digits, decimals: Decimals) {
  sheet = translated(division).sheet
  for divisor_decimals in 0..=20 {
    expect_adds_back(sheet, F64.from_decimal(a, -decimals), F64.from_decimal(b, -divisor_decimals))
  }
}

test "the least shortfall is one bag short, with all but a whole bag over" {
  expect verdict(division, [:real(-1e-20), :whole(25)]) == :agrees("result 1 = -1, result 2 = 25")
  expect verdict(division, [:real(1e-20), :whole(-25)]) == :agrees("result 1 = -1, result 2 = -25")
}
