import ./support { cells, refusal, verdict }

fn returning(expression: Str) -> Text { "import math\ndef f(a):\n  return {expression}" }

test "each function agrees with Python's, on both sides of zero" {
  expression = each(
    "abs(a), math.fabs(a), float(a), int(a), math.trunc(a), math.floor(a), math.ceil(a)",
    "min(a, 1, -1), max(a, 0), math.exp(a) * math.pi, pow(a, 3), math.pow(2, a), abs(a) ** abs(a)",
    "math.sqrt(a)",
    "math.log(a), math.log10(a), math.log(a, 3)",
  )
  a = each(-2.5, -2.0, -0.25, 0.0, 0.25, 1.0, 2.5, 1000.0)
  expect verdict(returning(expression), [:real(a)]) is not :differs(_)
}

test "an exact half is rounded to the even neighbor" {
  source =
    returning("round(a / 16), round(a / 16, 1), round(a / 16, 2), round(a / 16, 3), round(a, -1)")
  for a in -200..=200 { expect verdict(source, [:whole(a)]) is :agrees(_) }
}

test "a half of ten, a hundred or any higher power is rounded to the even neighbor" {
  for decimals in 1..=13 {
    for halves in -9..=9 {
      a = halves * 10.pow(decimals) / 2
      expect verdict(returning("round(a, -{decimals})"), [:whole(a)]) is :agrees(_)
    }
  }
}

test "zero to the power of zero is 1, whichever of them is a constant" {
  expect verdict(returning(each("a ** a", "a ** 0", "0 ** a", "0 ** 0")), [:whole(0)])
    == :agrees("result = 1")
}

test "a decimal half that Python sees as a little less is reported" {
  expect verdict(returning("round(a, 2)"), [:real(2.675)])
    == :differs("the sheet has result = 2.68, but the script returns 2.67")
}

test "what's rounded gets its own cell" {
  expect cells(returning("round(a * 3, 1)")) == """
    B3 result before rounding =B2*3
    B4 result =IF(MOD(B3,0.5)=0.25,2*ROUND(B3/2,1),ROUND(B3,1))
    """
}

test "a function is known by what it is, and not by its name" {
  expect cells("from math import ceil as floor\ndef f(a): return floor(a)")
    == "B3 result =-INT(-B2)"
  expect cells("import math as m\ndef f(a): return m.floor(a)") == "B3 result =INT(B2)"
  expect cells("from math import *\ndef f(e): return floor(e)") == "B3 result =INT(B2)"
  expect cells("from math import *\ndef f(a): return sqrt(a)") == "B3 result =SQRT(B2)"

  source = each(
    "abs = 1\ndef f(a): return abs(a)",
    "\ndef f(abs): return abs(1)",
    "\ndef f(a): return f(a)",
    "\ndef f(a): return math.floor(a)",
    "import math\ndef f(math): return math.pi",
    "import cmath as math\ndef f(a): return math.sqrt(a)",
    "pi = 3\nfrom math import pi\ndef f(a): return pi",
    "\nfrom os import *\ndef f(a): return a",
  )
  expect refusal(source).starts_with("2: ")
}

test "a call with no spreadsheet form is refused" {
  expect refusal(returning("math.sin(a)"))
    == "3: `math.sin` with 1 argument has no spreadsheet form"
  call = each(
    "min(a)",
    "pow(a, 2, 3)",
    "round(a, a)",
    "round(a, 16)",
    "round()",
    "max(a, 1, key=abs)",
    "min(*a)",
    "int('1')",
  )
  expect refusal(returning(call)).starts_with("3: ")
}
