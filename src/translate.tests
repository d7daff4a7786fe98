import ./helpers { cells, refusal, translated }

test "each assignment gets a cell, and a changed input keeps its own" {
  source = """
    RATE = 0.03
    def feed(fish, grams):
        fish -= 10
        kg: float = fish * grams / 1000
        return kg * RATE
    """
  expect translated(source).sheet.inputs == ["fish", "grams"]
  expect cells(source) == """
    B4 RATE =0.03
    B5 fish =B2-10
    B6 kg =B5*B3/1000
    B7 result =B6*B4
    """
}

test "a swap reads both old values, and there can be several results" {
  source = "def f(a, b):\n  a, b = b, a\n  return \{'x': a, 'y': b}"
  expect cells(source) == "B4 a =B3\nB5 b =B2\nB6 result: x =B4\nB7 result: y =B5"
  expect translated(source).results == [4, 5]
}

test "a constant is hidden by a parameter or a local with its name" {
  expect cells("a = 1\ndef f(a): return a") == "B3 a =1\nB4 result =B2"
  expect refusal("n = 1\ndef f():\n  n = n + 1\n  return n") == "3: `n` may have no value here"
  expect refusal("n = a\ndef f(a): return n") == "1: `a` may have no value here"
}

test "a function has to return something" {
  expect refusal("def f(a):\n  b = a") == "2: the function can end here with no result"
}
