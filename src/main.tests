import server/scenarios { CommandResult, run_command }

const daily = "def daily(kg, days=7):\n  share = kg / days\n  return share\n"

fn expect_run(script: Str, ponds: Str, check: fn(CommandResult), options: Str = "") {
  scenarios.run(main, autostart: false, files: [("feed.py", script), ("ponds.csv", ponds)], () => {
    check(run_command("feed.py ponds.csv {options}"))
  })
}

fn refusal(message: Str) -> CommandResult {
  CommandResult { exit_code: 2, stderr: "feedsheet: {message}\n" }
}

test "the table is filled in for the first pond, and every pond is checked" with scenarios {
  expect_run(daily, "pond,kg,days\nNorth,10,4\nSouth,14,\n", ran => {
    expect ran.exit_code == 0
    expect ran.stdout == """
      Cell  Line  Label   Input  Value  Formula
      B2          kg         10
      B3          days        4
      B4       2  share            2.5  =B2/B3
      B5       3  result           2.5  =B4

      """
    expect ran.stderr == "North agrees: result = 2.5\nSouth agrees: result = 2\n"
  })
}

test "--tabs prints rows to paste, and a pond's text can't become a formula" with scenarios {
  script = "def f(kg, note):\n  return kg * 2"
  expect_run(script, "kg,note\n1.5,\"=\"\"x\"\"&A1\"", options: "--tabs", check: ran => {
    expect ran.exit_code == 0
    expect ran.stdout.lines() == [
      "Label\tValue\tSource",
      "kg\t1.5\tinput",
      "note\t=\"=\"\"x\"\"&A1\"\tinput",
      "result\t=B2*2\tline 2",
    ]
  })
}

test "one pond that differs makes the run fail" with scenarios {
  expect_run("def f(a): return a // 0.1", "a\n0.25\n1\n", ran => {
    expect ran.exit_code == 1 and ran.stdout.contains("=ROUND((B2-MOD(B2,0.1))/0.1,0)")
    expect ran.stderr == """
      pond 1 agrees: result = 2
      pond 2 DIFFERS: spreadsheets vary here: B3, result, may be 9 or 10
      feedsheet: the sheet differs from the script for 1 of 2 ponds

      """
  })
}

table Sample | row: Str | finding: Str {
  agreeing   | "0.25,1" | "agrees"
  failing    | "0.25,0" | "fails in both"
  differing  | "1,1"    | "DIFFERS"
}

fn expect_findings(samples: [Sample]) {
  ponds = "a,b\n" + samples.map(sample => "{sample.row}\n").join("")
  expect_run("def f(a, b): return a // 0.1 / b", ponds, ran => {
    is_confirmed = samples.has(:agreeing) and not samples.has(:differing)
    expect ran.exit_code == if is_confirmed { 0 } else { 1 }

    lines = ran.stderr.lines()
    expect lines.size == samples.size + if is_confirmed { 0 } else { 1 }
    for index, sample in samples {
      expect lines[index].starts_with("pond {index + 1} {sample.finding}: ")
    }
  })
}

test "each pond gets its own finding, in every order of three" with scenarios {
  expect_findings([each(Sample.all), each(Sample.all), each(Sample.all)])
}

test "one pond among hundreds decides the exit code, wherever it is" with scenarios {
  (usual, odd) = each((Sample.agreeing, Sample.differing), (Sample.failing, Sample.agreeing))
  var samples = List.filled(300, usual)
  samples[each(0, 10, 150, 299)] = odd
  expect_findings(samples)
}

test "if Python gives no answer for a pond, no sheet is printed" with scenarios {
  Python.run.answer_next(each(:timed_out, :malformed))
  expect_run(daily, "pond,kg\nNorth,10\nSouth,14\n", ran => {
    expect ran == refusal("North: Python crashed, or took over a minute to run the script")
  })
}

test "ponds that only fail confirm nothing" with scenarios {
  expect_run(daily, "kg,days\n1,0\n", ran => {
    expect ran.exit_code == 1 and ran.stdout.contains("#DIV/0!")
    expect ran.stderr.ends_with("feedsheet: no pond gave a result to compare\n")
  })
}

test "the table shows the error that each cell has" with scenarios {
  expect_run("def f(a): return a ** 0.5, a / 0", "a\n-1\n", ran => {
    expect ran.stdout.lines()[2..] == [
      "B3       1  result 1           #NUM!  =POWER(B2,0.5)",
      "B4       1  result 2         #DIV/0!  =B2/0",
    ]
  })
}

table Mistake | script: Str                    | ponds: Str | message: Str {
  statement   | "def f(a):\n  while a: pass"   | "a\n1"     | "feed.py: line 2: `while a` has no spreadsheet form"
  variable    | "def f(a):\n\n  return b"      | "a\n1"     | "feed.py: line 3: `b` may have no value here"
  heading     | "def f(a): return a"           | "b\n1"     | "ponds.csv: line 1: the function has no input named `b`"
  no_function | "a = 1"                        | "a\n1"     | "feed.py has no function"
  several     | "def f(): pass\ndef g(): pass" | "a\n1"     | "give --function one of these: f, g"
}

test "a refusal names the file and the line, and prints no sheet" with scenarios {
  mistake = each(Mistake.all)
  expect_run(mistake.script, mistake.ponds, ran => { expect ran == refusal(mistake.message) })
}

test "--function chooses among several" with scenarios {
  expect_run(
    "def f(a): return 1\ndef g(a): return 2",
    "a\n0",
    options: "--function g",
    check: ran => {
      expect ran.exit_code == 0 and ran.stderr == "pond 1 agrees: result = 2\n"
    },
  )
}

test "a missing file is reported" with scenarios {
  scenarios.run(main, autostart: false, () => {
    expect run_command("feed.py ponds.csv") == refusal("feed.py: no such file or folder")
  })
}

// Python reads the micro sign as a Greek mu, and an e with a separate accent as one letter.
test "a name that's spelled as it is in the script is found" with scenarios {
  name = each("\u{b5}_max", "densite\u{301}")
  script = "def {name}({name}): return {name}"
  expect_run(script, "{name}\n3", options: each("", "--function {name}"), check: ran => {
    expect ran.exit_code == 0 and ran.stderr == "pond 1 agrees: result = 3\n"
  })
}

const loose = "def loose(stock, bag):\n  return stock % bag\n"

test "a remainder that a spreadsheet may take as 0 differs" with scenarios {
  expect_run(loose, "stock,bag\n68.1,22.7\n", options: "--tabs", check: ran => {
    expect ran.exit_code == 1 and ran.stdout.ends_with("result\t=MOD(B2,B3)\tline 2\n")
    expect ran.stderr.lines()[0]
      == "pond 1 DIFFERS: spreadsheets vary here: B4, result, may be 22.699999999999996 or 0"
  })
}

test "it agrees if it's nearly 0 anyway, or comes from whole numbers" with scenarios {
  ponds = "stock,bag\n113.5,22.7\n70,22.7\n999999999999998,3\n"
  expect_run(loose, ponds, ran => { expect ran.exit_code == 0 })
}

const feeding = "def f(stock, morning, evening):\n  left = stock - morning - evening\n"
const all_fed = "stock,morning,evening\n0.3,0.1,0.2\n"

test "a difference that a spreadsheet may take as 0 differs if it matters" with scenarios {
  expect_run("{feeding}  return left < 0", all_fed, ran => {
    expect ran.exit_code == 1 and ran.stdout.ends_with("TRUE  =B5<0\n")
    expect ran.stderr.lines()[0]
      == "pond 1 DIFFERS: spreadsheets vary here: B5, left, may be -2.7755575615628914E-17 or 0"
  })
}

test "and agrees if it doesn't" with scenarios {
  expect_run("{feeding}  return left", all_fed, ran => {
    expect ran.exit_code == 0 and ran.stderr == "pond 1 agrees: result = -2.7755575615628914E-17\n"
  })
}

test "whole numbers of 15 digits divide as in the script" with scenarios {
  ponds = """
    a,b
    -999999999999997,3
    999999999999998,3
    499999999999999,2
    -700000000000001,7
    700000000000001,-7
    -999999999999999,7
    -1,999999999999999
    -7,2
    """
  expect_run("def split(a, b):\n  return a // b, a % b", ponds, ran => {
    expect ran.stderr.lines()[0] == "pond 1 agrees: result 1 = -333333333333333, result 2 = 2"
    expect ran.exit_code == 0
  })
}

test "whole bags and what's left over add back to the stock" with scenarios {
  script = """
    def recount(stock, bag):
        bags = stock // bag
        loose = stock % bag
        return bags * bag + loose
    """
  ponds = "stock,bag\n68.1,22.7\n136.2,22.7\n113.5,22.7\n-113.5,22.7\n70,22.7\n1,0.1\n"
  expect_run(script, ponds, ran => { expect ran.exit_code == 0 })
}

test "the table shows the script's count of bags" with scenarios {
  (pond, bags) = each(("68.1,22.7", "2"), ("1,0.1", "9"), ("1000000000,0.1", "9999999999"))
  expect_run("def f(stock, bag): return stock // bag", "stock,bag\n{pond}", ran => {
    expect ran.stdout.lines()[3].words().get(3) == bags
  })
}

test "an import that can't be loaded is refused" with scenarios {
  unloadable = each("import tkinter", "import winreg", "from math import nosuch")
  script = """
    import math
    {unloadable}
    def feed(kg):
        return kg * 2
    if __name__ == "__main__":
        tkinter.Tk()
    """
  expect_run(script, "kg\n5\n", ran => {
    expect ran.exit_code == 2 and ran.stdout == ""
    expect ran.stderr.starts_with("feedsheet: feed.py: line 2: the check can't load `{unloadable}`")
    expect ran.stderr.ends_with("move it under `if __name__ == \"__main__\":`\n")
  })
}

test "it's ignored in the main block" with scenarios {
  script = """
    def feed(kg):
        return kg * 2
    if __name__ == "__main__":
        import tkinter
        tkinter.Tk()
    """
  expect_run(script, "kg\n5\n", ran => {
    expect ran.exit_code == 0 and ran.stderr == "pond 1 agrees: result = 10\n"
  })
}
