import server/scenarios { CommandResult, run_command }

const daily = "def daily(kg, days=7):\n  share = kg / days\n  return share\n"

fn expect_run(script: Str, ponds: Str, check: fn(CommandResult), options: Str = "") {
  scenarios.run(main, autostart: false, files: [("feed.py", script), ("ponds.csv", ponds)], () => {
    check(run_command("feed.py ponds.csv {options}"))
  })
}

fn refused_run(message: Str) -> CommandResult {
  CommandResult { exit_code: 2, stderr: "feedsheet: {message}\n" }
}

test "the table is filled in for the first pond, and every pond is checked" with scenarios {
  expect_run(daily, "pond,kg,days\nNorth,10,4\nSouth,14,\n", ran => {
    expect ran.exit_code == 0
    expect ran.stdout == """
      Cell  Line  Label   Input  Value  Formula
      B2          kg         10
      B3          days        4
      B4       2  share            2.5  =B2/B3
      B5       3  result           2.5  =B4

      """
    expect ran.stderr == "North agrees: result = 2.5\nSouth agrees: result = 2\n"
  })
}

test "--tabs prints rows to paste, and a pond's text can't become a formula" with scenarios {
  script = "def f(kg, note):\n  return kg * 2"
  expect_run(script, "kg,note\n1.5,\"=\"\"x\"\"&A1\"", options: "--tabs", check: ran => {
    expect ran.exit_code == 0
    expect ran.stdout.lines() == [
      "Label\tValue\tSource",
      "kg\t1.5\tinput",
      "note\t=\"=\"\"x\"\"&A1\"\tinput",
      "result\t=B2*2\tline 2",
    ]
  })
}

test "one pond that differs makes the run fail" with scenarios {
  expect_run("def f(a): return a // 0.1", "a\n0.25\n1\n", ran => {
    expect ran.exit_code == 1 and ran.stdout.contains("=ROUND((B2-MOD(B2,0.1))/0.1,0)")
    expect ran.stderr == """
      pond 1 agrees: result = 2
      pond 2 DIFFERS: spreadsheets vary here: B3, result, may be 9 or 10
      feedsheet: the sheet differs from the script for 1 of 2 ponds

      """
  })
}

table Sample | row: Str | finding: Str {
  agreeing   | "0.25,1" | "agrees"
  failing    | "0.25,0" | "fails in both"
  differing  | "1,1"    | "DIFFERS"
}

fn expect_findings(samples: [Sample]) {
  ponds = "a,b\n" + samples.map(sample => "{sample.row}\n").join("")
  expect_run("def f(a, b): return a // 0.1 / b", ponds, ran => {
    is_confirmed = samples.has(:agreeing) and not samples.has(:differing)
    expect ran.exit_code == if is_confirmed { 0 } else { 1 }

    lines = ran.stderr.lines()
    expect lines.size == samples.size + if is_confirmed { 0 } else { 1 }
    for index, sample in samples {
      expect lines[index].starts_with("pond {index + 1} {sample.finding}: ")
    }
  })
}

test "each pond gets its own finding, in every order of three" with scenarios {
  expect_findings([each(Sample.all), each(Sample.all), each(Sample.all)])
}

test "one pond among hundreds decides the exit code, wherever it is" with scenarios {
  (usual, odd) = each((Sample.agreeing, Sample.differing), (Sample.failing, Sample.agreeing))
  var samples = List.filled(300, usual)
  samples[each(0, 10, 150, 299)] = odd
  expect_findings(samples)
}

test "if Python gives no answer for a pond, no sheet is printed" with scenarios {
  Python.run.answer_next(each(:timed_out, :malformed))
  expect_run(daily, "pond,kg\nNorth,10\nSouth,14\n", ran => {
    expect ran == refused_run("North: Python crashed, or took over a minute to run the script")
  })
}

test "ponds that only fail confirm nothing" with scenarios {
  expect_run(daily, "kg,days\n1,0\n", ran => {
    expect ran.exit_code == 1 and ran.stdout.contains("#DIV/0!")
    expect ran.stderr.ends_with("feedsheet: no pond gave a result to compare\n")
  })
}

test "--tabs still prints the sheet if every pond fails" with scenarios {
  script = """
    def plan(kg, pens):
        return kg / pens
    """
  ponds = "pond,kg,pens\nNorth,600,0\n"
  expect_run(script, ponds, options: "--tabs", check: ran => {
    expect ran.exit_code == 1
    expect ran.stderr.ends_with("no pond gave a result to compare\n")
    expect ran.stdout.lines()
      == ["Label\tValue\tSource", "kg\t600\tinput", "pens\t0\tinput", "result\t=B2/B3\tline 2"]
  })
}

test "the table shows the error that each cell has" with scenarios {
  expect_run("def f(a): return a ** 0.5, a / 0", "a\n-1\n", ran => {
    expect ran.stdout.lines()[2..] == [
      "B3       1  result 1           #NUM!  =POWER(B2,0.5)",
      "B4       1  result 2         #DIV/0!  =B2/0",
    ]
  })
}

test "the table shows a fraction to ten digits, even before the point" with scenarios {
  script = """
    def plan(kg, price):
        return kg * price
    """
  ponds = "pond,kg,price\nNorth,1234652.5,14501\n"
  expect_run(script, ponds, ran => {
    expect ran.exit_code == 0
    expect ran.stderr.ends_with("North agrees: result = 17903695902.5\n")
    expect ran.stdout == """
      Cell  Line  Label       Input        Value  Formula
      B2          kg      1234652.5
      B3          price       14501
      B4       2  result             17903695900  =B2*B3

      """
  })
}

table Mistake | script: Str                    | ponds: Str | message: Str {
  statement   | "def f(a):\n  while a: pass"   | "a\n1"     | "feed.py: line 2: `while a` has no spreadsheet form"
  variable    | "def f(a):\n\n  return b"      | "a\n1"     | "feed.py: line 3: `b` may have no value here"
  heading     | "def f(a): return a"           | "b\n1"     | "ponds.csv: line 1: the function has no input named `b`"
  no_function | "a = 1"                        | "a\n1"     | "feed.py has no function"
  several     | "def f(): pass\ndef g(): pass" | "a\n1"     | "give --function one of these: f, g"
}

test "a refusal names the file and the line, and prints no sheet" with scenarios {
  mistake = each(Mistake.all)
  expect_run(mistake.script, mistake.ponds, ran => { expect ran == refused_run(mistake.message) })
}

test "a misspelled column is refused, though its input has a default" with scenarios {
  script = """
    def plan(kg, rate=0.03):
        return kg * rate
    """
  ponds = "pond,kg,rtae\nNorth,600,0.02\n"
  expect_run(script, ponds, options: "--tabs", check: ran => {
    expect ran == refused_run("ponds.csv: line 1: the function has no input named `rtae`")
  })
}

test "--function chooses among several" with scenarios {
  expect_run(
    "def f(a): return 1\ndef g(a): return 2",
    "a\n0",
    options: "--function g",
    check: ran => {
      expect ran.exit_code == 0 and ran.stderr == "pond 1 agrees: result = 2\n"
    },
  )
}

test "a missing file is reported" with scenarios {
  scenarios.run(main, autostart: false, () => {
    expect run_command("feed.py ponds.csv") == refused_run("feed.py: no such file or folder")
  })
}

// Python reads the micro sign as a Greek mu, and an e with a separate accent as one letter.
test "a name that's spelled as it is in the script is found" with scenarios {
  name = each("\u{b5}_max", "densite\u{301}")
  script = "def {name}({name}): return {name}"
  expect_run(script, "{name}\n3", options: each("", "--function {name}"), check: ran => {
    expect ran.exit_code == 0 and ran.stderr == "pond 1 agrees: result = 3\n"
  })
}

const loose = "def loose(stock, bag):\n  return stock % bag\n"

test "a remainder that a spreadsheet may take as 0 differs" with scenarios {
  expect_run(loose, "stock,bag\n68.1,22.7\n", options: "--tabs", check: ran => {
    expect ran.exit_code == 1 and ran.stdout.ends_with("result\t=MOD(B2,B3)\tline 2\n")
    expect ran.stderr.lines()[0]
      == "pond 1 DIFFERS: spreadsheets vary here: B4, result, may be 22.699999999999996 or 0"
  })
}

test "a remainder agrees if it's nearly 0 anyway, or comes from whole numbers" with scenarios {
  ponds = "stock,bag\n113.5,22.7\n70,22.7\n999999999999998,3\n"
  expect_run(loose, ponds, ran => { expect ran.exit_code == 0 })
}

const feeding = "def f(stock, morning, evening):\n  left = stock - morning - evening\n"
const all_fed = "stock,morning,evening\n0.3,0.1,0.2\n"

test "a difference that a spreadsheet may take as 0 differs if it matters" with scenarios {
  expect_run("{feeding}  return left < 0", all_fed, ran => {
    expect ran.exit_code == 1 and ran.stdout.ends_with("TRUE  =B5<0\n")
    expect ran.stderr.lines()[0]
      == "pond 1 DIFFERS: spreadsheets vary here: B5, left, may be -2.7755575615628914E-17 or 0"
  })
}

test "a difference that a spreadsheet may take as 0 agrees if that doesn't matter" with scenarios {
  expect_run("{feeding}  return left", all_fed, ran => {
    expect ran.exit_code == 0 and ran.stderr == "pond 1 agrees: result = -2.7755575615628914E-17\n"
  })
}

test "whole numbers of 15 digits divide as in the script" with scenarios {
  ponds = """
    a,b
    -999999999999997,3
    999999999999998,3
    499999999999999,2
    -700000000000001,7
    700000000000001,-7
    -999999999999999,7
    -1,999999999999999
    -7,2
    """
  expect_run("def split(a, b):\n  return a // b, a % b", ponds, ran => {
    expect ran.stderr.lines()[0] == "pond 1 agrees: result 1 = -333333333333333, result 2 = 2"
    expect ran.exit_code == 0
  })
}

test "whole bags and what's left over add back to the stock" with scenarios {
  script = """
    def recount(stock, bag):
        bags = stock // bag
        loose = stock % bag
        return bags * bag + loose
    """
  ponds = "stock,bag\n68.1,22.7\n136.2,22.7\n113.5,22.7\n-113.5,22.7\n70,22.7\n1,0.1\n"
  expect_run(script, ponds, ran => { expect ran.exit_code == 0 })
}

test "the table shows the script's count of bags" with scenarios {
  (pond, bags) = each(("68.1,22.7", "2"), ("1,0.1", "9"), ("1000000000,0.1", "9999999999"))
  expect_run("def f(stock, bag): return stock // bag", "stock,bag\n{pond}", ran => {
    expect ran.stdout.lines()[3].words().get(3) == bags
  })
}

test "a constant that's set again in the main block keeps its first value" with scenarios {
  script = """
    RATE = 0.03
    def plan(kg):
        return kg * RATE
    if __name__ == "__main__":
        RATE = 0.02
        print(plan(100))
    """
  ponds = "pond,kg\nNorth,100\n"
  expect_run(script, ponds, options: "--tabs", check: ran => {
    expect ran.exit_code == 0
    expect ran.stderr.ends_with("North agrees: result = 3\n")
    expect ran.stdout.lines()
      == ["Label\tValue\tSource", "kg\t100\tinput", "RATE\t=0.03\tline 1", "result\t=B2*B3\tline 3"]
  })
}

test "an import that can't be loaded is refused" with scenarios {
  unloadable = each("import tkinter", "import winreg", "from math import nosuch")
  script = """
    import math
    {unloadable}
    def feed(kg):
        return kg * 2
    if __name__ == "__main__":
        tkinter.Tk()
    """
  expect_run(script, "kg\n5\n", ran => {
    expect ran.exit_code == 2 and ran.stdout == ""
    expect ran.stderr.starts_with("feedsheet: feed.py: line 2: the check can't load `{unloadable}`")
    expect ran.stderr.ends_with("move it under `if __name__ == \"__main__\":`\n")
  })
}

test "an import that can't be loaded is ignored in the main block" with scenarios {
  script = """
    def feed(kg):
        return kg * 2
    if __name__ == "__main__":
        import tkinter
        tkinter.Tk()
    """
  expect_run(script, "kg\n5\n", ran => {
    expect ran.exit_code == 0 and ran.stderr == "pond 1 agrees: result = 10\n"
  })
}

test "a range's rows read the constants that start and step it" with scenarios {
  script = """
    FIRST = 3
    GAP = 7
    def plan(kg):
        total = 0
        for day in range(FIRST, FIRST + 2 * GAP, GAP):
            total += kg * day
        return total
    """
  ponds = "pond,kg\nNorth,100\n"
  expect_run(script, ponds, options: "--tabs", check: ran => {
    expect ran.exit_code == 0
    expect ran.stderr.ends_with("North agrees: result = 1300\n")
    expect ran.stdout.lines() == [
      "Label\tValue\tSource",
      "kg\t100\tinput",
      "FIRST\t=3\tline 1",
      "GAP\t=7\tline 2",
      "total\t=0\tline 4",
      "day\t=B3\tline 5",
      "total (day 3)\t=B5+B2*B6\tline 6",
      "day\t=B3+1*B4\tline 5",
      "total (day 10)\t=B7+B2*B8\tline 6",
      "result\t=B9\tline 7",
    ]
  })
}

test "a break skips the later passes, and a dict's keys label the results" with scenarios {
  script = """
    def plan(stock, daily):
        fed = 0
        for day in range(2):
            if stock < daily:
                break
            stock -= daily
            fed += 1
        return \{"days fed": fed, "kg left": stock}
    """
  ponds = "pond,stock,daily\nNorth,30,20\nSouth,50,20\n"
  expect_run(script, ponds, options: "--tabs", check: ran => {
    expect ran.exit_code == 0
    expect ran.stderr.ends_with("South agrees: result: days fed = 2, result: kg left = 10\n")
    expect ran.stdout.lines() == [
      "Label\tValue\tSource",
      "stock\t30\tinput",
      "daily\t20\tinput",
      "fed\t=0\tline 2",
      "day\t=0\tline 3",
      "if stock < daily (day 0)\t=B2<B3\tline 4",
      "stock (day 0)\t=IF(B6,B2,B2-B3)\tline 6",
      "fed (day 0)\t=IF(B6,B4,B4+1)\tline 7",
      "day\t=IF(B6,B5,1)\tline 3",
      "if stock < daily (day 1)\t=IF(B6,FALSE,B7<B3)\tline 4",
      "stock (day 1)\t=IF(OR(B6,B10),B7,B7-B3)\tline 6",
      "fed (day 1)\t=IF(OR(B6,B10),B8,B8+1)\tline 7",
      "result: days fed\t=B12\tline 8",
      "result: kg left\t=B11\tline 8",
    ]
  })
}

test "a helper's rows are above the row that uses them" with scenarios {
  script = """
    def biomass(fish, grams):
        kg = fish * grams / 1000
        return kg
    def feed(fish, grams):
        kg = biomass(grams=grams, fish=fish)
        return kg * 0.03
    """
  ponds = "fish,grams\n5000,120\n"
  expect_run(script, ponds, options: "--tabs --function feed", check: ran => {
    expect ran.exit_code == 0
    expect ran.stderr.contains("result = 18")
    expect ran.stdout.lines() == [
      "Label\tValue\tSource",
      "fish\t5000\tinput",
      "grams\t120\tinput",
      "biomass: fish\t=B2\tline 5",
      "biomass: grams\t=B3\tline 5",
      "biomass: kg\t=B4*B5/1000\tline 2",
      "biomass: result\t=B6\tline 3",
      "kg\t=B7\tline 5",
      "result\t=B8*0.03\tline 6",
    ]
  })
}

test "a season's plan reads its charts through helpers" with scenarios {
  script = """
    "Eight weeks of feed for one pond."
    import math
    BAG_KG = 25
    TEMPS = [14, 18, 21, 24, 27, 29, 30, 28]
    CHART = [(15, 0.005), (20, 0.015), (26, 0.025)]
    FCR = \{"floating": 1.8, "sinking": 2.1}
    def feed_rate(water_c, top=0.03):
        for limit, rate in CHART:
            if water_c < limit:
                return rate
        return top
    def grow(kg, rate, feed_type, days=7):
        feed = kg * rate * days
        return feed, kg + feed / FCR[feed_type]
    def bags(kg):
        return math.ceil(kg / BAG_KG)
    def plan(fish, grams, feed_type, warmer=0):
        kg = fish * grams / 1000
        total = 0
        for water_c in TEMPS:
            feed, kg = grow(kg, feed_type=feed_type, rate=feed_rate(water_c + warmer))
            total += feed
        return \{"bags": bags(total), "kg of fish": kg}
    """
  ponds = """
    pond,fish,grams,feed_type,warmer
    North,5000,120,floating,
    South,8000,45.5,sinking,-3
    East,20000,4,floating,2
    """
  expect_run(script, ponds, options: "--tabs --function plan", check: ran => {
    expect ran.exit_code == 0
    expect ran.stderr.contains("North agrees: result: bags = 45")
  })
}

test "a skipped call shows no error, and a helper has its own variables" with scenarios {
  script = """
    DAYS = 7
    def share(kg, pens):
        kg = kg // pens
        return kg
    def over(kg, weeks):
        DAYS = 0
        for week in range(weeks):
            DAYS += kg
        return weekly(DAYS)
    def weekly(kg):
        return kg * DAYS
    def plan(kg, pens):
        each = share(kg, pens) - share(-kg, pens) if pens != 0 else 0
        heavy = pens != 0 and share(kg, pens) > 10
        light = 0 < pens < share(kg, pens)
        if pens == 0:
            return kg, each, heavy, light, over(kg, 2)
        return kg, each, heavy, light, over(share(kg, pens), 3)
    """
  ponds = "pond,kg,pens\nEmpty,50,0\nNorth,50,4\nShort,-7,2\n"
  expect_run(script, ponds, options: "--tabs --function plan", check: ran => {
    expect ran.exit_code == 0
    expect ran.stderr.contains(
      "North agrees: result 1 = 50, result 2 = 25, result 3 = TRUE, result 4 = TRUE, result 5 = 252"
    )
  })
}

test "a call to a function that's under way is refused" with scenarios {
  script = """
    def grow(kg):
        return eat(kg) + kg
    def eat(kg):
        if kg > 100:
            return 3
        return grow(kg * 2)
    def plan(kg):
        return grow(kg)
    """
  ponds = "kg\n500\n"
  expect_run(script, ponds, options: "--tabs --function plan", check: ran => {
    expect ran.exit_code == 2 and ran.stdout == ""
    expect ran.stderr.contains("line 6")
  })
}

test "a pond looks up a day of the year, and a row and a column" with scenarios {
  days = List.filled_by(366, day => "{100 + day}").join(", ")
  script = """
    DAILY = [{days}]
    CHART = [[1, 2, 3], [4, 5], [6, 7, 8]]
    def feed(day, size, band):
        return DAILY[day] * CHART[size][band]
    """
  ponds = """
    pond,day,size,band
    First,0,0,0
    Last,365,2,2
    Back,-366,1,-1
    Late,366,0,0
    Early,-367,0,0
    Half,1.5,0,0
    Wide,0,1,2
    Low,0,1,-3
    """
  expect_run(script, ponds, options: "--tabs", check: ran => {
    expect ran.exit_code == 0
    expect ran.stderr.contains("Back agrees: result = 500")
    expect ran.stderr.count(" fails in both: ") == 5
  })
}

test "a key matches exactly, or is missing" with scenarios {
  script = """
    PRICE = \{"float": 14, "Float": 16, "sink": 11}
    EXTRA = \{6: 2, 7: 3}
    def cost(kind, month, bags):
        if bags == 0 and kind not in PRICE:
            return -1
        return bags * (PRICE[kind] + EXTRA.get(month, 0))
    """
  ponds = """
    pond,kind,month,bags
    A,float,6,10
    B,Float,8,10
    C,sink,7,10
    D,SINK,7,10
    E,s*,7,10
    F,fl?at,7,0
    G,sink,6.5,1
    """
  expect_run(script, ponds, options: "--tabs", check: ran => {
    expect ran.exit_code == 0
    expect ran.stderr.contains("B agrees: result = 160")
    expect ran.stderr.count(" fails in both: ") == 2
  })
}

test "loops, sums and `in` go through charts" with scenarios {
  script = """
    TEMPS = [18, 24, 21]
    DAYS = (7, 7, 3, 9)
    MIX = \{"soy": 3, "corn": 2}
    def plan(kg, water_c):
        total = 0
        for week, temp in enumerate(TEMPS):
            if week + 1 < len(TEMPS):
                total += TEMPS[week + 1] - temp
        for temp, days in zip(TEMPS, DAYS):
            total += temp * days
        for name, parts in MIX.items():
            if name != "corn":
                total += kg * parts // sum(DAYS)
        return total + max(TEMPS) - min(DAYS), water_c in TEMPS
    """
  ponds = "pond,kg,water_c\nNorth,100,24\nShort,-100,25\n"
  expect_run(script, ponds, options: "--tabs", check: ran => {
    expect ran.exit_code == 0
    expect ran.stderr.contains("Short agrees: result 1 = 369, result 2 = FALSE")
  })
}

test "a loop's missing chart shows in the result, though a later loop finds its own"
    with scenarios {
  script = """
    WEEKS = \{"fry": [7, 7], "grower": [7, 3]}
    def plan(first, then):
        visits = 0
        for days in WEEKS[first]:
            visits += 1
        for days in WEEKS[then]:
            visits += 1
        return visits
    """
  ponds = "pond,first,then\nNorth,Fry,grower\nSouth,fry,grower\n"
  expect_run(script, ponds, ran => {
    expect ran.exit_code == 0
    expect ran.stderr.ends_with("South agrees: result = 4\n")
    expect ran.stdout == """
      Cell  Line  Label                         Input  Value  Formula
      B2          first                         "Fry"
      B3          then                       "grower"
      B4       1  WEEKS['fry'][0]                          7  =7
      B5       1  WEEKS['fry'][1]                          7  =7
      B6       1  WEEKS['grower'][0]                       7  =7
      B7       1  WEEKS['grower'][1]                       3  =3
      B8       3  visits                                   0  =0
      B9       4  place of WEEKS[first]                    0  =IF(EXACT(B2,"fry"),1,IF(EXACT(B2,"grower"),2,0))
      B10      4  value of WEEKS[first]                 #N/A  =IF(B9=0,NA(),B9+(-1))
      B11      4  days                                  #N/A  =IF(B10=0,B4,IF(B10=1,B6,""))
      B12      5  visits (pass 1)                          1  =B8+1
      B13      4  days                                  #N/A  =IF(B10=0,B5,IF(B10=1,B7,""))
      B14      5  visits (pass 2)                          2  =B12+1
      B15      4  stopped at chart for days             #N/A  =IF(B10>=0,FALSE,NA())
      B16      6  place of WEEKS[then]                     2  =IF(EXACT(B3,"fry"),1,IF(EXACT(B3,"grower"),2,0))
      B17      6  value of WEEKS[then]                     1  =IF(B16=0,NA(),B16+(-1))
      B18      6  days                                     7  =IF(B17=0,B4,IF(B17=1,B6,""))
      B19      7  visits (pass 1)                          3  =B14+1
      B20      6  days                                     3  =IF(B17=0,B5,IF(B17=1,B7,""))
      B21      7  visits (pass 2)                          4  =B19+1
      B22      6  stopped at chart for days             #N/A  =OR(B15,IF(B17>=0,FALSE,NA()))
      B23      8  result                                #N/A  =IF(B22,NA(),B21)

      """
  })
}

test "changing a chart is refused" with scenarios {
  script = """
    FCR = \{"floating": 1.8, "sinking": 2.1}
    def worsen(kind):
        FCR[kind] = 3
        return 0
    def feed(gain, kind):
        return worsen(kind) + gain * FCR[kind]
    """
  ponds = "gain,kind\n10,floating\n"
  expect_run(script, ponds, options: "--tabs --function feed", check: ran => {
    expect ran.exit_code == 2 and ran.stdout == ""
    expect ran.stderr.contains("line 3")
  })
}

const by_rate = "RATE = 0.03\ndef feed(kg, rate=RATE):\n    return kg * rate\n"

test "an input's cell holds its default's formula, if the first pond takes it" with scenarios {
  expect_run(
    by_rate,
    "pond,kg,rate\nNorth,600,\nSouth,400,0.02\n",
    options: "--tabs",
    check: ran => {
      expect ran.exit_code == 0
      expect ran.stdout.lines() == [
        "Label\tValue\tSource",
        "kg\t600\tinput",
        "rate\t=B4\tinput",
        "RATE\t=0.03\tline 1",
        "result\t=B2*B3\tline 3",
      ]
      expect ran.stderr == "North agrees: result = 18\nSouth agrees: result = 8\n"
    },
  )
}

test "a pond's own value wins, even 0, and a later pond still takes the default" with scenarios {
  expect_run(by_rate, "pond,kg,rate\nNorth,600,0\nSouth,400,\n", options: "--tabs", check: ran => {
    expect ran.exit_code == 0
    expect ran.stdout.lines() == [
      "Label\tValue\tSource",
      "kg\t600\tinput",
      "rate\t0\tinput",
      "RATE\t=0.03\tline 1",
      "result\t=B2*B3\tline 3",
    ]
    expect ran.stderr == "North agrees: result = 0\nSouth agrees: result = 12\n"
  })
}

test "an input with no column takes its default, and a plain one stays a value" with scenarios {
  script = """
    FCR = \{"floating": 1.5, "sinking": 2}
    def gain(kg, rate=3/100, fcr=FCR["sinking"], days=7):
        return kg * rate * days / fcr
    """
  expect_run(script, "pond,kg\nNorth,600\n", options: "--tabs", check: ran => {
    expect ran.exit_code == 0 and ran.stderr == "North agrees: result = 63\n"
    expect ran.stdout.lines() == [
      "Label\tValue\tSource",
      "kg\t600\tinput",
      "rate\t=3/100\tinput",
      "fcr\t=B7\tinput",
      "days\t7\tinput",
      "FCR['floating']\t=1.5\tline 1",
      "FCR['sinking']\t=2\tline 1",
      "result\t=B2*B3*B5/B4\tline 3",
    ]
  })
}

test "a call's row holds the default that it leaves out" with scenarios {
  script = """
    DAYS = 7
    def weekly(daily, days=DAYS):
        return daily * days
    def plan(kg):
        return weekly(kg)
    """
  expect_run(script, "pond,kg\nNorth,18\n", options: "--tabs --function plan", check: ran => {
    expect ran.exit_code == 0 and ran.stderr == "North agrees: result = 126\n"
    expect ran.stdout.lines() == [
      "Label\tValue\tSource",
      "kg\t18\tinput",
      "DAYS\t=7\tline 1",
      "weekly: daily\t=B2\tline 5",
      "weekly: days\t=B3\tline 5",
      "weekly: result\t=B4*B5\tline 3",
      "result\t=B6\tline 5",
    ]
  })
}

test "defaults give a pond its key, and a helper its chart and its weeks" with scenarios {
  script = """
    USUAL = "sinking"
    WEEKS = 2
    PRICE = \{"floating": 14, "sinking": 11}
    def cost(bags, kind, prices=PRICE, weeks=WEEKS + 1):
        total = 0
        for week in range(weeks):
            total += bags * prices[kind]
        return total
    def plan(bags, feed_type=USUAL):
        return cost(bags, feed_type), cost(bags, feed_type, weeks=1)
    """
  ponds = "pond,bags,feed_type\nNorth,10,floating\nSouth,4,\n"
  expect_run(script, ponds, options: "--tabs --function plan", check: ran => {
    expect ran.exit_code == 0
    expect ran.stderr.contains("South agrees: result 1 = 132, result 2 = 44")
  })
}

test "an input's default is refused with its line if it's a whole chart" with scenarios {
  script = """
    "Feed for a month."
    RATES = [0.01, 0.02, 0.03]
    def feed(kg, month,
             rates={each("RATES", "[1, 2]", "RATES if RATES[0] else 1")}):
        return kg * rates[month - 1]
    """
  reason = "the default for `rates` can't be used: a whole chart doesn't fit in one cell"
  expect_run(script, "kg,month\n600,2\n", ran => {
    expect ran == refused_run("feed.py: line 4: {reason}")
  })
}

const untranslatable: List<Text> = [
  "None",
  "RATE + 'x'",
  "1_000_000_000_000_000",
  "'a\\tb'",
  "'{"x".repeat(256)}'",
]

test "an input's default that can't be translated is refused, if any pond needs it" with scenarios {
  script = "'A day.'\nRATE = 0.03\ndef feed(kg, rate={each(untranslatable)}):\n  return kg * rate"
  expect_run(script, each("kg\n600\n", "kg,rate\n600,0.02\n400,\n"), ran => {
    expect ran.exit_code == 2 and ran.stdout == ""
    expect ran.stderr.starts_with("feedsheet: feed.py: line 3: the default for `rate` can't be ")
  })
}

test "a default that no pond needs isn't refused, and gets no rows" with scenarios {
  default = each(untranslatable.filter(each => each != "RATE + 'x'") + ["[1, 2]", "max((1, 2))"])
  script = "def feed(kg, rate={default}):\n    return kg * rate\n"
  expect_run(script, "pond,kg,rate\nNorth,600,0.02\n", options: "--tabs", check: ran => {
    expect ran.exit_code == 0 and ran.stderr == "North agrees: result = 12\n"
    expect ran.stdout
      == "Label\tValue\tSource\nkg\t600\tinput\nrate\t0.02\tinput\nresult\t=B2*B3\tline 2\n"
  })
}

test "an input's default has the constants as they were at its def" with scenarios {
  script = """
    kg = 2
    L = [3, 4]
    def f(a=kg, /, kg=kg * 10, c=sum(L), *, d=L[-1], e=kg > 1):
        L = 0
        return a, kg, c, d, e
    kg = 5
    """
  expect_run(script, "a,kg,c,d,e\n,,,,\n,1,,1,\n1,,1,,FALSE\n", ran => {
    expect ran.exit_code == 0
    expect ran.stdout.lines()[1..11] == [
      "B2          a                    2  =B7",
      "B3          kg                  20  =B7*10",
      "B4          c                    7  =B11",
      "B5          d                    4  =B9",
      "B6          e                 TRUE  =B7>1",
      "B7       1  kg                   2  =2",
      "B8       2  L[0]                 3  =3",
      "B9       2  L[1]                 4  =4",
      "B10      6  kg                   5  =5",
      "B11      3  sum(L)               7  =SUM(B8:B9)",
    ]
  })
}

test "a default's kind has to match the other ponds'" with scenarios {
  (rows, message) = each(
    ("1,\n1,high", "3: `rate` is text here, but a number in pond 1"),
    ("1,high\n1,", "3: `rate` is a number here, but text in pond 1"),
    ("1,\n1,2\n1,TRUE", "4: `rate` is true or false here, but a number in pond 1"),
  )
  expect_run(by_rate, "kg,rate\n{rows}", ran => {
    expect ran == refused_run("ponds.csv: line {message}")
  })
}

test "a default of several kinds goes with any pond's kind, and can only be returned"
    with scenarios {
  start = "N = 0\ndef f(a, b=N or 'none'):\n"
  ponds = each("a,b\n1,\n1,2\n", "a,b\n1,2\n1,\n")
  expect_run("{start}  return b", ponds, ran => { expect ran.exit_code == 0 })
  expect_run("{start}  return b + 1", ponds, ran => {
    expect ran.exit_code == 2 and ran.stderr.contains("line 3: a number is needed")
  })
}

test "a pond that takes a default is checked like any other" with scenarios {
  (default, finding) = each(
    ("round(N, 2)", "DIFFERS: the sheet has result = 2.68, but the script returns 2.67"),
    ("(N - N + 68.1) % 22.7", "DIFFERS: spreadsheets vary here: B2, a, may be 22.6"),
    ("1 / (N - N)", "fails in both: B2, a, shows #DIV/0!"),
  )
  expect_run("N = 2.675\ndef f(a={default}): return a", "pond\nNorth\n", ran => {
    expect ran.exit_code == 1 and ran.stderr.starts_with("North {finding}")
  })
}

test "an input with a default still can't bound a loop, since it can be typed over" with scenarios {
  script = "N = 2\ndef f(a, weeks=N):\n  for week in range(weeks): a += 1\n  return a"
  expect_run(script, "a\n1\n", ran => {
    expect ran.exit_code == 2 and ran.stderr.contains("line 3: a range needs")
  })
}

test "a number can't be looked for among texts that a pond would give as numbers" with scenarios {
  (script, protein, line) = each(
    (
      """
        FCR = \{"28": 1.8, "32": 1.6}
        def plan(kg, protein="32"):
            return kg / FCR.get(protein, 2)
        """,
      "\"32\"",
      3,
    ),
    (
      """
        GRADES = ["28", "32"]
        def plan(kg, protein):
            fcr = 2
            if protein in GRADES:
                fcr = 1.6
            return kg / fcr
        """,
      "32",
      4,
    ),
  )
  expect_run(script, "pond,kg,protein\nNorth,600,{protein}\n", ran => {
    reason = "a number can't match the chart's text \"28\", so write such texts as numbers"
    expect ran == refused_run("feed.py: line {line}: {reason}")
  })
}

test "a default that's a numeral finds its text key, if every pond takes it" with scenarios {
  script =
    "FCR = \{'28': 1.8, '32': 1.6}\ndef plan(kg, protein='32'): return kg / FCR.get(protein, 2)"
  expect_run(script, "pond,kg,protein\nNorth,600,\n", ran => {
    expect ran.exit_code == 0 and ran.stderr == "North agrees: result = 375\n"
  })
}

test "a pond's true is a truth, which misses a key that's the text true" with scenarios {
  script = """
    EXTRA = \{"true": 40}
    def plan(kg, aerated):
        return kg + EXTRA.get(aerated, 0)
    """
  ponds = "pond,kg,aerated\nNorth,1000,true\n"
  expect_run(script, ponds, options: "--tabs", check: ran => {
    expect ran.exit_code == 0
    expect ran.stderr.ends_with("North agrees: result = 1000\n")
    expect ran.stdout.lines() == [
      "Label\tValue\tSource",
      "kg\t1000\tinput",
      "aerated\tTRUE\tinput",
      "EXTRA['true']\t=40\tline 1",
      "key for EXTRA.get(aerated, 0)\t=IF(B3,1,0)\tline 3",
      "value of EXTRA.get(aerated, 0)\t=IF(0=0,0,INDEX(B4:B4,0))\tline 3",
      "result\t=B2+B6\tline 3",
    ]
  })
}
