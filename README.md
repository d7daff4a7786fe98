# feedsheet

A catfish farm's adviser writes the feeding calculations in Python, but the pond manager works in
spreadsheets. feedsheet turns the adviser's function into labeled formulas that the manager can paste
into a spreadsheet. It also works out that sheet itself for some sample ponds, and says whether it gives
the function's answers. Anything that it can't translate is refused with its line number.

## From a script to a spreadsheet
You need two files. The first is the script, which here is examples/catfish.py.

```python
"""Two weeks of feed for one catfish pond."""
import math

BAG_KG = 25
FEED_PER_KG_GAINED = 1.8


def feed_plan(fish, grams_each, water_c, stock_kg=0):
    biomass = fish * grams_each / 1000
    if water_c < 15:
        rate = 0.005
    elif water_c < 24:
        rate = 0.02
    else:
        rate = 0.03

    total = 0
    for week in range(1, 3):
        feed = biomass * rate * 7
        biomass += feed / FEED_PER_KG_GAINED
        total += feed

    spare = stock_kg - math.ceil(total)
    return {"bags to order": max(0, -(spare // BAG_KG)), "kg in open bag": spare % BAG_KG}


if __name__ == "__main__":
    print(feed_plan(5000, 120, 27))
```

The second has the sample ponds, with a column for each of the function's inputs. This one is
examples/ponds.csv.

```csv
pond,fish,grams_each,water_c,stock_kg
North,5000,120,27,100
South,8000,45.5,19,
Nursery,20000,4,12,60
```

Build the program, and run it from the top of this project. Building needs Stet, Python 3.11 or later
and a C compiler.

    stet build
    tmp/main examples/catfish.py examples/ponds.csv

```text
Cell  Line  Label                   Input        Value  Formula
B2          fish                     5000
B3          grams_each                120
B4          water_c                    27
B5          stock_kg                  100
B6       4  BAG_KG                                  25  =25
B7       5  FEED_PER_KG_GAINED                     1.8  =1.8
B8       9  biomass                                600  =B2*B3/1000
B9      10  if water_c < 15                      FALSE  =B4<15
B10     11  rate                                        =IF(B9,0.005,"")
B11     12  if water_c < 24                      FALSE  =IF(B9,FALSE,B4<24)
B12     13  rate                                        =IF(B11,0.02,B10)
B13     15  rate                                  0.03  =IF(OR(B9,B11),B12,0.03)
B14     17  total                                    0  =0
B15     18  week                                     1  =1
B16     19  feed (week 1)                          126  =B8*B13*7
B17     20  biomass (week 1)                       670  =B8+B16/B7
B18     21  total (week 1)                         126  =B14+B16
B19     18  week                                     2  =2
B20     19  feed (week 2)                        140.7  =B17*B13*7
B21     20  biomass (week 2)               748.1666667  =B17+B20/B7
B22     21  total (week 2)                       266.7  =B18+B20
B23     23  spare                                 -167  =B5-(-INT(-B22))
B24     24  result: bags to order                    7  =MAX(0,-ROUND((B23-MOD(B23,B6))/B6,0))
B25     24  result: kg in open bag                   8  =MOD(B23,B6)
North agrees: result: bags to order = 7, result: kg in open bag = 8
South agrees: result: bags to order = 5, result: kg in open bag = 19
Nursery agrees: result: bags to order = 0, result: kg in open bag = 4
```

The table is filled in for the first pond. Each assignment and each test has a row, and a loop has rows
for each of its passes. A cell in a branch that isn't taken repeats its variable's previous value, or is
blank, so the last row with a label holds that variable's final value. The three lines at the end say
that the sheet and the script agree for every sample pond.

That table is for reading. To get rows that you can paste, add `--tabs`.

    tmp/main examples/catfish.py examples/ponds.csv --tabs > tmp/sheet.txt

1. Open tmp/sheet.txt in a text editor, and copy all of it.
2. Paste it into an empty spreadsheet at cell A1. Column A has the labels, column B has North's figures,
   and column C says which line of the script each row came from.
3. To plan for another pond, type over the inputs in B2 to B5. Try 3000 fish, 200 grams each, water at
   22 degrees and 60 kg in stock. B24 then shows 5 bags to order, and B25 shows 10 kg in the open bag.

## Running it
    tmp/main SCRIPT PONDS [--function NAME] [--tabs]

Both files are required, so that no sheet is printed unchecked. If the script has several functions,
choose one with `--function`. The script is run in a sandbox, with no access to your files or the network.

The file of ponds may have a `pond` column of names. Each value is a number, TRUE, FALSE or a text. A
blank or a missing column gets the input's default.

The sheet goes to standard output, and a line for each pond goes to standard error. A pond agrees,
differs, or "fails in both" if the script stops and the sheet shows an error too.

| Exit code | Meaning |
|-|-|
| 0 | No pond differs, and at least one agrees |
| 1 | The sheet was printed, but a pond differs, or every pond fails in both |
| 2 | No sheet was printed: the script can't be translated, or a file or an option is wrong |
| 3 | The output couldn't be written |

## What the manager may change
The manager may type over three sorts of cell, and the sheet then gives what the script would give with
that change, apart from what's under "Limits".
- **An input** may be changed, even if its cell holds a formula for its default.
- **A chart's value** may be changed. A chart is a list, a tuple or a dict outside the function, and its
  values have labels such as `FCR['sinking']`. Every lookup follows, and so does `round` if the value
  gives its decimals.
- **A constant that gives a default** may be changed, as `RATE` does in `def gain(kg, rate=RATE)`.

For any other change, edit the script and translate it again. The same goes for these exceptions.
- **Each value has to keep its kind.** Type a number over a number, a text over a text, and TRUE or FALSE
  over one of those. A 40 that's typed over FALSE would count as 1. Where the script needs a whole
  number, keep it whole.
- **A loop can't gain or lose passes,** so leave alone a figure that fixed a loop's length. A loop's
  variable does follow any change to its range's start or step that leaves the number of passes alone.
  But labels keep the weeks that they were printed with, and a reference that the variable chose, as in
  `RATES[week]`, may not move.
- **A chart's value isn't followed where it fixed a list's index,** even indirectly, as when it chose
  `rates` for `rates[len(rates) - 1]`. As a dict's key, it's otherwise followed.
- **A constant isn't followed where it chose a chart's item, or fixed `round`'s decimals.** So
  `fcr=FCR[USUAL]` follows the chart but not `USUAL`, and nor does `PRICE[kind]` in a helper that's left
  with `kind=USUAL`. If `kind` is an input, every lookup does follow.
- **A changed key can't find just any kind of value.** It may find a number in place of TRUE or FALSE, or
  the reverse. If it finds a text or a chart in place of those, or a value in place of a chart, whatever
  uses that shows an error. A key that found a text has to still find one, unless that's only returned.
- **Correcting a misspelled key may leave #N/A.** That happens if the item that it finds is a loop's
  length or a list's index.

## What can be translated
A script may use any of these:
- assignments, `+ - * / // % **`, comparisons, `in (…)`, `and`, `or`, `not` and `x if test else y`
- `if`, `elif`, `else`, and `return` of a value, a tuple or a dict
- `for` over a fixed `range`, a list or a chart, with `break` and `continue`
- `abs`, `min`, `max`, `round`, `int`, `float`, `pow`, and math's `floor`, `ceil`, `trunc`, `fabs`,
  `sqrt`, `exp`, `log`, `log10`, `pow`, `pi`, `e` and `tau`
- constants and charts, outside the function
- calls to the script's other functions

Anything else, such as `print` or `while`, is refused with its line number. So is a top-level import that
the check can't load, such as `import tkinter`. Move it into the main block, under
`if __name__ == "__main__":`, which is neither translated nor run.

`a // b` becomes `ROUND((a-MOD(a,b))/b,0)`, since `INT(a/b)` can be one too high. It's exact for whole
numbers of up to 15 digits. For fractions, whole bags and what's left over add back to the stock, apart
from rounding in the last digits.

## Limits
- **Differences in `round` aren't rare, and a few sample ponds may miss them.** At 995 kg,
  `round(kg * 0.03, 1)` is 29.9 in the sheet and 29.8 in the script. A spreadsheet works to 15 decimal
  digits, so it can differ from Python wherever a fraction lands on a boundary, and it can't hold a longer
  whole number. A sample pond is reported as differing if that changes a result, within nine digits for a
  float. Nothing warns of it for a pond that's typed in later.
- **A constant that's set again in the main block is ignored, and the sheet still agrees.** With
  `RATE = 0.03` at the top and `RATE = 0.02` in that block, the adviser's own run uses 0.02, but the sheet
  and the check both use 0.03.
- **The text table shows a fraction to ten digits,** even if that rounds it before the point. So
  17903695902.5 appears as 17903695900. The formula and the pond's line aren't affected.
- **Text matches character for character.** An accent that's typed separately from its letter doesn't
  match the accented letter, though the two look the same.
- **A pond's `"1,200"` or `2%` is a text.** Write 1200 or 0.02 for a number.
- **A pond's `true` is a truth, and not a text.** It misses a chart's key `"true"`, and that isn't refused,
  so the pond can agree on `.get`'s default.

## Charts and helpers
The script examples/charts.py has two charts and a helper, and its ponds are in examples/charts.csv.

```python
RATES = [0.01, 0.02, 0.03]
FCR = {"floating": 1.8, "sinking": 2.1}

def gain(feed, feed_type="floating"):
    return feed / FCR[feed_type]

def plan(kg, month, feed_type):
    feed = kg * RATES[month - 1] * 30
    return feed, kg + gain(feed, feed_type)
```

```csv
pond,kg,month,feed_type
North,600,3,floating
South,350,1,sinking
Nursery,80,2,crumble
```

    tmp/main examples/charts.py examples/charts.csv --function plan

```text
Cell  Line  Label                               Input     Value  Formula
B2          kg                                    600
B3          month                                   3
B4          feed_type                      "floating"
B5       1  RATES[0]                                       0.01  =0.01
B6       1  RATES[1]                                       0.02  =0.02
B7       1  RATES[2]                                       0.03  =0.03
B8       2  FCR['floating']                                 1.8  =1.8
B9       2  FCR['sinking']                                  2.1  =2.1
B10      8  key for RATES[month - 1]                          2  =B3-1
B11      8  place of RATES[month - 1]                         3  =IF(AND(MOD(B10,1)=0,MOD(B3,1)=0,B10>=-3,B10<3),MOD(B10,3)+1,0)
B12      8  value of RATES[month - 1]                      0.03  =IF(B11=0,NA(),INDEX(B5:B7,B11))
B13      8  feed                                            540  =B2*B12*30
B14      9  gain: feed                                      540  =B13
B15      9  gain: feed_type                            floating  =B4
B16      5  gain: place of FCR[feed_type]                     1  =IF(EXACT(B15,"floating"),1,IF(EXACT(B15,"sinking"),2,0))
B17      5  gain: value of FCR[feed_type]                   1.8  =IF(B16=0,NA(),INDEX(B8:B9,B16))
B18      5  gain: result                                    300  =B14/B17
B19      9  result 1                                        540  =B13
B20      9  result 2                                        900  =B2+B18
North agrees: result 1 = 540, result 2 = 900
South agrees: result 1 = 105, result 2 = 400
Nursery fails in both: B17, gain: value of FCR[feed_type], shows #N/A, and the script stops with KeyError: 'crumble'
```

**A helper** is any of the script's functions that the chosen one calls, directly or not. Each call gets
its own rows, whose labels begin with the helper's name. Arguments go by position or name, or take a
default. A helper returns a value, or a tuple that its caller unpacks or returns. It can't call a
function that's already under way. A call that the script would skip shows no error.

**A chart** is a constant list, tuple or dict, and may have charts as its items. A dict's keys are all
texts or all whole numbers. The script can't change a chart. Each of its values has one cell.
- `CHART[size][band]` may differ from pond to pond, at any level. A negative index counts from the end,
  and text matches exactly. A "place of" row counts from 1, and is 0 for what isn't there.
- A missing key, or an index that's out of range or has a fraction, shows #N/A. One that's the same for
  every pond is refused instead, unless a test may skip it. Every result that depends on the missing item
  shows #N/A too. A loop that might hide the error gets a "stopped at" row, which the results read.
- A pond's `32` is a number, even in quotes, so it could never match the text `"32"`. A script is refused
  if `[…]`, `.get`, `in` or `not in` looks for a number among keys or items that include a text which a
  pond would give as a number, even under a test. Write those as numbers. Looking up a text still works.
- A chart also has `in`, `not in`, `.get(key, default)`, `len`, `sum`, `min` and `max`.
- A loop may go over a chart, its `.items()`, `.keys()` or `.values()`, or `enumerate` or `zip` of
  those, and may unpack each row.
- A row that holds a whole chart, as after `row = CHART[size]`, shows a number that stands for it.

Python stops at an index that's a float, even 2.0, but a spreadsheet can't tell that from 2. The sheet
shows #N/A for the usual cases, such as `RATES[days / 7]`, and `RATES[temp // 5]` when `temp` has a
fraction. It can miss others, such as a pond's `2.0`, or a variable that's a float in only one branch.
It then gives item 2, and a sample pond is reported as differing.

## Defaults
In examples/defaults.py, three inputs have defaults. Its ponds are in examples/defaults.csv.

```python
RATE = 0.03
FCR = {"floating": 1.5, "sinking": 2}

def gain(kg, rate=RATE, fcr=FCR["sinking"], days=7):
    return kg * rate * days / fcr
```

```csv
pond,kg,rate
North,600,
South,400,0.02
```

    tmp/main examples/defaults.py examples/defaults.csv

```text
Cell  Line  Label            Input  Value  Formula
B2          kg                 600
B3          rate                     0.03  =B6
B4          fcr                         2  =B8
B5          days                 7
B6       1  RATE                     0.03  =0.03
B7       2  FCR['floating']           1.5  =1.5
B8       2  FCR['sinking']              2  =2
B9       5  result                     63  =B2*B3*B5/B4
North agrees: result = 63
South agrees: result = 28
```

A default may be anything that a constant may be. As in Python, it has the constants as they are at its
`def`, even if one is set again further down.
- A pond with a blank, or with no column for the input, takes the default, and is checked like any
  other. North does so here for `rate`, and both ponds do for the last two inputs.
- If the first pond takes a default that isn't a plain value, the input's cell holds a formula for it.
- When a call leaves out an argument, the parameter's row holds the formula, as if it had been passed.
  So it may be a chart to look up, or a fixed whole number that bounds the helper's loop.
- A default that can't be translated, such as `None`, or an input's that's a whole chart, is refused
  with the line on which it starts, but only if a pond or a call needs it.
- A default that could change a constant is always refused. That's a `:=`, a comprehension, or any call
  but a plain one of the functions listed above, `len`, `sum` or math's others. It includes `.get`,
  `.keys()` and `.values()`, so give such a figure a constant of its own.

## Where spreadsheets vary
In Python, `68.1 % 22.7` is all but 22.7, and `0.3 - 0.1 - 0.2` is a little below 0. A spreadsheet may
give 0 for both. So each pond that would agree is worked out a second time. The first *working* keeps
such figures as Python does, and the second takes these as exactly 0:
- a sum or a difference whose two sides cancel when each is rounded to 15 significant digits
- a remainder whose quotient is whole when rounded to 15 significant digits

Neither applies when both operands are whole numbers. The pond agrees only if this second working also
has no error and matches the script. There a float also matches if it's within 0.000000001 of the
script's, so `113.5 % 22.7` agrees. Otherwise the pond differs, and its line gives the first cell where
the two workings part, with its value in each. The table shows the first working.

    pond 1 DIFFERS: spreadsheets vary here: B4, result, may be 22.699999999999996 or 0

This is one simple rule, and not a copy of any spreadsheet. Yours may take only some of these as 0, or
others too. So it may get a pond right that differs here, or give another answer for one that agrees.
Only the sample ponds are checked.

Both `%` and `//` use MOD, and the check goes by MOD's documentation, which gives no limit. But some
spreadsheets may show an error for a quotient of 13 digits or more, as in `=MOD(999999999999998,3)`.

## What is proved, and what is only tested
The proofs cover parts of the translation, and how the ponds are judged. They don't show that a whole
sheet is right: the sample ponds check that. Reading the script and the ponds' values, and writing the
sheet and the report as text, are only tested. So is what happens when you change a constant or a
chart's value in the sheet.

**Proved about the sheet**
- No cell depends on itself, directly or through other cells. This rests on a check, made on every run,
  of which cells each formula reads.
- Each of the function's parameters has exactly one input cell, and there are no other inputs. That no
  name comes twice is checked on every run.
- When a pond is checked, its own value is the one in the input's cell, whatever the default is. That a
  default gives the script's figure is only tested.
- A call to a helper leaves each of its caller's variables and results with the cell that it had. That
  the call's own rows are right, and show no error when it's skipped, is only tested.

**Proved about whole numbers**

These are proved a piece at a time, for a spreadsheet that calculates exactly and as documented. Putting
the pieces together is only tested: handing each its part of the script, finding each variable's cell or
fixed value, and making the rows. So are dividing by zero, and a spreadsheet's own rounding, for numbers
of up to 15 digits.
- The formula for `+ - * // %` on whole numbers gives Python's answer, for either sign.
- Such arithmetic also gives Python's answer where it fixes a range's bound, an index or `round`'s
  decimals. A range has just the values that it has in Python. Where those follow a cell, each pass's
  formula gives the start plus that many steps.
- A whole-number index picks the list's item that Python does, or none where Python has none. The cells
  that INDEX chooses from are just that list's, in order. Only tested are telling a whole number from a
  float, an index that chooses between values, such as `min(month, 11)`, a dict's keys, and choosing
  among a chart's rows.

**Proved about the check**

Running the script, working out the cells in both workings and finding the results' cells are only
tested. Given those:
- A pond agrees exactly when the script returns and, in both workings, no cell shows an error and every
  result matches. It "fails in both" exactly when the script and the first working each have an error.
  Any other pond differs.
- A float has to match to nine digits, even if it has no fraction, or in the second working be within
  0.000000001. Any other result has to match exactly, though a cell's 1 or 0 will do for True or False.
- Given a valid command line, the exit code is 0 only if every pond was judged, none differs and at
  least one agrees. Every row of the file is a pond, but an empty line isn't, even with just one column.
- The sheet that's printed is the one that was checked, and it isn't printed until every pond has been
  judged.

**Checked on every run:** the sheet gives the function's results for each sample pond. That check is
made on the formulas before they're written as text.

**Only tested**
- Formulas are written correctly. Every function, every pair of operators and generated formulas are read
  back by a parser that has its own table of names, and have to come back unchanged.
- The rest of the translation is right, and so are both layouts. Random scripts with numbers, text, truths,
  constants, lists, branches and loops go through the built program. A separate evaluator works out what's
  printed and compares it with Python, on ponds that the program wasn't shown too. Between them, those
  scripts have to use every spreadsheet function.
- Charts and helpers are tested in the same way. Each of those sheets is also worked out with every chart's
  values typed over, and compared with a script that has the new values.
- Defaults are tested in that way too, with some inputs typed over and with every constant changed.
- A missing item shows in the results, and a sheet follows a change to a start, a step, a key or `round`'s
  decimals. Many ways to get such a figure are each tried with many ways to use it, and compared with
  Python.
- A fraction's quotient and remainder add back to the dividend, in both workings.
- What can't be translated is refused with the right line, and a script that can be is accepted.
- The sheet has the constants that the function sees, and shows an error wherever Python stops.

The parsers and evaluators were written from the spreadsheets' documentation. No sheet has been tried
in a real spreadsheet.
