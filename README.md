# feedsheet

Translates a Python function into labeled spreadsheet formulas, works out the sheet, and compares it
with the original function on sample ponds.

    stet build
    tmp/main examples/catfish.py examples/ponds.csv

```text
Cell  Line  Label                   Input        Value  Formula
B2          fish                     5000
B3          grams_each                120
B4          water_c                    27
B5          stock_kg                  100
B6       4  BAG_KG                                  25  =25
B7       5  FEED_PER_KG_GAINED                     1.8  =1.8
B8       9  biomass                                600  =B2*B3/1000
B9      10  if water_c < 15                      FALSE  =B4<15
B10     11  rate                                        =IF(B9,0.005,"")
B11     12  if water_c < 24                      FALSE  =IF(B9,FALSE,B4<24)
B12     13  rate                                        =IF(B11,0.02,B10)
B13     15  rate                                  0.03  =IF(OR(B9,B11),B12,0.03)
B14     17  total                                    0  =0
B15     18  week                                     1  =1
B16     19  feed (week 1)                          126  =B8*B13*7
B17     20  biomass (week 1)                       670  =B8+B16/B7
B18     21  total (week 1)                         126  =B14+B16
B19     18  week                                     2  =2
B20     19  feed (week 2)                        140.7  =B17*B13*7
B21     20  biomass (week 2)               748.1666667  =B17+B20/B7
B22     21  total (week 2)                       266.7  =B18+B20
B23     23  spare                                 -167  =B5-(-INT(-B22))
B24     24  result: bags to order                    7  =MAX(0,-ROUND((B23-MOD(B23,B6))/B6,0))
B25     24  result: kg in open bag                   8  =MOD(B23,B6)
North agrees: result: bags to order = 7, result: kg in open bag = 8
South agrees: result: bags to order = 5, result: kg in open bag = 19
Nursery agrees: result: bags to order = 0, result: kg in open bag = 4
```

The table goes to standard output, filled in for the first pond, and the line for each pond goes to
standard error. A cell in a branch that isn't taken repeats its variable's previous value, or is
blank, so the last row with a label holds that variable's final value.

- The CSV file has a column for each input, and may have a `pond` column of names. A value is a
  number, TRUE, FALSE or text. A blank or a missing column gets the input's default.
- `--tabs` prints rows to paste into a spreadsheet at A1. Change only the input cells, a chart's
  values and a constant that gives a default: a constant that counted a loop's weeks or chose a chart's
  item can't add rows or move references. Type a number over a number, a text over a text, and TRUE or
  FALSE over one of those, since 40 typed over FALSE would count as 1. Where the script needs a whole
  number, keep it whole.
- A loop's variable follows any change to its range's start or step that leaves the number of passes
  alone. But labels keep the weeks that they were printed with, and a reference that the variable chose,
  as in `RATES[week]`, needn't move.
- `--function NAME` chooses the function, if the script has several.

| Exit code | Meaning |
|-|-|
| 0 | The sheet and the function agree |
| 1 | The sheet was printed, but a pond differs, or every pond fails in both |
| 2 | No sheet was printed: the script can't be translated, or a file or an option is wrong |
| 3 | The output couldn't be written |

Building needs Python 3.11 or later and a C compiler. The script is run in a sandbox, with no access
to your files or the network.

## What can be translated
- Assignments, `+ - * / // % **`, comparisons, `in (…)`, `and`, `or`, `not` and `x if test else y`.
- `if`, `elif`, `else`, and `return` of a value, a tuple or a dict.
- `for` over a fixed `range`, a list or a chart, with `break` and `continue`.
- `abs`, `min`, `max`, `round`, `int`, `float`, `pow`, and math's `floor`, `ceil`, `trunc`, `fabs`,
  `sqrt`, `exp`, `log`, `log10`, `pow`, `pi`, `e` and `tau`.
- Constants and charts, outside the function.
- Calls to the script's other functions.

Anything else is refused with its line number. So is a top-level import that the check can't load,
such as `import tkinter`. Move it under `if __name__ == "__main__":`, where it's ignored.

A spreadsheet works to 15 decimal digits, so it can differ from Python where a fraction lands on a
boundary: `round(2.675, 2)` is 2.67 in Python and 2.68 in a sheet. It also can't hold a longer whole
number. A sample pond is reported as differing if such a case changes a result, within nine digits for
a float.

`a // b` becomes `ROUND((a-MOD(a,b))/b,0)`, since `INT(a/b)` can be one too high. It's exact for whole
numbers of up to 15 digits. For fractions, whole bags and what's left over add back to the stock, apart
from rounding in the last digits.

## Charts and helpers
```python
RATES = [0.01, 0.02, 0.03]
FCR = {"floating": 1.8, "sinking": 2.1}

def gain(feed, feed_type="floating"):
    return feed / FCR[feed_type]

def plan(kg, month, feed_type):
    feed = kg * RATES[month - 1] * 30
    return feed, kg + gain(feed, feed_type)
```

    tmp/main examples/charts.py examples/charts.csv --function plan

```text
Cell  Line  Label                               Input     Value  Formula
B2          kg                                    600
B3          month                                   3
B4          feed_type                      "floating"
B5       1  RATES[0]                                       0.01  =0.01
B6       1  RATES[1]                                       0.02  =0.02
B7       1  RATES[2]                                       0.03  =0.03
B8       2  FCR['floating']                                 1.8  =1.8
B9       2  FCR['sinking']                                  2.1  =2.1
B10      8  key for RATES[month - 1]                          2  =B3-1
B11      8  place of RATES[month - 1]                         3  =IF(AND(MOD(B10,1)=0,MOD(B3,1)=0,B10>=-3,B10<3),MOD(B10,3)+1,0)
B12      8  value of RATES[month - 1]                      0.03  =IF(B11=0,NA(),INDEX(B5:B7,B11))
B13      8  feed                                            540  =B2*B12*30
B14      9  gain: feed                                      540  =B13
B15      9  gain: feed_type                            floating  =B4
B16      5  gain: place of FCR[feed_type]                     1  =IF(EXACT(B15,"floating"),1,IF(EXACT(B15,"sinking"),2,0))
B17      5  gain: value of FCR[feed_type]                   1.8  =IF(B16=0,NA(),INDEX(B8:B9,B16))
B18      5  gain: result                                    300  =B14/B17
B19      9  result 1                                        540  =B13
B20      9  result 2                                        900  =B2+B18
North agrees: result 1 = 540, result 2 = 900
South agrees: result 1 = 105, result 2 = 400
Nursery fails in both: B17, gain: value of FCR[feed_type], shows #N/A, and the script stops with KeyError: 'crumble'
```

**A helper** is any of the script's functions that the chosen one calls, directly or not. Each call gets
its own rows, whose labels begin with the helper's name. Arguments go by position or name, or take a
default. A helper returns a value, or a tuple that its caller unpacks or returns. It can't call a
function that's already under way. A call that the script would skip shows no error.

**A chart** is a constant list, tuple or dict, and may have charts as its items. A dict's keys are all
texts or all whole numbers. The script can't change a chart, but you can change a value's cell, and
every lookup follows, except where that value fixed a loop's length or an index. So does `round`, if the
value gives its places.
- If a changed key finds a number in place of TRUE or FALSE, or the reverse, the sheet follows. If it
  finds a text or a chart in place of those, or a value in place of a chart, what uses that shows an error.
  A key that found a text has to still find one, unless that's only returned.
- `CHART[size][band]` may differ from pond to pond, at any level. A negative index counts from the end,
  and text matches exactly. A "place of" row counts from 1, and is 0 for what isn't there.
- A missing key, or an index that's out of range or has a fraction, shows #N/A. One that's the same for
  every pond is refused instead, unless a test may skip it. Every result that depends on the missing item
  shows #N/A too. A loop that might hide the error gets a "stopped at" row, which the results read. If a
  corrected key leaves #N/A in the sheet, correct it in the script.
- A pond's `32` is a number, even in quotes, so it could never match the text `"32"`. A script is refused
  if `[…]`, `.get`, `in` or `not in` looks for a number among keys or items that include a text which a
  pond would give as a number, even under a test. Write those as numbers. Looking up a text still works.
- A pond's `true` is a truth, so it misses the key `"true"`. That isn't refused.
- A chart also has `in`, `not in`, `.get(key, default)`, `len`, `sum`, `min` and `max`.
- A loop may go over a chart, its `.items()`, `.keys()` or `.values()`, or `enumerate` or `zip` of
  those, and may unpack each row.
- A row that holds a whole chart, as after `row = CHART[size]`, shows a number that stands for it.

Python stops at an index that's a float, even 2.0, but a spreadsheet can't tell that from 2. The sheet
shows #N/A for the usual cases, such as `RATES[days / 7]`, and `RATES[temp // 5]` when `temp` has a
fraction. It can miss others, such as a pond's `2.0`, or a variable that's a float in only one branch.
It then gives item 2, and a sample pond is reported as differing.

## Defaults
```python
RATE = 0.03
FCR = {"floating": 1.5, "sinking": 2}

def gain(kg, rate=RATE, fcr=FCR["sinking"], days=7):
    return kg * rate * days / fcr
```

    tmp/main examples/defaults.py examples/defaults.csv

```text
Cell  Line  Label            Input  Value  Formula
B2          kg                 600
B3          rate                     0.03  =B6
B4          fcr                         2  =B8
B5          days                 7
B6       1  RATE                     0.03  =0.03
B7       2  FCR['floating']           1.5  =1.5
B8       2  FCR['sinking']              2  =2
B9       5  result                     63  =B2*B3*B5/B4
North agrees: result = 63
South agrees: result = 28
```

A default may be anything that a constant may be. As in Python, it has the constants as they are at its
`def`, even if one is set again further down.
- A pond with a blank, or with no column for the input, takes the default, and is checked like any
  other. North does so here for `rate`, and both ponds do for the last two inputs.
- If the first pond takes a default that isn't a plain value, the input's cell holds a formula for it.
  Type over that to give the pond its own value.
- When a call leaves out an argument, the parameter's row holds the formula, as if it had been passed.
  So it may be a chart to look up, or a fixed whole number that bounds the helper's loop.
- **You may change a constant that gives a default,** or a chart's value, and the default follows. The
  exception is a constant that fixed a loop's length or `round`'s places, or that chose a chart's item.
  So `fcr=FCR[USUAL]` follows the chart but not `USUAL`, and nor does `PRICE[kind]` in a helper that's
  left with `kind=USUAL`. If `kind` is an input, every lookup does follow.
- A default that can't be translated, such as `None`, or an input's that's a whole chart, is refused
  with its line, but only if a pond or a call needs it.
- A default that could change a constant is always refused. That's a `:=`, a comprehension, or any call
  but a plain one of the functions listed above, `len`, `sum` or math's others. It includes `.get`,
  `.keys()` and `.values()`, so give such a figure a constant of its own.

## Where spreadsheets vary
In Python, `68.1 % 22.7` is all but 22.7, and `0.3 - 0.1 - 0.2` is a little below 0. A spreadsheet may
give 0 for both. So each pond that would agree is worked out a second time, with these taken as
exactly 0:
- a sum or a difference whose two sides cancel when each is rounded to 15 significant digits
- a remainder whose quotient is whole when rounded to 15 significant digits

Neither applies when both operands are whole numbers. The pond agrees only if this second working also
has no error and matches the script. There a float also matches if it's within 0.000000001 of the
script's, so `113.5 % 22.7` agrees. Otherwise the pond differs, and its line gives the first cell where
the two workings part, with its value in each. The table shows the first working.

    pond 1 DIFFERS: spreadsheets vary here: B4, result, may be 22.699999999999996 or 0

This is one simple rule, and not a copy of any spreadsheet. Yours may take only some of these as 0, or
others too. So it may get a pond right that differs here, or give another answer for one that agrees.
Only the sample ponds are checked.

Both `%` and `//` use MOD, and the check goes by MOD's documentation, which gives no limit. But some
spreadsheets may show an error for a quotient of 13 digits or more, as in `=MOD(999999999999998,3)`.

## How sure it is
The proofs cover parts of the translation, and how the ponds are judged. They don't show that a whole
sheet is right: the sample ponds check that. Reading the script and the ponds' values, and writing the
sheet and the report as text, are only tested. So is what happens when you change a constant or a
chart's value in the sheet.

**Proved about the sheet**
- No cell depends on itself, directly or through other cells. This rests on a check, made on every run,
  of which cells each formula reads.
- Each of the function's parameters has exactly one input cell, and there are no other inputs. That no
  name comes twice is checked on every run.
- When a pond is checked, its own value is the one in the input's cell, whatever the default is. That a
  default gives the script's figure is only tested.
- A call to a helper leaves each of its caller's variables and results with the cell that it had. That
  the call's own rows are right, and show no error when it's skipped, is only tested.

**Proved about whole numbers**

These are proved a piece at a time, for a spreadsheet that calculates exactly and as documented. Putting
the pieces together is only tested: handing each its part of the script, finding each variable's cell or
fixed value, and making the rows. So are dividing by zero, and a spreadsheet's own rounding, for numbers
of up to 15 digits.
- The formula for `+ - * // %` on whole numbers gives Python's answer, for either sign.
- Such arithmetic also gives Python's answer where it fixes a range's bound, an index or `round`'s
  places. A range has just the values that it has in Python. Where those follow a cell, each pass's
  formula gives the start plus that many steps.
- A whole-number index picks the list's item that Python does, or none where Python has none. The cells
  that INDEX chooses from are just that list's, in order. Only tested are telling a whole number from a
  float, an index that chooses between values, such as `min(month, 11)`, a dict's keys, and choosing
  among a chart's rows.

**Proved about the check**

Running the script, working out the cells in both workings and finding the results' cells are only
tested. Given those:
- A pond agrees exactly when the script returns and, in both workings, no cell shows an error and every
  result matches. It "fails in both" exactly when the script and the first working each have an error.
  Any other pond differs.
- A float has to match to nine digits, even if it has no fraction, or in the second working be within
  0.000000001. Any other result has to match exactly, though a cell's 1 or 0 will do for True or False.
- Given a valid command line, the exit code is 0 only if every pond was judged, none differs and at
  least one agrees. Every row of the file is a pond, but an empty line isn't, even with just one column.
- The sheet that's printed is the one that was checked, and it isn't printed until every pond has been
  judged.

**Checked on every run:** the sheet gives the function's results for each sample pond. That check is
made on the formulas before they're written as text.

**Only tested**
- How formulas are written. Every function, every pair of operators and generated formulas are read
  back by a parser that has its own table of names, and have to come back unchanged.
- The rest of the translation, and both layouts. Random scripts with numbers, text, truths, constants,
  lists, branches and loops go through the built program. A separate evaluator works out what's
  printed and compares it with Python, on ponds that the program wasn't shown too. Between them, those
  scripts have to use every spreadsheet function.
- Charts and helpers, in the same way. Each of those sheets is also worked out with every chart's values
  typed over, and compared with a script that has the new values.
- Defaults, in the same way, with some inputs typed over and with every constant changed.
- That a missing item shows in the results, and that a sheet follows a changed start, step, places or key.
  Many ways to get such a figure are each tried with many ways to use it, and compared with Python.
- That a fraction's quotient and remainder add back to the dividend, in both workings.
- The refusals and their lines, and that a script which can be translated is accepted.
- That the sheet has the constants that the function sees, and an error wherever Python stops.

The parsers and evaluators were written from the spreadsheets' documentation. No sheet has been tried
in a real spreadsheet.
