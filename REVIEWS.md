# Reviews

## 2027-01-08, at a17c858
Two bugs. In both, the sheet is right as it's printed, and gives a wrong figure with no warning after a
change that README.md lets the manager make. I edited the rows from `--tabs` and worked them out with
test/spreadsheet.py. No real spreadsheet was tried.

### What I tried
- 22,000 random scripts that mix helpers, defaults, nested charts, loops and early exits, with 25 ponds
  each. About 19,600 gave a sheet, and none panicked. 41 differed, each by the last gap below.
- `//` and `%` on 576 pairs of either sign, up to 15 digits. All agreed.
- Odd files of ponds: repeated headings, short and long rows, a BOM, an open quote, a name with a line
  break, `nan`, `1e999`, `=1+1`, and an input named `pond`.
- The largest sheet and one just too large, 50,000 ponds, and daily loops over charts of up to three
  levels and 10,800 values. None took over 4 seconds.
- Changing a chart's values, and constants that give defaults, in the printed sheet.

### Bug 1: `round` ignores a change to places that are unpacked from a chart
```python
FEEDS = [(0.0312, 0), (0.0234, 1)]
def plan(kg):
    total = 0
    for rate, places in FEEDS:
        total += round(kg * rate, places)
    return total
```
- **Input:** a pond with `kg` of 617. In the sheet, change `FEEDS[0][1]` from 0 to 2.
- **Right answer:** 33.65, as the script gives with that value. README.md lets the manager change a
  chart's value unless it fixed a loop's length or an index, and this did neither. Written as
  `for row in FEEDS` and `round(kg * row[0], row[1])`, the sheet does give 33.65.
- **What it did:** the `places` row shows 2, but the result stays 33.4. The same happens with no loop:
  with `ROW = (0.0312, 0)`, `rate, places = ROW` and `return round(kg * rate, places)`, changing
  `ROW[1]` to 2 leaves 19, where the script gives 19.25.

### Bug 2: a loop's variable ignores a change to where its range starts
```python
START = 3
def feed(kg, start=START):
    total = 0
    for week in range(start, start + 2):
        total += kg * week
    return total
def plan(kg):
    return feed(kg)
```
- **Input:** `--function plan`, and a pond with `kg` of 100. In the sheet, change `START` to 10.
- **Right answer:** 2100, as the script gives with that value. README.md lets the manager change a
  constant that gives a default, unless it fixed a loop's length or `round`'s places, or chose a chart's
  item. This loop has two passes whatever `START` is, and there's no chart.
- **What it did:** the `feed: start` row shows 10, but the weeks stay 3 and 4, and the result stays 700.
  The same happens for a chart's value, with `start=SEASON["first"]`.

### Known gaps, for the owner to decide
- **Should the sheet mark the cells that mustn't be changed?** README.md gives the exceptions, but they
  depend on the script, which the manager doesn't read, and those cells look like any other. With
  `fcr=FCR[USUAL]`, changing `USUAL` to "floating" left 300 where the script gives 400. With a helper
  that adds up `range(weeks)` and divides by `weeks=WEEKS`, changing `WEEKS` from 2 to 4 gave 300, where
  the script gives 600 for either.
- **Should a pond be able to give a text that looks like a number?** With `FCR = {"28": 1.8, "32": 1.6}`,
  `protein="32"` and `kg / FCR.get(protein, 2)`, a pond's `"32"` is read as a number, even in quotes.
  For 600 kg it "agrees" at 300, and not 375. That sheet's lookup finds no key, whatever is typed in.
- **Is an empty line a pond, in a file with one column?** It's passed over without a word, so a pond
  that leaves its only input to the default isn't checked. Writing `""` there works.
- **Is it enough that only the sample ponds are checked?** `round(2.675, 2)` and an index of 2.0 are
  reported for a sample pond, as README.md says, but nothing warns of them for a pond typed in later.
- **Should a default that stops the script be refused with its line?** With `r=1/0` and ponds that all
  give `r`, a sheet is printed and the ponds differ, with no line number. No wrong answer is hidden.
