# Reviews

## 2027-01-08, at a17c858
Two bugs. In both, the sheet is right as it's printed, and gives a wrong figure with no warning after a
change that README.md lets the manager make. I edited the rows from `--tabs` and worked them out with
test/spreadsheet.py. No real spreadsheet was tried.

### What I tried
- 22,000 random scripts that mix helpers, defaults, nested charts, loops and early exits, with 25 ponds
  each. About 19,600 gave a sheet, and none panicked. 41 differed, each by the last gap below.
- `//` and `%` on 576 pairs of either sign, up to 15 digits. All agreed.
- Odd files of ponds: repeated headings, short and long rows, a BOM, an open quote, a name with a line
  break, `nan`, `1e999`, `=1+1`, and an input named `pond`.
- The largest sheet and one just too large, 50,000 ponds, and daily loops over charts of up to three
  levels and 10,800 values. None took over 4 seconds.
- Changing a chart's values, and constants that give defaults, in the printed sheet.

### Bug 1: `round` ignores a change to places that are unpacked from a chart
```python
FEEDS = [(0.0312, 0), (0.0234, 1)]
def plan(kg):
    total = 0
    for rate, places in FEEDS:
        total += round(kg * rate, places)
    return total
```
- **Input:** a pond with `kg` of 617. In the sheet, change `FEEDS[0][1]` from 0 to 2.
- **Right answer:** 33.65, as the script gives with that value. README.md lets the manager change a
  chart's value unless it fixed a loop's length or an index, and this did neither. Written as
  `for row in FEEDS` and `round(kg * row[0], row[1])`, the sheet does give 33.65.
- **What it did:** the `places` row shows 2, but the result stays 33.4. The same happens with no loop:
  with `ROW = (0.0312, 0)`, `rate, places = ROW` and `return round(kg * rate, places)`, changing
  `ROW[1]` to 2 leaves 19, where the script gives 19.25.

### Bug 2: a loop's variable ignores a change to where its range starts
```python
START = 3
def feed(kg, start=START):
    total = 0
    for week in range(start, start + 2):
        total += kg * week
    return total
def plan(kg):
    return feed(kg)
```
- **Input:** `--function plan`, and a pond with `kg` of 100. In the sheet, change `START` to 10.
- **Right answer:** 2100, as the script gives with that value. README.md lets the manager change a
  constant that gives a default, unless it fixed a loop's length or `round`'s places, or chose a chart's
  item. This loop has two passes whatever `START` is, and there's no chart.
- **What it did:** the `feed: start` row shows 10, but the weeks stay 3 and 4, and the result stays 700.
  The same happens for a chart's value, with `start=SEASON["first"]`.

### Known gaps, for the owner to decide
- **Should the sheet mark the cells that mustn't be changed?** README.md gives the exceptions, but they
  depend on the script, which the manager doesn't read, and those cells look like any other. With
  `fcr=FCR[USUAL]`, changing `USUAL` to "floating" left 300 where the script gives 400. With a helper
  that adds up `range(weeks)` and divides by `weeks=WEEKS`, changing `WEEKS` from 2 to 4 gave 300, where
  the script gives 600 for either.
- **Should a pond be able to give a text that looks like a number?** With `FCR = {"28": 1.8, "32": 1.6}`,
  `protein="32"` and `kg / FCR.get(protein, 2)`, a pond's `"32"` is read as a number, even in quotes.
  For 600 kg it "agrees" at 300, and not 375. That sheet's lookup finds no key, whatever is typed in.
- **Is an empty line a pond, in a file with one column?** It's passed over without a word, so a pond
  that leaves its only input to the default isn't checked. Writing `""` there works.
- **Is it enough that only the sample ponds are checked?** `round(2.675, 2)` and an index of 2.0 are
  reported for a sample pond, as README.md says, but nothing warns of them for a pond typed in later.
- **Should a default that stops the script be refused with its line?** With `r=1/0` and ponds that all
  give `r`, a sheet is printed and the ponds differ, with no line number. No wrong answer is hidden.

## 2027-01-08, a second review, at 82af8b6
Two more bugs, both in lookups. The code hasn't changed since the review above, so its two are still
open. No real spreadsheet was tried. Changed sheets were worked out with test/spreadsheet.py.

### What I tried
- 5,000 random scripts in which one chart's value is another's key. The 4,890 sheets were each worked out
  with every chart's values changed, up to six times. All matched Python but three, which gave IF a number
  as its test. test/spreadsheet.py refuses that.
- The same scripts on the build from before the ticket. The output was the same every time. With 27 odd
  defaults that nothing needs, every sheet that it printed is still the same too.
- 74 statements that can't be translated. Each was refused with its line.
- 1,862 scripts with nesting up to and past the limit. Each agreed or was refused with a line.
- Scripts and ponds in other encodings and line endings, 18 imports, links, pipes, swapped arguments, the
  program piped into itself, and a full or closed output.
- 1,000 `elif`s, and daily loops of up to ten years. The slowest took 46 seconds and made 693,504 rows. It
  looked up each of a list's 3,650 days in a dict of dicts.

### Bug 1: a missing item is used as 1, so the result is a figure where the script stops
```python
STAGE = [0, 0, 2]
RATES = [0.05, 0.03, 0.01]
def plan(kg, weeks):
    total = 0
    for week in range(4):
        if week < weeks:
            total += kg * RATES[STAGE[week]]
    return total
```
- **Input:** two ponds with `kg` of 1000, the first with `weeks` of 4 and the second with 3. Nothing in
  the sheet is changed.
- **Right answer:** #N/A for the first pond's last `total`, and its result. The script stops at `STAGE[3]`,
  and by rule 8 in NOTES.md a lookup gives an error there, "and never a neighboring item". When `week` is
  an input, the same lookup does give #N/A as the result.
- **What it did:** the result is 140. The last week uses `RATES[1]`, which no stage names. One row above
  shows #N/A, but no formula reads it. The pond "fails in both" and the exit code is 0. For a pond that's
  typed in later, that row is the only warning.
- **As a loop's bound:** under `if cold:`, a loop over a misspelled `range(WEEKS["Winter"])` makes one
  pass, and the result is one week's feed.
- **With no error at all:** take `STOCK = {"nursery": "Fry"}`, `STAGE = {"fry": 0, "grower": 2}`, the
  same `RATES`, and `return kg * RATES[STAGE[STOCK["nursery"]]] if nursery else 0`. Correct "Fry" to "fry"
  in the sheet, and the #N/A goes. For 1000 kg the result is 30, from `RATES[1]`, where the script gives
  50. README.md's exception for a value that fixed an index may cover this, though "Fry" gave no index.

### Bug 2: after a chart's key is changed, a number that's looked up counts as 1
```python
USUAL = {"fry": "crumble"}
EXTRA = {"sinking": 40}
def plan(kg):
    return kg + EXTRA.get(USUAL["fry"], False)
```
- **Input:** a pond with `kg` of 1000. In the sheet, change `USUAL['fry']` to "sinking".
- **Right answer:** 1040, as the script gives with that value. README.md lets the manager change a chart's
  value unless it fixed a loop's length or an index. This one is a dict's key, and with 0 in place of
  `False` the sheet does give 1040.
- **What it did:** the lookup finds 40, but the result's formula is `=B2+IF(B6,1,0)`, which gives 1001 with
  no warning. To work that out, I let IF take a nonzero number as TRUE, as spreadsheets do. The same
  happens for `EXTRA[USUAL["fry"]]`, with `EXTRA = {"crumble": False, "sinking": 40}`.

### Known gaps, for the owner to decide
- **Is `round` close enough?** README.md's `round(2.675, 2)` isn't a rare case. For whole `kg` from 1 to
  1000, `round(kg * 0.03, 1)` differs for 63 ponds, as in 29.9 for the script's 29.8 at 995. A few sample
  ponds will usually miss that. `math.ceil(kg * 0.07)` differs for 8.
- **Should a constant that's set again in the main block be refused?** With `RATE = 0.03` at the top, and
  `RATE = 0.02` under `if __name__ == "__main__":`, the adviser's run gives 2 for 100 kg. The sheet gives
  3 and "agrees", since that block is ignored.
- **Should `rates[len(rates) - 1]` follow a changed key, as `rates[-1]` does?** Take
  `PLANS = {"short": [0.05, 0.04], "long": [0.05, 0.03, 0.01]}` and `rates = PLANS[USUAL["fry"]]`.
  Changing "short" to "long" in `USUAL` gives the middle rate, so 30 for 1000 kg where the script gives
  10. The key fixed an index, but the manager can't see that.
- **Should text that looks the same match?** With `FCR = {"cám": 1.5}` and `kg / FCR.get(kind, 2)`, a pond
  whose "cám" has its accent as a separate character "agrees" at 300 for 600 kg, and not 400.
- **Should the text table show every digit before the point?** It shows 17902463317.5 as 17902463320, and
  nothing says that it keeps ten digits. The pond's line and the formula are right.
