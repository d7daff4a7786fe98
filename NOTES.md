# Notes

## Rules that must always hold
1. No cell ever depends on itself, directly or through other cells.
2. Every input has exactly one cell.
3. `//` and `%` give the script's answers, for either sign, for all whole numbers of up to 15 digits.
   For fractions too, whole bags and what's left over add back to the stock, in both workings, apart
   from rounding in the last digits.
4. Anything that can't be translated is refused with its line number, and never left out.
5. The sheet gives the function's answers. A sample pond is said to agree only if it does so in both
   workings, and every other one is reported.
6. A lookup gives the script's item, and never a neighboring one. Where the script stops, the lookup and
   every result that depends on it show an error, never a figure. The one exception is an index that's
   a whole float, such as 2.0, which a cell can't tell from 2. It may give item 2 where the script
   stops, and then a sample pond is reported as differing.
7. A call never disturbs its caller's values or another call's, and one that's skipped shows no error.
8. A default gives the figure that the script uses, and only where it's needed. A pond's own value
   always wins, and a default that no pond or call needs has no effect on the sheet.
9. After any change that README.md lets the manager make, the sheet gives what the script gives with
   that change.

## Other rules
These are the ones that neither SPEC.md nor README.md gives.
- Formulas use the English names and the commas that Excel, LibreOffice and Google Sheets share.
- `+x` is refused.
- Outside the function, a script may have only constants, other functions, imports of Python's own
  modules, and the main block.
- Calls and variables aren't checked in code that can never run, such as the body of a loop over
  `range(0)`. It gets no cells.
- A variable can be read only where every branch has given it a value, whatever the tests are.
- Every path has to return, and every return has to give the same results in the same order.
- An input's kind comes from the ponds, not from its annotation, and is the same in every pond.
- An annotation that could change a constant is refused, as such a default is. That holds in every
  function's heading, even if the function is never called.
- A constant can't have the name of a function or an import, or be `__name__`.
- A column that names no input is refused, so that a misspelled one can't be ignored.
- Text can be compared with `==`, `!=` and `in (…)`, but not ordered, joined or used as a test.
- `round`'s decimals have to be the same for every pond, as a range's bounds do.
- If a range's start or step comes from a chart or any named constant, its variable's rows are formulas,
  such as `=B3+1`, and `round` follows decimals that come from them. Otherwise they're plain numbers.
- A whole number in the script or the ponds has at most 15 digits.
- A sheet is refused beyond Excel's limits: 1,048,576 rows, and in one formula 8,192 characters, 64
  nested functions, 255 arguments or a text of 255 characters. A pond's text has that limit too.
- A statement can nest about 120 operators deep, or about 60 blocks. The formula for `//` has each
  operand twice, so it reaches Excel's length if more than about eight are nested in one statement.
- To the second working, a whole number is any with no fraction, such as 25.0. Its rule covers every
  sum and MOD in a formula, including those that stand for something else, such as `round`.
- In `for x in [1, 1 / a]`, an item that could fail gets a row above the loop, such as "item 2 for x".
  Its error shows there even if the loop ends early, since Python would stop.
- The function gets a minute for each pond. After that the run ends with exit code 2.

### Defaults
- The kind of a default that a pond takes has to match the other ponds'. One that may be of several
  kinds goes with any, and the input can then only be returned.
- Any rows that a default's formula needs are made once, and are never skipped. An input's go below the
  constants, and a helper's go above the first call that needs them.
- A default such as `1 / 0` stops the script for every pond. One whose sheet doesn't use it is reported
  as differing.

### Helpers
- A call may be in any expression, but can't be a statement by itself. A helper may do all that the
  chosen function may, except return a dict.
- A call's rows go above the row that uses it: one for each parameter, in order, with the call's line,
  and then the body's. A label has only the innermost helper's name.
- A whole number that's the same for every pond stays so as an argument.
- These are refused at the call's line: arguments that don't fit, a call outside any function, and a
  call to a function that's already under way. A function that's never called isn't translated.
- A call is refused if 1,000 are already under way, since Python would stop. So is one that's
  inside more than 10,000 blocks and operators, counting its callers'.

### Charts
- A dict's key is spelled out, and isn't a name. A repeated key is refused.
- A chart can't be written inside a function, or be one of the chosen function's results.
- A key of the wrong kind counts as missing.
- If a "stopped at" row shows #N/A, so does every result.
- A result doesn't depend on a default that `.get` didn't need. If that's missing, only its own row shows
  an error.
- Looking for a number among texts such as "32" is refused in every chart that the lookup may meet.
  "1e3" and " 32" count as such texts, and TRUE and FALSE aren't numbers here.
- A lookup that may give several kinds of value can be returned, but not calculated with. If it gives
  another kind only once a key is changed in the sheet, it can be used as the kind that it's printed with.
- If a changed key finds a row of the wrong length to unpack, every result shows #N/A.
- `sum`, `min` and `max` need a chart of numbers, which TRUE and FALSE aren't. `.get` needs its default.
- A loop's chart may differ from pond to pond, in length too. Unpacking is refused if any row that it
  may meet has the wrong length.
- A pond can look up a list of 366 items, or a dict of 100, within the limits on a formula.
