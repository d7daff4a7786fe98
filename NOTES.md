# Notes

## Open questions about the spec
- **Which spreadsheet?** The spec names none. Formulas use the English names and the commas that
  Excel, LibreOffice and Google Sheets share, and stay within Excel's limits.
- **Where do sample ponds come from?** The spec doesn't say. They come from a CSV file, which is
  required, so that no sheet is printed unchecked.
- **What if the sheet and the function differ?** The sheet is still printed, since it helps to find
  the cause, but the ponds that differ are named and the exit code is 1.

## Rules that must always hold
1. No cell ever depends on itself, directly or through other cells.
2. Every input has exactly one cell.
3. Whole-number division and remainders mean what they meant in the script, for negative values too.
4. Anything that can't be translated is refused with its line number, and never left out.
5. The sheet gives the function's answers, and I'm told of every sample pond for which it doesn't.
