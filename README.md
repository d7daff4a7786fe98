# feedsheet

Translates a Python function into labeled spreadsheet formulas, and checks the sheet against the
function.
