#!/bin/sh
# Runs the built program, $PROGRAM, on README's examples, the largest sheet and a long file of ponds.
set -eu
project=$(dirname "$0")/..

# Prints what's in README's code blocks of one language.
blocks() {
  sed -n '/^```'"$1"'$/,/^```$/p' "$project/README.md" | grep -v '^```'
}

# README shows each example's script and ponds, and what it prints on both streams.
examples=$project/examples
"$PROGRAM" "$examples/catfish.py" "$examples/ponds.csv" > sheet 2> report
"$PROGRAM" "$examples/charts.py" "$examples/charts.csv" --function plan > sheet2 2> report2
"$PROGRAM" "$examples/defaults.py" "$examples/defaults.csv" > sheet3 2> report3
blocks text > expected
cat sheet report sheet2 report2 sheet3 report3 | diff expected -
blocks python > expected
cat "$examples/catfish.py" "$examples/charts.py" "$examples/defaults.py" | diff expected -
blocks csv > expected
cat "$examples/ponds.csv" "$examples/charts.csv" "$examples/defaults.csv" | diff expected -

# The first example is pasted, and README's other pond is typed in.
"$PROGRAM" "$examples/catfish.py" "$examples/ponds.csv" --tabs > sheet 2> report
PYTHONPATH=$project/test python3 -B - > expected <<END
from spreadsheet import Sheet
cells = Sheet(open("sheet").read()).calculate([3000, 200, 22, 60])
print(f"B24 then shows {cells['B24']} bags to order, and B25 shows {cells['B25']} kg")
END
grep -qFf expected "$project/README.md"

# Prints a script whose sheet fills every row of a spreadsheet, with the given extra line.
full_script() {
  printf 'def f(a):\n a += 1\n %s\n for w in range(524286):\n  a = (a + w) %% -97\n return a\n' "$1"
}

printf 'a\n-5\n' > ponds.csv
full_script pass > full.py
"$PROGRAM" full.py ponds.csv > sheet
test "$(wc -l < sheet)" -eq 1048576

full_script 'a += 1' > over.py
code=0
"$PROGRAM" over.py ponds.csv > sheet 2> report || code=$?
test "$code" -eq 2
test ! -s sheet
grep -q 'over.py: line 6: this needs more rows' report

# A year of hourly temperatures takes a fraction of a second.
cat > hourly.py <<END
TEMPS = [$(seq -s, 8760)]
def f(a):
 for temp in TEMPS:
  if temp < 15: continue
  a += temp
  if a > 100000: break
 return a
END
timeout 10 "$PROGRAM" hourly.py ponds.csv > sheet

# So does a year of days that each look up a list of 366 items and a dict of 100, through a helper.
cat > daily.py <<END
DAILY = [$(seq -s, 366)]
PRICE = {$(seq 0 99 | sed 's/.*/&: 1&,/' | tr -d '\n')}
def cost(day):
 return DAILY[day] * PRICE[day % 100]
def f(a):
 total = 0
 for day in range(366):
  total += cost(day + a)
 return total
END
timeout 10 "$PROGRAM" daily.py ponds.csv --function f > sheet

# Only the last of 100,001 ponds differs.
printf 'def f(a): return a * a\n' > square.py
{ echo a; seq 100000; echo 999999999; } > many.csv
code=0
"$PROGRAM" square.py many.csv > sheet 2> report || code=$?
test "$code" -eq 1
test "$(grep -c ' agrees: ' report)" -eq 100000
grep -q '^pond 100001 DIFFERS: ' report

# A sheet that couldn't be written isn't a success.
if [ -c /dev/full ]; then
  code=0
  "$PROGRAM" square.py ponds.csv > /dev/full 2> report || code=$?
  test "$code" -eq 3
fi
