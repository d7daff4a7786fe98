#!/bin/sh
# The time for a statement mustn't grow with the number of constants. Each of these scripts takes
# a second or two, and would take far longer if every pass of its loop went through all the constants.
set -eu
count=50000
printf 'a\n-5\n' > ponds.csv
echo "TEMPS = [$(seq -s, $count)]" > list
seq $count | sed 's/.*/TEMP_& = &/' > numbers

for constants in list numbers; do
  for statement in 'a += n' 'a = round(a / 2)' 'if n > 5: a += 1' 'if n % 2: continue' \
    'for m in [1, n / 2]: a += m' 'if n > 40000: return n' 'if n > 40000: break'; do
    { cat $constants; printf 'def f(a):\n for n in range(%s):\n  %s\n return a\n' $count "$statement"; } > feed.py
    timeout 15 "$PROGRAM" feed.py ponds.csv > sheet 2> report || {
      echo "exit code $? for \`$statement\` after the $constants" >&2
      exit 1
    }
  done
done

# Nor may the time for a default, whether it's another function's or is taken on every pass.
{
  cat numbers
  seq 5000 | sed 's/.*/def g&(b=TEMP_&, c=[TEMP_&, 1]): return b + c[1]/'
  printf 'def f(a, b=TEMP_7):\n for n in range(%s):\n  a += g9()\n return a + b\n' $count
} > feed.py
timeout 15 "$PROGRAM" feed.py ponds.csv --function f > sheet 2> report
