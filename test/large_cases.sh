#!/bin/sh
# Checks 10,020 cases on 10,000 bays in a row: one for each of 20 lifts, and one for a pallet in each bay.
set -eu

awk 'BEGIN {
  for (i = 0; i <= 10000; i++) print "standard A" i " limit 3kN\nstandard B" i " limit 3kN"
  for (level = 1; level <= 20; level++)
    print "case lift" level " lift" level ":100% lift" (level % 20 + 1) ":50%"
  for (i = 0; i < 10000; i++) {
    print "bay " i " weight 997N on A" i ":1 B" i ":1 A" (i + 1) ":1 B" (i + 1) ":1"
    for (level = 1; level <= 20; level++) print "deck " i " level " level " load 3kN group lift" level
    print "deck " i " level 1 load 2kN group pallet" i " on B" i ":1"
    print "case landing" i " pallet" i ":" (i == 5000 ? 126 : 100) "%"
  }
}' > layout

# A leg between two bays carries 2 * (250 + 750 + 375) N in each lift's case. At most that's 500 N
# and a pallet in the others, so only the pallet at 126% overloads one.
code=0
"$PROGRAM" layout > out || code=$?
[ "$code" = 1 ]
[ "$(tail -n 1 out)" = 'FAIL: 1 leg is overloaded: B5000' ]
[ "$(grep -c ' lift1  *2750  *3000  passes$' out)" = 19997 ]
[ "$(grep -c '^l[a-z]*[0-9]*  *passes$' out)" = 10019 ]
grep -q '^landing5000  *overloads B5000$' out
grep -q '^B5000  *landing5000  *3020  *3000  OVERLOADED by 20 N$' out

# With only bay 0's pallet on the scaffold every row passes, but the verdict is still on every case.
code=0
"$PROGRAM" --case landing0 layout > out || code=$?
[ "$code" = 1 ]
[ "$(tail -n 1 out)" = 'FAIL: 1 leg is overloaded: B5000' ]
[ "$(grep -c '^Standard [AB][0-9]*, case landing0$' out)" = 20002 ]
[ "$(grep -c ' landing0  *500  *3000  passes$' out)" = 19998 ]
grep -q '^B0  *landing0  *2250  *3000  passes$' out
[ "$(grep OVERLOADED out)" = 'B5000 is OVERLOADED by 20 N in its worst case, landing5000.' ]
