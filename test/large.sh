#!/bin/sh
# Checks a scaffold far larger than any real one: 10,000 bays in a row, each with 20 decks.
set -eu

awk 'BEGIN {
  for (i = 0; i <= 10000; i++) print "standard A" i " limit 10.5kN\nstandard B" i " limit 10.5kN"
  for (i = 0; i < 10000; i++) {
    print "bay " i " weight 997N on A" i ":1 B" i ":1 A" (i + 1) ":1 B" (i + 1) ":1"
    for (level = 1; level <= 20; level++) print "deck " i " level " level " load 1kN"
  }
  print "tie level 3 load 0.001N on B5000:1"
}' > layout

# A leg between two bays carries 2 * 21 * 250 N, which is just its limit, so the tie overloads one.
code=0
"$PROGRAM" layout > out || code=$?
[ "$code" = 1 ]
[ "$(tail -n 1 out)" = 'FAIL: 1 leg is overloaded: B5000' ]
[ "$(grep -c ' 10500  *10500  passes$' out)" = 19997 ]
[ "$(grep -c ' 5250  *10500  passes$' out)" = 4 ]

# This report is far more than a pipe holds, so head goes away before it's all written.
{ code=0; "$PROGRAM" layout 2> err || code=$?; echo "$code" > code; } | head -n 1 > out
[ "$(cat code)" = 141 ]
[ ! -s err ]
