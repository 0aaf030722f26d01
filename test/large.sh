#!/bin/sh
# Runs traces of millions of lines through each command of the built program, $PROGRAM.
set -eu

awk -v allocations=2000000 -f "$(dirname "$0")/../examples/server.awk" | "$PROGRAM" learn - -o model
test "$(wc -c < model)" -lt 100000
test "$(grep -c start model)" = 3

# An irregular trace's model is larger, but it stays under the same limit at ten times the length.
for allocations in 200000 2000000; do
  awk -v allocations=$allocations -f "$(dirname "$0")/../examples/varied.awk" | "$PROGRAM" learn - -o varied
  test "$(wc -c < varied)" -lt 600000
done

"$PROGRAM" generate model --allocations 3000000 | awk '
  $1 == "a" && !($2 in live) { live[$2]; allocations++; next }
  $1 == "f" && ($2 in live) { delete live[$2]; next }
  { print "bad line " NR ": " $0; failed = 1; exit }
  END { exit failed || allocations != 3000000 }'

# Half a million blocks each pass over half a million holes, which would take a free list hours.
awk 'BEGIN {
  for (i = 0; i < 1000000; i++) print "a", i, 16
  for (i = 0; i < 1000000; i += 2) print "f", i
  for (i = 0; i < 1000000; i += 2) print "a", i, 32
}' | "$PROGRAM" replay - > out
grep -q 'first-fit peak use  *32,000,000$' out
grep -q 'first-fit mean hole size  *16$' out
