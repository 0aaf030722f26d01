#!/bin/sh
# Starts long workloads of the built program, $PROGRAM, partway through.
set -eu

awk -v allocations=500000 -f "$(dirname "$0")/../examples/server.awk" | "$PROGRAM" learn - -o model

# Begins at each phase, as README.md shows.
"$PROGRAM" generate model --seed 7 -o whole
starts=$(grep -o '"start":[0-9]*' model | cut -d: -f2)
test "$(echo "$starts" | wc -l)" -eq 3
for start in $starts; do
  "$PROGRAM" generate model --seed 7 --skip "$start" -o rest
  awk -v start="$start" '$2 > start' whole | cmp - rest
done

# This begins in the third round, and ends in a shortened fourth.
"$PROGRAM" generate model --skip 1300000 -n 400000 -o rest
"$PROGRAM" generate model -n 1700000 | awk '$2 > 1300000' | cmp - rest

# The end of the longest workload, which has 2^56 allocations.
"$PROGRAM" generate model --skip 72057594037327936 -n 600000 -o rest
test "$(grep -c '^a' rest)" = 600000
grep -q '^a 72057594037927936 ' rest
"$PROGRAM" replay rest > out 2> err
test ! -s err
