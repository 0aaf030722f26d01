#!/bin/sh
# The built program, $PROGRAM, imitates each server of examples/buffers.awk with the same buffers,
# and with a peak that's within 10%, at its own length and at ten times that. It tries 3 seeds,
# or as many as its argument says.
set -eu

peak() { "$PROGRAM" replay "$1" | sed -n 's/^peak live bytes *//p' | tr -d ,; }
buffers() { awk '$3 >= 4096 { print $3 }' "$1" | sort -n; }

mean_lifetime() {
  awk '$1 == "a" { if ($3 == 1048576) born[$2] = now; now++ }
    $1 == "f" && ($2 in born) { total += now - born[$2]; count++ }
    END { print int(total / count) }' "$1"
}

# Takes a percentage, the measure's name, the original's value and the imitation's.
expect_within() {
  if [ $((100 * $4)) -lt $(((100 - $1) * $3)) ] || [ $((100 * $4)) -gt $(((100 + $1) * $3)) ]; then
    echo "$kind, seed $seed: the $2 is $4, and the original's is $3"
    exit 1
  fi
}

for kind in single uneven delayed doubling bursts; do
  awk -v kind=$kind -f "$(dirname "$0")/../examples/buffers.awk" > original
  "$PROGRAM" learn original -o model
  buffers original > sizes
  original_peak=$(peak original)
  original_lifetime=$(mean_lifetime original)
  length=$(grep -c '^a' original)
  for seed in $(seq "${1:-3}"); do
    "$PROGRAM" generate model -s $seed > imitation
    expect_within 10 peak $original_peak "$(peak imitation)"
    expect_within 20 'mean lifetime' $original_lifetime "$(mean_lifetime imitation)"
    buffers imitation | cmp - sizes

    longer_peak=$("$PROGRAM" generate model -s $seed -n $((10 * length)) | peak -)
    expect_within 10 'longer peak' $original_peak "$longer_peak"
  done
done
