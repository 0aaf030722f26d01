#!/bin/sh
# The built program, $PROGRAM, imitates each long program of examples/patterns.awk, and
# resemblance.awk checks the workloads. It tries seed 3, or the seeds that are its arguments.
set -eu

here=$(dirname "$0")
seeds=${*:-3}

# Takes the awk options that choose a program.
learn() {
  pattern="$*"
  awk "$@" -f "$here/../examples/patterns.awk" | "$PROGRAM" learn - -o model
}

# Checks the workloads of the last program that was learned, at its own length or at this one.
check() {
  length=${1:-}
  for seed in $seeds; do
    "$PROGRAM" generate model --seed "$seed" ${length:+-n $length} |
      awk $pattern -v allocations="$length" -f "$here/resemblance.awk" || {
      echo "with $pattern, seed $seed, length ${length:-as the original}"
      exit 1
    }
  done
}

for blocks in 4 20 200; do
  learn -v kind=jobs -v blocks=$blocks
  check
done

for load in 10000 5000; do
  for leak_size in 24 200; do
    learn -v kind=leak -v load=$load -v leak_size=$leak_size
    check
  done
done

learn -v kind=replaced -v requests=1000
for allocations in 100000 101104 250000 450000 501001 750000; do
  check $allocations
done

for requests in 2100 10000; do
  learn -v kind=tables -v requests=$requests
  check
done

for buffers in 65 128; do
  learn -v kind=batches -v buffers=$buffers
  check
done
