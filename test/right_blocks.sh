#!/bin/sh
# The built program, $PROGRAM, keeps and frees the right blocks for five long programs. It tries
# seed 3, or the seeds that are its arguments.
set -eu

seeds=${*:-3}

# Takes the statements that print a trace, and then awk's options.
learn() {
  statements=$1
  shift
  name="$*"
  awk "$@" "function brief(n) { while (n-- > 0) print \"a 0 32\\nf 0\" } BEGIN { $statements }" |
    "$PROGRAM" learn - -o model
}

# Takes awk's rules for a workload's lines, a condition for its end, and then generate's options.
# Brief blocks are left out. `now` counts the allocations, and `size` and `born` are the block's.
expect() {
  rules=$1
  condition=$2
  shift 2
  for seed in $seeds; do
    "$PROGRAM" generate model --seed "$seed" "$@" | awk '
      $1 == "a" { now++; if ($3 == 32) next; sizes[$2] = $3; births[$2] = now - 1 }
      !($2 in sizes) { next }
      { size = sizes[$2]; born = births[$2] }
      '"$rules END { exit !($condition) }" || {
      echo "$name $*, seed $seed: expected $condition"
      exit 1
    }
  done
}

for job in 4 20 200; do
  learn 'for (r = 0; r < 200; r++) {
    for (i = 1; i <= job; i++) print "a", i, 24
    for (i = 1; i <= job; i++) print "f", i
    brief(10000)
  }' -v job=$job
  expect '$1 == "f" { freed++; lived += now - born; groups += now != last; last = now }' \
    "freed == 200 * $job && lived / freed == ($job + 1) / 2 && freed / groups == $job"
done

for load in 10000 5000; do
  for leak in 24 200; do
    learn 'for (i = 1; i <= load; i++) print "a", i, 200
      for (r = 1; r <= 100; r++) { brief(10000); print "a", load + r, leak }' -v load=$load -v leak=$leak
    expect "born >= 2 * $load {
        leaks++; right += size == $leak; places += born > last + 1; last = born
        if (!seen[int(4 * born / (1000100 + $load))]++) quarters++
      }" 'leaks >= 80 && leaks <= 120 && places >= 50 && quarters == 4 && right == leaks'
  done
done

overlap='{ live += $1 == "a" ? 1 : -1; if (live > most) most = live }'

learn 'for (r = 1; r <= requests; r++) {
  print "a", r, 1048576 + (r - 1) % 5 * 65536
  if (r > 1) print "f", r - 1
  brief(500)
  if (r == 301) print "a 9999 1000000000"
}' -v requests=1000
for length in 100000 101104 250000 450000 501001 750000; do
  expect "size == 1e9 { if (\$1 == \"a\") tables++; else if (now != 501001) early++; next } $overlap" \
    "now == $length && most == 2 && tables == 1 + ($length > 501001) && !early" -n $length
done

for requests in 2100 10000; do
  learn 'for (i = 2; i <= 21; i++) print "a", i, 65536
    for (r = 0; r < requests; r++) { print "a 1", 33000 + r * 7919 % 32000 "\nf 1"; brief(200) }' \
    -v requests=$requests
  expect "size == 65536 { lines++; next } $overlap \$1 == \"f\" { lived += now - born }" \
    "lines == 20 && most == 1 && live == 0 && lived == $requests"
done

for batch in 65 128; do
  learn 'for (r = 0; r < 200; r++) {
    for (i = 1; i <= batch + 500; i++) print "a", i, (i <= batch ? 1048576 : 32)
    for (i = 1; i <= batch + 500; i++) print "f", i
  }' -v batch=$batch
  expect "size == 1048576 $overlap" "most == $batch"
done
