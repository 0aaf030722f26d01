# Checks a workload that imitates one of the programs in examples/patterns.awk. It takes the same
# variables as that program did, and `allocations` if the workload was given a length.

function expect(holds, what) {
  if (holds) return
  print "expected " what
  exit 1
}

function count_live() {
  live += $1 == "a" ? 1 : -1
  if (live > most_live) most_live = live
}

# Blocks of 32 bytes are left out. `now` counts the allocations, and `size` and `born` are those of
# the line's block.
$1 == "a" {
  now++
  if ($3 == 32) next
  sizes[$2] = $3
  births[$2] = now - 1
}
!($2 in sizes) { next }
{ size = sizes[$2]; born = births[$2] }

kind == "jobs" && $1 == "f" {
  freed++
  lived += now - born
  groups += now != last_death
  last_death = now
}

function check_jobs() {
  expect(freed == 200 * blocks, "all of the jobs' blocks to be freed")
  expect(lived / freed == (blocks + 1) / 2, "the original's mean lifetime")
  expect(freed / groups == blocks, "the original's mean group size")
}

# A workload's startup can take twice as long as the original's.
kind == "leak" && born >= 2 * load {
  leaks++
  right_sized += size == leak_size
  places += born > last_birth + 1
  last_birth = born
  if (!seen[int(4 * born / (1000100 + load))]++) quarters++
}

function check_leak() {
  expect(leaks >= 80 && leaks <= 120, "about 100 blocks to leak")
  expect(places >= 50 && quarters == 4, "the leak to be spread out")
  expect(right_sized == leaks, "the leak to keep its size")
}

# The table may be freed only where the first round ends.
BEGIN { replaced_length = 501001 }
kind == "replaced" {
  if (size != 1e9) count_live()
  else if ($1 == "a") tables++
  else if (now != replaced_length) early_frees++
}

function check_replaced() {
  expect(now == allocations, "the length that was asked for")
  expect(most_live == 2, "two buffers at once")
  expect(tables == 1 + (allocations > replaced_length), "a table in each round")
  expect(!early_frees, "each table to last until its round ends")
}

kind == "tables" && size == 65536 { table_lines++ }
kind == "tables" && size != 65536 {
  count_live()
  if ($1 == "f") lived += now - born
}

function check_tables() {
  expect(table_lines == 20, "20 tables that are never freed")
  expect(most_live == 1 && live == 0 && lived == requests, "each buffer to be freed at once")
}

kind == "batches" && size == 1048576 { count_live() }

function check_batches() { expect(most_live == buffers, "one batch's buffers at once") }

END {
  if (kind == "jobs") check_jobs()
  else if (kind == "leak") check_leak()
  else if (kind == "replaced") check_replaced()
  else if (kind == "tables") check_tables()
  else if (kind == "batches") check_batches()
  else expect(0, "a known kind")
}
