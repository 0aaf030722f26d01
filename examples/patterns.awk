# Prints the trace of one of five made-up programs, which each repeat one pattern among many brief
# blocks. Choose one with `awk -v kind=K`, and set each of its numbers with another -v.
#
#   jobs      blocks
#   leak      load, leak_size
#   replaced  requests
#   tables    requests
#   batches   buffers

function brief(count) { while (count-- > 0) print "a 0 32\nf 0" }

# Every 10,000 allocations, a job takes some small blocks and frees them together.
function jobs(    job, i) {
  for (job = 0; job < 200; job++) {
    for (i = 1; i <= blocks; i++) print "a", i, 24
    for (i = 1; i <= blocks; i++) print "f", i
    brief(10000)
  }
}

# Loads some blocks and keeps them. Then it leaks one every 10,000 allocations.
function leak(    i) {
  for (i = 1; i <= load; i++) print "a", i, 200
  for (i = 1; i <= 100; i++) {
    brief(10000)
    print "a", load + i, leak_size
  }
}

# Each request replaces the last one's buffer, in five sizes. One also keeps a table of 1 GB.
function replaced(    request) {
  for (request = 1; request <= requests; request++) {
    print "a", request, 1048576 + (request - 1) % 5 * 65536
    if (request > 1) print "f", request - 1
    brief(500)
    if (request == 301) print "a 9999 1000000000"
  }
}

# Keeps 20 tables of 64 KB. Each request has a buffer of a size of its own, and frees it at once.
function tables(    request, i) {
  for (i = 2; i <= 21; i++) print "a", i, 65536
  for (request = 0; request < requests; request++) {
    print "a 1", 33000 + request * 7919 % 32000
    print "f 1"
    brief(200)
  }
}

# Each batch takes some buffers of 1 MB and 500 small blocks, and then frees them all.
function batches(    batch, i) {
  for (batch = 0; batch < 200; batch++) {
    for (i = 1; i <= buffers + 500; i++) print "a", i, (i <= buffers ? 1048576 : 32)
    for (i = 1; i <= buffers + 500; i++) print "f", i
  }
}

BEGIN {
  if (kind == "jobs") jobs()
  if (kind == "leak") leak()
  if (kind == "replaced") replaced()
  if (kind == "tables") tables()
  if (kind == "batches") batches()
}
