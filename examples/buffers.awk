# Prints the trace of a made-up server that has large buffers. Choose how it uses them with
# `awk -v kind=K`, and set its length with `-v requests=N`.
#
#   single    Each request has a 1 MB buffer and 500 small blocks.
#   uneven    Each has from 100 to 900 small blocks.
#   delayed   Each buffer is freed three requests later.
#   doubling  Each buffer doubles from 4 KB to 1 MB.
#   bursts    Of every 20 requests, the first 8 have buffers, which overlap.

# This is the Park-Miller generator, so that every awk prints the same trace.
function below(n) {
  state = state * 48271 % 2147483647
  return state % n
}

function new_buffer(size) { print "a", 1000 + allocated++, size }

function free_buffers(kept) { while (allocated - freed > kept) print "f", 1000 + freed++ }

BEGIN {
  if (!requests) requests = 200
  state = 1
  for (request = 0; request < requests; request++) {
    size = kind == "doubling" ? 4096 : 1048576
    if (kind != "bursts" || request % 20 < 8) new_buffer(size)

    blocks = kind == "uneven" ? 100 + below(801) : kind == "doubling" ? 540 : 500
    for (i = 1; i <= blocks; i++) {
      print "a", i, 32
      if (i % 60 == 0 && size < 1048576) {
        free_buffers(0)
        new_buffer(size *= 2)
      }
    }

    free_buffers(kind == "delayed" ? 3 : kind == "bursts" && request % 20 < 7 ? 8 : 0)
    for (i = 1; i <= blocks; i++) print "f", i
  }
}
