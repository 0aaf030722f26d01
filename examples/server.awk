# Prints the trace of a made-up server, which loads its settings, serves requests while it keeps a
# cache, and then writes a report. Set its length with `awk -v allocations=N`.

# This is the Park-Miller generator, so that every awk prints the same trace.
function below(n) {
  state = state * 48271 % 2147483647
  return state % n
}

function allocate(size, label,    address) {
  address = sprintf("0x7f3a%08x0", ++now)
  print "a", address, size, label
  return address
}

# Takes one step of one of 32 requests. Each frees its blocks when it ends.
function serve(    request, i) {
  request = below(32)
  if (!goal[request]) goal[request] = 20 + below(20)
  held[request, count[request]++] = allocate(below(10) ? 16 + below(200) : 4096, "request")
  if (count[request] < goal[request]) return

  for (i = 0; i < count[request]; i++) print "f", held[request, i]
  count[request] = goal[request] = 0
}

function replace(blocks, slot, size, label) {
  if (slot in blocks) print "f", blocks[slot]
  blocks[slot] = allocate(size, label)
}

BEGIN {
  if (!allocations) allocations = 1000000
  state = 1
  while (now < allocations / 20) allocate(24 + 8 * below(4), "config")
  while (now < allocations * 0.7) {
    if (below(20)) serve()
    else replace(cache, below(1000), 300 + below(900), "cache")
  }

  for (slot = 0; slot < 1000; slot++) if (slot in cache) print "f", cache[slot]
  while (now < allocations) replace(rows, below(2000), 100 + below(1500), "report")
}
