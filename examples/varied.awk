# Prints a trace that's as irregular as it can make it. Sizes and lifetimes are spread over every
# scale, the mix keeps changing, and blocks die in groups of all sizes. At most 65,536 are live. Set
# its length with `awk -v allocations=N`.

# This is the Park-Miller generator, so that every awk prints the same trace.
function below(n) {
  state = state * 48271 % 2147483647
  return state % n
}

# Each doubling up to 2^bits is as likely as the next.
function any_scale(bits,    low) {
  low = 2 ^ below(bits)
  return low + below(low)
}

BEGIN {
  if (!allocations) allocations = 1000000
  state = 1
  for (now = 0; now < allocations; now++) {
    if (now % int(allocations / 20) == 0) size_bits = 6 + below(15)
    print "a", now, any_scale(size_bits)

    # Blocks that are due on the same multiple of a power of two die together.
    step = 2 ^ below(15)
    due = now + any_scale(15)
    due += (step - due % step) % step
    held[due, count[due]++] = now

    for (i = 0; i < count[now]; i++) {
      print "f", held[now, i]
      delete held[now, i]
    }
    delete count[now]
  }
}
