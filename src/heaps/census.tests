test "matches a list of the holes at every sample" (steps: List<u8?>) {
  var census = Census(), open = List<Int>(), seen = List<Int>()
  for step in steps {
    if step is some(size) {
      census.open(size)
      if size > 0 { open.push(size) }
    } else if not open.is_empty() {
      census.close(open.remove(0))
    }

    census.take_sample()
    seen.extend(open)
  }

  holes = census.holes()
  if seen.is_empty() {
    expect holes == Holes { mean_total_bytes: 0, mean_size: 0, shares_below: [0; band_count] }
    return
  }

  expect holes.mean_total_bytes == seen.sum().ceil_div(steps.size)
  expect holes.mean_size == seen.sum().ceil_div(seen.size)
  for band in 0..10 {
    below = seen.count(size => size < 1 << band)
    expect holes.shares_below[band] == (below * whole_share).ceil_div(seen.size)
  }
}
