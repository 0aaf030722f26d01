test "matches a list of the holes at every sample" (steps: List<u8?>) {
  var census = Census(), open = List<Int>(), seen = List<Int>()
  for step in steps {
    if step is some(size) {
      census.open(size)
      if size > 0 { open.push(size) }
    } else if not open.is_empty() {
      census.close(open.remove(0))
    }

    census.take_sample()
    seen.extend(open)
  }

  holes = census.holes()
  count = max(seen.size, 1)
  expect holes.mean_total_bytes == Fraction { total: seen.sum(), count: max(steps.size, 1) }
  expect holes.mean_size == Fraction { total: seen.sum(), count }
  for band in 0..band_count {
    expect holes.share_below(band)
      == Fraction { total: seen.count(size => size >> band == 0), count }
  }
}
