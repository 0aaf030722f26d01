import ./helpers { exactly }

test "a bin's values rise from its low to its high, and have its mean" (bin: Bin) {
  values = List.filled_by(200, i => bin.value_at((F64(i) + 0.5) / 200.0))
  expect values.is_sorted() and bin.value_at(0.0) == bin.low and bin.value_at(1.0) == bin.high
  expect (values.sum() / 200 - bin.mean).abs() <= 1 + (bin.high - bin.low) / 200
}

test "ranks go through the bins in order" {
  bins: Histogram = [exactly(3, 2), Bin { low: 10, mean: 11, high: 12, count: 3 }]
  expect List.filled_by(6, rank => value_at_rank(bins, F64(rank) + 0.5)) == [3, 3, 10, 11, 12, 12]
}

test "an urn gives each bin exactly its count before it refills" (seed: u64) {
  var rng = random.new(seed), urn = Urn([exactly(8, 3), exactly(max_value, 1)])
  for _ in 0..3 {
    expect List.filled_by(4, _ => urn.draw(edit rng)).sorted() == [8, 8, 8, max_value]
  }
}
