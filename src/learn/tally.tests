test "evenly spread values need one bin" {
  ranges = List.filled_by(50, i => Tally(i * 1000, 5.0).plus(Tally(i * 1000 + 999, 5.0)))
  expect summarize(ranges, 8) == [Bin { low: 0, mean: 25_000, high: 49_999, count: 500 }]
}

test "a common value keeps its own bin" {
  var tallies = List.filled_by(21, i => Tally(100 + i))
  tallies.push(Tally(24, 1000.0))
  expect summarize(tallies, 2) == [
    Bin { low: 24, mean: 24, high: 24, count: 1000 },
    Bin { low: 100, mean: 110, high: 120, count: 21 },
  ]
}

test "a summary keeps the count, the range and the sum" (first: u32, others: List<u32>) {
  values = others + [first]
  bins = summarize(values.map(value => Tally(value)), 3)
  expect bins.size <= 3 and histogram.total(bins) == values.size
  expect bins[0].low == values.sorted()[0]
  expect bins[bins.size - 1].high == values.sorted()[others.size]
  expect (bins.sum(bin => bin.mean * bin.count) - values.sum(value => Int(value))).abs()
    <= values.size
}
