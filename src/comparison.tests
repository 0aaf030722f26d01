test "the tolerance itself is allowed, and one byte more isn't" {
  expect not compare_bytes(1_000_000, each(975_000, 1_025_000), 2.5).is_mismatch
  expect compare_bytes(1_000_000, each(974_999, 1_025_001), 2.5).is_mismatch
  expect difference(:bytes, 1_000_000, 1_025_001) == 251
}

test "only nothing is close to nothing" {
  expect not compare_bytes(0, 0, 0).is_mismatch
  expect compare_bytes(0, 1, 1_000_000).is_mismatch
}

test "hole sizes are judged where they differ most" {
  original = Holes { mean_total_bytes: 1, mean_size: 1, shares_below: [whole_share; band_count] }
  var imitation = copy original
  imitation.shares_below[5] = 950_000
  imitation.shares_below[9] = 880_000
  expect compare_shares(original, imitation, 11.99) == Measure {
    unit: :share_below(9),
    original: whole_share,
    imitation: 880_000,
    is_mismatch: true,
  }

  expect not compare_shares(original, imitation, 12).is_mismatch
}
