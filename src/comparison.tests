test "the tolerance itself is allowed, and one byte more isn't" {
  expect not compare_bytes(1_000_000, each(975_000, 1_025_000), 2.5).is_mismatch
  expect compare_bytes(1_000_000, each(974_999, 1_025_001), 2.5).is_mismatch
  expect difference(:bytes, whole(1_000_000), whole(1_025_001)) == 251
}

test "only nothing is close to nothing" {
  expect not compare_bytes(0, 0, 0).is_mismatch
  expect compare_bytes(0, 1, 1_000_000).is_mismatch
}

fn tiny_holes(count: i128) -> Holes {
  Holes {
    mean_total_bytes: whole(1),
    mean_size: whole(1),
    count,
    counts_below: [count; band_count],
  }
}

test "hole sizes are judged where they differ most" {
  original = tiny_holes(7)
  var imitation = tiny_holes(100)
  imitation.counts_below[5] = 95
  imitation.counts_below[9] = 88
  expect compare_shares(original, imitation, 11.99) == Measure {
    unit: :share_below(9),
    original: Fraction { total: 7, count: 7 },
    imitation: Fraction { total: 88, count: 100 },
    is_mismatch: true,
  }

  expect not compare_shares(original, imitation, 12).is_mismatch
}

test "shares that differ by one hole are a mismatch with no tolerance, however many there are" {
  count = each(i128(4_000_000), i128(1) << 100)
  var imitation = tiny_holes(count)
  imitation.counts_below[7] -= 1
  found = compare_shares(tiny_holes(count), imitation, 0)
  expect found.is_mismatch and found.unit == :share_below(7)
  expect not compare_shares(tiny_holes(count), imitation, 0.01).is_mismatch
}

fn hundredths(total: Total) -> Fraction { Fraction { total, count: 100 } }

test "means are judged before they're rounded to whole bytes" {
  expect judge(:bytes, hundredths(1601), hundredths(1700), 5).is_mismatch
  expect not judge(:bytes, hundredths(1600), hundredths(1601), 5).is_mismatch
  expect not judge(:bytes, hundredths(1600), whole(16), 0).is_mismatch
}
