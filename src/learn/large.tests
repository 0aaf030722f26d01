import ./surveying { batch, findings_of }

fn large_blocks(text: Str) -> i128 { routine.count_blocks(findings_of(text).large.routines) }

test "a block is large if it's over a page" {
  expect large_blocks(batch(3, 4096)) == 0 and large_blocks(batch(3, 4097)) == 3
}

test "a middling block is large only in a small heap" {
  (size, heap) = each((8192, 1 << 20), (32_768, 4 << 20))
  expect large_blocks(batch(3, size) + batch(1, heap)) == 4
  expect large_blocks(batch(3, size) + batch(1, heap + 1)) == 1
  expect large_blocks(batch(3, 32_769) + batch(1, 1 << 48)) == 4
}

test "if too many are live, the smallest are left out, even those that came earlier" {
  before = "a 9000 20000\n" + batch(2, 5000) + batch(3, 40_000)
  expect large_blocks(before + batch(127, 8000)) == 133
  expect large_blocks(before + batch(128, 8000)) == 4
  expect large_blocks(before + batch(129, 200_000)) == 0
}

test "a pattern of up to 2,048 steps keeps its sizes, however often it's repeated" {
  (sizes, keeps_them) = each((1024, true), (1025, false))
  pattern = List.filled_by(sizes, at => batch(1, 40_001 + at)).join("")
  routines = findings_of(pattern.repeat(20)).large.routines
  expect routine.count_blocks(routines) == 20 * sizes
  expect routines[0].steps.any(step => step.nominal_size == 40_001) == keeps_them
}

test "deep batches of any sizes within a doubling are still large" {
  batches = List.filled_by(200, at => batch(128, 40_000 + 100 * at))
  expect large_blocks(batches.join("")) == 200 * 128
}

test "a regular program's routines don't grow with its trace" {
  routines = findings_of(batch(2, 5000).repeat(each(1000, 8000))).large.routines
  expect routines.map(plan => plan.steps.size) == [4; 32]
}
