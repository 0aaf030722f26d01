import ./surveying { batch, findings_of }

fn large_blocks(text: Str) -> i128 { routine.count_blocks(findings_of(text).large.routines) }

test "a block is large if it's over a page" {
  expect large_blocks(batch(3, 4096)) == 0 and large_blocks(batch(3, 4097)) == 3
}

test "if too many are live, the smallest are left out, even those that came earlier" {
  before = "a 9000 100000\n" + batch(2, 5000) + batch(3, 40_000)
  expect large_blocks(before + batch(127, 20_000)) == 133
  expect large_blocks(before + batch(128, 20_000)) == 4
  expect large_blocks(before + batch(129, 200_000)) == 0
}

test "a regular program's routines don't grow with its trace" {
  routines = findings_of(batch(2, 5000).repeat(each(1000, 8000))).large.routines
  expect routines.map(plan => plan.steps.size) == [4; 32]
}
