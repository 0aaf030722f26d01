import ../helpers { findings_of }
import ../workloads { batch }

fn large_blocks(text: Str) -> i128 { routine.count_blocks(findings_of(text).large.routines) }

test "a block is large if it's over a page" {
  expect large_blocks(batch([4096; 3])) == 0 and large_blocks(batch([4097; 3])) == 3
}

test "a middling block is large only in a small heap" {
  (size, heap) = each((8192, 1 << 20), (32_768, 4 << 20))
  expect large_blocks(batch([size; 3]) + batch([heap])) == 4
  expect large_blocks(batch([size; 3]) + batch([heap + 1])) == 1
  expect large_blocks(batch([32_769; 3]) + batch([1 << 48])) == 4
}

test "if too many are live, the smallest are left out, even those that came earlier" {
  before = "a 9000 20000\n" + batch([5000; 2]) + batch([40_000; 3])
  expect large_blocks(before + batch([8000; 127])) == 133
  expect large_blocks(before + batch([8000; 128])) == 4
  expect large_blocks(before + batch([200_000; 129])) == 0
}

test "a pattern of up to 2,048 steps keeps its sizes, however often it's repeated" {
  (sizes, keeps_them) = each((1024, true), (1025, false))
  pattern = List.filled_by(sizes, at => batch([40_001 + at])).join("")
  routines = findings_of(pattern.repeat(20)).large.routines
  expect routine.count_blocks(routines) == 20 * sizes
  expect routines[0].steps.any(step => step.nominal_size == 40_001) == keeps_them
}

test "deep batches of any sizes within a doubling are still large" {
  batches = List.filled_by(200, at => batch([40_000 + 100 * at; 128]))
  expect large_blocks(batches.join("")) == 200 * 128
}

test "a regular program's routines don't grow with its trace" {
  routines = findings_of(batch([5000; 2]).repeat(each(1000, 8000))).large.routines
  expect routines.map(plan => plan.steps.size) == [4; 32]
}
