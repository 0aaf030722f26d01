import ./comparison { HeapComparison }
import ./fraction { whole }
import ./helpers { generated, small, usage_of }

// Only the two heaps' peaks differ. Each is given as the original's and the imitation's.
fn peaks(first_fit: (Size, Size), size_class: (Size, Size) = (1, 1)) -> Comparison {
  Comparison { peak_live: bytes((1, 1)), first_fit: heap(first_fit), size_class: heap(size_class) }
}

fn heap(peak: (Size, Size)) -> HeapComparison {
  same = bytes((1, 1))
  HeapComparison { peak: bytes(peak), hole_bytes: same, hole_size: same, hole_shares: same }
}

fn bytes(pair: (Size, Size)) -> Measure {
  (original, imitation) = pair
  is_mismatch = 10 * (imitation - original).abs() > original
  Measure { unit: :bytes, original: whole(original), imitation: whole(imitation), is_mismatch }
}

test "the best seed has the fewest mismatches, however far off those are" {
  expect best_seed([peaks((100, 111), (100, 111)), peaks((0, 1))]) == 2
}

test "of those, it has the least greatest difference, and infinite is the greatest of all" {
  expect best_seed([peaks((100, 105)), peaks((100, 104), (100, 96)), peaks((100, 94))]) == 2
  expect best_seed([peaks((0, 1)), peaks((1, 1 << 56))]) == 2
}

test "differences that are shown alike are a tie, which the lowest seed wins" {
  expect best_seed([peaks((100, 200)), peaks((100_000, 100_009)), peaks((100_000, 100_001))]) == 2
  expect best_seed([peaks((0, 2)), peaks((0, 1))]) == 1
}

test "a summary has the least and greatest difference, and counts the mismatches" {
  compared: Comparisons = [peaks((100, 50)), peaks((0, 1)), peaks((100, 103))]
  expect summarize(compared, :of_heap(:first_fit, :peak))
    == Summary { closest: 300, furthest: none, mismatches: 2 }
  expect summarize(compared, :of_heap(:size_class, :peak))
    == Summary { closest: 0, furthest: 0, mismatches: 0 }
  expect summarize([peaks((0, 1))], :of_heap(:first_fit, :peak))
    == Summary { closest: none, furthest: none, mismatches: 1 }
}

test "a workload is measured as its whole text is, however many pieces it comes in" {
  (recipe, allocations) = (model.decode(small), each(1, 16, 20_000))
  expect measure_workload(recipe, 3, allocations) == usage_of(generated(recipe, 3, allocations))
}
