import random
import ../fraction { Fraction }
import ./plain { PlainFirstFit }

test "gives the plain version's addresses, peak and holes" {
  var rng = random.new(each(0..4)), heap = FirstFitHeap(16), plain = PlainFirstFit(16)
  var census = Census(), live = List<(Int, Size)>(), seen = List<Int>(), samples = 0
  for step in 0..1600 {
    // The heap fills and drains in turn, which leaves more holes than one node of the tree holds.
    if live.is_empty() or rng.chance(if step % 800 < 400 { 0.85 } else { 0.15 }) {
      size = rng.below(100)
      address = heap.allocate(size, edit census)
      expect address == plain.allocate(size)
      live.push((address, size))
      census.take_sample()
      samples += 1
      seen.append(plain.hole_sizes())
    } else {
      (address, size) = live.swap_remove(rng.below(live.size))
      heap.free(address, size, edit census)
      plain.free(address, size)
    }
  }

  expect heap.peak_bytes == plain.peak_bytes
  expect census.holes().mean_total_bytes == Fraction { total: seen.sum(), count: samples }
  expect census.holes().mean_size == Fraction { total: seen.sum(), count: seen.size }

  for (address, size) in live { heap.free(address, size, edit census) }
  expect heap.end == 0
}
