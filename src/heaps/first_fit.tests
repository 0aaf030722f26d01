import random

// The plain version has a flag for each unit of 16 bytes, which says whether it's in use.
type PlainHeap { used: List<Bool> = [], peak_bytes: Int = 0 }

fn units(size: Int) -> Int { max(1, (size + 15) / 16) }

fn PlainHeap.allocate(edit self, size: Int) -> Int {
  var start = 0
  for at, is_used in @used {
    if at - start == units(size) { break }
    if is_used { start = at + 1 }
  }

  @used.grow_to(start + units(size), false)
  @used[start..start + units(size)].fill(true)
  @peak_bytes = max(@peak_bytes, @used.size * 16)
  start * 16
}

fn PlainHeap.free(edit self, address: Int, size: Int) {
  @used[address / 16..address / 16 + units(size)].fill(false)
  while @used.last() == false { _ = @used.pop() }
}

fn PlainHeap.hole_sizes(self) -> List<Int> {
  @used.split_where(is_used => is_used).map(run => run.size * 16).filter(size => size > 0)
}

test "gives the plain version's addresses, peak and holes" {
  var rng = random.new(each(0..4)), heap = FirstFitHeap(16), plain = PlainHeap {}
  var census = Census(), live = List<(Int, Size)>(), seen = List<Int>(), samples = 0
  for step in 0..1600 {
    // The heap fills and drains in turn, which leaves more holes than one node of the tree holds.
    if live.is_empty() or rng.chance(if step % 800 < 400 { 0.85 } else { 0.15 }) {
      size = rng.below(100)
      address = heap.allocate(size, edit census)
      expect address == plain.allocate(size)
      live.push((address, size))
      census.take_sample()
      samples += 1
      seen.append(plain.hole_sizes())
    } else {
      (address, size) = live.swap_remove(rng.below(live.size))
      heap.free(address, size, edit census)
      plain.free(address, size)
    }
  }

  expect heap.peak_bytes == plain.peak_bytes
  expect census.holes().mean_total_bytes == seen.sum().ceil_div(samples)
  expect census.holes().mean_size == seen.sum().ceil_div(seen.size)

  for (address, size) in live { heap.free(address, size, edit census) }
  expect heap.end == 0
}
