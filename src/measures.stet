// What a model records of its original, so that a workload can be judged without the trace.
//
// Models come from other people, so these rules are tested on every read. They hold for any real
// replay, and they keep the figures small enough for a comparison's arithmetic.
import ./fraction { Fraction, Total }
import ./heaps/census { Holes, band_count }
import ./histogram
import ./replay { HeapUsage, Usage }
import ./trace

pub type Measures = Usage where is_possible(it), "are impossible"

fn is_possible(usage: Usage) -> Bool {
  claim never panics

  1 <= usage.allocations <= histogram.max_value
    and usage.peak_live_bytes <= i128(usage.allocations) * trace.max_block_size
    and is_possible_heap(usage.first_fit, usage.allocations, usage.peak_live_bytes)
    and is_possible_heap(usage.size_class, usage.allocations, usage.peak_live_bytes)
}

// There's one sample of the holes for each allocation. Even a block of 0 bytes takes room.
fn is_possible_heap(heap: HeapUsage, allocations: Size, peak_live_bytes: Size) -> Bool {
  holes = heap.holes
  (bytes, count) = (holes.mean_total_bytes.total, holes.counts_below[band_count - 1])
  heap.peak_bytes >= peak_live_bytes
    and count <= bytes < i128(heap.peak_bytes) * allocations
    and holes.count == max(count, 1)
    and holes.mean_total_bytes.count == allocations
    and holes.mean_size == Fraction { total: bytes, count: holes.count }
    and holes.counts_below[0] == 0
    and holes.counts_below.is_sorted()
    and could_add_up(holes, heap.peak_bytes)
}

// Could holes of these sizes be in the heap, and have that many bytes in all?
fn could_add_up(holes: Holes, peak_bytes: Int) -> Bool {
  (bytes, counts) = (holes.mean_total_bytes.total, holes.counts_below)
  var spare: Total = bytes  // What's left over if each hole is the smallest of its band.
  for band in 1..band_count {
    (count, smallest) = (counts[band] - counts[band - 1], 1 << (band - 1))
    if count > 0 and smallest >= peak_bytes { return false }
    spare = Total.of(spare - (count.checked_mul(smallest) else return false)) else return false
  }

  // A hole is less than twice the smallest of its band.
  spare <= bytes - spare - counts[band_count - 1]
}
