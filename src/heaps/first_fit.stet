// A heap that puts each block in the lowest hole that fits, and joins holes that touch. It grows
// when nothing fits, and free space at its end is given back, so that isn't a hole.
import ./census { Census }
import ./hole_tree { Hole, HoleTree }

pub type FirstFitHeap {
  unit: Int,  // Every block takes a whole number of these, and at least one.
  holes: HoleTree = HoleTree(),
  pub readonly end: Int = 0,
  pub readonly peak_bytes: Int = 0,
} where unit.is_power_of_two()

pub fn FirstFitHeap.new(unit: Int) -> FirstFitHeap { FirstFitHeap { unit } }

// Returns the block's address.
pub fn FirstFitHeap.allocate(edit self, size: Size, edit census: Census) -> Int {
  needed = @padded(size)
  if @holes.cut_first_fit(needed) is some(hole) {
    census.close(hole.size)
    census.open(hole.size - needed)
    return hole.start
  }

  @end += needed
  @peak_bytes = max(@peak_bytes, @end)
  @end - needed
}

pub fn FirstFitHeap.free(edit self, address: Int, size: Size, edit census: Census) {
  var freed = Hole { start: address, size: @padded(size) }
  if @holes.remove_starting_at(freed.end()) is some(above) {
    census.close(above.size)
    freed.size += above.size
  }

  joined = @holes.add(freed)
  census.close(joined.size - freed.size)
  if joined.end() == @end {
    _ = @holes.remove_starting_at(joined.start)
    @end = joined.start
  } else {
    census.open(joined.size)
  }
}

fn FirstFitHeap.padded(self, size: Size) -> Int { (max(size, 1) + @unit - 1) & ~(@unit - 1) }
