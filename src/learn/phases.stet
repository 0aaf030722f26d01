// Finds a trace's phases. Each window starts as a stretch of its own, and neighbors are merged, the
// most alike first, until all that are left differ clearly in their mix of sizes and lifetimes.
import ./cells { Cell, Windows }
import ./survey { Findings }

const max_phases = 12

// The window in which one phase gives way to the next is unlike both, but it isn't a phase.
const min_phase_windows = 2

// Two phases differ in at least this share of their blocks, beyond what chance explains.
const min_difference = 0.1

// `mix` has the number of blocks of each kind.
type Stretch { start: Int, length: Int, mix: List<F64> }

// Returns the time at which each phase starts.
pub fn find_starts(found: Findings) -> List<Int> {
  claim result.size <= max_phases

  var stretches = one_for_each_window(found)
  while next_merge(stretches, min_phase_windows * found.windows.width()) is some(at) {
    later = stretches.remove(at + 1)
    stretches[at].length += later.length
    for kind, count in later.mix { stretches[at].mix[kind] += count }
  }

  stretches.map(stretch => stretch.start)
}

fn one_for_each_window(found: Findings) -> List<Stretch> {
  var kinds = Map<(Int, Int), Int>()
  found.each_cell(cell => _ = kinds.get_or_insert(kind_of(cell, found.windows), kinds.size))

  width = found.windows.width()
  var stretches = List<Stretch>()
  for start in 0..found.allocations by width {
    length = min(width, found.allocations - start)
    stretches.push(Stretch { start, length, mix: List.filled(kinds.size, 0.0) })
  }

  found.each_cell(cell => {
    edit stretch = stretches[found.windows.birth_window(cell)]
    stretch.mix[kinds[kind_of(cell, found.windows)]] += cell.blocks()
  })

  stretches
}

// Lifetimes of a window or more count as one. Otherwise blocks that wait for the same moment would
// seem to change as it came nearer.
fn kind_of(cell: Cell, windows: Windows) -> (Int, Int) {
  lifetime = min(cell.lifetimes.low, windows.width())
  (cell.size_grade() / 2, lifetime.bit_width() / 3)
}

// Returns the position of the stretch that should absorb the one after it.
fn next_merge(stretches: [Stretch], min_length: Int) -> Int? {
  claim if result is none { stretches.size <= max_phases }

  var allowed = List<Int>()
  for at in 0..stretches.size - 1 {
    (first, second) = (stretches[at], stretches[at + 1])
    is_too_short = min(first.length, second.length) < min_length
    if is_too_short or not differ_clearly(first, second) { allowed.push(at) }
  }

  if allowed.is_empty() and stretches.size > max_phases {
    allowed = List.filled_by(stretches.size - 1, at => at)
  }

  allowed.min_by(at => merge_cost(stretches[at], stretches[at + 1]))
}

// This is Ward's criterion, which merges short stretches before long ones that are as far apart.
fn merge_cost(first: Stretch, second: Stretch) -> F64 {
  difference(first, second).powi(2) / (1.0 / F64(first.length) + 1.0 / F64(second.length))
}

fn differ_clearly(first: Stretch, second: Stretch) -> Bool {
  difference(first, second) > min_difference + 2.0 * chance_difference(first, second)
}

// The share of one's blocks that would have to change their kind to give it the other's mix.
fn difference(first: Stretch, second: Stretch) -> F64 {
  var total = 0.0
  for kind, count in first.mix {
    total += (count / F64(first.length) - second.mix[kind] / F64(second.length)).abs()
  }

  total / 2.0
}

// The difference to expect if both were random samples of one mix. A normal variable's mean
// distance from its center is 0.8 of its standard deviation.
fn chance_difference(first: Stretch, second: Stretch) -> F64 {
  var total = 0.0
  for kind, count in first.mix {
    total += 0.8 * ((count + second.mix[kind]) / F64(first.length) / F64(second.length)).sqrt()
  }

  total / 2.0
}
