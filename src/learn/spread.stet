// How thinly blocks that all end at one moment were born. It tells a load from a slow leak.
import ../trace { Block }

// Each scale reaches 16 times as far as the last. A run is long if it has that many blocks, and the
// spacing around a shorter one is averaged over that many.
const scale_bits = 4
const long_run = 1 << scale_bits

// Runs of 4,096 or more count as alike, and so do spacings of 65,536 or more.
const max_run_scale = 3
const max_spacing_scale = 4

pub const spread_count = max_run_scale + max_spacing_scale + 1

// The long runs come first, from the longest. Then come the short ones, from the most crowded.
pub type Spread = Int where 0 <= it < spread_count

// The group is in order of birth.
pub fn spread_of(group: [Block], run_start: Int, run_size: Int) -> Spread {
  if run_size >= long_run {
    max_run_scale - min(scale_of(run_size), max_run_scale)
  } else {
    max_run_scale + min(scale_of(spacing_at(group, run_start)), max_spacing_scale)
  }
}

// This takes the more crowded side, so that a load with other blocks among it still has sharp ends.
fn spacing_at(group: [Block], at: Int) -> Int {
  reach = min(long_run, group.size - 1)
  (left, right) = (max(at - reach, 0), min(at, group.size - 1 - reach))
  span = min(
    group[left + reach].birth - group[left].birth,
    group[right + reach].birth - group[right].birth,
  )
  span / max(reach, 1)
}

fn scale_of(amount: Int) -> Int { max(amount.bit_width() - 1, 0) / scale_bits }
