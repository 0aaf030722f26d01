// Counts a heap's holes as if they were all listed after every allocation, at a constant cost for
// each change. A hole counts once for each sample that it's there for, which is the number of the
// sample at which it closed, less the number of the one at which it opened.

// Band b has the holes from 2^(b-1) up to 2^b - 1 bytes.
pub const band_count = 64

// Shares are in parts per million.
pub const whole_share = 1_000_000

// Padding and holes can take a heap past the largest Size.
pub type Amount = Int where it >= 0

pub data Holes {
  mean_total_bytes: Amount,
  mean_size: Amount,
  shares_below: [Size; band_count],  // For each b, the share of holes that are under 2^b bytes.
}

// A level that rises and falls, whose sum over all the samples so far can be worked out.
type Gauge { level: Int = 0, missed: i128 = 0 }

fn Gauge.change(edit self, amount: Int, samples: Size) {
  claim @sum(samples) == (old self).sum(samples) and @level == old @level + amount

  @level += amount
  @missed += i128(amount) * samples
}

fn Gauge.sum(self, samples: Size) -> i128 { i128(@level) * samples - @missed }

pub type Census {
  samples: Size = 0,
  bytes: Gauge = Gauge {},
  counts: [Gauge; band_count] = [Gauge {}; band_count],
}

pub fn Census.new() -> Census { Census {} }

pub fn Census.open(edit self, size: Int, count: Int = 1) { @change(size, count) }

pub fn Census.close(edit self, size: Int, count: Int = 1) { @change(size, -count) }

// A size of 0 isn't a hole, so a caller can pass on whatever is left of one.
fn Census.change(edit self, size: Int, count: Int) {
  if size == 0 { return }
  @bytes.change(size * count, @samples)
  @counts[size.bit_width()].change(count, @samples)
}

pub fn Census.take_sample(edit self) { @samples += 1 }

// The means are rounded up, so they're 0 only if there never was a hole.
pub fn Census.holes(self) -> Holes {
  var holes = Holes { mean_total_bytes: 0, mean_size: 0, shares_below: [0; band_count] }
  count = @counts.sum(gauge => gauge.sum(@samples))
  if count == 0 { return holes }

  holes.mean_total_bytes = divide_up(@bytes.sum(@samples), @samples)
  holes.mean_size = divide_up(@bytes.sum(@samples), count)
  var below = i128(0)
  for band, gauge in @counts {
    below += gauge.sum(@samples)
    holes.shares_below[band] = divide_up(below * whole_share, count)
  }

  holes
}

fn divide_up(total: i128, count: i128) -> Int { Int((total + count - 1) / count) }
