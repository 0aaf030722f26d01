// Counts a heap's holes as if they were all listed after every allocation, at a constant cost for
// each change. A hole counts once for each sample that it's there for, which is the number of the
// sample at which it closed, less the number of the one at which it opened.
import ../fraction { Divisor, Fraction, Total }

// Band b has the holes from 2^(b-1) up to 2^b - 1 bytes.
pub const band_count = 64

pub data Holes {
  mean_total_bytes: Fraction,
  mean_size: Fraction,
  count: Divisor,                     // It's 1 if there never was a hole, so that each share is 0.
  counts_below: [Total; band_count],  // For each b, how many of them are under 2^b bytes.
}

pub fn Holes.share_below(self, band: Int) -> Fraction {
  Fraction { total: @counts_below[band], count: @count }
}

// A level that rises and falls, whose sum over all the samples so far can be worked out.
type Gauge { level: Int = 0, missed: i128 = 0 }

fn Gauge.change(edit self, amount: Int, samples: Size) {
  claim @sum(samples) == (old self).sum(samples) and @level == old @level + amount

  @level += amount
  @missed += i128(amount) * samples
}

fn Gauge.sum(self, samples: Size) -> i128 { i128(@level) * samples - @missed }

pub type Census {
  samples: Size = 0,
  bytes: Gauge = Gauge {},
  counts: [Gauge; band_count] = [Gauge {}; band_count],
}

pub fn Census.new() -> Census { Census {} }

pub fn Census.open(edit self, size: Int, count: Int = 1) { @change(size, count) }

pub fn Census.close(edit self, size: Int, count: Int = 1) { @change(size, -count) }

// A size of 0 isn't a hole, so a caller can pass on whatever is left of one.
fn Census.change(edit self, size: Int, count: Int) {
  if size == 0 { return }
  @bytes.change(size * count, @samples)
  @counts[size.bit_width()].change(count, @samples)
}

pub fn Census.take_sample(edit self) { @samples += 1 }

pub fn Census.holes(self) -> Holes {
  var counts_below: [Total; band_count] = [0; band_count], seen = i128(0)
  for band, gauge in @counts {
    seen += gauge.sum(@samples)
    counts_below[band] = seen
  }

  (total, count) = (@bytes.sum(@samples), max(seen, 1))
  Holes {
    mean_total_bytes: Fraction { total, count: max(@samples, 1) },
    mean_size: Fraction { total, count },
    count,
    counts_below,
  }
}
