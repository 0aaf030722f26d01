// Decides whether an imitation's measures are close enough to the original's.
import ./heaps/census { Amount, Holes, band_count, whole_share }
import ./replay { HeapUsage, Usage }

pub type Percent = Decimal(2)
pub type Tolerance = Percent where it >= 0

// A share is that of the holes that are under 2^band bytes.
pub type Unit = bytes | share_below(band: Size)

pub data Measure { unit: Unit, original: Amount, imitation: Amount, is_mismatch: Bool }

pub data HeapComparison {
  peak: Measure,
  hole_bytes: Measure,
  hole_size: Measure,
  hole_shares: Measure,
}

pub data Comparison { peak_live: Measure, first_fit: HeapComparison, size_class: HeapComparison }

pub fn compare(original: Usage, imitation: Usage, tolerance: Tolerance) -> Comparison {
  // A workload passes only if nothing that was measured is too far off, and then it always does.
  claim (result.mismatch_count() == 0)
    == (bytes_agree(original.peak_live_bytes, imitation.peak_live_bytes, tolerance)
      and heaps_agree(original.first_fit, imitation.first_fit, tolerance)
      and heaps_agree(original.size_class, imitation.size_class, tolerance))

  // Each measure has its own figures and its own verdict.
  claim is_judged(result.peak_live, original.peak_live_bytes, imitation.peak_live_bytes, tolerance)
  claim is_heap_judged(result.first_fit, original.first_fit, imitation.first_fit, tolerance)
  claim is_heap_judged(result.size_class, original.size_class, imitation.size_class, tolerance)

  // A perfect imitation never fails.
  claim if original == imitation { result.mismatch_count() == 0 }

  // Nobody who allows under 50% is told that a workload which needs half the heap will do.
  claim if tolerance < 50 and 2 * imitation.first_fit.peak_bytes < original.first_fit.peak_bytes {
    result.first_fit.peak.is_mismatch
  }

  Comparison {
    peak_live: compare_bytes(original.peak_live_bytes, imitation.peak_live_bytes, tolerance),
    first_fit: compare_heaps(original.first_fit, imitation.first_fit, tolerance),
    size_class: compare_heaps(original.size_class, imitation.size_class, tolerance),
  }
}

pub fn Comparison.mismatch_count(self) -> Int {
  Int(@peak_live.is_mismatch) + @first_fit.mismatch_count() + @size_class.mismatch_count()
}

fn HeapComparison.mismatch_count(self) -> Int {
  Int(@peak.is_mismatch)
    + Int(@hole_bytes.is_mismatch)
    + Int(@hole_size.is_mismatch)
    + Int(@hole_shares.is_mismatch)
}

// Returns how far apart the two are, in hundredths of a percent, or none if only the original is 0
// bytes. It's rounded up, so that a mismatch is never shown with a difference that was allowed.
pub fn difference(unit: Unit, original: Amount, imitation: Amount) -> i128? {
  gap = (imitation - original).abs()
  if gap == 0 { return 0 }
  base = if unit is :bytes { original } else { whole_share }
  if base == 0 { return none }
  (i128(gap) * 10_000 + base - 1) / base
}

fn judge(unit: Unit, original: Amount, imitation: Amount, tolerance: Tolerance) -> Measure {
  claim result.original == original and result.imitation == imitation
  claim result.is_mismatch
    == not if unit is :bytes {
      bytes_agree(original, imitation, tolerance)
    } else {
      shares_agree(original, imitation, tolerance)
    }

  is_close = difference(unit, original, imitation) is some(found) and found <= tolerance.units
  Measure { unit, original, imitation, is_mismatch: not is_close }
}

fn compare_bytes(original: Amount, imitation: Amount, tolerance: Tolerance) -> Measure {
  judge(:bytes, original, imitation, tolerance)
}

fn compare_heaps(
  original: HeapUsage,
  imitation: HeapUsage,
  tolerance: Tolerance,
) -> HeapComparison {
  claim (result.mismatch_count() == 0) == heaps_agree(original, imitation, tolerance)
  claim is_heap_judged(result, original, imitation, tolerance)

  HeapComparison {
    peak: compare_bytes(original.peak_bytes, imitation.peak_bytes, tolerance),
    hole_bytes: compare_bytes(
      original.holes.mean_total_bytes, imitation.holes.mean_total_bytes, tolerance,
    ),
    hole_size: compare_bytes(original.holes.mean_size, imitation.holes.mean_size, tolerance),
    hole_shares: compare_shares(original.holes, imitation.holes, tolerance),
  }
}

// Compares two distributions of hole sizes where they're furthest apart, as the Kolmogorov-Smirnov
// test does.
fn compare_shares(original: Holes, imitation: Holes, tolerance: Tolerance) -> Measure {
  claim result.is_mismatch == not distributions_agree(original, imitation, tolerance)

  var worst: Size = 0
  for band in 0..band_count {
    if gap_at(band, original, imitation) > gap_at(worst, original, imitation) { worst = band }
  }

  judge(:share_below(worst), original.shares_below[worst], imitation.shares_below[worst], tolerance)
}

fn gap_at(band: Int, original: Holes, imitation: Holes) -> Int {
  (original.shares_below[band] - imitation.shares_below[band]).abs()
}

// Bytes may be off by a percentage of the original, and a share by as many percentage points.
spec fn bytes_agree(original: Int, imitation: Int, tolerance: Tolerance) -> Bool {
  original * (10_000 - tolerance.units)
    <= imitation * 10_000
    <= original * (10_000 + tolerance.units)
}

spec fn shares_agree(original: Int, imitation: Int, tolerance: Tolerance) -> Bool {
  original - tolerance.units * 100 <= imitation <= original + tolerance.units * 100
}

spec fn distributions_agree(original: Holes, imitation: Holes, tolerance: Tolerance) -> Bool {
  every band in 0..band_count {
    shares_agree(original.shares_below[band], imitation.shares_below[band], tolerance)
  }
}

spec fn heaps_agree(original: HeapUsage, imitation: HeapUsage, tolerance: Tolerance) -> Bool {
  bytes_agree(original.peak_bytes, imitation.peak_bytes, tolerance)
    and bytes_agree(original.holes.mean_total_bytes, imitation.holes.mean_total_bytes, tolerance)
    and bytes_agree(original.holes.mean_size, imitation.holes.mean_size, tolerance)
    and distributions_agree(original.holes, imitation.holes, tolerance)
}

spec fn is_judged(measure: Measure, original: Int, imitation: Int, tolerance: Tolerance) -> Bool {
  measure.original == original
    and measure.imitation == imitation
    and measure.is_mismatch == not bytes_agree(original, imitation, tolerance)
}

spec fn is_heap_judged(
  compared: HeapComparison,
  original: HeapUsage,
  imitation: HeapUsage,
  tolerance: Tolerance,
) -> Bool {
  (real, copied) = (original.holes, imitation.holes)
  is_judged(compared.peak, original.peak_bytes, imitation.peak_bytes, tolerance)
    and is_judged(compared.hole_bytes, real.mean_total_bytes, copied.mean_total_bytes, tolerance)
    and is_judged(compared.hole_size, real.mean_size, copied.mean_size, tolerance)
    and compared.hole_shares.is_mismatch == not distributions_agree(real, copied, tolerance)
}
