// Decides whether an imitation's measures are close enough to the original's.
import big { Integer }
import ./fraction { Fraction, Total, whole }
import ./heaps/census { Holes, band_count }
import ./measure_kind { MeasureKind, measure_kinds }
import ./replay { HeapUsage, Usage }

pub type Percent = Decimal(2)
pub type Tolerance = Percent where it >= 0

type Band = Int where 0 <= it < band_count

// A share is that of the holes that are under 2^band bytes.
pub type Unit = bytes | share_below(band: Band)

pub data Measure { unit: Unit, original: Fraction, imitation: Fraction, is_mismatch: Bool }

pub data HeapComparison {
  peak: Measure,
  hole_bytes: Measure,
  hole_size: Measure,
  hole_shares: Measure,
}

pub data Comparison { peak_live: Measure, first_fit: HeapComparison, size_class: HeapComparison }

pub fn compare(original: Usage, imitation: Usage, tolerance: Tolerance) -> Comparison {
  // A workload passes only if nothing that was measured is too far off, and then it always does.
  claim (result.mismatch_count() == 0) == usages_agree(original, imitation, tolerance)

  // Each measure has its own figures and its own verdict.
  claim is_comparison_of(result, original, imitation, tolerance)

  // A perfect imitation never fails.
  claim if original == imitation { result.mismatch_count() == 0 }

  // Nobody who allows under 50% is told that a workload which needs half the heap will do.
  claim if tolerance < 50 and 2 * imitation.first_fit.peak_bytes < original.first_fit.peak_bytes {
    result.first_fit.peak.is_mismatch
  }

  Comparison {
    peak_live: compare_bytes(original.peak_live_bytes, imitation.peak_live_bytes, tolerance),
    first_fit: compare_heaps(original.first_fit, imitation.first_fit, tolerance),
    size_class: compare_heaps(original.size_class, imitation.size_class, tolerance),
  }
}

pub fn Comparison.mismatch_count(self) -> Int {
  claim result == @measures().count(measure => measure.is_mismatch)

  Int(@peak_live.is_mismatch) + @first_fit.mismatch_count() + @size_class.mismatch_count()
}

pub fn Comparison.measure(self, kind: MeasureKind) -> Measure {
  :of_heap(heap, aspect) = kind else return @peak_live
  compared = match heap {
    :first_fit => @first_fit
    :size_class => @size_class
  }

  match aspect {
    :peak => compared.peak
    :hole_bytes => compared.hole_bytes
    :hole_size => compared.hole_size
    :hole_shares => compared.hole_shares
  }
}

// The kinds name each of a comparison's measures once, in order.
claim every compared: Comparison {
  measure_kinds.map(kind => compared.measure(kind)) == compared.measures()
}

fn HeapComparison.mismatch_count(self) -> Int {
  Int(@peak.is_mismatch)
    + Int(@hole_bytes.is_mismatch)
    + Int(@hole_size.is_mismatch)
    + Int(@hole_shares.is_mismatch)
}

// Returns how far apart the two are, in hundredths of a percent, or none if only the original is 0
// bytes. It's rounded up, so that a mismatch is never shown with a difference that was allowed.
pub fn difference(unit: Unit, original: Fraction, imitation: Fraction) -> i128? {
  claim (result is none) == (unit is :bytes and original.total == 0 and imitation.total > 0)

  // It's the least tolerance at which they'd agree.
  claim if result is some(least) {
    least >= 0
      and agree_within(unit, original, imitation, least)
      and (least == 0 or not agree_within(unit, original, imitation, least - 1))
  }

  gap = scaled_gap(original, imitation)
  if gap.is_zero() { return 0 }
  base = product(if unit is :bytes { original.total } else { original.count }, imitation.count)
  hundredths = try gap.mul_int(10_000).div_rounded(base, :ceiling)
  hundredths.to_i128() else panic("that would take a trace of 2^50 allocations")
}

// Returns the distance between two fractions, times both of their counts.
fn scaled_gap(first: Fraction, second: Fraction) -> Integer {
  claim result.value() == distance(first.total * second.count, second.total * first.count)

  product(first.total, second.count).sub(product(second.total, first.count)).abs()
}

fn product(first: i128, second: i128) -> Integer {
  Integer.from_i128(first).mul(Integer.from_i128(second))
}

fn judge(unit: Unit, original: Fraction, imitation: Fraction, tolerance: Tolerance) -> Measure {
  claim result.unit == unit and result.original == original and result.imitation == imitation
  claim result.is_mismatch == not agree_within(unit, original, imitation, tolerance.units)

  least = difference(unit, original, imitation)

  is_close = least is some(found) and found <= tolerance.units
  Measure { unit, original, imitation, is_mismatch: not is_close }
}

fn compare_bytes(original: Total, imitation: Total, tolerance: Tolerance) -> Measure {
  judge(:bytes, whole(original), whole(imitation), tolerance)
}

fn compare_heaps(
  original: HeapUsage,
  imitation: HeapUsage,
  tolerance: Tolerance,
) -> HeapComparison {
  claim (result.mismatch_count() == 0) == heaps_agree(original, imitation, tolerance)
  claim is_heap_judged(result, original, imitation, tolerance)

  (real, copied) = (original.holes, imitation.holes)
  HeapComparison {
    peak: compare_bytes(original.peak_bytes, imitation.peak_bytes, tolerance),
    hole_bytes: judge(:bytes, real.mean_total_bytes, copied.mean_total_bytes, tolerance),
    hole_size: judge(:bytes, real.mean_size, copied.mean_size, tolerance),
    hole_shares: compare_shares(real, copied, tolerance),
  }
}

// Compares two distributions of hole sizes where they're furthest apart, as the Kolmogorov-Smirnov
// test does.
fn compare_shares(original: Holes, imitation: Holes, tolerance: Tolerance) -> Measure {
  claim are_shares_judged(result, original, imitation, tolerance)

  worst = widest_band(original, imitation)
  judge(:share_below(worst), original.share_below(worst), imitation.share_below(worst), tolerance)
}

fn widest_band(original: Holes, imitation: Holes) -> Band {
  claim is_widest(result, original, imitation)

  var worst: Band = 0, widest = Integer.from_int(0)
  for band in 0..band_count {
    invariant widest.value() == if band == 0 { 0 } else { gap_at(worst, original, imitation) }
    invariant band > 0 or worst == 0
    invariant every done in 0..band { gap_at(done, original, imitation) <= widest.value() }

    gap = scaled_gap(original.share_below(band), imitation.share_below(band))
    if gap.compare(widest) > 0 { (worst, widest) = (band, gap) }
  }

  worst
}

// Bytes may be off by a percentage of the original, and a share by as many percentage points. Each
// side is multiplied by both counts, so nothing is rounded.
pub spec fn agree_within(
  unit: Unit,
  original: Fraction,
  imitation: Fraction,
  hundredths: Int,
) -> Bool {
  (real, copied) = (original.total * imitation.count, imitation.total * original.count)
  allowed = hundredths * if unit is :bytes { real } else { original.count * imitation.count }
  real * 10_000 - allowed <= copied * 10_000 <= real * 10_000 + allowed
}

spec fn bytes_agree(original: Fraction, imitation: Fraction, tolerance: Tolerance) -> Bool {
  agree_within(:bytes, original, imitation, tolerance.units)
}

spec fn distance(first: Int, second: Int) -> Int { max(first - second, second - first) }

spec fn share(holes: Holes, band: Int) -> Fraction {
  require 0 <= band < band_count

  Fraction { total: holes.counts_below[band], count: holes.count }
}

spec fn gap_at(band: Int, original: Holes, imitation: Holes) -> Int {
  require 0 <= band < band_count

  (real, copied) = (original.counts_below[band], imitation.counts_below[band])
  distance(real * imitation.count, copied * original.count)
}

spec fn is_widest(band: Int, original: Holes, imitation: Holes) -> Bool {
  0 <= band < band_count and every other in 0..band_count {
    gap_at(other, original, imitation) <= gap_at(band, original, imitation)
  }
}

spec fn distributions_agree(original: Holes, imitation: Holes, tolerance: Tolerance) -> Bool {
  every band in 0..band_count {
    agree_within(:share_below(band), share(original, band), share(imitation, band), tolerance.units)
  }
}

spec fn heaps_agree(original: HeapUsage, imitation: HeapUsage, tolerance: Tolerance) -> Bool {
  bytes_agree(whole(original.peak_bytes), whole(imitation.peak_bytes), tolerance)
    and bytes_agree(original.holes.mean_total_bytes, imitation.holes.mean_total_bytes, tolerance)
    and bytes_agree(original.holes.mean_size, imitation.holes.mean_size, tolerance)
    and distributions_agree(original.holes, imitation.holes, tolerance)
}

pub spec fn usages_agree(original: Usage, imitation: Usage, tolerance: Tolerance) -> Bool {
  bytes_agree(whole(original.peak_live_bytes), whole(imitation.peak_live_bytes), tolerance)
    and heaps_agree(original.first_fit, imitation.first_fit, tolerance)
    and heaps_agree(original.size_class, imitation.size_class, tolerance)
}

spec fn is_judged(
  measure: Measure,
  original: Fraction,
  imitation: Fraction,
  tolerance: Tolerance,
) -> Bool {
  measure.unit is :bytes
    and measure.original == original
    and measure.imitation == imitation
    and measure.is_mismatch == not bytes_agree(original, imitation, tolerance)
}

// The figures are those of a band where the two differ most, and the verdict covers every band.
spec fn are_shares_judged(
  measure: Measure,
  original: Holes,
  imitation: Holes,
  tolerance: Tolerance,
) -> Bool {
  measure.unit is :share_below(band)
    and is_widest(band, original, imitation)
    and measure.original == share(original, band)
    and measure.imitation == share(imitation, band)
    and measure.is_mismatch == not distributions_agree(original, imitation, tolerance)
}

spec fn is_heap_judged(
  compared: HeapComparison,
  original: HeapUsage,
  imitation: HeapUsage,
  tolerance: Tolerance,
) -> Bool {
  (real, copied) = (original.holes, imitation.holes)
  is_judged(compared.peak, whole(original.peak_bytes), whole(imitation.peak_bytes), tolerance)
    and is_judged(compared.hole_bytes, real.mean_total_bytes, copied.mean_total_bytes, tolerance)
    and is_judged(compared.hole_size, real.mean_size, copied.mean_size, tolerance)
    and are_shares_judged(compared.hole_shares, real, copied, tolerance)
}

pub spec fn is_comparison_of(
  compared: Comparison,
  original: Usage,
  imitation: Usage,
  tolerance: Tolerance,
) -> Bool {
  (real, copied) = (whole(original.peak_live_bytes), whole(imitation.peak_live_bytes))
  is_judged(compared.peak_live, real, copied, tolerance)
    and is_heap_judged(compared.first_fit, original.first_fit, imitation.first_fit, tolerance)
    and is_heap_judged(compared.size_class, original.size_class, imitation.size_class, tolerance)
}

pub spec fn Comparison.measures(self) -> [Measure] {
  [@peak_live] + @first_fit.measures() + @size_class.measures()
}

spec fn HeapComparison.measures(self) -> [Measure] {
  [@peak, @hole_bytes, @hole_size, @hole_shares]
}
