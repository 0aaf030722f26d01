// The one kind of distribution that a model has, and how to draw from it.
import random { Rng }

// Sizes, times and counts stay below this, so an F64 holds them exactly.
pub const max_value = 1 << 48
const max_bins = 64

pub type Value = Int where 0 <= it <= max_value
pub type Count = Int where 1 <= it <= max_value

// Stands for `count` values from `low` to `high`. They're spread evenly on each side of the mean,
// and the narrower side has more of them, in just the proportion that gives that mean.
pub data Bin { low: Value, mean: Value, high: Value, count: Count } where low <= mean <= high

// A bin is saved as [low, mean, high, count], which halves the size of a model.
pub Bin is StandIn {
  rejection = "must be [low, mean, high, count], with the first three in order"

  fn stand_in(self) -> (Value, Value, Value, Count) { (@low, @mean, @high, @count) }

  fn from_stand_in(take value: (Value, Value, Value, Count)) -> Bin? {
    (low, mean, high, count) = value
    if low <= mean <= high { Bin { low, mean, high, count } } else { none }
  }
}

// Each whole number n stands for the interval from n to n + 1, so neither side is ever empty.
fn Bin.side_widths(self) -> (F64, F64) { (F64(@mean - @low) + 0.5, F64(@high - @mean) + 0.5) }

// Returns the value that has this share of the bin below it.
pub fn Bin.value_at(self, share: F64) -> Value {
  claim @low <= result <= @high

  (lower, upper) = @side_widths()
  lower_share = upper / (lower + upper)
  offset = if share < lower_share {
    lower * share / lower_share
  } else {
    lower + upper * (share - lower_share) / (1.0 - lower_share)
  }

  // A share of 1 is at the very end of the last value's interval.
  @low + offset.to_int_clamped(0, @high - @low)
}

// Returns how many of the bin's values are less than this one. It's the inverse of `value_at`.
pub fn Bin.count_below(self, value: Int) -> F64 {
  if value <= @low { return 0.0 }
  if value > @high { return F64(@count) }

  (lower, upper) = @side_widths()
  lower_share = upper / (lower + upper)
  offset = F64(value - @low)
  share = if offset < lower {
    lower_share * offset / lower
  } else {
    lower_share + (1.0 - lower_share) * (offset - lower) / upper
  }

  share * F64(@count)
}

pub type Histogram = List<Bin> where 1 <= it.size <= max_bins

pub fn total(bins: [Bin]) -> Int { bins.sum(bin => bin.count) }

pub fn count_below(bins: [Bin], value: Int) -> F64 { bins.sum(bin => bin.count_below(value)) }

// Returns the value that has `rank` values before it.
pub fn value_at_rank(bins: Histogram, rank: F64) -> Value {
  var left = rank
  for bin in bins {
    if left < F64(bin.count) { return bin.value_at(left / F64(bin.count)) }
    left -= F64(bin.count)
  }

  bins[bins.size - 1].high
}

// Draws from a histogram without replacement, and refills itself when it's empty. Independent draws
// would often miss a rare large value or repeat it, and either would change a heap's peak.
pub type Urn { bins: Histogram, left: List<Int> = [], total_left: Int = 0 }

pub fn Urn.new(take bins: Histogram) -> Urn { Urn { bins } }

pub fn Urn.draw(edit self, edit rng: Rng) -> Value {
  if @total_left == 0 {
    @left = @bins.map(bin => bin.count)
    @total_left = total(@bins)
  }

  var pick = rng.below(@total_left), at = 0
  while pick >= @left[at] {
    pick -= @left[at]
    at += 1
  }

  @left[at] -= 1
  @total_left -= 1
  @bins[at].value_at(rng.float())
}
