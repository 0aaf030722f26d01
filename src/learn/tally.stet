// Summaries of values that can be merged, and how they become a histogram with few bins.
import ../histogram { Bin, Histogram, Value }

// Bins that are this alike are merged even if there's room for both.
const negligible_share = 0.01

pub data Tally { low: Value, high: Value, sum: F64, weight: F64 } where low <= high

pub fn Tally.new(value: Value, weight: F64 = 1.0) -> Tally {
  Tally { low: value, high: value, sum: F64(value) * weight, weight }
}

pub fn Tally.plus(self, other: Tally) -> Tally {
  Tally {
    low: min(@low, other.low),
    high: max(@high, other.high),
    sum: @sum + other.sum,
    weight: @weight + other.weight,
  }
}

// Rounding errors in the sum can put the quotient just outside the range.
pub fn Tally.mean(self) -> Value { (@sum / @weight).round().to_int_clamped(@low, @high) }

// A weight under a half, such as one phase's part of a group, still counts as one.
pub fn Tally.bin(self) -> Bin {
  count = @weight.round().to_int() else panic("a weight is at most the number of blocks")
  Bin { low: @low, mean: @mean(), high: @high, count: max(count, 1) }
}

// A histogram in the making, which has a bin for each key.
pub type Bins { tallies: Map<(Int, Int), Tally> = Map() }

pub fn Bins.new() -> Bins { Bins {} }

pub fn Bins.add(edit self, values: Tally, key: Int, subkey: Int = 0) {
  if edit @tallies.get((key, subkey)) is some(bin) {
    bin = bin.plus(values)
  } else {
    @tallies[(key, subkey)] = values
  }
}

pub fn Bins.absorb(edit self, other: Bins) {
  for (key, subkey), values in other.tallies { @add(values, key, subkey) }
}

pub fn Bins.is_empty(self) -> Bool { @tallies.is_empty() }

pub fn Bins.weight(self) -> F64 { @tallies.values().sum(values => values.weight) }

pub fn Bins.histogram(self) -> Histogram { @tallies.map((_, values) => values.bin()) }

pub fn Bins.summary(self, max_bins: Int) -> Histogram {
  claim result.size <= max(max_bins, 1)

  summarize(@tallies.values(), max_bins)
}

// Merges neighbors until there are at most `max_bins`, each time choosing the pair whose merge
// changes the distribution least. So common values keep bins of their own, and gaps stay empty.
fn summarize(take tallies: List<Tally>, max_bins: Int) -> Histogram {
  require not tallies.is_empty()
  claim result.size <= max(max_bins, 1)

  tallies.sort_by_int(tally => tally.mean())
  var errors = List.filled_by(tallies.size - 1, at => merge_error(tallies[at], tallies[at + 1]))
  while errors.find_min_by(error => error) is some(at) {
    merged = tallies[at].plus(tallies[at + 1])
    if tallies.size <= max_bins and errors[at] > negligible_share * merged.weight { break }

    tallies[at] = merged
    _ = tallies.remove(at + 1)
    _ = errors.remove(at)
    for near in max(at - 1, 0)..min(at + 1, errors.size) {
      errors[near] = merge_error(tallies[near], tallies[near + 1])
    }
  }

  tallies.map(tally => tally.bin())
}

// Returns the most values that a merge would move across an edge or a mean.
fn merge_error(first: Tally, second: Tally) -> F64 {
  (lower, upper, merged) = (first.bin(), second.bin(), first.plus(second).bin())
  var worst = 0.0
  for value in [lower.mean, lower.high + 1, upper.low, upper.mean] {
    moved = lower.count_below(value) + upper.count_below(value) - merged.count_below(value)
    worst = max(worst, moved.abs())
  }

  worst
}
