// Judges the workloads of several seeds against a model's measures, and finds the best.
import ./comparison { Comparison, Measure, Tolerance }
import ./generate/generator
import ./measure_kind { MeasureKind, measure_kinds }
import ./model { Model }
import ./replay { Replay, Usage }
import ./trace

pub type Seed = Int where 1 <= it <= 100

// Seed 1's is first.
pub type Comparisons = List<Comparison> where 1 <= it.size <= 100

pub data RefusedWorkload { seed: Seed, problem: trace.Problem }

pub RefusedWorkload is Shown {
  fn text(self) -> LogLine { "the workload of seed {@seed}: {@problem.message}" }
}

pub fn try_seeds(
  recipe: Model,
  original: Usage,
  last_seed: Seed,
  allocations: Size,
  tolerance: Tolerance,
) -> Comparisons uses nothing {
  require allocations > 0

  claim if succeeds { result.size == last_seed }
  claim if succeeds {
    every at in 0..last_seed { is_outcome(result[at], original, at + 1, tolerance) }
  }

  claim before generator.generate(played, _, length, skipped, _) {
    played == recipe and length == allocations and skipped == 0
  }

  var compared = List<Comparison>()
  for seed in 1..last_seed + 1 {
    compared.push(
      comparison.compare(original, measure_workload(recipe, seed, allocations), tolerance)
    )
  }

  compared
}

// Reads the generator's own text, a piece at a time, so this sees just what `check` would.
fn measure_workload(recipe: Model, seed: Seed, allocations: Size) -> Usage {
  claim if succeeds { result.allocations == allocations }
  claim before generator.generate(_, drawn, _, _, _) { drawn == seed }

  var reader = trace.Reader(), heaps = Replay()
  generator.generate(
    recipe,
    u64(seed),
    allocations,
    skipped: 0,
    piece => for line in piece.split('\n') {
      if reader.read_line(line) is some(event) { heaps.apply(event) }
    },
  ) catch problem {
    fail RefusedWorkload { seed, problem }
  }

  if reader.totals.allocations != allocations { panic("each allocation was read") }
  heaps.usage(reader.totals)
}

// A difference as it's shown, in hundredths of a percent. It's none if it's infinite.
pub type Difference = i128?

fn difference_of(measure: Measure) -> Difference {
  comparison.difference(measure.unit, measure.original, measure.imitation)
}

fn rank(difference: Difference) -> (Bool, i128) { (difference is none, difference else 0) }

fn least(differences: [Difference]) -> Difference {
  claim differences.has(result) and every other in differences { is_at_most(result, other) }

  differences[differences.find_min_by(rank) else panic("there's a difference")]
}

fn greatest(differences: [Difference]) -> Difference {
  claim differences.has(result) and every other in differences { is_at_most(other, result) }

  differences[differences.find_max_by(rank) else panic("there's a difference")]
}

// How all the seeds did on one measure.
pub data Summary { closest: Difference, furthest: Difference, mismatches: Int }

pub fn summarize(compared: Comparisons, kind: MeasureKind) -> Summary {
  claim every one in compared {
    is_at_most(result.closest, shown(one, kind)) and is_at_most(shown(one, kind), result.furthest)
  }

  claim any one in compared { shown(one, kind) == result.closest }
  claim any one in compared { shown(one, kind) == result.furthest }
  claim result.mismatches == compared.count(one => one.measure(kind).is_mismatch)

  found = compared.map(each_seed => each_seed.measure(kind))
  differences = found.map(difference_of)
  Summary {
    closest: least(differences),
    furthest: greatest(differences),
    mismatches: found.count(measure => measure.is_mismatch),
  }
}

fn greatest_difference(compared: Comparison) -> Difference {
  claim every kind in measure_kinds { is_at_most(shown(compared, kind), result) }
  claim any kind in measure_kinds { shown(compared, kind) == result }

  greatest(measure_kinds.map(kind => difference_of(compared.measure(kind))))
}

pub fn best_seed(compared: Comparisons) -> Seed {
  claim result <= compared.size
  claim every at, other in compared {
    if at + 1 < result {
      is_better(compared[result - 1], other)
    } else {
      not is_better(other, compared[result - 1])
    }
  }

  // Nobody is sent to a seed that fails, when one that was tried would pass.
  claim if compared.any(one => one.mismatch_count() == 0) {
    compared[result - 1].mismatch_count() == 0
  }

  best = compared.find_min_by(one => (one.mismatch_count(), rank(greatest_difference(one))))
  1 + (best else panic("there's a seed"))
}

spec fn is_outcome(compared: Comparison, original: Usage, seed: Int, tolerance: Tolerance) -> Bool {
  any measure_workload(_, measured, _) returned usage {
    measured == seed and compared == comparison.compare(original, usage, tolerance)
  }
}

spec fn is_at_most(first: Difference, second: Difference) -> Bool {
  second is none or (first is some(low) and second is some(high) and low <= high)
}

spec fn shown(compared: Comparison, kind: MeasureKind) -> Difference {
  measure = compared.measure(kind)
  comparison.difference(measure.unit, measure.original, measure.imitation)
}

spec fn is_better(first: Comparison, second: Comparison) -> Bool {
  first.mismatch_count() < second.mismatch_count()
    or (first.mismatch_count() == second.mismatch_count()
      and not is_at_most(greatest_difference(second), greatest_difference(first)))
}
