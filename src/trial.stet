// Judges the workloads of several seeds against a model's measures, and finds the best.
import ./comparison { Comparison, Measure, Tolerance }
import ./generate/generator
import ./model { Model }
import ./replay { Replay, Usage }
import ./trace

pub type Seed = Int where 1 <= it <= 100

// Seed 1's is first.
pub type Comparisons = List<Comparison> where 1 <= it.size <= 100

pub data RefusedWorkload { seed: Seed, problem: trace.Problem }

pub RefusedWorkload is Shown {
  fn text(self) -> LogLine { "the workload of seed {@seed}: {@problem.message}" }
}

pub fn try_seeds(
  recipe: Model,
  original: Usage,
  last_seed: Seed,
  allocations: Size,
  tolerance: Tolerance,
) -> Comparisons uses nothing {
  require allocations > 0

  var compared = List<Comparison>()
  for seed in 1..last_seed + 1 {
    compared.push(
      comparison.compare(original, measure_workload(recipe, seed, allocations), tolerance)
    )
  }

  compared
}

// Reads the generator's own text, a piece at a time, so this sees just what `check` would.
fn measure_workload(recipe: Model, seed: Seed, allocations: Size) -> Usage {
  var reader = trace.Reader(), heaps = Replay()
  generator.generate(
    recipe,
    u64(seed),
    allocations,
    piece => for line in piece.split('\n') {
      if reader.read_line(line) is some(event) { heaps.apply(event) }
    },
  ) catch problem {
    fail RefusedWorkload { seed, problem }
  }

  if reader.totals.allocations != allocations { panic("each allocation was read") }
  heaps.usage(reader.totals)
}

// A difference as it's shown, in hundredths of a percent. It's none if it's infinite.
pub type Difference = i128?

fn difference_of(measure: Measure) -> Difference {
  comparison.difference(measure.unit, measure.original, measure.imitation)
}

fn rank(difference: Difference) -> (Bool, i128) { (difference is none, difference else 0) }

fn least(differences: [Difference]) -> Difference {
  differences[differences.find_min_by(rank) else panic("there's a difference")]
}

fn greatest(differences: [Difference]) -> Difference {
  differences[differences.find_max_by(rank) else panic("there's a difference")]
}

// How all the seeds did on one measure.
pub data Spread { closest: Difference, furthest: Difference, mismatches: Int }

// `at` is the measure's position in a comparison's list.
pub fn spread(compared: Comparisons, at: Int) -> Spread {
  found = compared.map(each_seed => each_seed.list()[at])
  differences = found.map(difference_of)
  Spread {
    closest: least(differences),
    furthest: greatest(differences),
    mismatches: found.count(measure => measure.is_mismatch),
  }
}

pub fn best_seed(compared: Comparisons) -> Seed {
  best = compared.find_min_by(
    one => (one.mismatch_count(), rank(greatest(one.list().map(difference_of))))
  )
  1 + (best else panic("there's a seed"))
}
