// Draws one cohort's births, sizes and lifetimes.
import random { Rng }
import ../histogram { Histogram, Urn }
import ../model { Cohort }

const min_batches = 16
const max_runs_per_batch = 4096

pub type Source {
  births: Histogram,
  sizes: Urn,
  job_sizes: Urn?,
  pub fate: FateDraws,
  count: Int,
  ranks_per_block: F64,  // How many of the original's blocks each of these stands for.
  stops: List<Int>,      // How many of these are born before each mass death, in order.
  born: Int = 0,
  runs_left: Int,
  runs_per_batch: Int,
  planned: List<Run> = [],  // The next one is last. `born` and `runs_left` treat these as done.
}

// A cohort's Fate, ready to draw from.
pub type FateDraws = survive | mass_death(Int) | expire(Lifetimes)
pub type Lifetimes = after(Urn) | during(Urn)

// Consecutive allocations. `middle` is the time of the middle one in the original trace.
pub data Run { middle: Int, length: Int }

// `mass_deaths` has the moments of all the model's mass deaths, in order.
pub fn Source.new(cohort: Cohort, count: Int, mass_deaths: [Int]) -> Source {
  require 1 <= count <= cohort.blocks()

  runs =
    cohort.runs.mul_div(count, cohort.blocks(), :ceiling) else panic("a share of the runs fits")
  ranks_per_block = F64(cohort.blocks()) / F64(count)
  stops = mass_deaths.map(moment => {
    born = histogram.count_below(cohort.births, moment) / ranks_per_block
    born.round().to_int() else panic("it's at most the count")
  })

  Source {
    births: cohort.births,
    sizes: Urn(cohort.sizes),
    job_sizes: cohort.job_sizes.map(bins => Urn(bins)),
    fate: match cohort.fate {
      :survive => :survive
      :mass_death(moment) => :mass_death(moment)
      :expire(expiry) => match expiry.due {
        :after(lifetimes) => :expire(:after(Urn(lifetimes)))
        :during(deaths) => :expire(:during(Urn(deaths)))
      }
    },
    count,
    ranks_per_block,
    stops,
    runs_left: min(runs, count),
    runs_per_batch: min(runs.ceil_div(min_batches), max_runs_per_batch),
  }
}

// The runs' lengths add up to exactly `count`.
pub fn Source.next_run(edit self, edit rng: Rng) -> Run? {
  if @planned.is_empty() { @plan_batch(edit rng) }
  @planned.pop()
}

// A batch's runs come at independent times within its share of the births. Evenly spaced runs
// would lack the chance clusters that make a heap's peaks and holes, and with no batches the number
// born so far would drift from the original's.
//
// A run is played all at once, so a batch ends at a mass death, even if that cuts a run in two.
fn Source.plan_batch(edit self, edit rng: Rng) {
  first = @born
  stop = @stops.first_where(born => born > first) else @count
  while @born < stop and @planned.size < @runs_per_batch {
    drawn = if edit @job_sizes is some(lengths) {
      lengths.draw(edit rng)
    } else {
      draw_run_length(@count - @born, @runs_left, edit rng)
    }

    length = min(drawn, stop - @born)
    @planned.push(Run { middle: 0, length })
    @born += length
    if length == drawn { @runs_left -= 1 }
  }

  // Each run lies wholly within the batch.
  for edit run in @planned {
    places = @born - first - run.length + 1
    rank = (F64(first + run.length / 2) + rng.float() * F64(places)) * @ranks_per_block
    run.middle = histogram.value_at_rank(@births, rank)
  }

  @planned.sort_by_int(run => -run.middle)
}

// Returns from 1 to about twice the mean, with that mean.
fn draw_run_length(blocks: Int, runs: Int, edit rng: Rng) -> Int {
  require 1 <= runs <= blocks <= histogram.max_value

  // There's a block left for each of the other runs, and the last run takes all that remain.
  claim 1 <= result <= blocks - (runs - 1)
  claim if runs == 1 { result == blocks }

  if runs == 1 { return blocks }
  spare = blocks - runs
  1 + (rng.below(2 * spare + 1) + rng.below(runs)) / runs
}

pub fn Source.draw_size(edit self, edit rng: Rng) -> Size { @sizes.draw(edit rng) }

// `birth` is a time in the original trace. A cohort's births and deaths can overlap, and a block
// that draws a death before its birth gets the shortest life.
pub fn Lifetimes.draw(edit self, birth: Int, edit rng: Rng) -> Int {
  match edit self {
    :after(lifetimes) => lifetimes.draw(edit rng)
    :during(deaths) => max(deaths.draw(edit rng) - birth, 1)
  }
}
