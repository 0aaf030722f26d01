// Draws one cohort's births, sizes and lifetimes.
import random { Rng }
import ../histogram { Histogram, Urn }
import ../model { Cohort }

pub type Source {
  births: Histogram,
  sizes: Urn,
  pub ending: Ending,
  count: Int,
  ranks_per_block: F64,  // How many of the original's blocks each of these stands for.
  born: Int = 0,
  runs_left: Int,
}

// A cohort's Fate, ready to draw from.
pub type Ending = survive | mass_death(Int) | expire(Lifetimes)
pub type Lifetimes = after(Urn) | during(Urn)

// Consecutive allocations. `start` is a time in the original trace.
pub data Run { start: Int, length: Int }

pub fn Source.new(cohort: Cohort, count: Int) -> Source {
  require 1 <= count <= cohort.blocks()

  runs =
    cohort.runs.mul_div(count, cohort.blocks(), :ceiling) else panic("a share of the runs fits")
  Source {
    births: cohort.births,
    sizes: Urn(cohort.sizes),
    ending: match cohort.fate {
      :survive => :survive
      :mass_death(moment) => :mass_death(moment)
      :expire(expiry) => match expiry.due {
        :after(lifetimes) => :expire(:after(Urn(lifetimes)))
        :during(deaths) => :expire(:during(Urn(deaths)))
      }
    },
    count,
    ranks_per_block: F64(cohort.blocks()) / F64(count),
    runs_left: min(runs, count),
  }
}

// The runs' lengths add up to exactly `count`. Each starts somewhere in its own share of the
// births, so the number born so far never drifts from the original's.
pub fn Source.next_run(edit self, edit rng: Rng) -> Run? {
  if @runs_left == 0 { return none }
  length = draw_run_length(@count - @born, @runs_left, edit rng)
  rank = (F64(@born) + rng.float() * F64(length)) * @ranks_per_block
  @born += length
  @runs_left -= 1
  Run { start: histogram.value_at_rank(@births, rank), length }
}

// Returns from 1 to about twice the mean, with that mean.
fn draw_run_length(blocks: Int, runs: Int, edit rng: Rng) -> Int {
  require 1 <= runs <= blocks <= histogram.max_value

  // There's a block left for each of the other runs, and the last run takes all that remain.
  claim 1 <= result <= blocks - (runs - 1)
  claim if runs == 1 { result == blocks }

  if runs == 1 { return blocks }
  spare = blocks - runs
  1 + (rng.below(2 * spare + 1) + rng.below(runs)) / runs
}

pub fn Source.draw_size(edit self, edit rng: Rng) -> Size { @sizes.draw(edit rng) }

// `birth` is a time in the original trace. A cohort's births and deaths can overlap, and a block
// that draws a death before its birth gets the shortest life.
pub fn Lifetimes.draw(edit self, birth: Int, edit rng: Rng) -> Int {
  match edit self {
    :after(lifetimes) => lifetimes.draw(edit rng)
    :during(deaths) => max(deaths.draw(edit rng) - birth, 1)
  }
}
