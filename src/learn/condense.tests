import ../histogram { Bin, Histogram }
import ./surveying { batch, findings_of }

fn learned(text: Str) -> Model { condense(findings_of(text)) }

fn exactly(value: Int, count: Int) -> Histogram {
  [Bin { low: value, mean: value, high: value, count }]
}

test "a survivor, a family and a mass death each get a cohort" {
  [phase] = learned("a 999 16\n" + batch(10, 16).repeat(100) + batch(25, 16)).phases
    else panic("there's one phase")
  expect phase.families == [Family { group_sizes: exactly(10, 100) }]
  expect phase.cohorts.map(cohort => (cohort.blocks(), cohort.runs))
    == [(1000, 100), (25, 1), (1, 1)]
  expect phase.cohorts[0].fate == :expire(Expiry { due: :after(exactly(5, 1000)), family: 0 })
  expect phase.cohorts[1].fate == :mass_death(1026) and phase.cohorts[2].fate == :survive
}

test "runs that were whole groups are jobs, and those that died with other runs aren't" {
  jobs = learned(batch(10, 16).repeat(100)).phases[0].cohorts
  expect jobs.map(cohort => cohort.job_sizes) == [some(exactly(10, 100))]

  halves = "a 1 16\na 2 16\na 0 16\nf 0\na 3 16\na 4 16\nf 1\nf 2\nf 3\nf 4\n"
  expect learned(halves.repeat(100)).phases[0].cohorts.all(cohort => cohort.job_sizes is none)
}

test "groups of near sizes are one family, and those of far sizes aren't" {
  for (larger, count) in [(9, 1), (40, 2)] {
    text = (batch(3, 8) + batch(7, 8) + batch(larger, 8)).repeat(70)
    expect learned(text).phases.map(phase => phase.families.size) == [count]
  }
}

test "a larger block keeps its own lifetime" {
  text = ("a 999 4096\nf 999\n" + batch(40, 16)).repeat(70)
  for phase in learned(text).phases {
    for cohort in phase.cohorts {
      :expire(Expiry { due: :after([lifetimes]), .. }) = cohort.fate else panic("they all expire")
      expect lifetimes.mean == if cohort.sizes[0].low == 16 { 20 } else { 1 }
    }
  }
}
