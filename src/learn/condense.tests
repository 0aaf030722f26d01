import ../helpers { exactly, findings_of }
import ../workloads { batch }

fn condensed(text: Str) -> Model { condense(findings_of(text)) }

test "a survivor, a family and a mass death each get a cohort" {
  [phase] = condensed("a 999 16\n" + batch([16; 10]).repeat(100) + batch([16; 25])).phases
    else panic("there's one phase")
  expect phase.families == [Family { group_sizes: [exactly(10, 100)] }]
  expect phase.cohorts.map(cohort => (cohort.blocks(), cohort.runs))
    == [(1000, 100), (25, 1), (1, 1)]
  expect phase.cohorts[0].fate == :expire(Expiry { due: :after([exactly(5, 1000)]), family: 0 })
  expect phase.cohorts[1].fate == :mass_death(1026) and phase.cohorts[2].fate == :survive
}

test "runs that were whole groups are jobs, and those that died with other runs aren't" {
  jobs = condensed(batch([16; 10]).repeat(100)).phases[0].cohorts
  expect jobs.map(cohort => cohort.job_sizes) == [some([exactly(10, 100)])]

  halves = "a 1 16\na 2 16\na 0 16\nf 0\na 3 16\na 4 16\nf 1\nf 2\nf 3\nf 4\n"
  expect condensed(halves.repeat(100)).phases[0].cohorts.all(cohort => cohort.job_sizes is none)
}

test "groups of near sizes are one family, and those of far sizes aren't" {
  for (larger, count) in [(9, 1), (40, 2)] {
    text = (batch([8; 3]) + batch([8; 7]) + batch(List.filled(larger, 8))).repeat(70)
    expect condensed(text).phases.map(phase => phase.families.size) == [count]
  }
}

test "a larger block keeps its own lifetime" {
  text = ("a 999 4096\nf 999\n" + batch([16; 40])).repeat(70)
  for phase in condensed(text).phases {
    for cohort in phase.cohorts {
      :expire(Expiry { due: :after([lifetimes]), .. }) = cohort.fate else panic("they all expire")
      expect lifetimes.mean == if cohort.sizes[0].low == 16 { 20 } else { 1 }
    }
  }
}
