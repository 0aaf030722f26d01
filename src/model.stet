// The model: all that leaves the company. It's saved as JSON, so that they can read it first.
//
// Time is counted in allocations. A block's birth is the number of allocations before it, and its
// death is the number before its free, so the shortest lifetime is 1.
import json { Json }
import ./histogram { Count, Histogram, Value }
import ./measures { Measures }
import ./routine { Routine }

// A lifetime is long if this many of them would fill the trace.
pub const long_lives_per_trace = 16

// Each block is in one cohort of a phase, or else in one routine. The measures are only for judging
// a workload, and play no part in making one.
pub data Model { phases: List<Phase>, routines: List<Routine>? = none, measures: Measures? = none }
  where 1 <= count_blocks(phases) + routine.count_blocks(routines else []) <= histogram.max_value,
    "must have from 1 to 2^48 blocks"

// A stretch of the trace in which the mix of sizes and lifetimes stays about the same.
pub data Phase { start: Value, families: List<Family>, cohorts: List<Cohort> }
  where cohorts.all(cohort => cohort.fits(families.size)), "has a cohort whose family is missing"

// Group deaths of about the same size. A group is the blocks that are freed with no allocation
// between them.
pub data Family { group_sizes: Histogram }
  where group_sizes.all(bin => bin.low >= 1), "has an empty group"

// Blocks that were born in one phase, and that die in the same way. A job is a run that was about a
// whole group by itself, so it needs no other blocks of its family to die with.
pub data Cohort {
  births: Histogram,
  runs: Count,  // How many stretches of consecutive allocations they came in.
  sizes: Histogram,
  fate: Fate,
  job_sizes: JobSizes? = none,  // If the runs were jobs, how many blocks they had.
}

pub type JobSizes = Histogram where it.all(bin => bin.low >= 1), "has an empty job"

pub type Fate =
  | survive            // They're never freed.
  | mass_death(Value)  // They're all freed at this moment, and maybe other cohorts are too.
  | expire(Expiry)

pub data Expiry {
  due: Due,
  family: Size?,  // A position in the phase's list, or none if they die alone.
}

pub type Due =
  | after(lifetimes: Histogram)
  | during(deaths: Histogram)  // For blocks that live through much of the trace.

pub Model is Json { is_saved = true }

pub fn Model.allocations(self) -> Count {
  Int(count_blocks(@phases) + routine.count_blocks(@routines else []))
}

// Returns their moments, in order.
pub fn Model.mass_deaths(self) -> List<Int> {
  var moments = Set<Int>()
  for phase in @phases {
    for cohort in phase.cohorts {
      if cohort.fate is :mass_death(moment) { moments.add(moment) }
    }
  }

  moments.keys().sorted()
}

pub fn Cohort.blocks(self) -> Int { histogram.total(@births) }

pub fn Cohort.family(self) -> Size? {
  if @fate is :expire(expiry) { expiry.family } else { none }
}

fn Cohort.fits(self, family_count: Size) -> Bool {
  if @family() is some(family) { family < family_count } else { true }
}

fn count_blocks(phases: [Phase]) -> i128 {
  phases.sum(phase => phase.cohorts.sum(cohort => i128(cohort.blocks())))
}

// Each phase, cohort, routine and step starts a line. So do the measures, and each heap's.
pub fn encode(model: Model) -> Text {
  var text = json.encode(model)
  for opening in [
    `{"start"`,
    `{"births"`,
    `{"first_state"`,
    `{"from"`,
    `"measures"`,
    `"first_fit"`,
    `"size_class"`,
  ] {
    text = text.replace(opening, "\n{opening}")
  }

  text + "\n"
}

pub fn decode(bytes: [u8]) -> Model { json.decode_strict<Model>(bytes) }
