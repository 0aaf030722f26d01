// How a model describes large blocks.
//
// A heap's peak can depend on just which of a few blocks are live together, and a cohort leaves
// that to chance. So a routine is a state machine. Each state stands for one mix of live large
// blocks, and each step for an allocation or a free that led from one mix to another. Any walk that
// takes each step as often as the original did reaches all of the original's mixes, and no others.
//
// A survivor is a block that the original never freed. The others are called passing blocks.
import ./histogram { Bin, Count, Histogram, Value }

// What the large blocks did in one part of the trace.
pub data Routine {
  first_state: Size,
  peak_bytes: Size,          // The most that they had live after any step.
  last_bytes: Size? = none,  // Only older models have this, and it isn't used.
  steps: List<Step>,
} where not steps.is_empty(), "has no steps"

// A free leads to a lower state, so no walk can go on for long without allocating.
pub data Step {
  from: Size,
  to: Size,
  nominal_size: Value,  // Blocks count as alike if this is. It's their size, maybe rounded up.
  times: Bin,           // When it was taken, and how often.
  waits: Bin,           // The time since the step before.
  change: Change,
  survivors: List<Survivor>? = none,  // Those of its blocks that were never freed, oldest first.
}
  where change is :allocate(_) or to < from, "has to lead to a lower state if it frees a block",
    (survivors?.size else 0) <= if change is :allocate(_) { times.count } else { 0 },
    "has more survivors than blocks"

// Each round has all of these, at just these sizes. A step's `sizes` are for its other blocks.
pub data Survivor { birth: Value, size: Value }

pub type Change = allocate(sizes: Histogram) | free(Choice)

// Which block is freed, counting from the oldest of those that are alike.
pub data Choice { among: Count, positions: Bin }
  where positions.high < among, "chooses a block that's missing"

pub fn Routine.blocks(self) -> i128 {
  @steps.sum(step => i128(if step.change is :allocate(_) { step.times.count } else { 0 }))
}

pub fn Routine.survivor_count(self) -> Int { @steps.sum(step => step.survivor_count()) }

pub fn Routine.passing_count(self) -> Int { Int(@blocks()) - @survivor_count() }

pub fn Step.survivor_count(self) -> Size { @survivors?.size else 0 }

pub fn count_blocks(routines: [Routine]) -> i128 { routines.sum(plan => plan.blocks()) }
