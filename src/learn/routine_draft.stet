// A routine in the making, and how it becomes one of the model's.
import ../histogram { Histogram }
import ../routine { Change, Choice, Routine, Step, Survivor }
import ./cells { size_grade }
import ./precision { Precision }
import ./states { Renumbering, States }
import ./tally { Bins, Tally }

pub data StepKey { from: Size, nominal_size: Int, is_free: Bool }

pub fn StepKey.renumbered(self, renumbering: Renumbering) -> StepKey {
  nominal_size = renumbering.precision.round(@nominal_size)
  StepKey { ..self, from: renumbering.states[@from], nominal_size }
}

// A freed block's position among those that were alike, at each precision. Rounding makes more
// blocks alike, and by then it's too late to count them.
pub type Positions = [Int; Precision.all.size]

// One time that a step was taken.
pub data Use {
  time: Int,
  wait: Int?,  // It's none if this opened the routine.
  live_bytes: Size,
  positions: Positions?,  // They're none if this allocated.
}

// A step in the making. It has no waits if all that it did was to open its routine.
type StepDraft {
  to: Size,
  times: Tally,
  waits: Tally? = none,
  positions: List<Tally> = [],  // One for each precision, if it frees a block.
  sizes: Bins = Bins(),
  survivors: List<Survivor> = [],
}

fn StepDraft.add_waits(edit self, waits: Tally) { @waits = @waits?.plus(waits) else waits }

fn StepDraft.add_position(edit self, precision: Precision, position: Tally) {
  if edit @positions.get(Int(precision)) is some(earlier) {
    earlier = earlier.plus(position)
  } else {
    @positions.push(position)
  }
}

fn StepDraft.absorb(edit self, other: StepDraft) {
  @times = @times.plus(other.times)
  if other.waits is some(waits) { @add_waits(waits) }
  for at, position in other.positions { @add_position(Precision.all[at], position) }
  @sizes.absorb(other.sizes)
}

// The wait before a routine's first step is kept apart, since it may be far longer than the
// routine.
pub type RoutineDraft {
  pub readonly start: Int,
  opening: StepKey,
  opening_wait: Int,
  peak_bytes: Size = 0,
  steps: Map<StepKey, StepDraft> = Map(),
}

pub fn RoutineDraft.new(start: Int, opening: StepKey, opening_wait: Int) -> RoutineDraft {
  RoutineDraft { start, opening, opening_wait }
}

pub fn RoutineDraft.step_keys(self) -> List<StepKey> { @steps.keys() }

pub fn RoutineDraft.step_count(self) -> Size { @steps.size }

// Returns the state that the step leads to. That's slow to find, so it's asked only of a new step.
pub fn RoutineDraft.add_use(edit self, key: StepKey, used: Use, find_state: fn() -> Size) -> Size {
  @peak_bytes = max(@peak_bytes, used.live_bytes)

  known = @steps.size
  at = @steps.position_or_insert(key, StepDraft { to: 0, times: Tally(used.time) })
  edit step = @steps.value_at(at)
  if at < known { step.times = step.times.plus(Tally(used.time)) } else { step.to = find_state() }

  if used.wait is some(wait) { step.add_waits(Tally(wait)) }
  if used.positions is some(positions) {
    for precision in Precision.all {
      step.add_position(precision, Tally(positions[Int(precision)]))
    }
  }

  step.to
}

// Call this only once the block is freed, so that no passing block is given a survivor's size.
pub fn RoutineDraft.add_passing_size(edit self, allocated_by: StepKey, size: Int) {
  @steps[allocated_by].sizes.add(Tally(size), size_grade(size))
}

// Call this only once the trace has ended, and there's nothing more to merge.
pub fn RoutineDraft.add_survivor(edit self, allocated_by: StepKey, survivor: Survivor) {
  @steps[allocated_by].survivors.push(survivor)
}

// Merges the steps that can no longer be told apart.
pub fn RoutineDraft.renumbered(self, renumbering: Renumbering) -> RoutineDraft {
  var draft = RoutineDraft(@start, @opening.renumbered(renumbering), @opening_wait)
  draft.add_steps_of(self, renumbering)
  draft
}

// Adds the routine that came next, which still has the old numbers.
pub fn RoutineDraft.absorb(edit self, next: RoutineDraft, renumbering: Renumbering) {
  @add_steps_of(next, renumbering)
  @steps[next.opening.renumbered(renumbering)].add_waits(Tally(next.opening_wait))
}

fn RoutineDraft.add_steps_of(edit self, other: RoutineDraft, renumbering: Renumbering) {
  @peak_bytes = max(@peak_bytes, other.peak_bytes)
  for old_key, step in other.steps {
    key = old_key.renumbered(renumbering)
    if edit @steps.get(key) is some(same) {
      same.absorb(step)
    } else {
      @steps[key] = StepDraft { ..step, to: renumbering.states[step.to] }
    }
  }
}

pub fn RoutineDraft.describe(self, known: States, precision: Precision) -> Routine {
  steps = @steps.map((key, step) => Step {
    from: key.from,
    to: step.to,
    nominal_size: key.nominal_size,
    times: step.times.bin(),
    waits: (step.waits else Tally(0)).bin(),
    change: @describe_change(key, known, precision),
    survivors: if step.survivors.is_empty() { none } else { step.survivors },
  })

  Routine { first_state: @opening.from, peak_bytes: @peak_bytes, steps }
}

fn RoutineDraft.describe_change(self, key: StepKey, known: States, precision: Precision) -> Change {
  step = @steps[key]
  if key.is_free {
    among = known.count_alike(key.from, key.nominal_size)
    :free(Choice { among, positions: step.positions[Int(precision)].bin() })
  } else if step.sizes.is_empty() {
    :allocate(@stand_in_sizes(key.nominal_size))
  } else {
    :allocate(step.sizes.histogram())
  }
}

// A walk may take a step that had only survivors too early for one, and then it needs the size of a
// passing block. That can't happen unless the routine has passing blocks that are alike.
fn RoutineDraft.stand_in_sizes(self, nominal_size: Int) -> Histogram {
  for key, step in @steps {
    if key.nominal_size == nominal_size and not step.sizes.is_empty() {
      return step.sizes.histogram()
    }
  }

  [Tally(nominal_size).bin()]
}
