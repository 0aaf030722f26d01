// Learns the routines of the blocks that are over one size.
import ../histogram { Histogram }
import ../routine { Change, Choice, Routine, Step, Survivor }
import ../trace { Event }
import ./cells { size_grade }
import ./precision { Precision }
import ./states { Renumbering, States }
import ./tally { Bins, Tally }

pub const max_routines = 32
pub const max_steps = 4096

// More blocks than this are left to the cohorts, where chance matters less the more there are.
const max_live_blocks = 128

type StepKey { from: Size, nominal_size: Int, is_free: Bool }

fn StepKey.renumbered(self, renumbering: Renumbering) -> StepKey {
  nominal_size = renumbering.precision.round(@nominal_size)
  StepKey { ..self, from: renumbering.states[@from], nominal_size }
}

// A freed block's position among those that were alike, at each precision. Rounding makes more
// blocks alike, and by then it's too late to count them.
type Positions = [Int; Precision.all.size]

// A step in the making. It has no waits if all that it did was to open its routine. A block's
// size is added only when it's freed, so that no passing block is given a survivor's.
type StepDraft {
  to: Size,
  times: Tally,
  waits: Tally?,
  positions: List<Tally> = [],  // One for each precision, if it frees a block.
  sizes: Bins = Bins(),
  survivors: List<Survivor> = [],  // These aren't known until the trace ends.
}

fn StepDraft.add_waits(edit self, waits: Tally) { @waits = @waits?.plus(waits) else waits }

fn StepDraft.add_position(edit self, precision: Precision, position: Tally) {
  if edit @positions.get(Int(precision)) is some(earlier) {
    earlier = earlier.plus(position)
  } else {
    @positions.push(position)
  }
}

fn StepDraft.absorb(edit self, other: StepDraft) {
  @times = @times.plus(other.times)
  if other.waits is some(waits) { @add_waits(waits) }
  for at, position in other.positions { @add_position(Precision.all[at], position) }
  @sizes.absorb(other.sizes)
}

// The wait before a routine's first step is kept apart, since it may be far longer than the
// routine.
type RoutineDraft {
  start: Int,
  opening: StepKey,
  opening_wait: Int,
  peak_bytes: Size = 0,
  steps: Map<StepKey, StepDraft> = Map(),
}

// `from` is the state in which it was allocated.
type Member { birth: Int, size: Int, nominal_size: Int, from: Size }

pub type Tracker {
  live: List<Member> = [],  // The oldest is first.
  live_bytes: Size = 0,
  states: States = States(),
  state: Size = 0,
  last_time: Int = 0,
  drafts: List<RoutineDraft> = [],
  step_count: Int = 0,
  time_bits: Int = 0,             // A routine's times differ only in this many low bits.
  precision: Precision = :exact,  // It gets coarser if there are too many steps.
}

pub fn Tracker.new() -> Tracker { Tracker {} }

// Returns false if the blocks are too many or too varied, and then the tracker is of no more use.
pub fn Tracker.observe(edit self, event: Event, now: Int) -> Bool {
  while now >> @time_bits >= max_routines {
    @time_bits += 1
    @refile()
  }

  @record(event, now)
  while @step_count > max_steps {
    if @should_merge_routines() {
      @time_bits += 1
    } else if @precision.coarser() is some(coarser) {
      @precision = coarser
    } else {
      return false
    }

    @refile()
  }

  @live.size <= max_live_blocks
}

// Routines that repeat each other's steps need fewer if they're longer, but they tell less of when
// things happened. That's worth it to keep exact sizes, or else as a last resort.
fn Tracker.should_merge_routines(self) -> Bool {
  kinds = Set.of(@drafts.flat_map(draft => draft.steps.keys())).size
  (@precision is :exact and kinds <= max_steps / 2)
    or (@precision.coarser() is none and kinds <= max_steps)
}

fn Tracker.record(edit self, event: Event, now: Int) {
  :allocate(block) | :free(block) = event
  key = StepKey {
    from: @state,
    nominal_size: @precision.round(block.size),
    is_free: event is :free(_),
  }

  var positions: Positions? = none
  if key.is_free {
    at = @live.partition_point(member => member.birth < block.birth)
    positions = @positions_of(at)
    @step_that_allocated(@live.remove(at)).sizes.add(Tally(block.size), size_grade(block.size))
    @live_bytes -= block.size
  } else {
    @live.push(Member {
      birth: block.birth,
      size: block.size,
      nominal_size: key.nominal_size,
      from: @state,
    })

    @live_bytes += block.size
  }

  wait = now - @last_time
  opens_routine = @drafts.is_empty() or now >> @time_bits != @last_time >> @time_bits
  if opens_routine {
    @drafts.push(RoutineDraft { start: now, opening: key, opening_wait: wait })
  }

  @last_time = now

  edit draft = @drafts[@drafts.size - 1]
  draft.peak_bytes = max(draft.peak_bytes, @live_bytes)

  known = draft.steps.size
  at = draft.steps.position_or_insert(key, StepDraft { to: 0, times: Tally(now), waits: none })
  edit step = draft.steps.value_at(at)
  if at < known {
    step.times = step.times.plus(Tally(now))
  } else {
    step.to = @states.find_or_add(@live.map(member => member.nominal_size))
    @step_count += 1
  }

  if not opens_routine { step.add_waits(Tally(wait)) }
  if positions is some(counts) {
    for precision in Precision.all { step.add_position(precision, Tally(counts[Int(precision)])) }
  }

  @state = step.to
}

fn Tracker.step_that_allocated(self, member: Member) -> edit StepDraft {
  at = @drafts.partition_point(draft => draft.start <= member.birth) - 1
  @drafts[at].steps[
    StepKey { from: member.from, nominal_size: member.nominal_size, is_free: false }
  ]
}

// Leaves 0 for the precisions that have been given up.
fn Tracker.positions_of(self, at: Int) -> Positions {
  var positions = [0; Precision.all.size], alike = 0
  size = @live[at].nominal_size
  for precision in Precision.all[Int(@precision)..] {
    // Once all are alike, they stay so.
    if alike < at {
      unit = precision.unit(size)
      (low, high) = (size.round_up(unit) - unit, size.round_up(unit))
      alike = @live[..at].count(member => low < member.nominal_size <= high)
    }

    positions[Int(precision)] = alike
  }

  positions
}

// Merges the states, steps and routines that can no longer be told apart.
fn Tracker.refile(edit self) {
  renumbering = @states.renumber(@precision)
  @state = renumbering.states[@state]
  for edit member in @live {
    member.nominal_size = @precision.round(member.nominal_size)
    member.from = renumbering.states[member.from]
  }

  for draft in take replace(edit @drafts, []) {
    opening = draft.opening.renumbered(renumbering)
    is_merged =
      @drafts.last() is some(last) and last.start >> @time_bits == draft.start >> @time_bits
    if not is_merged {
      @drafts.push(RoutineDraft { start: draft.start, opening, opening_wait: draft.opening_wait })
    }

    steps = draft.steps.map(
      (key, step) => (
        key.renumbered(renumbering),
        StepDraft { ..step, to: renumbering.states[step.to] },
      )
    )
    edit whole = @drafts[@drafts.size - 1]
    whole.peak_bytes = max(whole.peak_bytes, draft.peak_bytes)
    for (key, step) in take steps {
      if edit whole.steps.get(key) is some(same) {
        same.absorb(step)
      } else {
        whole.steps[key] = step
      }
    }

    if is_merged { whole.steps[opening].add_waits(Tally(draft.opening_wait)) }
  }

  @step_count = @drafts.sum(draft => draft.steps.size)
}

pub fn Tracker.finish(take self) -> List<Routine> {
  // States are numbered as they're found, but a model's frees each have to lead to a lower one.
  @refile()

  for member in copy @live {
    @step_that_allocated(member).survivors.push(Survivor { birth: member.birth, size: member.size })
  }

  @drafts.map(draft => Routine {
    first_state: draft.opening.from,
    peak_bytes: draft.peak_bytes,
    steps: draft.steps.map((key, step) => @describe(draft, key, step)),
  })
}

fn Tracker.describe(self, draft: RoutineDraft, key: StepKey, step: StepDraft) -> Step {
  change: Change = if key.is_free {
    among = @states.count_alike(key.from, key.nominal_size)
    :free(Choice { among, positions: step.positions[Int(@precision)].bin() })
  } else if step.sizes.is_empty() {
    :allocate(draft.stand_in_sizes(key.nominal_size))
  } else {
    :allocate(step.sizes.histogram())
  }

  Step {
    from: key.from,
    to: step.to,
    nominal_size: key.nominal_size,
    times: step.times.bin(),
    waits: (step.waits else Tally(0)).bin(),
    change,
    survivors: if step.survivors.is_empty() { none } else { step.survivors },
  }
}

// A walk may take a step that had only survivors too early for one, and then it needs the size of a
// passing block. That can't happen unless the routine has passing blocks that are alike.
fn RoutineDraft.stand_in_sizes(self, nominal_size: Int) -> Histogram {
  for key, step in @steps {
    if key.nominal_size == nominal_size and not step.sizes.is_empty() {
      return step.sizes.histogram()
    }
  }

  [Tally(nominal_size).bin()]
}
