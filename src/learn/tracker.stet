// Learns the routines of the blocks that are over one size.
import ../routine { Routine, Survivor }
import ../trace { Block, Event }
import ./precision { Precision }
import ./routine_draft { Positions, RoutineDraft, StepKey, Use }
import ./states { States }

pub const max_routines = 32
pub const max_steps = 4096

// More blocks than this are left to the cohorts, where chance matters less the more there are.
const max_live_blocks = 128

type Member { birth: Int, size: Int, allocated_by: StepKey }

fn Member.nominal_size(self) -> Int { @allocated_by.nominal_size }

pub type Tracker {
  live: List<Member> = [],  // The oldest is first.
  live_bytes: Size = 0,
  states: States = States(),
  state: Size = 0,
  last_time: Int = 0,
  drafts: List<RoutineDraft> = [],
  step_count: Int = 0,
  time_bits: Int = 0,             // A routine's times differ only in this many low bits.
  precision: Precision = :exact,  // It gets coarser if there are too many steps.
}

pub fn Tracker.new() -> Tracker { Tracker {} }

// Returns false if the blocks are too many or too varied, and then the tracker is of no more use.
pub fn Tracker.observe(edit self, event: Event, now: Int) -> Bool {
  while now >> @time_bits >= max_routines {
    @time_bits += 1
    @refile()
  }

  match event {
    :allocate(block) => @allocate(block, now)
    :free(block) => @free(block, now)
  }

  while @step_count > max_steps {
    if @should_merge_routines() {
      @time_bits += 1
    } else if @precision.coarser() is some(coarser) {
      @precision = coarser
    } else {
      return false
    }

    @refile()
  }

  @live.size <= max_live_blocks
}

// Routines that repeat each other's steps need fewer if they're longer, but they tell less of when
// things happened. That's worth it to keep exact sizes, or else as a last resort.
fn Tracker.should_merge_routines(self) -> Bool {
  kinds = Set.of(@drafts.flat_map(draft => draft.step_keys())).size
  (@precision is :exact and kinds <= max_steps / 2)
    or (@precision.coarser() is none and kinds <= max_steps)
}

fn Tracker.allocate(edit self, block: Block, now: Int) {
  key = StepKey { from: @state, nominal_size: @precision.round(block.size), is_free: false }
  @live.push(Member { birth: block.birth, size: block.size, allocated_by: key })
  @live_bytes += block.size
  @take_step(key, now, positions: none)
}

fn Tracker.free(edit self, block: Block, now: Int) {
  at = @live.partition_point(member => member.birth < block.birth)
  positions = @positions_of(at)
  freed = @live.remove(at)
  @live_bytes -= freed.size
  @draft_at(freed.birth).add_passing_size(freed.allocated_by, freed.size)

  key = StepKey { from: @state, nominal_size: freed.nominal_size(), is_free: true }
  @take_step(key, now, positions)
}

// Call this once the live blocks are as the step left them.
fn Tracker.take_step(edit self, key: StepKey, now: Int, positions: Positions?) {
  wait = now - @last_time
  opens_routine = @drafts.is_empty() or not @is_one_routine(@last_time, now)
  if opens_routine { @drafts.push(RoutineDraft(now, key, wait)) }
  @last_time = now

  used = Use {
    time: now,
    wait: if opens_routine { none } else { wait },
    live_bytes: @live_bytes,
    positions,
  }

  edit draft = @drafts[@drafts.size - 1]
  steps_before = draft.step_count()
  @state = draft.add_use(key, used, () => @states.find_or_add(@live.map(Member.nominal_size)))
  @step_count += draft.step_count() - steps_before
}

fn Tracker.is_one_routine(self, earlier: Int, later: Int) -> Bool {
  earlier >> @time_bits == later >> @time_bits
}

fn Tracker.draft_at(self, time: Int) -> edit RoutineDraft {
  @drafts[@drafts.partition_point(draft => draft.start <= time) - 1]
}

// Leaves 0 for the precisions that have been given up.
fn Tracker.positions_of(self, at: Int) -> Positions {
  var positions = [0; Precision.all.size], alike = 0
  size = @live[at].nominal_size()
  for precision in Precision.all[Int(@precision)..] {
    // Once all are alike, they stay so.
    if alike < at {
      unit = precision.unit(size)
      (low, high) = (size.round_up(unit) - unit, size.round_up(unit))
      alike = @live[..at].count(member => low < member.nominal_size() <= high)
    }

    positions[Int(precision)] = alike
  }

  positions
}

// Merges the states, steps and routines that can no longer be told apart.
fn Tracker.refile(edit self) {
  renumbering = @states.renumber(@precision)
  @state = renumbering.states[@state]
  for edit member in @live {
    member.allocated_by = member.allocated_by.renumbered(renumbering)
  }

  for draft in replace(edit @drafts, []) {
    if @drafts.last() is some(last) and @is_one_routine(last.start, draft.start) {
      @drafts[@drafts.size - 1].absorb(draft, renumbering)
    } else {
      @drafts.push(draft.renumbered(renumbering))
    }
  }

  @step_count = @drafts.sum(draft => draft.step_count())
}

pub fn Tracker.finish(take self) -> List<Routine> {
  // States are numbered as they're found, but a model's frees each have to lead to a lower one.
  @refile()

  for member in copy @live {
    survivor = Survivor { birth: member.birth, size: member.size }
    @draft_at(member.birth).add_survivor(member.allocated_by, survivor)
  }

  @drafts.map(draft => draft.describe(@states, @precision))
}
