// Draws an order for one routine's steps, and their times.
import random { Rng }
import ../histogram { Bin, Urn }
import ../routine { Choice, Routine, Step }
import ./mixes { Mix }

pub data Move { time: Int, order: Order }

pub type Order =
  | allocate(Allocation)
  | free(nominal_size: Int, among: Int, position: Int)
  | free_down_to(Mix)

pub data Allocation { nominal_size: Int, size: Size, max_live_bytes: Size, is_survivor: Bool }

// A step that's still to be taken. `due` is about when the original took it next.
type Exit {
  step: Step,
  draws: Draws,
  taken: Int = 0,
  due: Int,
  later_survivors: List<PendingSurvivor>,  // Those of the step's that aren't due yet.
}

// A survivor that's still to be allocated.
type PendingSurvivor { birth: Int, allocation: Allocation }

// A step's Change, ready to draw from.
type Draws = sizes(Urn) | choice(Choice)

pub type Walk {
  peak_bytes: Size,
  exits: Map<Size, List<Exit>>,  // By the state that they leave.
  state: Size,
  pace: Pace,
  live_survivors: Mix,                        // These include those of earlier routines.
  due_survivors: List<PendingSurvivor> = [],  // Any step that allocates their nominal size will do.
}

pub fn Walk.new(plan: Routine, take live_survivors: Mix) -> Walk {
  var exits = Map<Size, List<Exit>>()
  for step in plan.steps {
    exits.get_or_insert(step.from, []).push(Exit(step, plan.peak_bytes))
  }

  Walk {
    peak_bytes: plan.peak_bytes,
    exits,
    state: plan.first_state,
    pace: Pace {
      end: plan.steps.map(step => step.times.high).max() else panic("a routine has a step"),
      waits_left: plan.steps.sum(step => i128(step.waits.mean) * step.times.count),
    },
    live_survivors,
  }
}

fn Exit.new(step: Step, max_live_bytes: Size) -> Exit {
  draws: Draws = match step.change {
    :allocate(sizes) => :sizes(Urn(sizes))
    :free(choice) => :choice(choice)
  }

  nominal_size = step.nominal_size
  later_survivors = (step.survivors else []).map(survivor => PendingSurvivor {
    birth: survivor.birth,
    allocation: Allocation { nominal_size, size: survivor.size, max_live_bytes, is_survivor: true },
  })

  Exit { step, draws, due: step.times.low, later_survivors }
}

pub fn Walk.end(self) -> Int { @pace.end }

// Returns none once all of the routine's blocks are allocated, and no step leads any further.
pub fn Walk.next(edit self, edit rng: Rng) -> Move? {
  (from, at) = try @choose_exit()
  edit chosen = @exits.value_at(from)[at]
  if chosen.has_due_survivor() { @due_survivors.push(chosen.later_survivors.remove(0)) }
  nominal_size = chosen.step.nominal_size
  survivor = if chosen.draws is :sizes(_) { @find_survivor(nominal_size) } else { none }

  edit exit = @exits.value_at(from)[at]
  time = @pace.advance(exit.step, edit rng)
  order: Order = match edit exit.draws {
    :sizes(sizes) => if survivor is some(position) {
      @live_survivors.increment(nominal_size)
      :allocate(@due_survivors.remove(position).allocation)
    } else {
      size = sizes.draw(edit rng)
      :allocate(Allocation { nominal_size, size, max_live_bytes: @peak_bytes, is_survivor: false })
    }
    :choice(choice) => :free(nominal_size, choice.among, choice.positions.value_at(rng.float()))
  }

  @state = exit.step.to
  exit.taken += 1
  if exit.taken < exit.step.times.count {
    exit.due = draw_due(exit.step.times, exit.taken, edit rng)
  } else {
    _ = @exits.value_at(from).swap_remove(at)
  }

  Move { time, order }
}

// A survivor is due when its step is taken at about its birth, or else at the last chance.
fn Exit.has_due_survivor(self) -> Bool {
  @later_survivors.first() is some(next)
    and (next.birth <= @due or @later_survivors.size == @step.times.count - @taken)
}

// Returns the position of a due survivor that can be allocated now. One has to wait while a step
// remains that would need to free it. Such a step leaves fewer blocks than the routine ends with,
// so another allocation is sure to follow.
fn Walk.find_survivor(self, nominal_size: Int) -> Int? {
  first = try @due_survivors.find_where(due => due.allocation.nominal_size == nominal_size)
  count = (@live_survivors.get(nominal_size) else 0) + 1
  must_wait = @exits.any((_, exits) => exits.any(exit => exit.leaves_under(count, nominal_size)))
  if must_wait { none } else { first }
}

fn Exit.leaves_under(self, count: Int, nominal_size: Int) -> Bool {
  @step.nominal_size == nominal_size and @draws is :choice(choice) and choice.among <= count
}

// Returns the survivors that the walk hasn't allocated, oldest first.
pub fn Walk.pending_survivors(self) -> List<Allocation> {
  var pending = copy @due_survivors
  for _, exits in @exits {
    for exit in exits { pending.extend(exit.later_survivors) }
  }

  pending.sort_by_int(survivor => survivor.birth)
  pending.map(survivor => survivor.allocation)
}

// Returns a state's position in the map, which saves looking it up again, and a position among its
// exits. Only a model that was edited can strand a walk, which then skips to an allocation, so that
// the workload still has its length.
fn Walk.choose_exit(self) -> (Int, Int)? {
  if @exits.position(@state) is some(from)
      and @exits.value_at(from).find_min_by(exit => exit.due) is some(at) {
    return (from, at)
  }

  for from in 0..@exits.size {
    if @exits.value_at(from).find_where(exit => exit.draws is :sizes(_)) is some(at) {
      return (from, at)
    }
  }

  none
}

// A step's last use is due at exactly its last time. So a walk leaves each state for good by the
// same step as the original did, which is why it can't be stranded with steps still to take.
fn draw_due(times: Bin, taken: Int, edit rng: Rng) -> Int {
  if taken == times.count - 1 { return times.high }
  times.value_at((F64(taken) + rng.float()) / F64(times.count))
}

// Where a walk has got to, in the original trace's time.
type Pace {
  end: Int,
  waits_left: i128,  // The sum of their means.
  now: F64? = none,
  below_peak: i128 = 0,  // How many more nominal bytes were live at its highest point so far.
}

// Returns the step's time. Its wait is stretched by as much as all the rest would have to be, to
// end when the original did, but only within the range that it had.
fn Pace.advance(edit self, step: Step, edit rng: Rng) -> Int {
  @waits_left -= step.waits.mean
  wait = F64(step.waits.value_at(rng.float()))
  var time = match @now {
    none => F64(step.times.low)
    some(now) if wait == 0.0 => now
    some(now) => {
      stretched = (F64(@end) - now) * wait / (wait + F64(@waits_left))
      now + stretched.clamp(F64(step.waits.low), F64(step.waits.high))
    }
  }

  // A new peak never comes early, since small blocks may have been freed to make way for it.
  @below_peak += if step.change is :free(_) { step.nominal_size } else { -step.nominal_size }
  if @below_peak < 0 {
    @below_peak = 0
    time = max(time, F64(step.times.low))
  }

  @now = time
  time.round().to_int_clamped(0, @end)
}
