// Draws an order for one routine's steps, and their times.
import random { Rng }
import ../histogram { Bin, Urn }
import ../routine { Choice, Routine, Step, Survivor }

pub data Move { time: Int, order: Order }

pub type Order =
  | allocate(nominal_size: Int, size: Size, max_live_bytes: Size)
  | keep(nominal_size: Int, size: Size, max_live_bytes: Size)  // Allocates a block for good.
  | free(nominal_size: Int, among: Int, position: Int)
  | free_down_to(Mix)

// How many blocks there are of each nominal size.
pub type Mix = Map<Int, Int>

// A step that's still to be taken. `due` is about when the original took it next.
type Exit { step: Step, draws: Draws, taken: Int = 0, due: Int, unreached: List<Survivor> }

type Unborn { nominal_size: Int, survivor: Survivor }

// A step's Change, ready to draw from.
type Draws = sizes(Urn) | choice(Choice)

pub type Walk {
  peak_bytes: Size,
  exits: Map<Size, List<Exit>>,  // By the state that they leave.
  state: Size,
  pace: Pace,
  kept: Mix,                // The survivors so far, including those of earlier routines.
  owed: List<Unborn> = [],  // Those that have been reached, and wait for an allocation.
}

pub fn Walk.new(plan: Routine, take kept: Mix) -> Walk {
  var exits = Map<Size, List<Exit>>()
  for step in plan.steps {
    draws: Draws = match step.change {
      :allocate(sizes) => :sizes(Urn(sizes))
      :free(choice) => :choice(choice)
    }

    exit = Exit { step, draws, due: step.times.low, unreached: step.survivors else [] }
    exits.get_or_insert(step.from, []).push(exit)
  }

  Walk {
    peak_bytes: plan.peak_bytes,
    exits,
    state: plan.first_state,
    pace: Pace {
      end: plan.steps.map(step => step.times.high).max() else panic("a routine has a step"),
      waits_left: plan.steps.sum(step => i128(step.waits.mean) * step.times.count),
    },
    kept,
  }
}

pub fn Walk.end(self) -> Int { @pace.end }

// Returns none once all of the routine's blocks are allocated, and no step leads any further.
pub fn Walk.next(edit self, edit rng: Rng) -> Move? {
  (from, at) = try @choose_exit()
  kept_size = @survivor_at(from, at)

  edit exit = @exits[from][at]
  (nominal_size, time) = (exit.step.nominal_size, @pace.advance(exit.step, edit rng))
  order: Order = match edit exit.draws {
    :sizes(sizes) => match kept_size {
      some(size) => :keep(nominal_size, size, @peak_bytes)
      none => :allocate(nominal_size, sizes.draw(edit rng), @peak_bytes)
    }
    :choice(choice) => :free(nominal_size, choice.among, choice.positions.value_at(rng.float()))
  }

  @state = exit.step.to
  exit.taken += 1
  if exit.taken < exit.step.times.count {
    exit.due = draw_due(exit.step.times, exit.taken, edit rng)
  } else {
    _ = @exits[from].swap_remove(at)
  }

  Move { time, order }
}

// Returns a survivor's size, if this exit is about to allocate one.
fn Walk.survivor_at(edit self, from: Size, at: Int) -> Size? {
  edit exit = @exits[from][at]
  if exit.draws is :choice(_) { return none }

  // A survivor is reached when its step is taken at about its birth, or else at the last chance.
  (nominal_size, uses_left) = (exit.step.nominal_size, exit.step.times.count - exit.taken)
  if exit.unreached.first() is some(next)
      and (next.birth <= exit.due or exit.unreached.size == uses_left) {
    @owed.push(Unborn { nominal_size, survivor: exit.unreached.remove(0) })
  }

  // It has to wait while a step remains that would need to free it. Such a step leaves fewer blocks
  // than the routine ends with, so another allocation is sure to follow.
  first = try @owed.find_where(unborn => unborn.nominal_size == nominal_size)
  count = (@kept.get(nominal_size) else 0) + 1
  if @exits.any((_, exits) => exits.any(other => other.leaves_under(count, nominal_size))) {
    return none
  }

  @kept[nominal_size] = count
  @owed.remove(first).survivor.size
}

fn Exit.leaves_under(self, count: Int, nominal_size: Int) -> Bool {
  @step.nominal_size == nominal_size and @draws is :choice(choice) and choice.among <= count
}

// Returns the orders for the survivors that the walk hasn't allocated, oldest first.
pub fn Walk.missed_survivors(self) -> List<Order> {
  var missed = copy @owed
  for _, exits in @exits {
    for exit in exits {
      nominal_size = exit.step.nominal_size
      for survivor in exit.unreached { missed.push(Unborn { nominal_size, survivor }) }
    }
  }

  missed.sort_by_int(unborn => unborn.survivor.birth)
  missed.map(unborn => Order.keep(unborn.nominal_size, unborn.survivor.size, @peak_bytes))
}

// Returns a state, and a position among its exits. Only a model that was edited can strand a walk,
// which then skips to an allocation, so that the workload still has its length.
fn Walk.choose_exit(self) -> (Size, Int)? {
  if @exits.get(@state)?.find_min_by(exit => exit.due) is some(at) { return (@state, at) }
  for from, exits in @exits {
    if exits.find_where(exit => exit.draws is :sizes(_)) is some(at) { return (from, at) }
  }

  none
}

// A step's last use is due at exactly its last time. So a walk leaves each state for good by the
// same step as the original did, which is why it can't be stranded with steps still to take.
fn draw_due(times: Bin, taken: Int, edit rng: Rng) -> Int {
  if taken == times.count - 1 { return times.high }
  times.value_at((F64(taken) + rng.float()) / F64(times.count))
}

// Where a walk has got to, in the original trace's time.
type Pace {
  end: Int,
  waits_left: i128,  // The sum of their means.
  now: F64? = none,
  below_peak: i128 = 0,  // How many more nominal bytes were live at its highest point so far.
}

// Returns the step's time. Its wait is stretched by as much as all the rest would have to be, to
// end when the original did, but only within the range that it had.
fn Pace.advance(edit self, step: Step, edit rng: Rng) -> Int {
  @waits_left -= step.waits.mean
  wait = F64(step.waits.value_at(rng.float()))
  var time = match @now {
    none => F64(step.times.low)
    some(now) if wait == 0.0 => now
    some(now) => {
      stretched = (F64(@end) - now) * wait / (wait + F64(@waits_left))
      now + stretched.clamp(F64(step.waits.low), F64(step.waits.high))
    }
  }

  // A new peak never comes early, since small blocks may have been freed to make way for it.
  @below_peak += if step.change is :free(_) { step.nominal_size } else { -step.nominal_size }
  if @below_peak < 0 {
    @below_peak = 0
    time = max(time, F64(step.times.low))
  }

  @now = time
  time.round().to_int_clamped(0, @end)
}
