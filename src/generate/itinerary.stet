// The moves of one round's large blocks: a walk through each routine in turn.
//
// A shortened round plays just the start of each walk, at its own pace, so that short lifetimes
// stay as they were. It still has all the survivors, since each may be most of the heap.
import random { Rng }
import ../routine { Routine }
import ./mixes { Mix, Mixes }
import ./scale { Scale }
import ./walk { Move, Order, Walk }

// `quota` is how many passing blocks the round should have by the end of this walk, and `last_mix`
// is those that the original had live then.
type Leg { route: Walk, quota: Int, last_mix: Mix }

// Whether the last move allocated or freed, unless a walk was cut short since the last allocation.
type Trend = rising | falling | interrupted

pub type Itinerary {
  scale: Scale,
  pub readonly shares: Scale,            // The same, with the survivors left out of both lengths.
  pub readonly passing_blocks: Int = 0,  // How many the original had.
  survivors_left: Int,
  legs: Deque<Leg> = Deque(),
  closing: Deque<Move> = Deque(),  // What's left to do for the last leg.
  passing_allocated: Int = 0,
  trend: Trend = :interrupted,
  walked_to: Int = 0,      // The last move's time in the original trace.
  upcoming: Move? = none,  // Its time is counted from the start of the round.
}

pub fn Itinerary.new(routines: [Routine], scale: Scale, edit rng: Rng) -> Itinerary {
  shares = scale.without(routines.sum(plan => plan.survivor_count()))
  var moves = Itinerary { scale, shares, survivors_left: scale.length - shares.length }
  var live = Mixes {}
  for plan in routines {
    route = Walk(plan, live.survivors)
    live.advance_past(plan)
    moves.passing_blocks += plan.passing_count()
    quota = shares.shrink(moves.passing_blocks)
    moves.legs.push_back(Leg { route, quota, last_mix: live.passing })
  }

  moves.upcoming = moves.move_after(0, edit rng)
  moves
}

pub fn Itinerary.is_due(self, now: Int) -> Bool { @upcoming is some(move) and move.time <= now }

pub fn Itinerary.pop(edit self, edit rng: Rng) -> Order {
  move = @upcoming else panic("the caller saw that a move is due")
  @upcoming = @move_after(move.time, edit rng)
  move.order
}

fn Itinerary.move_after(edit self, last_time: Int, edit rng: Rng) -> Move? {
  while @closing.is_empty() and not @legs.is_empty() {
    next = @legs[0].route.next(edit rng)
    if next is some(move) and @allows(move.order) {
      time = @time_in_round(move, last_time)
      @walked_to = move.time
      match move.order {
        :allocate(allocation) if allocation.is_survivor => @survivors_left -= 1
        :allocate(_) => {
          @passing_allocated += 1
          @trend = :rising
        }
        else => if @trend is :rising { @trend = :falling }
      }

      return Move { ..move, time }
    }

    finished = try @legs.pop_front()
    if next is not none { @trend = :interrupted }
    @close(finished, last_time)
  }

  @closing.pop_front()
}

// Makes up for the steps that were left out. The next walk frees only the blocks that it expects,
// so any others would pile up.
fn Itinerary.close(edit self, finished: Leg, last_time: Int) {
  time = max(@scale.shrink(finished.route.end()), last_time)
  if @scale.length < @scale.full_length {
    @closing.push_back(Move { time, order: :free_down_to(finished.last_mix) })
  }

  for survivor in finished.route.pending_survivors().first_items(@survivors_left) {
    @closing.push_back(Move { time, order: :allocate(survivor) })
    @survivors_left -= 1
  }
}

// Waits are kept as lifetimes are, but a round that's behind hurries on to its next burst.
fn Itinerary.time_in_round(self, move: Move, last_time: Int) -> Int {
  earliest = max(@scale.shrink(move.time), last_time)
  paced = min(last_time + @scale.shrink_lifetime(move.time - @walked_to), @scale.length)
  max(earliest, match (@trend, move.order) {
    (:interrupted, _) => earliest
    (:falling, :allocate(allocation)) if not allocation.is_survivor =>
      min(paced, @scale.shrink(@legs[0].route.end()))
    else => paced
  })
}

// A leg may pass its quota to finish a burst, and the next ones then have less to do. It leaves
// them half, since these blocks may turn out to be a long load and not a burst.
fn Itinerary.allows(self, order: Order) -> Bool {
  (quota, total) = (@legs[0].quota, @legs[@legs.size - 1].quota)
  limit = if @trend is :rising { (quota + total).ceil_div(2) } else { quota }
  match order {
    :allocate(allocation) if allocation.is_survivor => @survivors_left > 0
    :allocate(_) => @passing_allocated < limit
    else => true
  }
}
