// The moves of one round's large blocks: a walk through each routine in turn.
//
// A shortened round plays just the start of each walk, at its own pace, so that short lifetimes
// stay as they were.
import random { Rng }
import ../routine { Routine }
import ./scale { Scale }
import ./walk { Move, Order, Walk }

// `quota` is how many large blocks the round should have by the end of this walk.
type Leg { route: Walk, quota: Int, last_bytes: Size }

pub type Itinerary {
  scale: Scale,
  pub readonly all_blocks: Int = 0,  // How many the original had.
  legs: Deque<Leg> = Deque(),
  allocated: Int = 0,
  is_rising: Bool = false,  // The last move was an allocation.
  leg_start: Int = 0,       // The time of the last move of the leg before.
  upcoming: Move? = none,   // Its time is counted from the start of the round.
}

pub fn Itinerary.new(routines: [Routine], scale: Scale, edit rng: Rng) -> Itinerary {
  var moves = Itinerary { scale }
  for plan in routines {
    moves.all_blocks += Int(plan.blocks())
    quota = scale.shrink(moves.all_blocks)
    moves.legs.push_back(Leg { route: Walk(plan), quota, last_bytes: plan.last_bytes })
  }

  moves.upcoming = moves.move_after(0, edit rng)
  moves
}

pub fn Itinerary.is_due(self, now: Int) -> Bool { @upcoming is some(move) and move.time <= now }

pub fn Itinerary.pop(edit self, edit rng: Rng) -> Order {
  move = @upcoming else panic("the caller saw that a move is due")
  @upcoming = @move_after(move.time, edit rng)
  move.order
}

fn Itinerary.move_after(edit self, last_time: Int, edit rng: Rng) -> Move? {
  while not @legs.is_empty() {
    if @legs[0].route.next(edit rng) is some(move) and @allows(move.order) {
      @is_rising = move.order is :allocate(_, _, _)
      @allocated += Int(@is_rising)
      start = @legs[0].route.start
      time = max(@scale.shrink(start), @leg_start) + @scale.shrink_lifetime(move.time - start)
      return Move { ..move, time }
    }

    finished = try @legs.pop_front()
    @leg_start = last_time

    // This stands for the frees that were left out.
    if @scale.length < @scale.full_length {
      time = max(@scale.shrink(finished.route.end()), last_time)
      return Move { time, order: :free_down_to(finished.last_bytes) }
    }
  }

  none
}

// A leg may pass its quota to finish a burst, and the next ones then have less to do.
fn Itinerary.allows(self, order: Order) -> Bool {
  quota = @legs[if @is_rising { @legs.size - 1 } else { 0 }].quota
  order is not :allocate(_, _, _) or @allocated < quota
}
