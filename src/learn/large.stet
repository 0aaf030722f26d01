// Decides which blocks are large, and learns their routines.
//
// That isn't known until the trace ends, so there's a tracker for each doubling of size that has
// been seen, which follows all larger blocks too. The lowest one that lasts to the end is used.
import ../routine { Routine }
import ../trace { Event }
import ./tracker { Tracker, max_routines, max_steps }

// A block of one page or less is never large.
const lowest_floor = 4096

// Nor is a middling one, once the heap is over this many times its size. Such blocks hardly change
// the peak, and a cohort is better at keeping what they die with.
const max_middling_size = 32_768
const max_heap_ratio = 128

// The routines have every block that's over `floor`. It's a power of two, so it splits no cell.
pub data LargeFindings { floor: Int, routines: List<Routine> }
  where routines.size <= max_routines and routines.sum(plan => plan.steps.size) <= max_steps

// Its tracker follows the blocks that are over `floor`.
type Candidate { floor: Int, tracker: Tracker }

pub type LargeSurvey {
  pub readonly floor: Int = lowest_floor,
  live_bytes: Int = 0,               // Those of all blocks.
  candidates: List<Candidate> = [],  // In order of their floors.
}

pub fn LargeSurvey.new() -> LargeSurvey { LargeSurvey {} }

pub inline fn LargeSurvey.observe(edit self, event: Event, now: Int) {
  :allocate(block) | :free(block) = event
  @live_bytes += if event is :free(_) { -block.size } else { block.size }
  while @floor < max_middling_size and @live_bytes > 2 * @floor * max_heap_ratio {
    @raise_floor(2 * @floor)
  }

  if block.size > @floor { @track(event, block.size, now) }
}

fn LargeSurvey.track(edit self, event: Event, size: Int, now: Int) {
  own = @candidate_for(1 << ((size - 1).bit_width() - 1))
  for at in reverse 0..own + 1 {
    if not @candidates[at].tracker.observe(event, now) {
      @raise_floor(2 * @candidates[at].floor)
      return
    }
  }
}

fn LargeSurvey.raise_floor(edit self, floor: Int) {
  @floor = floor
  @candidates.retain(kept => kept.floor >= floor)
}

// Returns its position. Until now, a new tracker would have seen just what the next one up has.
fn LargeSurvey.candidate_for(edit self, floor: Int) -> Int {
  at = @candidates.partition_point(other => other.floor < floor)
  if @candidates.get(at)?.floor != floor {
    tracker = @candidates.get(at)?.tracker else Tracker()
    @candidates.insert(at, Candidate { floor, tracker })
  }

  at
}

pub fn LargeSurvey.finish(take self) -> LargeFindings {
  routines: List<Routine> = if @candidates.is_empty() {
    []
  } else {
    @candidates.remove(0).tracker.finish()
  }

  // allow(slow-guard): This happens once for each trace.
  LargeFindings { floor: @floor, routines }
}
