// Works out which large blocks the original had live between one routine and the next.
import ../routine { Routine }

// How many blocks there are of each nominal size.
pub type Mix = Map<Int, Int>

pub data Mixes { passing: Mix = Map(), survivors: Mix = Map() }

pub fn Mixes.advance_past(edit self, plan: Routine) {
  for step in plan.steps {
    size = step.nominal_size
    if step.change is :free(_) {
      @passing.get_or_insert(size, 0) -= step.times.count
    } else {
      @passing.get_or_insert(size, 0) += step.times.count - step.survivor_count()
      @survivors.get_or_insert(size, 0) += step.survivor_count()
    }
  }

  @passing.retain((_, count) => count > 0)
  @survivors.retain((_, count) => count > 0)
}
