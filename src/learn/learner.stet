// Turns a trace's lines into the text of its model.
part privacy

import ../measures { Measures }
import ../model { Model }
import ../replay { Replay }
import ../trace { Reader }
import ./condense
import ./survey { Survey }

pub type Learner { pub readonly reader: Reader = Reader(), pass: Survey = Survey(), heaps: Replay? }

pub fn Learner.new(takes_measures: Bool = false) -> Learner {
  Learner { heaps: if takes_measures { Replay() } else { none } }
}

pub fn Learner.read_line(edit self, line: [u8]) fails trace.Problem {
  event = @reader.read_line(line) else return
  @pass.observe(event)
  if edit @heaps is some(heaps) { heaps.apply(event) }
}

// Returns none if the trace had no allocations.
pub fn Learner.finish(take self) -> Text? uses nothing {
  totals = @reader.totals
  if totals.allocations == 0 { return none }
  measures = (take @heaps).map(heaps => {
    Measures.of(heaps.usage(totals)) else panic("a replay's measures are possible")
  })

  found = (take @pass).finish(@reader.live_blocks(), totals.peak_live_bytes)
  model.encode(Model { ..condense.condense(found), measures })
}
