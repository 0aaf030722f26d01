// Turns a trace's lines into the text of its model.
part privacy

import ../model
import ../trace { Reader }
import ./condense
import ./survey { Survey }

pub type Learner { pub readonly reader: Reader = Reader(), pass: Survey = Survey() }

pub fn Learner.new() -> Learner { Learner {} }

pub fn Learner.read_line(edit self, line: [u8]) fails trace.Problem {
  if @reader.read_line(line) is some(event) { @pass.observe(event) }
}

// Returns none if the trace had no allocations.
pub fn Learner.finish(take self) -> Text? uses nothing {
  totals = @reader.totals
  if totals.allocations == 0 { return none }
  found = (take @pass).finish(@reader.live_blocks(), totals.peak_live_bytes)
  model.encode(condense.condense(found))
}
