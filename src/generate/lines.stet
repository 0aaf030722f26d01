// What it means for a text to be a valid workload. Only claims use this.

pub spec type Line = allocate(id: Int, size: Int) | free(id: Int)
pub spec data Script { lines: List<Line> }

pub spec fn spelling(line: Line) -> [u8] {
  match line {
    :allocate(id, size) => ['a', ' '] + signed_decimal(id) + [' '] + signed_decimal(size) + ['\n']
    :free(id) => ['f', ' '] + signed_decimal(id) + ['\n']
  }
}

pub spec fn text_of(lines: [Line]) -> [u8] { lines.flat_map(line => spelling(line)) }

pub spec fn allocation_count(lines: [Line]) -> Int { lines.count(line => line is :allocate(_, _)) }

pub spec fn times_allocated(lines: [Line], id: Int) -> Int {
  lines.count(line => line is :allocate(named, _) and named == id)
}

pub spec fn times_freed(lines: [Line], id: Int) -> Int {
  lines.count(line => line is :free(named) and named == id)
}

pub spec fn times_live(lines: [Line], id: Int) -> Int {
  times_allocated(lines, id) - times_freed(lines, id)
}

// Allocations are numbered on from those that were skipped, and a free names a block that these
// same lines allocated once and didn't free.
pub spec fn may_follow(earlier: [Line], line: Line, skipped: Int) -> Bool {
  match line {
    :allocate(id, size) => id == skipped + allocation_count(earlier) + 1 and size >= 0
    :free(id) => times_allocated(earlier, id) == 1 and times_freed(earlier, id) == 0
  }
}

pub spec fn is_valid(lines: [Line], skipped: Int) -> Bool {
  every at in 0..lines.size { may_follow(lines[..at], lines[at], skipped) }
}

pub spec fn describes(script: Script, text: [u8], allocations: Int, skipped: Int) -> Bool {
  text == text_of(script.lines)
    and is_valid(script.lines, skipped)
    and allocation_count(script.lines) == allocations - skipped
}

pub spec fn is_workload(text: [u8], allocations: Int, skipped: Int) -> Bool {
  any script: Script { describes(script, text, allocations, skipped) }
}

// Whoever runs a workload never frees a block twice, or before it exists.
pub proof fn no_free_is_harmful(lines: [Line], skipped: Int, at: Int, id: Int) {
  require is_valid(lines, skipped), 0 <= at < lines.size, lines[at] == :free(id)
  claim any line in lines[..at] { line is :allocate(named, _) and named == id }
  claim every line in lines[..at] { line != :free(id) }
}
