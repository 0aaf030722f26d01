import ./replay { Replay, Usage }
import ./trace

pub fn usage_of(text: Str) -> Usage {
  var reader = trace.Reader(), heaps = Replay()
  for line in text.lines() {
    if reader.read_line(line) is some(event) { heaps.apply(event) }
  }

  heaps.usage(reader.totals)
}
