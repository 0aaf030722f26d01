// Helpers that several modules' tests share. This file has no tests of its own.
import ./generate/generator
import ./histogram { Bin, Count, Value }
import ./learn/survey { Findings, Survey }
import ./model { Model }
import ./replay { Replay, Usage }
import ./trace { Event, Reader }

// A model of 16 blocks, with every kind of fate.
pub const small: Str = embed "../test/data/small.model"

pub fn exactly(value: Value, count: Count = 1) -> Bin {
  Bin { low: value, mean: value, high: value, count }
}

// The workload is as long as the original, unless it's given a length.
pub fn generated(recipe: Model, seed: u64, length: Size? = none, skipped: Size = 0) -> Text {
  var bytes = List<u8>()
  allocations = length else recipe.allocations()
  generator.generate(recipe, seed, allocations, skipped, piece => bytes.extend(piece))
  bytes.into_text() else panic("a trace is ASCII")
}

pub fn usage_of(text: Str) -> Usage {
  var heaps = Replay()
  reader = read_events(text, event => heaps.apply(event))
  heaps.usage(reader.totals)
}

pub fn findings_of(text: Str) -> Findings {
  var pass = Survey()
  reader = read_events(text, event => pass.observe(event))
  pass.finish(reader.live_blocks(), reader.totals.peak_live_bytes)
}

fn read_events(text: Str, visit: fn(Event)) -> Reader {
  var reader = Reader()
  for line in text.lines() {
    if reader.read_line(line) is some(event) { visit(event) }
  }

  reader
}
