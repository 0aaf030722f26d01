import ../trace
import ./survey { Findings, Survey }

pub fn findings_of(text: Str) -> Findings {
  var reader = trace.Reader(), pass = Survey()
  for line in text.lines() {
    if reader.read_line(line) is some(event) { pass.observe(event) }
  }

  pass.finish(reader.live_blocks(), reader.totals.peak_live_bytes)
}

// Allocates `count` blocks, and then frees them all.
pub fn batch(count: Int, size: Int) -> Text {
  var text = ""
  for id in 0..count { text.add("a {id} {size}\n") }
  for id in reverse 0..count { text.add("f {id}\n") }
  text
}
