import sim

// Each block has an address and a label of its own. One in four lives for 300 allocations, and the
// three between die together.
fn steady_lines(from: Int, to: Int) -> List<Text> {
  var lines = List<Text>()
  for now in from..to {
    lines.push("a {now} {16 << (now % 4)} label_{now}")
    if now % 4 == 0 and now >= 300 { lines.push("f {now - 300}") }
    if now % 4 == 3 { lines.extend(["f {now}", "f {now - 1}", "f {now - 2}"]) }
  }

  lines
}

// Whatever was kept for each allocation would have to grow as the trace gets four times as long,
// even if it were a single bit. The windows double twice on the way.
test "once it has settled, learning takes no more memory" {
  var learner = Learner()
  for line in steady_lines(0, 32_768) { learner.read_line(line) }

  rest = steady_lines(32_768, 131_072)
  expect sim.bytes_allocated(() => for line in rest { learner.read_line(line) }) == 0
}
