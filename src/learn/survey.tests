import ../helpers { findings_of }
import ../workloads { batch }

fn combined(parts: [Cell]) -> Cell {
  var whole = parts[0]
  for cell in parts[1..] { whole.absorb(cell) }
  whole
}

test "equal groups are ordinary, and one that stands out is a mass death" {
  found = findings_of("a 999 7\n" + batch([16; 10]).repeat(100) + batch([16; 50]))
  expect found.allocations == 1051 and found.windows.width() == 16
  expect found.mass_deaths.map(death => (death.moment, death.bytes)) == [(1051, 800)]
  expect combined(found.survivors.map(entry => entry.cell)).sizes == Tally(7)

  ordinary = combined(found.expired)
  expect ordinary.blocks() == 1000.0 and ordinary.runs == 100
  expect ordinary.lifetimes == Tally(5, 1000.0)
  expect ordinary.group_sizes.mean() == 10 and ordinary.group_sizes.weight.round() == 100.0
}

test "a run ends at a block that dies at another time, or is far larger" {
  found = findings_of("a 1 8\na 2 8\na 3 8\na 4 8\na 5 9000\nf 5\nf 1\nf 4\nf 2\n")
  expect combined(found.mass_deaths[0].cells.map(entry => entry.cell)).runs == 3
}

test "the cells don't grow with the trace" {
  expect findings_of(batch([8]).repeat(each(1000, 8000))).expired.size <= 160
}

test "every block is counted once" (batches: List<(u8, u16)>) {
  found = findings_of(
    batches.map(((count, size)) => batch(List.filled(count % 8, Int(size)))).join("").repeat(10)
  )
  var blocks = 0.0, bytes = 0.0
  found.each_cell(cell => {
    blocks += cell.blocks()
    bytes += cell.sizes.sum
  })

  expect blocks == F64(found.allocations)
  expect bytes == F64(10 * batches.sum(((count, size)) => Int(count % 8) * size))
}
