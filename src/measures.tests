import json
import ./comparison
import ./helpers { small, usage_of }
import ./model { Model }
import ./report

// A free's number chooses among the live blocks. A size is shifted down, so that all are likely.
type Step = allocate(trace.BlockSize, shift: u8) | free(Size)

test "any replay's measures are possible" (first: trace.BlockSize, steps: List<Step>) {
  var text = "a 0 {first}\n", live: List<Int> = [0]
  for at, step in steps.first_items(255) {
    match step {
      :allocate(size, shift) => {
        live.push(at + 1)
        text.add("a {at + 1} {size >> (shift % 49)}\n")
      }
      :free(choice) => if not live.is_empty() {
        text.add("f {live.swap_remove(choice % live.size)}\n")
      }
    }
  }

  expect is_possible(usage_of(text))
}

// The longest trace and the largest heaps, with this many holes, which are all of one size.
fn longest(count: Total, size: Int) -> Usage {
  (allocations, total) = (histogram.max_value, count * size)
  var holes = Holes {
    mean_total_bytes: Fraction { total, count: allocations },
    mean_size: Fraction { total, count: max(count, 1) },
    count: max(count, 1),
    counts_below: [0; band_count],
  }

  for band in size.bit_width()..band_count { holes.counts_below[band] = count }
  heap = HeapUsage { peak_bytes: Int.max_value(), holes }
  Usage { allocations, peak_live_bytes: 1 << 56, first_fit: heap, size_class: heap }
}

test "the largest measures are read back exactly, and take under 7 KB" {
  usage = each(longest((i128(1) << 110) + 1, 1), longest((1 << 48) - 1, Int.max_value() - 2))
  text = model.encode(Model { ..model.decode(small), measures: usage })
  expect model.decode(text).measures == usage
  expect text.size - small.size < 7000
}

test "a model with impossible measures is refused" {
  // In first fit, one of the four samples has a hole, of 208 bytes.
  usage = usage_of("a 1 100\na 2 200\na 3 100\nf 2\na 4 300\n")
  text = model.encode(Model { ..model.decode(small), measures: usage })
  for (good, bad) in [
    (`"peak_live_bytes":500`, `"peak_live_bytes":-500`),
    (`"total":"208"`, `"total":"-208"`),
    (`"allocations":4`, `"allocations":0`),
    (`"allocations":4`, `"allocations":5`),
    (`"count":"1"`, `"count":"0"`),
    (`"0","1","1"`, `"0","2","1"`),  // A share of 200%.
    (`"0","1","1"`, `"1","0","1"`),  // One that falls.
    (`"0","1","1"`, `"0","1"`),
    (`["0",`, `["1",`),
    (`"peak_bytes":736`, `"peak_bytes":499`),
    (`"total":"208"`, `"total":"127"`),  // The hole has from 128 to 255 bytes.
    (`"total":"208"`, `"total":"256"`),
    (`"mean_size":{"total":"208"`, `"mean_size":{"total":"209"`),
    (`"total":"208"`, "\"total\":\"{i128.max_value()}\""),
  ] {
    expect text.contains(good)
    expect model.decode(text.replace(good, bad)) fails json.Error { .. }
  }

  for total in [128, 255] { _ = model.decode(text.replace(`"208"`, "\"{total}\"")) }
}

test "measures can't go beyond the longest trace, or have holes that fill a heap" {
  expect is_possible(longest(1, 1)) and not is_possible(longest(1 << 48, Int.max_value()))

  var longer = longest(0, 1)
  longer.allocations += 1
  longer.first_fit.holes.mean_total_bytes.count += 1
  longer.size_class.holes.mean_total_bytes.count += 1
  expect not is_possible(longer)

  var narrow = longest(1, 1 << 60)
  narrow.first_fit.peak_bytes = 1 << 60
  expect not is_possible(narrow)
}

// The least and the most that each mean and share can be.
fn extremes() -> List<Measures> {
  [
    usage_of("a 1 0\n"),
    longest(0, 1),
    longest(1, 1),
    longest(1, Int.max_value() - 1),
    longest(i128(Int.max_value()) * histogram.max_value - 1, 1),
    longest(histogram.max_value, Int.max_value() - 1),
  ].map(usage => Measures.of(usage) else panic("it's possible"))
}

test "the most extreme measures can be compared and shown" {
  (original, imitation) = (extremes()[each(0..6)], extremes()[each(0..6)])
  table = report.comparison_table(comparison.compare(original, imitation, 0), 0)
  expect table.contains("MISMATCH") == (original != imitation)
}
