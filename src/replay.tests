import random
import ./fraction { Fraction }
import ./heaps/plain { PlainFirstFit, PlainSizeClass }

// Counts every hole that was there just after an allocation, by its size.
type Sightings = Map<Int, Int>

fn plain_holes(seen: Sightings, samples: Int) -> Holes {
  entries = seen.entry_list()
  count = max(entries.sum(entry => entry.value), 1)
  bytes = entries.sum(entry => entry.key * entry.value)
  var holes = Holes {
    mean_total_bytes: Fraction { total: bytes, count: max(samples, 1) },
    mean_size: Fraction { total: bytes, count },
    count,
    counts_below: [0; 64],
  }

  for band in 0..64 {
    holes.counts_below[band] =
      entries.filter(entry => entry.key >> band == 0).sum(entry => entry.value)
  }

  holes
}

// A free's number chooses among the live blocks.
type Step = allocate(Size) | free(Size)

type PlainBlock { name: Int, size: Int, first_fit: Int, size_class: Int }

// Replays the steps as a trace and in the plain heaps, and expects every measure to be the same.
fn check_replay(steps: [Step]) {
  var reader = trace.Reader(), heaps = Replay(), lines = List<Text>()
  var first_fit = PlainFirstFit(16), size_class = PlainSizeClass(), live = List<PlainBlock>()
  var first_fit_holes = Sightings(), size_class_holes = Sightings(), samples = 0, peak = 0
  for name, step in steps {
    match step {
      :allocate(size) => {
        lines.push("a {name} {size}")
        live.push(PlainBlock {
          name,
          size,
          first_fit: first_fit.allocate(size),
          size_class: size_class.allocate(size),
        })

        samples += 1
        peak = max(peak, live.sum(block => block.size))
        for hole in first_fit.hole_sizes() { first_fit_holes.increment(hole) }
        for hole in size_class.hole_sizes() { size_class_holes.increment(hole) }
      }
      :free(choice) => if not live.is_empty() {
        block = live.swap_remove(choice % live.size)
        lines.push("f {block.name}")
        first_fit.free(block.first_fit, block.size)
        size_class.free(block.size_class, block.size)
      }
    }
  }

  for line in lines {
    heaps.apply(reader.read_line(line) else panic("each line is an event"))
  }

  expect heaps.usage(reader.totals) == Usage {
    allocations: samples,
    peak_live_bytes: peak,
    first_fit: HeapUsage {
      peak_bytes: first_fit.peak_bytes,
      holes: plain_holes(first_fit_holes, samples),
    },
    size_class: HeapUsage {
      peak_bytes: size_class.pages.peak_bytes,
      holes: plain_holes(size_class_holes, samples),
    },
  }
}

test "a short trace has the plain heaps' measures" (draws: List<(Bool, u16)>) {
  check_replay(draws.map(((is_free, n)) => if is_free { Step.free(n) } else { :allocate(n) }))
}

test "a trace that fills and drains the heaps has the plain heaps' measures" {
  var rng = random.new(each(0..2))
  (low, high) = each((0, 300), (900, 2100), (0, 20_000))
  check_replay(List.filled_by(600, step => if rng.chance(if step % 200 < 100 { 0.8 } else { 0.3 }) {
    Step.allocate(rng.between(low, high))
  } else {
    :free(rng.below(1000))
  }))
}
