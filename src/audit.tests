// Reads a trace for the tests, in the plainest way, and with none of the program's code.

pub data Life { size: Int, birth: Int, death: Int? = none }

// Fails the test unless each free matches one earlier allocation that's still live.
pub fn lives(trace: Str) -> List<Life> {
  var found = List<Life>(), live = Map<Text, Int>()
  for line in trace.lines() {
    match line.words().list() {
      ["a", id, size, ..] => {
        expect live.put(id, found.size) is none
        found.push(Life { size: size.to_int() else panic("a size is a number"), birth: found.size })
      }
      ["f", id] => {
        birth = live.swap_remove(id) else panic("a free matches a live block")
        found[birth].death = found.size
      }
      else => panic("a line is an allocation or a free")
    }
  }

  found
}

// What `--skip` should leave of a whole workload: all from the next allocation on, but for the
// frees that would then match nothing.
pub fn tail(workload: Str, skipped: Int) -> Text {
  var kept = "", allocations = 0, written = Set<Text>()
  for line in workload.lines() {
    [kind, id, ..] = line.words().list() else panic("a line names a block")
    if kind == "a" {
      allocations += 1
      if allocations > skipped { written.add(id) }
    }

    if written.has(id) { kept.add("{line}\n") }
  }

  kept
}

pub fn sizes(blocks: [Life]) -> List<Int> { blocks.map(life => life.size) }

pub fn lifetimes(blocks: [Life]) -> List<Int> {
  blocks.filter_map(life => life.death.map(death => death - life.birth))
}

pub fn mean_lifetime(blocks: [Life]) -> F64 {
  F64(lifetimes(blocks).sum()) / F64(lifetimes(blocks).size)
}

// How many of these blocks are freed together, on average over their groups.
pub fn mean_group_size(blocks: [Life]) -> F64 {
  deaths = blocks.filter_map(life => life.death)
  F64(deaths.size) / F64(Set.of(deaths).size)
}

pub fn of_size(blocks: [Life], size: Int) -> List<Life> { blocks.filter(life => life.size == size) }

pub fn large(blocks: [Life], floor: Int = 4096) -> List<Life> {
  blocks.filter(life => life.size > floor)
}

// The most bytes that these blocks have live at once.
pub fn peak(blocks: [Life]) -> Int {
  births = blocks.map(life => (life.birth, life.size))
  deaths = blocks.filter_map(life => life.death.map(death => (death, -life.size)))
  var live = 0, most = 0
  for (_, change) in (births + deaths).sorted() {
    live += change
    most = max(most, live)
  }

  most
}

// The most of these blocks that are live at once.
pub fn most_live(blocks: [Life]) -> Int { peak(blocks.map(life => Life { ..life, size: 1 })) }

pub fn survivors(blocks: [Life]) -> List<Life> { blocks.filter(life => life.death is none) }

// How many stretches of consecutive allocations these blocks were born in.
pub fn places(blocks: [Life]) -> Int {
  births = Set.of(blocks.map(life => life.birth))
  births.count(birth => not births.has(birth - 1))
}

// For each freed block, how many were freed at the same time.
pub fn group_sizes(blocks: [Life]) -> List<Int> {
  deaths = blocks.filter_map(life => life.death)
  var counts = Map<Int, Int>()
  for death in deaths { counts.increment(death) }
  deaths.map(death => counts[death])
}

// The largest difference, in percentage points, between the two samples' shares below a limit.
pub fn distance(first: [Int], second: [Int], limits: [Int]) -> Int {
  gaps = limits.map(limit => (percent_below(first, limit) - percent_below(second, limit)).abs())
  gaps.max() else panic("there's a limit")
}

fn percent_below(values: [Int], limit: Int) -> Int {
  100 * values.count(value => value < limit) / values.size
}
