// Made-up programs, whose traces the tests imitate. This file has no tests of its own.
import random { Rng }
import ./trace

type Program { rng: Rng, text: Text = "", now: Int = 0, deaths: Map<Int, List<Int>> = Map() }

fn Program.allocate(edit self, size: Int, lifetime: Int? = none) -> Int {
  id = @now
  @now += 1
  @text.add("a {id} {size}\n")
  if lifetime is some(span) { @deaths.get_or_insert(id + span, []).push(id) }
  if @deaths.swap_remove(@now) is some(due) { @free(due) }
  id
}

fn Program.free(edit self, ids: [Int]) {
  for id in ids { @text.add("f {id}\n") }
}

// A queue of 500 messages, of which one in four is large.
pub fn message_queue() -> Text {
  var program = Program { rng: random.new(1) }
  for _ in 0..40_000 {
    _ = program.allocate([24, 48, 100, 1500][program.rng.below(4)], 500)
  }

  program.text
}

// Loads a table, and drops it when its replacement is half loaded.
pub fn reloaded_table() -> Text {
  var program = Program { rng: random.new(1) }
  entries = List.filled_by(2000, _ => program.allocate(64))
  for at in 0..2000 {
    if at == 1000 { program.free(entries) }
    _ = program.allocate(64)
  }

  program.text
}

type Slot = Int where 0 <= it < 8
type BufferSize = Int where 4096 < it <= 1 << 30

// Frees the slot's buffer, or else allocates one. Then some small blocks come and go.
pub data Toggle { slot: Slot, size: BufferSize, small_blocks: Slot }

pub fn buffers(toggles: [Toggle]) -> Text {
  var program = Program { rng: random.new(1) }, live = Map<Slot, Int>()
  _ = program.allocate(32)
  for toggle in toggles {
    if live.swap_remove(toggle.slot) is some(id) {
      program.free([id])
    } else {
      live[toggle.slot] = program.allocate(toggle.size)
    }

    for _ in 0..toggle.small_blocks { _ = program.allocate(32, 1) }
  }

  program.text
}

fn Program.burst(edit self, depth: Int, min_size: Int) {
  held = List.filled_by(depth, _ => {
    id = @allocate(@rng.between(min_size, 1_000_000))
    for _ in 0..3 { _ = @allocate(32, 1) }
    id
  })

  @free(held)
  for _ in 0..@rng.between(20, 40) { _ = @allocate(32, 1) }
}

// Bursts of eight overlapping buffers of up to a million bytes, after some that are never freed.
pub fn bursts(count: Int, min_size: Int, lasting: Int = 0) -> Text {
  var program = Program { rng: random.new(1) }
  for _ in 0..lasting { _ = program.allocate(5000) }
  for _ in 0..count { program.burst(8, min_size) }
  program.text
}

// Has one buffer at a time while it keeps a table, and eight as soon as it has dropped that.
pub fn table_then_bursts() -> Text {
  var program = Program { rng: random.new(1) }
  entries = List.filled_by(2000, _ => program.allocate(4000))
  for _ in 0..280 { program.burst(1, 1_000_000) }
  program.free(entries)
  for _ in 0..150 { program.burst(8, 1_000_000) }
  program.text
}

// Ten times over, it loads a table among brief blocks, and replaces it with one block as large.
pub fn packed_tables() -> Text {
  var program = Program { rng: random.new(1) }
  for _ in 0..10 {
    entries = List.filled_by(300, _ => {
      _ = program.allocate(32, program.rng.between(1, 20))
      program.allocate(1000)
    })

    program.free(entries)
    _ = program.allocate(300_000, 200)
    for _ in 0..400 { _ = program.allocate(32, program.rng.between(1, 20)) }
  }

  program.text
}

// The first fifth loads a table. The next two churn through buffers, and then drop the table. The
// last two serve requests, which each free their blocks at once, and leak a little.
pub fn three_phases() -> Text {
  var program = Program { rng: random.new(1) }
  entries = List.filled_by(4000, _ => program.allocate(program.rng.between(64, 127)))
  for _ in 0..8000 {
    _ = program.allocate(program.rng.between(200, 3000), program.rng.between(1, 500))
  }

  program.free(entries)

  while program.now < 20_000 {
    _ = program.allocate(40)
    request =
      List.filled_by(program.rng.between(30, 60), _ => program.allocate(program.rng.between(8, 48)))
    program.free(request)
  }

  program.text
}

// Blocks that are each freed at once.
pub fn brief(count: Int, size: Int = 32) -> Text { "a 0 {size}\nf 0\n".repeat(count) }

// Takes 20 tables of 64 KB and one brief block of 1 MB. Then each request has a buffer of a size of
// its own, and frees it at once.
pub fn tables_and_buffers(requests: Int) -> Text {
  tables = List.filled_by(20, at => "a {at + 2} 65536\n")
  buffers = List.filled_by(requests, at => "a 1 {33_000 + at * 7919 % 32_000}\nf 1\n")
  tables.join("") + "a 1 1048576\nf 1\n" + buffers.join("")
}

// Allocates these blocks one after another, and then frees them all.
pub fn batch(sizes: [Int], frees_oldest_first: Bool = false) -> Text {
  births = List.filled_by(sizes.size, at => "a {at + 1} {sizes[at]}\n")
  frees = List.filled_by(sizes.size, at => "f {at + 1}\n")
  (births + if frees_oldest_first { frees } else { frees.reversed() }).join("")
}

// The most live bytes allowed, and then a block of 0 bytes, which still takes room.
pub fn largest_heap() -> Text {
  List.filled_by(256, name => "a {name} {trace.max_block_size}\n").join("") + "a 256 0\n"
}

// There are few names, so that a trace often uses one again.
type Name = Int where 0 <= it < 6
pub type Step = allocate(Name, trace.BlockSize) | free(Name)

// Writes the steps as a trace, with addresses and labels that the seed chooses.
pub fn disguised(steps: [Step], seed: u64) -> Text {
  var rng = random.new(seed), live = Set<Name>()
  addresses = List.filled_by(6, _ => rng.next())
  var text = "# {rng.next()}\na {rng.next()} 1\n"
  for step in steps {
    match step {
      :allocate(name, size) => if not live.has(name) {
        live.add(name)
        text.add("a 0x{addresses[name].hex(1)} {size} site_{rng.below(3)}\n")
      }
      :free(name) => {
        live.swap_remove(name)
        text.add("f {addresses[name]} {rng.next()}\n")
      }
    }
  }

  text
}
