// Each test draws programs of one kind, and says what their workloads have to keep of them.
import ./audit { Life }
import ./helpers { generated }
import ./learn/learner { Learner }
import ./model { Model }
import ./workloads

fn learned(text: Str) -> Model {
  var reader = Learner()
  for line in text.lines() { reader.read_line(line) }
  model.decode(reader.finish() else panic("it has allocations"))
}

fn is_near(original: F64, imitation: F64) -> Bool { original / 2.0 <= imitation <= original * 2.0 }

type JobSize = Int where 4 <= it <= 200
type Pause = Int where 0 <= it <= 300

// A session has as many blocks as a job, and lasts for five rounds of them.
test "a job's blocks keep their lifetimes and their groups, whatever comes between jobs" (
  blocks: JobSize,
  pause: Pause,
  has_sessions: Bool,
  seed: u64,
) {
  var text = ""
  for round in 0..70 {
    text += workloads.batch(List.filled(blocks, 24), frees_oldest_first: true)
      + workloads.brief(pause + 2)
    if not has_sessions { continue }

    ids = List.filled_by(blocks, at => 1000 * (round % 5 + 1) + at)
    if round >= 5 { text += ids.map(id => "f {id}\n").join("") }
    text += ids.map(id => "a {id} 48\n").join("") + workloads.brief(2)
  }

  real = audit.of_size(audit.lives(text), 24)
  copied = audit.of_size(audit.lives(generated(learned(text), seed)), 24)
  expect is_near(audit.mean_lifetime(real), audit.mean_lifetime(copied))
  expect is_near(audit.mean_group_size(real), audit.mean_group_size(copied))
}

// Two requests take turns to allocate, and each frees as many blocks as a job does.
test "a job's blocks die together among others that have such lifetimes and groups" (seed: u64) {
  requests = List.filled_by(40, at => "a {at + 1} 48\n").join("")
    + List.filled_by(20, at => "f {2 * at + 1}\n").join("")
    + workloads.brief(1)
    + List.filled_by(20, at => "f {2 * at + 2}\n").join("")
  text = (workloads.batch([24; 20], frees_oldest_first: true) + requests.repeat(20)).repeat(70)
  jobs = audit.of_size(audit.lives(generated(learned(text), seed)), 24)
  expect is_near(10.5, audit.mean_lifetime(jobs)) and is_near(20.0, audit.mean_group_size(jobs))
}

type Load = Int where 0 <= it <= 500
type Few = Int where 0 <= it <= 2

// Near sizes blur, as README.md says, so these are far apart.
table SmallSize | bytes: Int {
  tiny          | 24
  middling      | 200
  wide          | 1000
}

// The load may have brief blocks among its own. Each leak is 1, 5 or 25 blocks in a row.
data Leaky {
  load: Load,
  load_size: SmallSize,
  load_pause: Few,
  leak_size: SmallSize,
  leak_power: Few,
  frees_at_exit: Bool,
}

test "a slow leak keeps its size and stays spread out, whatever was loaded before it" (
  program: Leaky,
  seed: u64,
) {
  var text = "", ids = 0
  for _ in 0..program.load {
    ids += 1
    text += "a {ids} {program.load_size.bytes}\n" + workloads.brief(program.load_pause)
  }

  for _ in 0..100 {
    text += workloads.brief(600)
    for _ in 0..5.pow(program.leak_power) {
      ids += 1
      text += "a {ids} {program.leak_size.bytes}\n"
    }
  }

  if program.frees_at_exit { text += List.filled_by(ids, at => "f {at + 1}\n").join("") }

  // Brief blocks come at a steady rate in a workload, so its startup can take twice as long.
  after_startup =
    audit.lives(generated(learned(text), seed))[2 * program.load * (1 + program.load_pause)..]
  leaked = after_startup.filter(life => life.size != 32)
  real = ids - program.load
  expect real * 8 / 10 <= leaked.size <= real * 12 / 10 and audit.places(leaked) >= 50
  expect audit.of_size(leaked, program.leak_size.bytes).size > leaked.size / 2
  for quarter in after_startup.chunks(after_startup.size.ceil_div(4)) {
    expect quarter.any(life => life.size != 32)
  }
}

type Slot = Int where 0 <= it < 4

// A toggle frees the slot's buffer, or else allocates one.
type Act = toggle(Slot, size: Slot) | pause(Few)

// It repeats its acts, and frees its buffers at the end. It also takes some tables for good, which
// may have the same sizes as the buffers. Each comes after that many 256ths of the acts.
data Server { acts: List<Act>, tables: List<(u8, Slot)> }

fn Server.trace(self, act_count: Int, size_of: fn(Slot, Int) -> Int) -> Text {
  var text = workloads.brief(1), live = Set<Slot>()
  acts = @acts + [Act.toggle(0, 0)]
  for now in 0..act_count {
    for at, (when, size) in @tables.first_items(20) {
      if act_count * when / 256 == now { text += "a {100 + at} {100_000 * (size + 1)}\n" }
    }

    match acts[now % acts.size] {
      :toggle(slot, _) if live.has(slot) => {
        live.swap_remove(slot)
        text += "f {slot + 1}\n"
      }
      :toggle(slot, size) => {
        live.add(slot)
        text += "a {slot + 1} {size_of(size, now)}\n"
      }
      :pause(blocks) => text += workloads.brief(blocks)
    }
  }

  text + live.map(slot => "f {slot + 1}\n").join("")
}

fn kept_sizes(blocks: [Life]) -> List<Int> { audit.sizes(audit.survivors(blocks)).sorted() }

test "at any length, large blocks don't pile up, and every table is there to the end" (
  program: Server,
  length: u16,
  seed: u64,
) {
  text = program.trace(600, (size, _) => 100_000 * (size + 1))
  (recipe, real) = (learned(text), audit.large(audit.lives(text)))
  allocations = Int(length) % (2 * recipe.allocations()) + 1
  copied = audit.large(audit.lives(generated(recipe, seed, allocations)))
  expect audit.most_live(copied) <= audit.most_live(real) and audit.peak(copied) <= audit.peak(real)

  last_round = (allocations - 1) % recipe.allocations() + 1
  if last_round >= kept_sizes(real).size { expect kept_sizes(copied) == kept_sizes(real) }
}

// No buffer has just a table's size, but they're near enough to count as alike.
fn check_tables(program: Server, is_shortened: Bool, seed: u64) {
  text = program.trace(8000, (size, now) => 100_000 * (size + 1) - 1 - now * 7919 % 20_000)
  (recipe, real) = (learned(text), audit.large(audit.lives(text)))
  allocations = if is_shortened { recipe.allocations() * 2 / 3 } else { recipe.allocations() }
  copied = audit.large(audit.lives(generated(recipe, seed, allocations)))
  expect kept_sizes(copied) == kept_sizes(real)
  expect copied.all(life => life.size % 100_000 != 0 or life.death is none)
  expect audit.most_live(copied) <= audit.most_live(real) and audit.peak(copied) <= audit.peak(real)
}

test "however varied its buffers are, a program's tables are never freed" (
  program: Server,
  is_shortened: Bool,
  seed: u64,
) {
  check_tables(program, is_shortened, seed)
}

test "a buffer that stands in for a table has a buffer's size" {
  check_tables(Server { acts: [:toggle(0, 0), :toggle(1, 1)], tables: [(142, 1)] }, false, seed: 8)
}

// These tables aren't permanent, so only their age tells them from the buffers.
test "tables that are freed at exit last until then, however varied the buffers are" (seed: u64) {
  frees = List.filled_by(20, at => "f {at + 2}\n")
  lives = audit.lives(
    generated(learned(workloads.tables_and_buffers(each(2100, 5000)) + frees.join("")), seed)
  )
  expect audit.of_size(lives, 65_536).map(life => life.death) == [some(lives.size); 20]
}

type BatchSize = Int where 1 <= it <= 128

// Its buffers go through from 1 to 4 sizes in turn, and so may start each batch with another.
data Batches { buffers: BatchSize, kinds: Slot, small_blocks: Pause, frees_oldest_first: Bool }

test "batches of up to 128 buffers have the original's peak" (program: Batches, seed: u64) {
  var text = ""
  for round in 0..100 {
    buffers = List.filled_by(program.buffers, at => {
      kind = (round * program.buffers + at) % (program.kinds + 1)
      1_000_000 + 30_000 * kind
    })

    sizes = buffers + List.filled(program.small_blocks, 32)
    text += workloads.batch(sizes, program.frees_oldest_first)
  }

  (real, copied) = (audit.lives(text), audit.lives(generated(learned(text), seed)))
  expect audit.peak(audit.large(copied)) == audit.peak(audit.large(real))
  expect 10 * (audit.peak(copied) - audit.peak(real)).abs() <= audit.peak(real)
}
