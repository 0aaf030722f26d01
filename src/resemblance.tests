// What a workload has to keep of its original. Some tests run the commands on one program, and
// others draw many programs of one kind.
import server/scenarios { CommandResult, run_command, write_file }
import ./audit { Life }
import ./command_helpers { with_tool }
import ./helpers { generated }
import ./learn/learner { Learner }
import ./model { Model }
import ./workloads

fn learned(text: Str) -> Model {
  var reader = Learner()
  for line in text.lines() { reader.read_line(line) }
  model.decode(reader.finish() else panic("it has allocations"))
}

// Learns the trace, and returns what `generate` makes of it with these options.
fn imitate(original: Str, options: Str) -> Text {
  learned = run_command("learn -", input: original)
  generated = run_command("generate - {options}", input: learned.stdout)
  expect learned.exit_code == 0 and generated.exit_code == 0
  generated.stdout
}

fn is_within(percent: Int, original: Int, imitation: Int) -> Bool {
  100 * (imitation - original).abs() <= percent * original
}

fn is_near(original: F64, imitation: F64) -> Bool { original / 2.0 <= imitation <= original * 2.0 }

// Phases, mass deaths and holes.

test "sizes, lifetimes, group deaths and phases are similar at any length" with scenarios {
  set_time_limit(120s)
  (length, rounds) = each((10_000, 1), (20_000, 1), (40_000, 2))
  text = workloads.three_phases()
  original = audit.lives(text)
  limits = List.filled_by(12, i => 8 << i)
  with_tool(() => {
    imitation = audit.lives(imitate(text, "-n {length}"))
    expect audit.distance(audit.group_sizes(original), audit.group_sizes(imitation), limits[..8])
      <= 3
    expect audit.distance(audit.lifetimes(original), audit.lifetimes(imitation), limits[..9]) <= 3

    // Each fifth of each round has the sizes of the same fifth of the original.
    for at, part in imitation.chunks(length / rounds / 5).list() {
      counterpart = original[at % 5 * 4000..][..4000]
      expect audit.distance(audit.sizes(counterpart), audit.sizes(part), limits) <= 3
    }
  })
}

test "a phased trace's imitation matches it, and another program doesn't" with scenarios {
  set_time_limit(120s)
  original = workloads.three_phases()
  with_tool(() => {
    write_file("original", original)
    expect model.decode(run_command("learn original").stdout).phases.map(phase => phase.start)
      == [0, 4096, 12_032]
    outcome = run_command("compare original -", input: imitate(original, "-s 1"))
    expect outcome.stdout.ends_with("match: every measure is within 10%\n")
    expect run_command("compare original -", input: workloads.message_queue()).exit_code == 1
  })
}

// With evenly spaced births, this queue's imitation had half of the original's bytes in holes.
test "an imitation has the holes that come from chance clusters of large blocks" with scenarios {
  original = workloads.message_queue()
  with_tool(() => {
    write_file("imitation", imitate(original, "-s 1"))
    expect run_command("compare - imitation -t 20", input: original).exit_code == 0
  })
}

test "an old table is dropped partway through loading the new one, as it was" with scenarios {
  original = workloads.reloaded_table()
  with_tool(() => {
    write_file("imitation", imitate(original, "-s {each(1..=3)}"))
    expect run_command("compare - imitation -t 1", input: original).exit_code == 0
  })
}

// Jobs.

test "a job's blocks die together, and don't wait for the next job's" with scenarios {
  text = (workloads.batch([24; 4], frees_oldest_first: true) + workloads.brief(40)).repeat(100)
  with_tool(() => {
    jobs = audit.of_size(audit.lives(imitate(text, "--seed 7")), 24)
    expect 1.25 <= audit.mean_lifetime(jobs) <= 5.0
    expect 2.0 <= audit.mean_group_size(jobs) <= 8.0
  })
}

type JobSize = Int where 4 <= it <= 200
type Pause = Int where 0 <= it <= 300

// A session has as many blocks as a job, and lasts for five rounds of them.
test "a job's blocks keep their lifetimes and their groups, whatever comes between jobs" (
  blocks: JobSize,
  pause: Pause,
  has_sessions: Bool,
  seed: u64,
) {
  var text = ""
  for round in 0..70 {
    text += workloads.batch(List.filled(blocks, 24), frees_oldest_first: true)
      + workloads.brief(pause + 2)
    if not has_sessions { continue }

    ids = List.filled_by(blocks, at => 1000 * (round % 5 + 1) + at)
    if round >= 5 { text += ids.map(id => "f {id}\n").join("") }
    text += ids.map(id => "a {id} 48\n").join("") + workloads.brief(2)
  }

  real = audit.of_size(audit.lives(text), 24)
  copied = audit.of_size(audit.lives(generated(learned(text), seed)), 24)
  expect is_near(audit.mean_lifetime(real), audit.mean_lifetime(copied))
  expect is_near(audit.mean_group_size(real), audit.mean_group_size(copied))
}

// Two requests take turns to allocate, and each frees as many blocks as a job does.
test "a job's blocks die together among others that have such lifetimes and groups" (seed: u64) {
  requests = List.filled_by(40, at => "a {at + 1} 48\n").join("")
    + List.filled_by(20, at => "f {2 * at + 1}\n").join("")
    + workloads.brief(1)
    + List.filled_by(20, at => "f {2 * at + 2}\n").join("")
  text = (workloads.batch([24; 20], frees_oldest_first: true) + requests.repeat(20)).repeat(70)
  jobs = audit.of_size(audit.lives(generated(learned(text), seed)), 24)
  expect is_near(10.5, audit.mean_lifetime(jobs)) and is_near(20.0, audit.mean_group_size(jobs))
}

// Leaks.

test "a slow leak is still there after a load" with scenarios {
  load = List.filled_by(300, at => "a {at + 1} 200\n")
  leaks = List.filled_by(100, at => workloads.brief(400) + "a {at + 1000} 24\n")
  with_tool(() => {
    lives = audit.lives(imitate((load + leaks).join(""), "--seed 3"))
    leaked = lives[600..].filter(life => life.death is none)
    expect 80 <= leaked.size <= 120 and audit.places(leaked) >= 50
    expect audit.of_size(leaked, 24).size > leaked.size / 2
  })
}

type Load = Int where 0 <= it <= 500
type Few = Int where 0 <= it <= 2

// Near sizes blur, as README.md says, so these are far apart.
table SmallSize | bytes: Int {
  tiny          | 24
  middling      | 200
  wide          | 1000
}

// The load may have brief blocks among its own. Each leak is 1, 5 or 25 blocks in a row.
data Leaky {
  load: Load,
  load_size: SmallSize,
  load_pause: Few,
  leak_size: SmallSize,
  leak_power: Few,
  frees_at_exit: Bool,
}

test "a slow leak keeps its size and stays spread out, whatever was loaded before it" (
  program: Leaky,
  seed: u64,
) {
  var text = "", ids = 0
  for _ in 0..program.load {
    ids += 1
    text += "a {ids} {program.load_size.bytes}\n" + workloads.brief(program.load_pause)
  }

  for _ in 0..100 {
    text += workloads.brief(600)
    for _ in 0..5.pow(program.leak_power) {
      ids += 1
      text += "a {ids} {program.leak_size.bytes}\n"
    }
  }

  if program.frees_at_exit { text += List.filled_by(ids, at => "f {at + 1}\n").join("") }

  // Brief blocks come at a steady rate in a workload, so its startup can take twice as long.
  after_startup =
    audit.lives(generated(learned(text), seed))[2 * program.load * (1 + program.load_pause)..]
  leaked = after_startup.filter(life => life.size != 32)
  real = ids - program.load
  expect real * 8 / 10 <= leaked.size <= real * 12 / 10 and audit.places(leaked) >= 50
  expect audit.of_size(leaked, program.leak_size.bytes).size > leaked.size / 2
  for quarter in after_startup.chunks(after_startup.size.ceil_div(4)) {
    expect quarter.any(life => life.size != 32)
  }
}

// Large blocks.

test "one buffer for each request is imitated by one at a time" with scenarios {
  original = ("a 0 1048576\n" + "a 1 32\nf 1\n".repeat(7) + "f 0\n").repeat(200)
  table = """
    measure                      original  imitation  difference
    peak live bytes             1,048,608  1,048,608       0.00%  ok
    first-fit peak use          1,048,608  1,048,608       0.00%  ok
    first-fit bytes in holes            0          0       0.00%  ok
    first-fit mean hole size            0          0       0.00%  ok
    first-fit holes under 1 B       0.00%      0.00%       0.00%  ok
    size-class peak use         1,052,672  1,052,672       0.00%  ok
    size-class bytes in holes       3,556      3,556       0.00%  ok
    size-class mean hole size          32         32       0.00%  ok
    size-class holes under 1 B      0.00%      0.00%       0.00%  ok

    match: every measure is within 10%
    """
  with_tool(() => {
    write_file("imitation", imitate(original, "--seed 7"))
    expect run_command("compare - imitation", input: original)
      == CommandResult { stdout: "{table}\n" }
  })
}

test "large blocks overlap as much as they did, whatever their pattern" (
  pattern: List<workloads.Toggle>,
  repeats: u8,
  seed: u8,
) with scenarios {
  text = workloads.buffers(pattern.repeat(Int(repeats) / max(pattern.size / 4, 1)))
  original = audit.lives(text)
  floor = [4096, 8192, 16_384].first_where(size => audit.peak(original) <= 256 * size) else 32_768
  with_tool(
    () => for rounds in [1, 2] {
      imitation = audit.lives(imitate(text, "-s {seed} -n {rounds * original.size}"))
      (real, copied) = (audit.large(original, floor), audit.large(imitation, floor))
      expect audit.peak(copied) == audit.peak(real)
      expect audit.sizes(copied).sorted() == audit.sizes(real).repeat(rounds).sorted()
    }
  )
}

test "a buffer dies with its request's small blocks, if all requests are as long" with scenarios {
  text = workloads.batch([1_000_000] + List.filled(20, 32), frees_oldest_first: true).repeat(200)
  with_tool(() => {
    expect audit.lives(imitate(text, "-s 1")) == audit.lives(text)
  })
}

test "buffers of too many sizes to tell apart keep their number, peak and lifetimes"
    with scenarios {
  text = workloads.bursts(400, 250_000)
  real = audit.large(audit.lives(text))
  with_tool(() => {
    copied = audit.large(audit.lives(imitate(text, "-s {each(1..=3)}")))
    expect copied.size == real.size
    expect audit.peak(real) * 9 / 10 <= audit.peak(copied) <= audit.peak(real)
    expect is_within(20, audit.lifetimes(real).sum(), audit.lifetimes(copied).sum())
  })
}

test "a shorter workload still has whole bursts, and none that are deeper" with scenarios {
  text = workloads.bursts(100, 1_000_000, lasting: each(0, 100))
  with_tool(() => {
    lives = audit.lives(imitate(text, "-n {each(700, 2000, 5000)}"))
    buffers = lives.filter(life => life.size == 1_000_000)
    expect audit.peak(buffers) == 8_000_000 and buffers.all(life => life.death is not none)
    expect audit.lifetimes(buffers).has(32)  // The first of a whole burst.
  })
}

test "buffers that took a table's place don't come before it's dropped" with scenarios {
  text = workloads.table_then_bursts()
  with_tool(() => {
    expect audit.peak(audit.lives(imitate(text, "-s {each(1..=5)}"))) == 9_000_032
  })
}

test "a large block that followed a mass death still does" with scenarios {
  text = workloads.packed_tables()
  peak = audit.peak(audit.lives(text))
  with_tool(() => {
    expect is_within(1, peak, audit.peak(audit.lives(imitate(text, "-s {each(1..=3)}"))))
  })
}

test "a shorter workload has its buffers take turns, and keeps its table" with scenarios {
  var text = ""
  for request in 1..=300 {
    text += "a {request} {1_048_576 + (request - 1) % 5 * 65_536}\n"
    if request > 1 { text += "f {request - 1}\n" }
    text += workloads.brief(3)
    if request == 91 { text += "a 9999 1000000000\n" }
  }

  with_tool(() => {
    lives = audit.lives(imitate(text, "--seed 7 -n 1080"))
    expect lives.size == 1080
    expect audit.most_live(audit.large(lives).filter(life => life.size < 1_000_000_000)) <= 2
    expect audit.of_size(lives, 1_000_000_000).map(life => life.death) == [none]
  })
}

test "buffers of too many sizes to tell apart don't take the place of tables" with scenarios {
  text = workloads.tables_and_buffers(2100)
  with_tool(() => {
    expect run_command("learn - --measures -o model", input: text) == CommandResult {}
    lives = audit.lives(run_command("generate model").stdout)
    expect audit.of_size(lives, 65_536).map(life => life.death) == [none; 20]
    expect audit.lifetimes(lives) == List.filled(2101, 1)

    outcome = run_command("trial model")
    expect outcome.exit_code == 0
    expect outcome.stdout.lines()[1..10].all(line => line.ends_with(" 0.00%     0.00%  ok"))
  })
}

type Slot = Int where 0 <= it < 4

// A toggle frees the slot's buffer, or else allocates one.
type Act = toggle(Slot, size: Slot) | pause(Few)

// It repeats its acts, and frees its buffers at the end. It also takes some tables for good, which
// may have the same sizes as the buffers. Each comes after that many 256ths of the acts.
data Server { acts: List<Act>, tables: List<(u8, Slot)> }

fn Server.trace(self, act_count: Int, size_of: fn(Slot, Int) -> Int) -> Text {
  var text = workloads.brief(1), live = Set<Slot>()
  acts = @acts + [Act.toggle(0, 0)]
  for now in 0..act_count {
    for at, (when, size) in @tables.first_items(20) {
      if act_count * when / 256 == now { text += "a {100 + at} {100_000 * (size + 1)}\n" }
    }

    match acts[now % acts.size] {
      :toggle(slot, _) if live.has(slot) => {
        live.swap_remove(slot)
        text += "f {slot + 1}\n"
      }
      :toggle(slot, size) => {
        live.add(slot)
        text += "a {slot + 1} {size_of(size, now)}\n"
      }
      :pause(blocks) => text += workloads.brief(blocks)
    }
  }

  text + live.map(slot => "f {slot + 1}\n").join("")
}

fn survivor_sizes(blocks: [Life]) -> List<Int> { audit.sizes(audit.survivors(blocks)).sorted() }

test "at any length, large blocks don't pile up, and every table is there to the end" (
  program: Server,
  length: u16,
  seed: u64,
) {
  text = program.trace(600, (size, _) => 100_000 * (size + 1))
  (recipe, real) = (learned(text), audit.large(audit.lives(text)))
  allocations = Int(length) % (2 * recipe.allocations()) + 1
  copied = audit.large(audit.lives(generated(recipe, seed, allocations)))
  expect audit.most_live(copied) <= audit.most_live(real) and audit.peak(copied) <= audit.peak(real)

  last_round = (allocations - 1) % recipe.allocations() + 1
  if last_round >= survivor_sizes(real).size {
    expect survivor_sizes(copied) == survivor_sizes(real)
  }
}

// No buffer has just a table's size, but they're near enough to count as alike.
fn check_tables(program: Server, is_shortened: Bool, seed: u64) {
  text = program.trace(8000, (size, now) => 100_000 * (size + 1) - 1 - now * 7919 % 20_000)
  (recipe, real) = (learned(text), audit.large(audit.lives(text)))
  allocations = if is_shortened { recipe.allocations() * 2 / 3 } else { recipe.allocations() }
  copied = audit.large(audit.lives(generated(recipe, seed, allocations)))
  expect survivor_sizes(copied) == survivor_sizes(real)
  expect copied.all(life => life.size % 100_000 != 0 or life.death is none)
  expect audit.most_live(copied) <= audit.most_live(real) and audit.peak(copied) <= audit.peak(real)
}

test "however varied its buffers are, a program's tables are never freed" (
  program: Server,
  is_shortened: Bool,
  seed: u64,
) {
  check_tables(program, is_shortened, seed)
}

test "a buffer that stands in for a table has a buffer's size" {
  check_tables(Server { acts: [:toggle(0, 0), :toggle(1, 1)], tables: [(142, 1)] }, false, seed: 8)
}

// These tables aren't survivors, so only their age tells them from the buffers.
test "tables that are freed at exit last until then, however varied the buffers are" (seed: u64) {
  frees = List.filled_by(20, at => "f {at + 2}\n")
  lives = audit.lives(
    generated(learned(workloads.tables_and_buffers(each(2100, 5000)) + frees.join("")), seed)
  )
  expect audit.of_size(lives, 65_536).map(life => life.death) == [some(lives.size); 20]
}

test "batches of 65 buffers take turns" with scenarios {
  text = workloads.batch(List.filled(65, 1_048_576) + List.filled(51, 32), frees_oldest_first: true)
    .repeat(70)
  with_tool(() => {
    expect audit.most_live(audit.large(audit.lives(imitate(text, "--seed 7")))) == 65
  })
}

type BatchSize = Int where 1 <= it <= 128

// Its buffers go through from 1 to 4 sizes in turn, and so may start each batch with another.
data Batches { buffers: BatchSize, kinds: Slot, small_blocks: Pause, frees_oldest_first: Bool }

test "batches of up to 128 buffers have the original's peak" (program: Batches, seed: u64) {
  var text = ""
  for round in 0..100 {
    buffers = List.filled_by(program.buffers, at => {
      kind = (round * program.buffers + at) % (program.kinds + 1)
      1_000_000 + 30_000 * kind
    })

    sizes = buffers + List.filled(program.small_blocks, 32)
    text += workloads.batch(sizes, program.frees_oldest_first)
  }

  (real, copied) = (audit.lives(text), audit.lives(generated(learned(text), seed)))
  expect audit.peak(audit.large(copied)) == audit.peak(audit.large(real))
  expect 10 * (audit.peak(copied) - audit.peak(real)).abs() <= audit.peak(real)
}
