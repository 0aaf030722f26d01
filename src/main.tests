// These tests run the real main on a simulated machine.
import random
import server/scenarios { CommandResult, check_all_or_nothing, read_file, run_command, write_file }
import ./audit
import ./command_helpers { churn, holed, refusal, with_measures, with_tool }
import ./helpers { small }
import ./workloads

// An earlier version wrote this model, so its routines have `last_bytes`.
const older: Str = embed "../test/data/older.model"

test "replay measures a file or standard input" with scenarios {
  // In first fit, the blocks take 112 + 208 + 112 + 304 bytes, and one sample of four has a hole.
  // By class, they take slabs of 256 x 112, 128 x 224 and 64 x 320 bytes, and the second is given
  // back before the third is made. The samples have 255, 382, 381 and 317 holes, with 28,560,
  // 57,008, 56,896 and 48,608 bytes.
  measures = """
    peak live bytes               500
    first-fit peak use            736
    first-fit bytes in holes       52
    first-fit mean hole size      208
    size-class peak use        57,344
    size-class bytes in holes  47,768
    size-class mean hole size     144
    """
  expected = CommandResult { stdout: "{measures}\n" }
  with_tool(() => {
    expect run_command("replay holed") == expected
    expect run_command("replay -", input: holed) == expected
  })
}

// The most live bytes allowed, and then a block of 0 bytes, which still takes room.
fn largest_heap() -> Text {
  List.filled_by(256, name => "a {name} {trace.max_block_size}\n").join("") + "a 256 0\n"
}

test "a heap can reach past the limit on live bytes" with scenarios {
  with_tool(() => {
    write_file("largest", largest_heap())
    expect run_command("replay largest").stdout.lines()[1].ends_with(" 72,057,594,037,927,952")
    expect run_command("compare largest largest -t 0").exit_code == 0
    expect run_command("compare holed largest").exit_code == 1
  })
}

test "unmatched frees get a warning" with scenarios {
  with_tool(() => {
    expect run_command("replay -", input: "f 1\n{holed}f 2\n") == CommandResult {
      stdout: run_command("replay holed").stdout,
      stderr: "heapsynth: -: unmatched frees skipped: 2\n",
    }
  })
}

test "a trace that can't be read is refused, without quoting it" with scenarios {
  with_tool(() => {
    expect run_command("replay x") == refusal("\"x\": no such file or folder")
    expect run_command("replay -", input: "a 0xbeef 1 secret\na 0xbeef 1 secret\n")
      == refusal("\"-\", line 2: this address is allocated already, so a free is missing")
  })
}

fn bare_return_at(line: Int) -> CommandResult {
  refusal("\"-\", line {line}: a carriage return has to be followed by a line feed")
}

test "lines can end in LF or CRLF, but not in a bare carriage return" with scenarios {
  measures = """
    peak live bytes               300
    first-fit peak use            320
    first-fit bytes in holes        0
    first-fit mean hole size        0
    size-class peak use        57,344
    size-class bytes in holes  42,784
    size-class mean hole size     135
    """
  with_tool(() => {
    expect run_command("replay -", input: "# made on Windows\r\na 1 100 x\r\na 2 200\nf 1\r\n")
      == CommandResult { stdout: "{measures}\n" }
    expect run_command("replay -", input: "a 1 100 x\ra 2 200 y\rf 1\r") == bare_return_at(1)
    expect run_command("learn -", input: "a 1 100\r\n# note\ra 2 200\nf 1\n") == bare_return_at(2)
  })
}

test "every command refuses a carriage return anywhere but before a line feed" with scenarios {
  text = "a 1 8 x\r\n# y\n\nf 1 z"
  at = each(0..=text.size)
  (before, after) = (text[..at], text[at..])
  with_measures(
    () => for command in [
      "replay -", "learn -", "compare - holed", "compare holed -", "check shared -",
    ] {
      expected = if after.starts_with("\n") and not before.ends_with("\r") {
        run_command(command, input: text)
      } else {
        bare_return_at(before.count("\n") + 1)
      }

      expect run_command(command, input: "{before}\r{after}") == expected
    }
  )
}

test "compare marks each measure that's outside the tolerance" with scenarios {
  // This block fits the hole in first fit, and in the other heap it takes a slab like the freed
  // one. The mean hole sizes there are 191,072 / 1,335 and 199,360 / 1,399.
  refilled = holed.replace("300", "193")
  table = """
    measure                       original  imitation  difference
    peak live bytes                    500        400      20.00%  ok
    first-fit peak use                 736        432      41.31%  MISMATCH
    first-fit bytes in holes            52          0     100.00%  MISMATCH
    first-fit mean hole size           208          0     100.00%  MISMATCH
    first-fit holes under 256 B    100.00%      0.00%     100.00%  MISMATCH
    size-class peak use             57,344     57,344       0.00%  ok
    size-class bytes in holes       47,768     49,840       4.34%  ok
    size-class mean hole size          144        143       0.44%  ok
    size-class holes under 256 B    95.28%    100.00%       4.72%  ok

    MISMATCH: 4 measures outside 20%
    """
  with_tool(() => {
    expect run_command("compare holed - -t 20", input: refilled)
      == CommandResult { exit_code: 1, stdout: "{table}\n" }
    expect run_command("compare holed - -t 99.99", input: refilled).exit_code == 1
    expect run_command("compare holed - -t 100", input: refilled).exit_code == 0
    expect run_command("compare - holed", input: refilled).stdout.contains("infinite  MISMATCH")
  })
}

test "a trace matches itself with no tolerance" with scenarios {
  with_tool(() => {
    outcome = run_command("compare holed holed -t 0")
    expect outcome.exit_code == 0
    expect outcome.stdout.ends_with("\nmatch: every measure is within 0%\n")
  })
}

test "compare refuses a tolerance that makes no sense, or one input for both" with scenarios {
  with_tool(() => {
    for tolerance in ["-1", "NaN", "0.001"] {
      expect run_command("compare holed holed -t {tolerance}").exit_code == 2
    }

    expect run_command("compare - -") == refusal("only one of the traces can be standard input")
  })
}

test "compare names the first trace that has no allocations, and gives no verdict" with scenarios {
  with_tool(() => {
    write_file("first.trace", "# the tracer wrote nothing\n")
    write_file("second.trace", "")
    expect run_command("compare first.trace second.trace")
      == refusal(`"first.trace" has no allocations`)
    expect run_command("compare first.trace holed") == refusal(`"first.trace" has no allocations`)
    expect run_command("compare holed second.trace") == refusal(`"second.trace" has no allocations`)
    expect run_command("compare holed -", input: "f 9\n")
      == refusal("-: unmatched frees skipped: 1\nheapsynth: \"-\" has no allocations")
  })
}

test "an empty trace can be replayed, and a block of 0 bytes can be compared" with scenarios {
  with_tool(() => {
    replayed = run_command("replay -", input: "")
    expect replayed.exit_code == 0
    expect replayed.stdout.lines().map(line => line.ends_with(" 0")) == [true; 7]

    write_file("zero", "a 1 0\n")
    expect run_command("compare zero zero").exit_code == 0
  })
}

test "generate writes the same trace to a file or to standard output" with scenarios {
  with_tool(() => {
    printed = run_command("generate - --seed 9 -n 40", input: small).stdout
    expect audit.lives(printed).size == 40
    expect run_command("generate small -s 9 -n 40 -o out") == CommandResult {}
    expect read_file("out") == printed
    expect run_command("generate small -n 40").stdout != printed
    expect audit.lives(run_command("generate small").stdout).size == 16
    expect run_command("generate small -n 0") == CommandResult {}
  })
}

test "generate refuses a bad model or length, and won't overwrite its model" with scenarios {
  with_tool(() => {
    expect run_command("generate -", input: `{"phases":[]}`)
      == refusal("\"-\" isn't a model: must have from 1 to 2^48 blocks")
    expect run_command("generate holed -o out").exit_code == 2 and read_file("out") is none
    expect run_command("generate small -n -1").exit_code == 2
    expect run_command("generate small -o ./small")
      == refusal("the output would overwrite the input")
    expect read_file("small") == small
  })
}

// Returns what `generate` prints, with a comma after each line.
fn older_workload(options: Str) -> Text {
  outcome = run_command("generate - {options}", input: older)
  expect outcome.exit_code == 0 and outcome.stderr.is_empty()
  outcome.stdout.replace("\n", ",")
}

test "generate begins after the allocations that it skips" with scenarios {
  with_tool(() => {
    expect older_workload("--skip 11")
      == "a 12 100,a 13 100,f 12,f 13,a 14 8192,a 15 24,f 15,f 14,a 16 64,"
    expect older_workload("--skip 0")
      == "a 1 100,f 1,a 2 100,a 3 24,a 4 48,f 2,f 3,f 4,a 5 100,a 6 100,f 5,f 6,a 7 100,f 7,"
        + "a 8 48,f 8,a 9 100,a 10 24,f 9,f 10,a 11 100,f 11,a 12 100,a 13 100,f 12,f 13,"
        + "a 14 8192,a 15 24,f 15,f 14,a 16 64,"
    expect older_workload("--seed 7 --skip 1")
      == "a 2 48,a 3 24,a 4 100,f 2,f 3,f 4,a 5 100,a 6 100,f 5,f 6,a 7 100,f 7,a 8 48,f 8,"
        + "a 9 24,a 10 100,f 9,f 10,a 11 100,f 11,a 12 100,a 13 100,f 12,f 13,a 14 8192,a 15 24,"
        + "f 15,f 14,a 16 64,"
    expect older_workload("--skip 2 --allocations 10")
      == "a 3 100,f 3,a 4 100,f 4,a 5 48,f 5,a 6 24,a 7 100,f 6,f 7,a 8 100,f 8,a 9 100,f 9,"
        + "a 10 8192,a 11 24,f 11,a 12 64,f 10,"
    expect older_workload("--skip 20 -n 10")
      == "a 21 100,a 22 100,f 21,f 22,a 23 100,f 23,a 24 48,f 24,a 25 100,f 25,a 26 100,"
        + "a 27 100,f 26,f 27,a 28 8192,a 29 24,f 29,f 28,a 30 64,"
    expect older_workload("--skip 4 -n 0") == ""
  })
}

// Blocks 2 and 3 die with 4, and the large block 14 dies with 15.
test "generate frees no block that it skipped" with scenarios {
  with_tool(() => {
    expect older_workload("--skip 3").starts_with("a 4 48,f 4,a 5 100,")
    expect older_workload("--skip 14") == "a 15 24,f 15,a 16 64,"
    expect older_workload("--skip 15") == "a 16 64,"
  })
}

test "a skipped workload can be saved, and replayed with no warning" with scenarios {
  with_tool(() => {
    whole = run_command("generate small -s 9 -n 40").stdout
    for skip in 0..=40 {
      expect run_command("generate small -s 9 --skip {skip} -n {40 - skip} -o out")
        == CommandResult {}
      expect read_file("out") == audit.tail(whole, skip)
      expect run_command("replay out").stderr.is_empty()
    }
  })
}

test "generate refuses a skip that's out of range, and leaves its output alone" with scenarios {
  out = each("", "-o holed", "-o new")
  with_tool(() => {
    for skip in [16, 17, (1 << 56) + 1, Int.max_value()] {
      expect run_command("generate small --skip {skip} {out}") == refusal(
        "--skip must be under the original's length of 16, unless --allocations is given"
      )
    }

    for (skip, written) in [(1 << 56, 1), (1, 1 << 56), ((1 << 56) + 1, 0), (Int.max_value(), 1)] {
      expect run_command("generate small --skip {skip} -n {written} {out}")
        == refusal("--skip and --allocations must add up to at most 2^56")
    }

    for skip in ["-1", "-1 -n 5"] {
      expect run_command("generate small --skip {skip} {out}")
        == refusal("--skip must be at least 0 (see --help)")
    }

    expect run_command("generate small --skip 99999999999999999999 -n 5 {out}")
      == refusal("--skip is out of range (see --help)")
    expect read_file("holed") == holed and read_file("new") is none
  })
}

test "no other command takes --skip" with scenarios {
  with_measures(
    () => for command in [
      "learn holed",
      "replay holed",
      "compare holed holed",
      "check shared holed",
      "trial shared",
    ] {
      outcome = run_command("{command} --skip 0")
      expect outcome.exit_code == 2 and outcome.stderr.contains("unknown option --skip")
    }
  )
}

// There are few names, so that a trace often uses one again.
type Name = Int where 0 <= it < 6
type Step = allocate(Name, trace.BlockSize) | free(Name)

// Writes the steps as a trace, with addresses and labels that the seed chooses.
fn disguised(steps: [Step], seed: u64) -> Text {
  var rng = random.new(seed), live = Set<Name>()
  addresses = List.filled_by(6, _ => rng.next())
  var text = "# {rng.next()}\na {rng.next()} 1\n"
  for step in steps {
    match step {
      :allocate(name, size) => if not live.has(name) {
        live.add(name)
        text.add("a 0x{addresses[name].hex(1)} {size} site_{rng.below(3)}\n")
      }
      :free(name) => {
        live.swap_remove(name)
        text.add("f {addresses[name]} {rng.next()}\n")
      }
    }
  }

  text
}

test "other addresses and labels give the very same model" (steps: List<Step>) with scenarios {
  with_tool(() => {
    for command in ["learn -", "learn - --measures"] {
      first = run_command(command, input: disguised(steps, 1))
      expect first.exit_code == 0 and run_command(command, input: disguised(steps, 2)) == first
    }
  })
}

// Gives a trace new addresses and labels. An address is used again as soon as it's free, or never.
fn renamed(text: Str, seed: u64, reuses_addresses: Bool) -> Text {
  var rng = random.new(seed), live = Map<Text, u64>(), spare = List<u64>(), renamed_text = ""
  for line in text.lines() {
    match line.words().list() {
      ["a", name, size] => {
        address = spare.pop() else rng.next()
        live[name] = address
        renamed_text.add("a 0x{address.hex(1)} {size} {rng.below(5000)} site_{rng.next()}\n")
      }
      ["f", name] => {
        address = live.swap_remove(name) else panic("it's live")
        if reuses_addresses { spare.push(address) }
        renamed_text.add("f\t{address} site_{rng.below(3)}\n# {address}\n")
      }
      else => panic("a made-up trace has only these")
    }
  }

  renamed_text
}

test "a trace with phases, large groups and survivors keeps its model when it's renamed"
    with scenarios {
  set_time_limit(120s)
  original = workloads.three_phases()
  with_tool(() => {
    learned = run_command("learn -", input: original)
    expect model.decode(learned.stdout).phases.size == 3
    expect learned.stdout.contains("mass_death") and learned.stdout.contains("survive")
    expect run_command("learn -", input: renamed(original, 1, true)) == learned
    expect run_command("learn -", input: renamed(original, 2, false)) == learned
  })
}

fn size_allocated_by(line: Str) -> Int? {
  ["a", _, size, ..] = line.words().list() else return none
  size.to_int()
}

test "any trace can be learned, imitated and compared" (steps: List<Step>, repeats: u8)
    with scenarios {
  original = disguised(List.filled(Int(repeats) % 16 + 1, steps).flat_map(part => part), 1)
  sizes = original.lines().filter_map(size_allocated_by).sorted()
  with_tool(() => {
    expect run_command("learn - -o model", input: original).exit_code == 0
    expect run_command("generate model -o imitation") == CommandResult {}
    lives = audit.lives(read_file("imitation") else panic("it was written"))
    expect lives.size == sizes.size
    expect lives.all(life => sizes[0] <= life.size <= sizes[sizes.size - 1])

    outcome = run_command("compare - imitation", input: original)
    expect outcome.exit_code == if outcome.stdout.contains("MISMATCH") { 1 } else { 0 }
  })
}

test "measures come at the end of the same model, and don't change its workloads" (
  steps: List<Step>,
  seed: u64,
) with scenarios {
  with_tool(() => {
    plain = run_command("learn -", input: disguised(steps, 1)).stdout
    measured = run_command("learn - --measures", input: disguised(steps, 1)).stdout
    expect not plain.contains("measures")
    expect measured.starts_with(plain.trim_suffix("}\n") + ",\n\"measures\":")
    expect run_command("generate - -s {seed}", input: measured)
      == run_command("generate - -s {seed}", input: plain)
  })
}

test "learn leaves the old file alone if it can't make a model" with scenarios {
  with_tool(() => {
    expect run_command("learn - -o small", input: "# empty\n")
      == refusal("the trace has no allocations")
    expect run_command("learn - -o small", input: "a 1 1\na 2").exit_code == 2
    expect run_command("learn holed -o holed") == refusal("the output would overwrite the input")
    expect read_file("small") == small and read_file("holed") == holed
  })
}

test "whatever fails, the model is the old one or the new one" with scenarios {
  with_tool(() => check_all_or_nothing("learn holed -o small", reads: ["generate small"]))
}

test "check judges a trace by a model's measures" with scenarios {
  same = """
    measure                     original  imitation  difference
    peak live bytes                  992        992       0.00%  ok
    first-fit peak use             1,296      1,296       0.00%  ok
    first-fit bytes in holes         112        112       0.00%  ok
    first-fit mean hole size          42         42       0.00%  ok
    first-fit holes under 1 B      0.00%      0.00%       0.00%  ok
    size-class peak use           45,056     45,056       0.00%  ok
    size-class bytes in holes     43,304     43,304       0.00%  ok
    size-class mean hole size         74         74       0.00%  ok
    size-class holes under 1 B     0.00%      0.00%       0.00%  ok

    match: every measure is within 0%
    """
  other = """
    measure                      original  imitation  difference
    peak live bytes                   992        172      82.67%  MISMATCH
    first-fit peak use              1,296        192      85.19%  MISMATCH
    first-fit bytes in holes          112         20      82.15%  MISMATCH
    first-fit mean hole size           42         80      92.86%  MISMATCH
    first-fit holes under 64 B     80.25%      0.00%      80.25%  MISMATCH
    size-class peak use            45,056     45,056       0.00%  ok
    size-class bytes in holes      43,304     31,624      26.98%  MISMATCH
    size-class mean hole size          74         83      12.39%  MISMATCH
    size-class holes under 64 B    58.59%     66.56%       7.97%  ok

    MISMATCH: 7 measures outside 10%
    """
  with_measures(() => {
    expect run_command("check shared - --tolerance 0", input: churn)
      == CommandResult { stdout: "{same}\n" }
    expect run_command("check shared -", input: "a 1 24\na 2 100\na 3 48\nf 2\na 4 24\n")
      == CommandResult { exit_code: 1, stdout: "{other}\n" }
  })
}

// Returns what check says of the imitation, which has to be just what compare says.
fn checked(original: Str, imitation: Str, tolerance: Str) -> CommandResult {
  write_file("imitation", imitation)
  learned = run_command("learn - --measures", input: original)
  outcome = run_command("check - imitation -t {tolerance}", input: learned.stdout)
  compared = run_command("compare - imitation -t {tolerance}", input: original)
  expect outcome
    == CommandResult { ..compared, stderr: compared.stderr.trim_prefix(learned.stderr) }
  outcome
}

test "check says what compare would, of any two traces" (
  original: List<Step>,
  imitation: List<Step>,
  tolerance: u8,
) with scenarios {
  with_tool(() => {
    expect checked(disguised(original, 1), disguised(imitation, 2), "{tolerance}").exit_code < 2
    expect checked(disguised(original, 1), disguised(original, 2), "0").exit_code == 0
  })
}

test "check rounds nothing, even in the largest heap" with scenarios {
  // The holes' bytes add up to far more than 64 bits hold, and the last block changes that by 16.
  holes = largest_heap()
    + List.filled_by(255, name => "f {name}\n").join("")
    + "a 0 16\nf 0\n".repeat(1000)
  with_tool(() => {
    expect checked(holes + "a 0 16\n", holes + "a 0 16\n", "0").exit_code == 0
    expect checked(holes + "a 0 16\n", holes + "a 0 32\n", "0").stdout
      .lines()[3]
      .ends_with(" 0.01%  MISMATCH")
  })
}

test "check has compare's warnings and refusals" with scenarios {
  with_measures(() => {
    expect checked(churn, "f 1\n{churn}", "0").stderr.contains("unmatched frees skipped: 1")
    expect checked(churn, "a 1 8\na 1 8\n", "10").exit_code == 2
    expect checked(churn, churn, "0.001").exit_code == 2
    expect run_command("check shared -", input: "# nothing was written\nf 9\n")
      == refusal("-: unmatched frees skipped: 1\nheapsynth: \"-\" has no allocations")
    expect run_command("check - -")
      == refusal("the model and the trace can't both be standard input")
  })
}

test "check refuses a model with no measures before it reads the trace" with scenarios {
  with_tool(() => {
    expect run_command("check small {each("holed", "missing", "small")}")
      == refusal(`"small" has no measures, so learn it again with --measures`)
  })
}

test "trial tries five seeds, and names the best" with scenarios {
  printed = """
    measure                    closest  furthest
    peak live bytes              2.42%    15.33%  MISMATCH on 2 of 5
    first-fit peak use           0.00%    13.59%  MISMATCH on 2 of 5
    first-fit bytes in holes     8.34%    24.53%  MISMATCH on 4 of 5
    first-fit mean hole size     3.58%    12.45%  MISMATCH on 1 of 5
    first-fit hole shares        3.27%     7.77%  ok
    size-class peak use          0.00%     0.00%  ok
    size-class bytes in holes    0.03%     0.09%  ok
    size-class mean hole size    0.67%     0.82%  ok
    size-class hole shares       0.25%     0.39%  ok

    best seed: 3

    measure                      original  imitation  difference
    peak live bytes                   992        916       7.67%  ok
    first-fit peak use              1,296      1,296       0.00%  ok
    first-fit bytes in holes          112        131      16.67%  MISMATCH
    first-fit mean hole size           42         46       8.63%  ok
    first-fit holes under 32 B     30.25%     25.29%       4.96%  ok
    size-class peak use            45,056     45,056       0.00%  ok
    size-class bytes in holes      43,304     43,320       0.04%  ok
    size-class mean hole size          74         75       0.77%  ok
    size-class holes under 64 B    58.59%     58.25%       0.35%  ok

    MISMATCH: 1 measure outside 10%
    """
  expected = CommandResult { exit_code: 1, stdout: "{printed}\n" }
  with_measures(() => {
    expect run_command("trial shared") == expected
    expect run_command("trial -", input: read_file("shared") else panic("it was learned"))
      == expected
  })
}

test "trial takes a number of seeds, a length and a tolerance" with scenarios {
  printed = """
    measure                    closest  furthest
    peak live bytes              2.42%    10.09%  MISMATCH on 1 of 3
    first-fit peak use           0.00%     8.65%  ok
    first-fit bytes in holes     1.31%    15.12%  MISMATCH on 2 of 3
    first-fit mean hole size     0.63%     7.18%  ok
    first-fit hole shares        3.56%     6.69%  ok
    size-class peak use          0.00%     0.00%  ok
    size-class bytes in holes    0.02%     0.06%  ok
    size-class mean hole size    0.02%     0.38%  ok
    size-class hole shares       0.02%     0.16%  ok

    best seed: 1

    measure                      original  imitation  difference
    peak live bytes                   992        968       2.42%  ok
    first-fit peak use              1,296      1,408       8.65%  ok
    first-fit bytes in holes          112        111       1.31%  ok
    first-fit mean hole size           42         45       6.95%  ok
    first-fit holes under 32 B     30.25%     26.42%       3.83%  ok
    size-class peak use            45,056     45,056       0.00%  ok
    size-class bytes in holes      43,304     43,312       0.02%  ok
    size-class mean hole size          74         74       0.02%  ok
    size-class holes under 64 B    58.59%     58.57%       0.02%  ok

    match: every measure is within 8.65%
    """
  with_measures(() => {
    expect run_command("trial shared --seeds 3 -n 120 -t 8.65")
      == CommandResult { stdout: "{printed}\n" }
  })
}

// A row of check's table, whose difference is also given as a number.
data Shown { difference: Text, percent: F64, is_mismatch: Bool }

fn rows_of(outcome: CommandResult) -> List<Shown> {
  outcome.stdout.lines()[1..10].map(line => {
    [.., difference, verdict] = line.words().list() else panic("a row has these")
    percent = difference.trim_suffix("%").to_float() else F64.infinity()
    Shown { difference, percent, is_mismatch: verdict == "MISMATCH" }
  })
}

type FewSeeds = Int where 1 <= it <= 4

test "what trial says follows from generating and checking each seed's workload" (
  steps: List<Step>,
  seeds: FewSeeds,
  length: u8?,
  tolerance: u8,
) with scenarios {
  sized = if length is some(count) { " -n {Int(count) + 1}" } else { "" }
  with_tool(() => {
    expect run_command("learn - --measures -o model", input: disguised(steps, 1)).exit_code == 0
    checks = List.filled_by(seeds, at => {
      workload = run_command("generate model -s {at + 1}{sized}").stdout
      run_command("check model - -t {tolerance}", input: workload)
    })

    tables = checks.map(rows_of)
    ranks = List.filled_by(seeds, at => {
      rows = tables[at].sorted_by(row => row.percent)
      (rows.count(row => row.is_mismatch), rows[8].percent, at)
    })

    best = ranks.sorted()[0].2
    outcome = run_command("trial model --seeds {seeds} -t {tolerance}{sized}")
    expect outcome.exit_code == checks[best].exit_code
    expect outcome.stdout.ends_with("\n\nbest seed: {best + 1}\n\n{checks[best].stdout}")
    for at, line in outcome.stdout.lines()[1..10] {
      rows = tables.map(table => table[at]).sorted_by(row => row.percent)
      misses = rows.count(row => row.is_mismatch)
      verdict = if misses == 0 { "ok" } else { "MISMATCH on {misses} of {seeds}" }
      expect line.words()
        .list()
        .join(" ")
        .ends_with(" {rows[0].difference} {rows[seeds - 1].difference} {verdict}")
    }
  })
}

test "trial refuses a model with no measures, no allocations, or seeds out of range"
    with scenarios {
  with_measures(() => {
    expect run_command("trial small")
      == refusal(`"small" has no measures, so learn it again with --measures`)
    expect run_command("trial shared --allocations 0")
      == refusal("a workload with no allocations can't be judged")
    for seeds in [-1, 0, 101] {
      outcome = run_command("trial shared --seeds {seeds}")
      expect outcome.exit_code == 2 and outcome.stdout.is_empty()
    }

    expect run_command("trial shared --seeds 100 -n 1").stdout.contains("MISMATCH on 100 of 100")
  })
}

test "trial refuses a workload that check would" with scenarios {
  with_measures(() => {
    shared = read_file("shared") else panic("it was learned")
    huge = List.filled(3, "{trace.max_block_size}").join(",")
    write_file(
      "huge",
      shared.replace("[[31,32,33,2],", "[[31,32,33,900],").replace("[24,24,24,4]", "[{huge},900]"),
    )
    expect run_command("check huge -", input: run_command("generate huge").stdout).exit_code == 2
    expect run_command("trial huge")
      == refusal("the workload of seed 1: more than 2^56 bytes are live at once")
  })
}

// Returns where each number of a model's measures starts and ends.
fn measured_numbers(text: Str) -> List<(Int, Int)> {
  digits = ascii_set("0123456789")
  var spans = List<(Int, Int)>(), at = text.find_bytes("\"measures\"") else panic("it has them")
  while text[at..].find_in(digits) is some(gap) {
    start = at + gap
    at = text.skip(start, digits)
    spans.push((start, at))
  }

  spans
}

test "no number in the measures can be negative, and no other value crashes a command"
    with scenarios {
  set_time_limit(120s)
  value = each(i128(-1), 0, 1, 1 << 56, Int.max_value(), i128.max_value())
  with_tool(() => {
    text = run_command("learn holed --measures").stdout
    for (start, end) in measured_numbers(text) {
      edited = "{text[..start]}{value}{text[end..]}"
      outcomes = ["generate -", "check - holed", "trial - --seeds 1"].map(
        command => run_command(command, input: edited)
      )
      if value < 0 or outcomes[0].exit_code != 0 {
        expect outcomes[0].stderr.starts_with("heapsynth: \"-\" isn't a model: ")
        expect outcomes.all(
          outcome => outcome == CommandResult { exit_code: 2, stderr: outcomes[0].stderr }
        )
      } else {
        expect outcomes.all(outcome => outcome.exit_code < 2 and outcome.stderr.is_empty())
      }
    }
  })
}
