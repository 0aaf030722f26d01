// These tests run the real main on a simulated machine. Those of `compare`, `check` and `trial` are
// in judging.tests, and those of how well a workload imitates its original are in
// resemblance.tests.
import random
import server/scenarios { CommandResult, check_all_or_nothing, read_file, run_command, write_file }
import ./audit
import ./command_helpers { churn, holed, refusal, with_measures, with_tool }
import ./helpers { small }
import ./workloads { Step, disguised, largest_heap }

// An earlier version wrote this model, so its routines have `last_bytes`.
const older: Str = embed "../test/data/older.model"

test "replay measures a file or standard input" with scenarios {
  // In first fit, the blocks take 112 + 208 + 112 + 304 bytes, and one sample of four has a hole.
  // By class, they take slabs of 256 x 112, 128 x 224 and 64 x 320 bytes, and the second is given
  // back before the third is made. The samples have 255, 382, 381 and 317 holes, with 28,560,
  // 57,008, 56,896 and 48,608 bytes.
  measures = """
    peak live bytes               500
    first-fit peak use            736
    first-fit bytes in holes       52
    first-fit mean hole size      208
    size-class peak use        57,344
    size-class bytes in holes  47,768
    size-class mean hole size     144
    """
  expected = CommandResult { stdout: "{measures}\n" }
  with_tool(() => {
    expect run_command("replay holed") == expected
    expect run_command("replay -", input: holed) == expected
  })
}

test "a heap can reach past the limit on live bytes" with scenarios {
  with_tool(() => {
    write_file("largest", largest_heap())
    expect run_command("replay largest").stdout.lines()[1].ends_with(" 72,057,594,037,927,952")
    expect run_command("compare largest largest -t 0").exit_code == 0
    expect run_command("compare holed largest").exit_code == 1
  })
}

test "unmatched frees get a warning" with scenarios {
  with_tool(() => {
    expect run_command("replay -", input: "f 1\n{holed}f 2\n") == CommandResult {
      stdout: run_command("replay holed").stdout,
      stderr: "heapsynth: -: unmatched frees skipped: 2\n",
    }
  })
}

test "a trace that can't be read is refused, without quoting it" with scenarios {
  with_tool(() => {
    expect run_command("replay x") == refusal("\"x\": no such file or folder")
    expect run_command("replay -", input: "a 0xbeef 1 secret\na 0xbeef 1 secret\n")
      == refusal("\"-\", line 2: this address is allocated already, so a free is missing")
  })
}

fn bare_return_at(line: Int) -> CommandResult {
  refusal("\"-\", line {line}: a carriage return has to be followed by a line feed")
}

test "lines can end in LF or CRLF, but not in a bare carriage return" with scenarios {
  measures = """
    peak live bytes               300
    first-fit peak use            320
    first-fit bytes in holes        0
    first-fit mean hole size        0
    size-class peak use        57,344
    size-class bytes in holes  42,784
    size-class mean hole size     135
    """
  with_tool(() => {
    expect run_command("replay -", input: "# made on Windows\r\na 1 100 x\r\na 2 200\nf 1\r\n")
      == CommandResult { stdout: "{measures}\n" }
    expect run_command("replay -", input: "a 1 100 x\ra 2 200 y\rf 1\r") == bare_return_at(1)
    expect run_command("learn -", input: "a 1 100\r\n# note\ra 2 200\nf 1\n") == bare_return_at(2)
  })
}

test "every command refuses a carriage return anywhere but before a line feed" with scenarios {
  text = "a 1 8 x\r\n# y\n\nf 1 z"
  at = each(0..=text.size)
  (before, after) = (text[..at], text[at..])
  with_measures(
    () => for command in [
      "replay -", "learn -", "compare - holed", "compare holed -", "check shared -",
    ] {
      expected = if after.starts_with("\n") and not before.ends_with("\r") {
        run_command(command, input: text)
      } else {
        bare_return_at(before.count("\n") + 1)
      }

      expect run_command(command, input: "{before}\r{after}") == expected
    }
  )
}

test "generate writes the same trace to a file or to standard output" with scenarios {
  with_tool(() => {
    printed = run_command("generate - --seed 9 -n 40", input: small).stdout
    expect audit.lives(printed).size == 40
    expect run_command("generate small -s 9 -n 40 -o out") == CommandResult {}
    expect read_file("out") == printed
    expect run_command("generate small -n 40").stdout != printed
    expect audit.lives(run_command("generate small").stdout).size == 16
    expect run_command("generate small -n 0") == CommandResult {}
  })
}

test "generate refuses a bad model or length, and won't overwrite its model" with scenarios {
  with_tool(() => {
    expect run_command("generate -", input: `{"phases":[]}`)
      == refusal("\"-\" isn't a model: must have from 1 to 2^48 blocks")
    expect run_command("generate holed -o out").exit_code == 2 and read_file("out") is none
    expect run_command("generate small -n -1").exit_code == 2
    expect run_command("generate small -o ./small")
      == refusal("the output would overwrite the input")
    expect read_file("small") == small
  })
}

// Returns what `generate` prints, with a comma after each line.
fn older_workload(options: Str) -> Text {
  outcome = run_command("generate - {options}", input: older)
  expect outcome.exit_code == 0 and outcome.stderr.is_empty()
  outcome.stdout.replace("\n", ",")
}

test "generate begins after the allocations that it skips" with scenarios {
  with_tool(() => {
    expect older_workload("--skip 11")
      == "a 12 100,a 13 100,f 12,f 13,a 14 8192,a 15 24,f 15,f 14,a 16 64,"
    expect older_workload("--skip 0")
      == "a 1 100,f 1,a 2 100,a 3 24,a 4 48,f 2,f 3,f 4,a 5 100,a 6 100,f 5,f 6,a 7 100,f 7,"
        + "a 8 48,f 8,a 9 100,a 10 24,f 9,f 10,a 11 100,f 11,a 12 100,a 13 100,f 12,f 13,"
        + "a 14 8192,a 15 24,f 15,f 14,a 16 64,"
    expect older_workload("--seed 7 --skip 1")
      == "a 2 48,a 3 24,a 4 100,f 2,f 3,f 4,a 5 100,a 6 100,f 5,f 6,a 7 100,f 7,a 8 48,f 8,"
        + "a 9 24,a 10 100,f 9,f 10,a 11 100,f 11,a 12 100,a 13 100,f 12,f 13,a 14 8192,a 15 24,"
        + "f 15,f 14,a 16 64,"
    expect older_workload("--skip 2 --allocations 10")
      == "a 3 100,f 3,a 4 100,f 4,a 5 48,f 5,a 6 24,a 7 100,f 6,f 7,a 8 100,f 8,a 9 100,f 9,"
        + "a 10 8192,a 11 24,f 11,a 12 64,f 10,"
    expect older_workload("--skip 20 -n 10")
      == "a 21 100,a 22 100,f 21,f 22,a 23 100,f 23,a 24 48,f 24,a 25 100,f 25,a 26 100,"
        + "a 27 100,f 26,f 27,a 28 8192,a 29 24,f 29,f 28,a 30 64,"
    expect older_workload("--skip 4 -n 0") == ""
  })
}

// Blocks 2 and 3 die with 4, and the large block 14 dies with 15.
test "generate frees no block that it skipped" with scenarios {
  with_tool(() => {
    expect older_workload("--skip 3").starts_with("a 4 48,f 4,a 5 100,")
    expect older_workload("--skip 14") == "a 15 24,f 15,a 16 64,"
    expect older_workload("--skip 15") == "a 16 64,"
  })
}

test "a skipped workload can be saved, and replayed with no warning" with scenarios {
  with_tool(() => {
    whole = run_command("generate small -s 9 -n 40").stdout
    for skip in 0..=40 {
      expect run_command("generate small -s 9 --skip {skip} -n {40 - skip} -o out")
        == CommandResult {}
      expect read_file("out") == audit.tail(whole, skip)
      expect run_command("replay out").stderr.is_empty()
    }
  })
}

test "generate refuses a skip that's out of range, and leaves its output alone" with scenarios {
  out = each("", "-o holed", "-o new")
  with_tool(() => {
    for skip in [16, 17, (1 << 56) + 1, Int.max_value()] {
      expect run_command("generate small --skip {skip} {out}") == refusal(
        "--skip must be under the original's length of 16, unless --allocations is given"
      )
    }

    for (skip, written) in [(1 << 56, 1), (1, 1 << 56), ((1 << 56) + 1, 0), (Int.max_value(), 1)] {
      expect run_command("generate small --skip {skip} -n {written} {out}")
        == refusal("--skip and --allocations must add up to at most 2^56")
    }

    for skip in ["-1", "-1 -n 5"] {
      expect run_command("generate small --skip {skip} {out}")
        == refusal("--skip must be at least 0 (see --help)")
    }

    expect run_command("generate small --skip 99999999999999999999 -n 5 {out}")
      == refusal("--skip is out of range (see --help)")
    expect read_file("holed") == holed and read_file("new") is none
  })
}

test "no other command takes --skip" with scenarios {
  with_measures(
    () => for command in [
      "learn holed",
      "replay holed",
      "compare holed holed",
      "check shared holed",
      "trial shared",
    ] {
      outcome = run_command("{command} --skip 0")
      expect outcome.exit_code == 2 and outcome.stderr.contains("unknown option --skip")
    }
  )
}

test "other addresses and labels give the very same model" (steps: List<Step>) with scenarios {
  with_tool(() => {
    for command in ["learn -", "learn - --measures"] {
      first = run_command(command, input: disguised(steps, 1))
      expect first.exit_code == 0 and run_command(command, input: disguised(steps, 2)) == first
    }
  })
}

// Gives a trace new addresses and labels. An address is used again as soon as it's free, or never.
fn renamed(text: Str, seed: u64, reuses_addresses: Bool) -> Text {
  var rng = random.new(seed), live = Map<Text, u64>(), spare = List<u64>(), renamed_text = ""
  for line in text.lines() {
    match line.words().list() {
      ["a", name, size] => {
        address = spare.pop() else rng.next()
        live[name] = address
        renamed_text.add("a 0x{address.hex(1)} {size} {rng.below(5000)} site_{rng.next()}\n")
      }
      ["f", name] => {
        address = live.swap_remove(name) else panic("it's live")
        if reuses_addresses { spare.push(address) }
        renamed_text.add("f\t{address} site_{rng.below(3)}\n# {address}\n")
      }
      else => panic("a made-up trace has only these")
    }
  }

  renamed_text
}

test "a trace with phases, large groups and survivors keeps its model when it's renamed"
    with scenarios {
  set_time_limit(120s)
  original = workloads.three_phases()
  with_tool(() => {
    learned = run_command("learn -", input: original)
    expect model.decode(learned.stdout).phases.size == 3
    expect learned.stdout.contains("mass_death") and learned.stdout.contains("survive")
    expect run_command("learn -", input: renamed(original, 1, true)) == learned
    expect run_command("learn -", input: renamed(original, 2, false)) == learned
  })
}

fn size_allocated_by(line: Str) -> Int? {
  ["a", _, size, ..] = line.words().list() else return none
  size.to_int()
}

test "any trace can be learned, imitated and compared" (steps: List<Step>, repeats: u8)
    with scenarios {
  original = disguised(List.filled(Int(repeats) % 16 + 1, steps).flat_map(part => part), 1)
  sizes = original.lines().filter_map(size_allocated_by).sorted()
  with_tool(() => {
    expect run_command("learn - -o model", input: original).exit_code == 0
    expect run_command("generate model -o imitation") == CommandResult {}
    lives = audit.lives(read_file("imitation") else panic("it was written"))
    expect lives.size == sizes.size
    expect lives.all(life => sizes[0] <= life.size <= sizes[sizes.size - 1])

    outcome = run_command("compare - imitation", input: original)
    expect outcome.exit_code == if outcome.stdout.contains("MISMATCH") { 1 } else { 0 }
  })
}

test "measures come at the end of the same model, and don't change its workloads" (
  steps: List<Step>,
  seed: u64,
) with scenarios {
  with_tool(() => {
    plain = run_command("learn -", input: disguised(steps, 1)).stdout
    measured = run_command("learn - --measures", input: disguised(steps, 1)).stdout
    expect not plain.contains("measures")
    expect measured.starts_with(plain.trim_suffix("}\n") + ",\n\"measures\":")
    expect run_command("generate - -s {seed}", input: measured)
      == run_command("generate - -s {seed}", input: plain)
  })
}

test "learn leaves the old file alone if it can't make a model" with scenarios {
  with_tool(() => {
    expect run_command("learn - -o small", input: "# empty\n")
      == refusal("the trace has no allocations")
    expect run_command("learn - -o small", input: "a 1 1\na 2").exit_code == 2
    expect run_command("learn holed -o holed") == refusal("the output would overwrite the input")
    expect read_file("small") == small and read_file("holed") == holed
  })
}

test "whatever fails, the model is the old one or the new one" with scenarios {
  with_tool(() => check_all_or_nothing("learn holed -o small", reads: ["generate small"]))
}
