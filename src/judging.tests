// Runs `compare`, `check` and `trial` on a simulated machine.
import server/scenarios { CommandResult, read_file, run_command, write_file }
import ./command_helpers { churn, holed, refusal, with_measures, with_tool }
import ./trace
import ./workloads { Step, disguised, largest_heap }

test "compare marks each measure that's outside the tolerance" with scenarios {
  // This block fits the hole in first fit, and in the other heap it takes a slab like the freed
  // one. The mean hole sizes there are 191,072 / 1,335 and 199,360 / 1,399.
  refilled = holed.replace("300", "193")
  table = """
    measure                       original  imitation  difference
    peak live bytes                    500        400      20.00%  ok
    first-fit peak use                 736        432      41.31%  MISMATCH
    first-fit bytes in holes            52          0     100.00%  MISMATCH
    first-fit mean hole size           208          0     100.00%  MISMATCH
    first-fit holes under 256 B    100.00%      0.00%     100.00%  MISMATCH
    size-class peak use             57,344     57,344       0.00%  ok
    size-class bytes in holes       47,768     49,840       4.34%  ok
    size-class mean hole size          144        143       0.44%  ok
    size-class holes under 256 B    95.28%    100.00%       4.72%  ok

    MISMATCH: 4 measures outside 20%
    """
  with_tool(() => {
    expect run_command("compare holed - -t 20", input: refilled)
      == CommandResult { exit_code: 1, stdout: "{table}\n" }
    expect run_command("compare holed - -t 99.99", input: refilled).exit_code == 1
    expect run_command("compare holed - -t 100", input: refilled).exit_code == 0
    expect run_command("compare - holed", input: refilled).stdout.contains("infinite  MISMATCH")
  })
}

test "a trace matches itself with no tolerance" with scenarios {
  with_tool(() => {
    outcome = run_command("compare holed holed -t 0")
    expect outcome.exit_code == 0
    expect outcome.stdout.ends_with("\nmatch: every measure is within 0%\n")
  })
}

test "compare refuses a tolerance that makes no sense, or one input for both" with scenarios {
  with_tool(() => {
    for tolerance in ["-1", "NaN", "0.001"] {
      expect run_command("compare holed holed -t {tolerance}").exit_code == 2
    }

    expect run_command("compare - -") == refusal("only one of the traces can be standard input")
  })
}

test "compare names the first trace that has no allocations, and gives no verdict" with scenarios {
  with_tool(() => {
    write_file("first.trace", "# the tracer wrote nothing\n")
    write_file("second.trace", "")
    expect run_command("compare first.trace second.trace")
      == refusal(`"first.trace" has no allocations`)
    expect run_command("compare first.trace holed") == refusal(`"first.trace" has no allocations`)
    expect run_command("compare holed second.trace") == refusal(`"second.trace" has no allocations`)
    expect run_command("compare holed -", input: "f 9\n")
      == refusal("-: unmatched frees skipped: 1\nheapsynth: \"-\" has no allocations")
  })
}

test "an empty trace can be replayed, and a block of 0 bytes can be compared" with scenarios {
  with_tool(() => {
    replayed = run_command("replay -", input: "")
    expect replayed.exit_code == 0
    expect replayed.stdout.lines().map(line => line.ends_with(" 0")) == [true; 7]

    write_file("zero", "a 1 0\n")
    expect run_command("compare zero zero").exit_code == 0
  })
}

test "check judges a trace by a model's measures" with scenarios {
  same = """
    measure                     original  imitation  difference
    peak live bytes                  992        992       0.00%  ok
    first-fit peak use             1,296      1,296       0.00%  ok
    first-fit bytes in holes         112        112       0.00%  ok
    first-fit mean hole size          42         42       0.00%  ok
    first-fit holes under 1 B      0.00%      0.00%       0.00%  ok
    size-class peak use           45,056     45,056       0.00%  ok
    size-class bytes in holes     43,304     43,304       0.00%  ok
    size-class mean hole size         74         74       0.00%  ok
    size-class holes under 1 B     0.00%      0.00%       0.00%  ok

    match: every measure is within 0%
    """
  other = """
    measure                      original  imitation  difference
    peak live bytes                   992        172      82.67%  MISMATCH
    first-fit peak use              1,296        192      85.19%  MISMATCH
    first-fit bytes in holes          112         20      82.15%  MISMATCH
    first-fit mean hole size           42         80      92.86%  MISMATCH
    first-fit holes under 64 B     80.25%      0.00%      80.25%  MISMATCH
    size-class peak use            45,056     45,056       0.00%  ok
    size-class bytes in holes      43,304     31,624      26.98%  MISMATCH
    size-class mean hole size          74         83      12.39%  MISMATCH
    size-class holes under 64 B    58.59%     66.56%       7.97%  ok

    MISMATCH: 7 measures outside 10%
    """
  with_measures(() => {
    expect run_command("check shared - --tolerance 0", input: churn)
      == CommandResult { stdout: "{same}\n" }
    expect run_command("check shared -", input: "a 1 24\na 2 100\na 3 48\nf 2\na 4 24\n")
      == CommandResult { exit_code: 1, stdout: "{other}\n" }
  })
}

// Returns what check says of the imitation, which has to be just what compare says.
fn checked(original: Str, imitation: Str, tolerance: Str) -> CommandResult {
  write_file("imitation", imitation)
  learned = run_command("learn - --measures", input: original)
  outcome = run_command("check - imitation -t {tolerance}", input: learned.stdout)
  compared = run_command("compare - imitation -t {tolerance}", input: original)
  expect outcome
    == CommandResult { ..compared, stderr: compared.stderr.trim_prefix(learned.stderr) }
  outcome
}

test "check says what compare would, of any two traces" (
  original: List<Step>,
  imitation: List<Step>,
  tolerance: u8,
) with scenarios {
  with_tool(() => {
    expect checked(disguised(original, 1), disguised(imitation, 2), "{tolerance}").exit_code < 2
    expect checked(disguised(original, 1), disguised(original, 2), "0").exit_code == 0
  })
}

test "check rounds nothing, even in the largest heap" with scenarios {
  // The holes' bytes add up to far more than 64 bits hold, and the last block changes that by 16.
  holes = largest_heap()
    + List.filled_by(255, name => "f {name}\n").join("")
    + "a 0 16\nf 0\n".repeat(1000)
  with_tool(() => {
    expect checked(holes + "a 0 16\n", holes + "a 0 16\n", "0").exit_code == 0
    expect checked(holes + "a 0 16\n", holes + "a 0 32\n", "0").stdout
      .lines()[3]
      .ends_with(" 0.01%  MISMATCH")
  })
}

test "check has compare's warnings and refusals" with scenarios {
  with_measures(() => {
    expect checked(churn, "f 1\n{churn}", "0").stderr.contains("unmatched frees skipped: 1")
    expect checked(churn, "a 1 8\na 1 8\n", "10").exit_code == 2
    expect checked(churn, churn, "0.001").exit_code == 2
    expect run_command("check shared -", input: "# nothing was written\nf 9\n")
      == refusal("-: unmatched frees skipped: 1\nheapsynth: \"-\" has no allocations")
    expect run_command("check - -")
      == refusal("the model and the trace can't both be standard input")
  })
}

test "check refuses a model with no measures before it reads the trace" with scenarios {
  with_tool(() => {
    expect run_command("check small {each("holed", "missing", "small")}")
      == refusal(`"small" has no measures, so learn it again with --measures`)
  })
}

test "trial tries five seeds, and names the best" with scenarios {
  printed = """
    measure                    closest  furthest
    peak live bytes              2.42%    15.33%  MISMATCH on 2 of 5
    first-fit peak use           0.00%    13.59%  MISMATCH on 2 of 5
    first-fit bytes in holes     8.34%    24.53%  MISMATCH on 4 of 5
    first-fit mean hole size     3.58%    12.45%  MISMATCH on 1 of 5
    first-fit hole shares        3.27%     7.77%  ok
    size-class peak use          0.00%     0.00%  ok
    size-class bytes in holes    0.03%     0.09%  ok
    size-class mean hole size    0.67%     0.82%  ok
    size-class hole shares       0.25%     0.39%  ok

    best seed: 3

    measure                      original  imitation  difference
    peak live bytes                   992        916       7.67%  ok
    first-fit peak use              1,296      1,296       0.00%  ok
    first-fit bytes in holes          112        131      16.67%  MISMATCH
    first-fit mean hole size           42         46       8.63%  ok
    first-fit holes under 32 B     30.25%     25.29%       4.96%  ok
    size-class peak use            45,056     45,056       0.00%  ok
    size-class bytes in holes      43,304     43,320       0.04%  ok
    size-class mean hole size          74         75       0.77%  ok
    size-class holes under 64 B    58.59%     58.25%       0.35%  ok

    MISMATCH: 1 measure outside 10%
    """
  expected = CommandResult { exit_code: 1, stdout: "{printed}\n" }
  with_measures(() => {
    expect run_command("trial shared") == expected
    expect run_command("trial -", input: read_file("shared") else panic("it was learned"))
      == expected
  })
}

test "trial takes a number of seeds, a length and a tolerance" with scenarios {
  printed = """
    measure                    closest  furthest
    peak live bytes              2.42%    10.09%  MISMATCH on 1 of 3
    first-fit peak use           0.00%     8.65%  ok
    first-fit bytes in holes     1.31%    15.12%  MISMATCH on 2 of 3
    first-fit mean hole size     0.63%     7.18%  ok
    first-fit hole shares        3.56%     6.69%  ok
    size-class peak use          0.00%     0.00%  ok
    size-class bytes in holes    0.02%     0.06%  ok
    size-class mean hole size    0.02%     0.38%  ok
    size-class hole shares       0.02%     0.16%  ok

    best seed: 1

    measure                      original  imitation  difference
    peak live bytes                   992        968       2.42%  ok
    first-fit peak use              1,296      1,408       8.65%  ok
    first-fit bytes in holes          112        111       1.31%  ok
    first-fit mean hole size           42         45       6.95%  ok
    first-fit holes under 32 B     30.25%     26.42%       3.83%  ok
    size-class peak use            45,056     45,056       0.00%  ok
    size-class bytes in holes      43,304     43,312       0.02%  ok
    size-class mean hole size          74         74       0.02%  ok
    size-class holes under 64 B    58.59%     58.57%       0.02%  ok

    match: every measure is within 8.65%
    """
  with_measures(() => {
    expect run_command("trial shared --seeds 3 -n 120 -t 8.65")
      == CommandResult { stdout: "{printed}\n" }
  })
}

// A row of check's table, whose difference is also given as a number.
data Shown { difference: Text, percent: F64, is_mismatch: Bool }

fn rows_of(outcome: CommandResult) -> List<Shown> {
  outcome.stdout.lines()[1..10].map(line => {
    [.., difference, verdict] = line.words().list() else panic("a row has these")
    percent = difference.trim_suffix("%").to_float() else F64.infinity()
    Shown { difference, percent, is_mismatch: verdict == "MISMATCH" }
  })
}

type FewSeeds = Int where 1 <= it <= 4

test "what trial says follows from generating and checking each seed's workload" (
  steps: List<Step>,
  seeds: FewSeeds,
  length: u8?,
  tolerance: u8,
) with scenarios {
  sized = if length is some(count) { " -n {Int(count) + 1}" } else { "" }
  with_tool(() => {
    expect run_command("learn - --measures -o model", input: disguised(steps, 1)).exit_code == 0
    checks = List.filled_by(seeds, at => {
      workload = run_command("generate model -s {at + 1}{sized}").stdout
      run_command("check model - -t {tolerance}", input: workload)
    })

    tables = checks.map(rows_of)
    ranks = List.filled_by(seeds, at => {
      rows = tables[at].sorted_by(row => row.percent)
      (rows.count(row => row.is_mismatch), rows[8].percent, at)
    })

    best = ranks.sorted()[0].2
    outcome = run_command("trial model --seeds {seeds} -t {tolerance}{sized}")
    expect outcome.exit_code == checks[best].exit_code
    expect outcome.stdout.ends_with("\n\nbest seed: {best + 1}\n\n{checks[best].stdout}")
    for at, line in outcome.stdout.lines()[1..10] {
      rows = tables.map(table => table[at]).sorted_by(row => row.percent)
      misses = rows.count(row => row.is_mismatch)
      verdict = if misses == 0 { "ok" } else { "MISMATCH on {misses} of {seeds}" }
      expect line.words()
        .list()
        .join(" ")
        .ends_with(" {rows[0].difference} {rows[seeds - 1].difference} {verdict}")
    }
  })
}

test "trial refuses a model with no measures, no allocations, or seeds out of range"
    with scenarios {
  with_measures(() => {
    expect run_command("trial small")
      == refusal(`"small" has no measures, so learn it again with --measures`)
    expect run_command("trial shared --allocations 0")
      == refusal("a workload with no allocations can't be judged")
    for seeds in [-1, 0, 101] {
      outcome = run_command("trial shared --seeds {seeds}")
      expect outcome.exit_code == 2 and outcome.stdout.is_empty()
    }

    expect run_command("trial shared --seeds 100 -n 1").stdout.contains("MISMATCH on 100 of 100")
  })
}

test "trial refuses a workload that check would" with scenarios {
  with_measures(() => {
    shared = read_file("shared") else panic("it was learned")
    huge = List.filled(3, "{trace.max_block_size}").join(",")
    write_file(
      "huge",
      shared.replace("[[31,32,33,2],", "[[31,32,33,900],").replace("[24,24,24,4]", "[{huge},900]"),
    )
    expect run_command("check huge -", input: run_command("generate huge").stdout).exit_code == 2
    expect run_command("trial huge")
      == refusal("the workload of seed 1: more than 2^56 bytes are live at once")
  })
}

// Returns where each number of a model's measures starts and ends.
fn measured_numbers(text: Str) -> List<(Int, Int)> {
  digits = ascii_set("0123456789")
  var spans = List<(Int, Int)>(), at = text.find_bytes("\"measures\"") else panic("it has them")
  while text[at..].find_in(digits) is some(gap) {
    start = at + gap
    at = text.skip(start, digits)
    spans.push((start, at))
  }

  spans
}

test "no number in the measures can be negative, and no other value crashes a command"
    with scenarios {
  set_time_limit(120s)
  value = each(i128(-1), 0, 1, 1 << 56, Int.max_value(), i128.max_value())
  with_tool(() => {
    text = run_command("learn holed --measures").stdout
    for (start, end) in measured_numbers(text) {
      edited = "{text[..start]}{value}{text[end..]}"
      outcomes = ["generate -", "check - holed", "trial - --seeds 1"].map(
        command => run_command(command, input: edited)
      )
      if value < 0 or outcomes[0].exit_code != 0 {
        expect outcomes[0].stderr.starts_with("heapsynth: \"-\" isn't a model: ")
        expect outcomes.all(
          outcome => outcome == CommandResult { exit_code: 2, stderr: outcomes[0].stderr }
        )
      } else {
        expect outcomes.all(outcome => outcome.exit_code < 2 and outcome.stderr.is_empty())
      }
    }
  })
}
