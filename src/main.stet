// The command line, and all of the program's input and output.
import cli
import error
import io
import json
import system
import ./comparison { Comparison, Tolerance }
import ./generate/generator
import ./learn/learner { Learner }
import ./model { Model }
import ./replay { Replay, Usage }
import ./report
import ./trace
import ./trial

const mismatch_code: u8 = 1
const error_code: u8 = 2
const peeked_bytes = 4096

// No command gives a verdict on a trace that has nothing to measure.
claim before comparison.compare(real, copied, _) { real.allocations > 0 and copied.allocations > 0 }

// Imitates a private allocation trace. For any file, - means standard input or output.
type Command =
  // condense a trace into a model
  | learn(trace: cli.FileOrDash, LearnOptions)
  // make a new trace from a model
  | generate(model: cli.FileOrDash, GenerateOptions)
  // measure one trace's peak use and holes
  | replay(trace: cli.FileOrDash)
  // say how closely two traces agree in each heap
  | compare(original: cli.FileOrDash, imitation: cli.FileOrDash, CompareOptions)
  // compare a trace with the measures in a model
  | check(model: cli.FileOrDash, trace: cli.FileOrDash, CompareOptions)
  // check a model's workloads for several seeds, and name the best
  | trial(model: cli.FileOrDash, TrialOptions)

data LearnOptions {
  measures: Bool,        // also record the trace's peaks and holes, for check and trial
  out: cli.FileOrDash?,  // save the model here, and don't print it
}

type Skip = Int where it >= 0

data GenerateOptions {
  allocations: Size?,    // how many allocations to write (default: up to the original's length)
  skip: Skip = 0,        // pass over this many allocations first, and leave out their frees
  seed: u64 = 1,         // the same model and seed give the same trace
  out: cli.FileOrDash?,  // save the trace here, and don't print it
}

data CompareOptions {
  tolerance: Tolerance = 10,  // how far a measure may be from the original's
}

data TrialOptions {
  seeds: trial.Seed = 5,  // try the seeds from 1 to this
  allocations: Size?,  // how many blocks each workload allocates (default: as many as the original)
  tolerance: Tolerance = 10,  // how far a measure may be from the original's
}

Command is cli.Cli

LearnOptions is cli.Cli { out as "-o --out" }

GenerateOptions is cli.Cli {
  allocations as "-n --allocations", skip as "--skip K", seed as "-s --seed", out as "-o --out"
}

CompareOptions is cli.Cli { tolerance as "-t --tolerance PERCENT" }

TrialOptions is cli.Cli {
  allocations as "-n --allocations", tolerance as "-t --tolerance PERCENT"
}

type BadLine { file: Text, number: Int, problem: trace.Problem }

BadLine is Shown {
  fn text(self) -> LogLine { "{@file}, line {@number}: {@problem.message}" }
}

// Reads a trace once, from start to end, so it may be a pipe.
fn read_trace(file: cli.FileOrDash, read_line: fn([u8]) fails trace.Problem) {
  var input = io.reader_or_stdin(file.path()), number = 0

  // A trace whose lines all end in a bare carriage return is one line, which may not fit in memory.
  _ = input.fill(peeked_bytes)
  (first_line, _) = input.buffered().cut('\n')
  if first_line.find('\r') is some(at) and at + 1 < first_line.size {
    fail BadLine { file: file.text(), number: 1, problem: :carriage_return }
  }

  input.each_line(line => {
    number += 1
    read_line(line) catch problem { fail BadLine { file: file.text(), number, problem } }
  })
}

fn warn_of_unmatched_frees(file: cli.FileOrDash, totals: trace.Totals) {
  if totals.unmatched_frees > 0 {
    Log.line("heapsynth: {file.text()}: unmatched frees skipped: {totals.unmatched_frees}")
  }
}

type BadModel { file: Text, reason: json.Error }

BadModel is Shown {
  fn text(self) -> LogLine { "{@file} isn't a model: {@reason}" }
}

fn read_model(file: cli.FileOrDash) -> Model {
  bytes = io.reader_or_stdin(file.path()).read_all()
  model.decode(bytes) catch reason { fail BadModel { file: file.text(), reason } }
}

// Standard input can be the output's file too, as in `learn - -o trace < trace`. A terminal or a
// socket may be both, since writing to it loses nothing.
fn refuse_to_overwrite(input: Path?, output: Path?) {
  target = output else return
  if io.stat(target)?.kind == :file and io.is_same_file(input else "/dev/stdin", target) {
    fail error.other("the output would overwrite the input")
  }
}

fn learn(file: cli.FileOrDash, options: LearnOptions) {
  refuse_to_overwrite(file.path(), options.out?.path())
  var learner = Learner(takes_measures: options.measures)
  read_trace(file, line => learner.read_line(line))
  warn_of_unmatched_frees(file, learner.reader.totals)
  text = learner.finish() else fail error.other("the trace has no allocations")
  io.save_or_print(options.out?.path(), add => add(text))
}

type BadSkip = past_original(length: Size) | too_long

BadSkip is Shown {
  fn text(self) -> LogLine {
    match self {
      :past_original(length) =>
        "--skip must be under the original's length of {length}, unless --allocations is given"
      :too_long => "--skip and --allocations must add up to at most 2^56"
    }
  }
}

// The length of the whole workload, including the part that's skipped.
fn whole_length(options: GenerateOptions, original: Size) -> Size {
  claim if options.allocations is some(written) {
    if options.skip + written > 1 << 56 {
      fails
    } else {
      succeeds and result - options.skip == written
    }
  } else {
    if options.skip >= original { fails } else { succeeds and result == original }
  }

  if options.allocations is some(written) {
    return Size.of(i128(options.skip) + written) else fail BadSkip.too_long
  }

  if options.skip >= original { fail BadSkip.past_original(original) }
  original
}

fn generate(file: cli.FileOrDash, options: GenerateOptions) {
  claim before generator.generate(played, seed, length, skipped, _) {
    (seed, skipped) == (options.seed, options.skip)
      and whole_length(options, played.allocations()) returned length
  }

  // A skip that's refused never touches the output.
  claim before io.save_or_print(_, _) { whole_length returned _ }

  refuse_to_overwrite(file.path(), options.out?.path())
  recipe = read_model(file)
  length = whole_length(options, recipe.allocations())
  io.save_or_print(
    options.out?.path(),
    add => generator.generate(recipe, options.seed, length, options.skip, add),
  )
}

fn measure(file: cli.FileOrDash) -> Usage {
  var reader = trace.Reader(), heaps = Replay()
  read_trace(file, line => if reader.read_line(line) is some(event) { heaps.apply(event) })
  warn_of_unmatched_frees(file, reader.totals)
  heaps.usage(reader.totals)
}

type EmptyTrace { file: Text }

EmptyTrace is Shown {
  fn text(self) -> LogLine { "{@file} has no allocations" }
}

fn compare(original: cli.FileOrDash, imitation: cli.FileOrDash, tolerance: Tolerance) -> u8 {
  claim if succeeds { reports_on(original, imitation, tolerance, result) }

  if original.file() is none and imitation.file() is none {
    fail error.other("only one of the traces can be standard input")
  }

  real = measure(original)
  if real.allocations == 0 { fail EmptyTrace { file: original.text() } }
  judge(real, imitation, tolerance)
}

type NoMeasures { file: Text }

NoMeasures is Shown {
  fn text(self) -> LogLine { "{@file} has no measures, so learn it again with --measures" }
}

fn check(file: cli.FileOrDash, imitation: cli.FileOrDash, tolerance: Tolerance) -> u8 {
  claim if succeeds { reports_by_model(file, imitation, tolerance, result) }

  if file.file() is none and imitation.file() is none {
    fail error.other("the model and the trace can't both be standard input")
  }

  real = read_model(file).measures else fail NoMeasures { file: file.text() }
  judge(real, imitation, tolerance)
}

fn judge(real: Usage, imitation: cli.FileOrDash, tolerance: Tolerance) -> u8 {
  copied = measure(imitation)
  if copied.allocations == 0 { fail EmptyTrace { file: imitation.text() } }

  compared = comparison.compare(real, copied, tolerance)
  io.write_stdout(report.comparison_table(compared, tolerance))
  exit_code(compared)
}

fn run_trial(file: cli.FileOrDash, options: TrialOptions) -> u8 {
  claim if succeeds { reports_trial(file, options, result) }

  recipe = read_model(file)
  real = recipe.measures else fail NoMeasures { file: file.text() }
  allocations = options.allocations else recipe.allocations()
  if allocations == 0 {
    fail error.other("a workload with no allocations can't be judged")
  }

  compared = trial.try_seeds(recipe, real, options.seeds, allocations, options.tolerance)
  best = trial.best_seed(compared)
  io.write_stdout(report.trial_report(compared, best, options.tolerance))
  exit_code(compared[best - 1])
}

fn exit_code(compared: Comparison) -> u8 {
  if compared.mismatch_count() == 0 { 0 } else { mismatch_code }
}

// The imitation was measured, all that was printed is its table, and the exit code is its verdict.
spec fn reports_against(
  real: Usage,
  imitation: cli.FileOrDash,
  tolerance: Tolerance,
  code: u8,
) -> Bool {
  any measure(second) returned copied {
    second == imitation
      and code == (if comparison.usages_agree(real, copied, tolerance) { 0 } else { 1 })
      and io.printed()
        == report.comparison_table(comparison.compare(real, copied, tolerance), tolerance)
  }
}

spec fn reports_on(
  original: cli.FileOrDash,
  imitation: cli.FileOrDash,
  tolerance: Tolerance,
  code: u8,
) -> Bool {
  any measure(first) returned real {
    first == original and reports_against(real, imitation, tolerance, code)
  }
}

spec fn reports_by_model(
  file: cli.FileOrDash,
  imitation: cli.FileOrDash,
  tolerance: Tolerance,
  code: u8,
) -> Bool {
  any read_model(first) returned recipe {
    first == file
      and recipe.measures is some(real)
      and reports_against(real, imitation, tolerance, code)
  }
}

// All that was printed is the report on the seeds and the length that were asked for, and the exit
// code is the best seed's verdict.
spec fn reports_trial(file: cli.FileOrDash, options: TrialOptions, code: u8) -> Bool {
  any read_model(first) returned recipe {
    first == file and any trial.try_seeds(tried, real, seeds, length, tolerance) returned compared {
      best = trial.best_seed(compared)
      tried == recipe
        and recipe.measures == real
        and (seeds, tolerance) == (options.seeds, options.tolerance)
        and length == (options.allocations else recipe.allocations())
        and code == (if compared[best - 1].mismatch_count() == 0 { 0 } else { 1 })
        and io.printed() == report.trial_report(compared, best, tolerance)
    }
  }
}

fn run(command: Command) -> u8 {
  claim if succeeds and command is :compare(original, imitation, options) {
    reports_on(original, imitation, options.tolerance, result)
  }

  claim if succeeds and command is :check(file, imitation, options) {
    reports_by_model(file, imitation, options.tolerance, result)
  }

  claim if succeeds and command is :trial(file, options) { reports_trial(file, options, result) }

  match command {
    :learn(file, options) => learn(file, options)
    :generate(file, options) => generate(file, options)
    :replay(file) => io.write_stdout(report.usage_table(measure(file)))
    :compare(original, imitation, options) => return compare(original, imitation, options.tolerance)
    :check(file, imitation, options) => return check(file, imitation, options.tolerance)
    :trial(file, options) => return run_trial(file, options)
  }

  0
}

fn main() -> u8 {
  // Trouble is never taken for a match or a mismatch.
  claim every run(_) returned code { result == code }
  claim if run failed _ { result == 2 }

  command = cli.read<Command>("heapsynth") catch e { return cli.report(e) }
  run(command) catch e { io.report(error_code, "heapsynth: {e}") }
}
