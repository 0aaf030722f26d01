// Each test draws programs of one kind, and says what their workloads have to keep of them.
import ./audit { Life }
import ./generate/generator
import ./learn/learner { Learner }
import ./model { Model }
import ./workloads

fn learned(text: Str) -> Model {
  var reader = Learner()
  for line in text.lines() { reader.read_line(line) }
  model.decode(reader.finish() else panic("it has allocations"))
}

fn played(recipe: Model, seed: u64, length: Size? = none) -> List<Life> {
  var bytes = List<u8>()
  allocations = length else recipe.allocations()
  generator.generate(recipe, seed, allocations, skipped: 0, piece => bytes.extend(piece))
  audit.lives(bytes.into_text() else panic("a trace is ASCII"))
}

fn is_near(original: F64, imitation: F64) -> Bool { original / 2.0 <= imitation <= original * 2.0 }

type JobSize = Int where 4 <= it <= 200
type Pause = Int where 0 <= it <= 300

// A session has as many blocks as a job, and lasts for five rounds of them.
test "a job's blocks keep their lifetimes and their groups, whatever comes between jobs" (
  blocks: JobSize,
  pause: Pause,
  has_sessions: Bool,
  seed: u64,
) {
  var text = ""
  for round in 0..70 {
    text += workloads.job(List.filled(blocks, 24)) + workloads.brief(pause + 2)
    if not has_sessions { continue }

    ids = List.filled_by(blocks, at => 1000 * (round % 5 + 1) + at)
    if round >= 5 { text += ids.map(id => "f {id}\n").join("") }
    text += ids.map(id => "a {id} 48\n").join("") + workloads.brief(2)
  }

  (real, copied) =
    (audit.of_size(audit.lives(text), 24), audit.of_size(played(learned(text), seed), 24))
  expect is_near(audit.mean_lifetime(real), audit.mean_lifetime(copied))
  expect is_near(audit.mean_group_size(real), audit.mean_group_size(copied))
}
