import codec
import sha256
import ../audit
import ../helpers { exactly, generated, small }
import ../histogram { Bin, Value }
import ../model { Cohort, Expiry, Family, Fate, Phase }
import ../routine { Change, Choice, Routine, Step }

// A thousand blocks, which each live for `lifetime`.
fn steady(lifetime: Value, take families: List<Family> = []) -> Model {
  family: Size? = if families.is_empty() { none } else { 0 }
  cohort = Cohort {
    births: [Bin { low: 0, mean: 500, high: 999, count: 1000 }],
    runs: 1000,
    sizes: [exactly(8)],
    fate: :expire(Expiry { due: :after([exactly(lifetime)]), family }),
  }

  Model { phases: [Phase { start: 0, families, cohorts: [cohort] }] }
}

type FewBlocks = Int where 1 <= it <= 40

// Any cohorts at all, made small enough that a short workload has several rounds.
fn model_of(drafts: [(Cohort, FewBlocks)], family: Family) -> Model {
  var phases = model.decode(small).phases
  for (draft, count) in drafts {
    fate: Fate = if draft.fate is :expire(expiry) {
      :expire(Expiry { ..expiry, family: expiry.family.map(_ => 0) })
    } else {
      draft.fate
    }

    cohort = Cohort { ..draft, fate, births: draft.births.map(bin => Bin { ..bin, count }) }
    phases.push(Phase { start: 0, families: [family], cohorts: [cohort, cohort] })
  }

  Model { phases }
}

test "any model gives a valid trace of the right length, and gives it again" (
  drafts: List<(Cohort, FewBlocks)>,
  family: Family,
  seed: u64,
  length: u8,
) {
  recipe = model_of(drafts, family)
  text = generated(recipe, seed, length)
  expect audit.lives(text).size == length
  expect generated(model.decode(model.encode(recipe)), seed, length) == text
}

// People share a model and a seed in place of a trace, so one version gives the same one
// everywhere.
test "a seed's trace stays as it is" {
  expect generated(model.decode(small), 7, 16).lines().join(",")
    == "a 1 4096,a 2 145,a 3 113,a 4 167,a 5 24,a 6 8,f 6,a 7 24,a 8 777,a 9 24,a 10 32,"
      + "f 2,f 3,f 4,a 11 32,f 10,f 9,f 7,f 5,a 12 8,f 12,a 13 24,a 14 24,a 15 24,"
      + "f 8,f 15,f 14,f 13,f 11,a 16 8,f 16"
}

// The small model has only runs of one block, and one of those in each batch.
test "a seed's trace stays as it is, with long runs, large batches and a shortened round" {
  recipe = model.decode(small.replace(`[[4,9,15,8]],"runs":8`, `[[4,9,15,800]],"runs":100`))
  expect codec.hex(sha256.sha256(generated(recipe, 7, 1000)))
    == "d2e6b3901a585cfbe5cb1a25d9810a260d8b05df75b65e289b330b44acf8127a"
}

test "another seed gives another trace" {
  recipe = model.decode(small)
  expect generated(recipe, 1, 16) != generated(recipe, 2, 16)
}

test "a mass death happens at its moment, and survivors last until the next round" (seed: u64) {
  lives = audit.lives(generated(model.decode(small), seed, 32))
  expect lives.filter(life => life.size == 4096).map(life => life.death) == [16, none]

  moments = lives[..16].filter(life => 100 <= life.size <= 200).filter_map(life => life.death)
  expect moments == [moments[0]; 3] and 9 <= moments[0] <= 13
}

type FewRuns = Int where 1 <= it <= 16

// Blocks that are born one after another, in some number of runs, and that all die `delay` after
// the last is born. The model says so as a mass death, or else as an expiry.
data Table { half_length: u8, runs: FewRuns, delay: u8, is_mass_death: Bool }

// Loads the tables in turn, and then one that survives them all. Each block's size is its death.
fn loading(tables: [Table]) -> Model {
  var cohorts = List<Cohort>(), now = 0
  for loaded in tables {
    births = evenly(now, loaded.half_length)
    now += births.count
    death = now + loaded.delay
    expiry = Expiry { due: :during([exactly(death)]), family: none }
    cohorts.push(
      if loaded.is_mass_death {
        Cohort {
          births: [births],
          runs: loaded.runs.pow(2),
          sizes: [exactly(death)],
          fate: :mass_death(death),
        }
      } else {
        Cohort {
          births: [births],
          runs: loaded.runs,
          sizes: [exactly(death)],
          fate: :expire(expiry),
        }
      }
    )
  }

  cohorts.push(Cohort { births: [evenly(now, 128)], runs: 1, sizes: [exactly(0)], fate: :survive })
  Model { phases: [Phase { start: 0, families: [], cohorts }] }
}

// One birth at each time. Only an odd number of them has a whole mean.
fn evenly(low: Int, half_length: Int) -> Bin {
  Bin { low, mean: low + half_length, high: low + 2 * half_length, count: 2 * half_length + 1 }
}

test "a block dies at the moment that the model gives, whatever is being born" (
  tables: List<Table>,
  seed: u64,
) {
  recipe = loading(tables)
  for life in audit.lives(generated(recipe, seed)) { expect (life.death else 0) == life.size }
}

test "a shorter workload keeps short lifetimes, and shrinks long ones" {
  expect audit.lives(generated(steady(5), 1, 200))[0].death == 5
  expect audit.lives(generated(steady(500), 1, 200))[0].death == 100
}

test "a family that fills and empties in turn makes a sawtooth" {
  lives = audit.lives(generated(steady(5, [Family { group_sizes: [exactly(10)] }]), 1, 995))
  for life in lives { expect life.death == min(life.birth / 10 * 10 + 10, 995) }
}

test "dying in groups leaves the mean lifetime as it was" {
  lives = audit.lives(generated(steady(50, [Family { group_sizes: [exactly(11)] }]), 1, 1000))
  for life in lives[..880] { expect life.death == life.birth / 11 * 11 + 5 + 50 }
}

// However rarely a family's blocks are born, they mustn't wait long for others to die with.
test "dying in groups never makes the mean lifetime more than half as long again" (
  lifetime: FewBlocks,
  group_size: FewBlocks,
  run_length: FewBlocks,
  rarity: FewBlocks,
  seed: u64,
) {
  var recipe = steady(lifetime, [Family { group_sizes: [exactly(group_size)] }])
  recipe.phases[0].cohorts[0].runs = 1000 / run_length

  var others = steady(1).phases[0].cohorts[0]
  others.births[0].count = 200 * rarity
  others.sizes = [exactly(32)]
  recipe.phases[0].cohorts.push(others)

  members = audit.of_size(audit.lives(generated(recipe, seed)), 8)
  expect audit.mean_lifetime(members) <= 1.5 * F64(lifetime) + 1.0
}

test "only survivors are left at the end" (seed: u64, length: u8) {
  for life in audit.lives(generated(model.decode(small), seed, length)) {
    expect life.death is not none or life.size == 4096
  }
}

// Ten buffers, of which each is born as the last dies, among a thousand brief blocks.
fn taking_turns() -> Model {
  births = Bin { low: 0, mean: 455, high: 909, count: 10 }
  deaths = Bin { low: 101, mean: 556, high: 1010, count: 10 }
  (zero, lifetime) = (exactly(0), exactly(101))
  allocate: Change = :allocate([exactly(5000)])
  free: Change = :free(Choice { among: 1, positions: zero })
  steps: List<Step> = [
    Step { from: 0, to: 1, nominal_size: 5000, times: births, waits: zero, change: allocate },
    Step { from: 1, to: 0, nominal_size: 5000, times: deaths, waits: lifetime, change: free },
  ]
  plan = Routine { first_state: 0, peak_bytes: 5000, last_bytes: 0, steps }
  Model { ..steady(1), routines: [plan] }
}

test "a routine's blocks take turns in every round, and the others keep their lifetimes" {
  buffers = each(10, 20)
  lives = audit.lives(generated(taking_turns(), 1, 101 * buffers))
  expect audit.large(lives).map(life => (life.birth, life.death))
    == List.filled_by(buffers, at => (101 * at, some(101 * at + 101)))
  expect audit.lifetimes(lives.filter(life => life.size == 8)) == List.filled(100 * buffers, 1)
}

// Any steps at all, among so few states and sizes that they often meet.
fn routine_of(draft: Routine) -> Routine {
  steps = draft.steps.map(step => {
    from = if step.change is :free(_) { step.from % 3 + 1 } else { step.from % 4 }
    to = step.to % if step.change is :free(_) { from } else { 4 }
    change: Change = match step.change {
      :allocate(sizes) => :allocate(sizes)
      :free(choice) => {
        among = choice.among % 3 + 1
        :free(Choice { among, positions: exactly(choice.positions.low % among) })
      }
    }

    times = Bin { ..step.times, count: step.times.count % 20 + 1 }
    survivors = step.survivors.map(all => copy all.first_items(times.count))
    Step { ..step, from, to, nominal_size: step.nominal_size % 2, times, change, survivors }
  })

  Routine { ..draft, first_state: draft.first_state % 4, steps }
}

test "any routines give a valid trace of the right length, and give it again" (
  drafts: List<Routine>,
  seed: u64,
  length: u8,
) {
  recipe = Model { ..model.decode(small), routines: drafts.map(routine_of) }
  text = generated(recipe, seed, length)
  expect audit.lives(text).size == length
  expect generated(model.decode(model.encode(recipe)), seed, length) == text
}

test "skipping leaves the rest of any workload as it was, and a valid trace" (
  cohorts: List<(Cohort, FewBlocks)>,
  family: Family,
  routines: List<Routine>,
  seed: u64,
  skipped: u8,
  written: u8,
) {
  recipe = Model { ..model_of(cohorts, family), routines: routines.map(routine_of) }
  length = Int(skipped) + written
  text = generated(recipe, seed, length, skipped)
  expect text == audit.tail(generated(recipe, seed, length), skipped)
  expect audit.lives(text).size == written
}

// Blocks 2 to 4 have a mass death, 5, 7 and 9 die in a group with 10, and 8 dies alone.
test "a block that was skipped is never freed, though the rest of its group is" {
  expect generated(model.decode(small), 7, 16, skipped: 9).lines().join(",")
    == "a 10 32,a 11 32,f 10,a 12 8,f 12,a 13 24,a 14 24,a 15 24,f 15,f 14,f 13,f 11,a 16 8,f 16"
}

test "rounds that are all skipped take no time" {
  longest = 1 << 56
  text = generated(taking_turns(), 1, longest, skipped: longest - 2000)
  expect audit.lives(text).size == 2000
  expect text.starts_with("a {longest - 1999} ") and text.contains("\na {longest} ")

  var one_round = steady(1)
  one_round.phases[0].cohorts[0].births[0].count = 1 << 48
  expect generated(one_round, 1, 1 << 47, skipped: 1 << 47) == ""
}

// Each of these is played with no break between one cohort's runs and the next.
fn unbroken_models() -> List<Model> {
  var one_run = steady(5, [Family { group_sizes: [exactly(10)] }])
  one_run.phases[0].cohorts[0].runs = 1
  one_run.phases[0].cohorts[0].births[0].count = 30_000

  var one_routine = Model { ..taking_turns(), phases: [] }
  short_rounds = copy one_routine
  if edit one_routine.routines is some(plans) {
    for edit step in plans[0].steps { step.times.count = 30_000 }
  }

  [one_run, one_routine, short_rounds]
}

test "a workload is passed on in small pieces of whole lines, whatever plays it" {
  var total = 0
  generate(unbroken_models()[each(0..3)], 1, 30_000, skipped: 0, piece => {
    expect piece.size < 70_000 and (piece.is_empty() or piece.ends_with("\n"))
    total += piece.size
  })

  expect total > 400_000
}
