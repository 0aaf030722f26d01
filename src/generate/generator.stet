// Generates a workload from a model.
//
// A round plays every phase once, and has two clocks. Births and mass deaths happen in the order of
// their times in the original trace. Lifetimes are counted in the allocations that are written, so
// that a block which lived for one allocation still does. Large blocks go by that second clock too.
import random { Rng }
import ../model { Cohort, Model }
import ./deaths { Doomed, GroupQueue, LoneQueue }
import ./itinerary { Itinerary }
import ./large_blocks { LargeBlocks }
import ./lines
import ./scale { Scale }
import ./source { Lifetimes, Run, Source }
import ./writer { LiveBlock, Writer, count_id, sent }

// Plays as many whole rounds as fit, and then a shortened one. A round's survivors are freed before
// the next begins, as if the program were restarted, so that the peak doesn't grow with the length.
// The text is passed on in pieces, which each have whole lines. It has no line for any of the first
// `skipped` blocks, which `allocations` includes.
pub fn generate<E>(
  recipe: Model,
  seed: u64,
  allocations: Size,
  skipped: Size,
  write: fn([u8]) fails E,
) uses nothing {
  require skipped <= allocations

  // Each free in the whole text matches one earlier allocation that's still live.
  claim if succeeds { lines.is_workload(sent(), allocations, skipped) }

  // A round has its own random numbers and inherits no block, so one that's all skipped isn't
  // played.
  full_length = recipe.allocations()
  unplayed = if skipped == allocations { skipped } else { skipped - skipped % full_length }
  var out = Writer(unplayed, skipped), survivors = List<LiveBlock>()
  for start in unplayed..allocations by full_length {
    invariant out.flushed == sent()

    out.free_all(survivors)

    scale = Scale { length: min(allocations - start, full_length), full_length }
    var round = Round(recipe, start, scale, random.stream(seed, start / full_length))
    while round.step(edit out, write) {}

    survivors = round.finish(edit out, write)
  }

  if out.allocations != allocations { panic("the cohorts' shares add up to the whole") }
  out.flush(write)

  // The writer's lines are valid, and by now all of their text has been passed on.
  prove lines.describes(lines.Script { lines: out.lines }, sent(), allocations, skipped)
}

// A cohort as it's being played. `held` has its live blocks, unless they expire.
type Player { source: Source, company: Company, held: List<LiveBlock> = [] }

// Which other blocks an expiring run dies with.
type Company =
  | alone
  | job           // It's a whole group by itself, so it has no need of its cohort's family.
  | family(Size)  // A position in the round's list.

fn company_of(cohort: Cohort, first_family: Size) -> Company {
  if cohort.job_sizes is not none { return :job }
  if cohort.family() is some(at) { :family(first_family + at) } else { :alone }
}

// Where one run's blocks wait to be freed.
type Holder = player(Size) | loners(due: Int) | family(Size, lifetime: Int)

// The next thing that one player does, at a time in the original trace.
type Turn { time: Int, action: Action, player: Size }
type Action = free_held | allocate(length: Int)

// A death at time t comes before the birth at t.
fn is_earlier(a: Turn, b: Turn) -> Bool {
  (a.time, a.action is :allocate(_), a.player) < (b.time, b.action is :allocate(_), b.player)
}

type MassDeath { moment: Int, time_in_round: Int }

type Round {
  start: Int,  // How many allocations came before it.
  scale: Scale,
  rng: Rng,
  players: List<Player> = [],
  agenda: Heap<Turn> = Heap(),
  loners: LoneQueue = LoneQueue(),
  families: List<GroupQueue> = [],  // Those of all the phases.
  mass_deaths: List<MassDeath>,
  moves: Itinerary,
  large: LargeBlocks = LargeBlocks(),
}

// How many times the round has this block's LiveBlock.
spec fn Round.holds(self, id: Int) -> Int {
  players_hold(@players, id) + @loners.holds(id) + families_hold(@families, id) + @large.holds(id)
}

spec fn players_hold(players: [Player], id: Int) -> Int {
  claim result >= 0

  players.sum(player => count_id(player.held, id))
}

spec fn families_hold(families: [GroupQueue], id: Int) -> Int {
  claim result >= 0

  families.sum(family => family.holds(id))
}

fn Round.new(recipe: Model, start: Int, scale: Scale, take rng: Rng) -> Round {
  claim every id: Int { result.holds(id) == 0 }

  mass_deaths = recipe.mass_deaths()
  moves = Itinerary(recipe.routines else [], scale, edit rng)
  shares = moves.shares
  var blocks_before = moves.passing_blocks
  timed = mass_deaths.map(moment => MassDeath { moment, time_in_round: scale.shrink(moment) })
  var round = Round { start, scale, rng, mass_deaths: timed, moves }
  for phase in recipe.phases {
    first_family = round.families.size
    for family in phase.families { round.families.push(GroupQueue(family.group_sizes)) }

    for cohort in phase.cohorts {
      // Rounding the running total, and not each count, makes the counts add up exactly.
      count = shares.shrink(blocks_before + cohort.blocks()) - shares.shrink(blocks_before)
      blocks_before += cohort.blocks()
      if count == 0 { continue }

      company = company_of(cohort, first_family)
      if company is :family(at) { round.families[at].enroll(count) }
      round.players.push(Player { source: Source(cohort, count, mass_deaths), company })
      round.schedule(round.players.size - 1)
    }
  }

  round
}

fn Round.schedule(edit self, player: Size) {
  claim every id: Int { @holds(id) == (old self).holds(id) }

  edit cohort = @players[player].source
  if cohort.next_run(edit @rng) is some(run) {
    @agenda.push(Turn { time: run.middle, action: :allocate(run.length), player }, is_earlier)
  } else if cohort.fate is :mass_death(moment) {
    @agenda.push(Turn { time: moment, action: :free_held, player }, is_earlier)
  }
}

// Returns false when there's nothing left to do.
fn Round.step<E>(edit self, edit out: Writer, write: fn([u8]) fails E) -> Bool {
  proved require every id: Int { @holds(id) <= out.live(id) }
  claim if succeeds {
    every id: Int { @holds(id) <= out.live(id) }
  }

  claim if succeeds { out.flushed == old out.flushed + sent() }

  turn = @agenda.pop(is_earlier) else return false
  match turn.action {
    :free_held => {
      just_before = @scale.shrink(turn.time) - 1
      @play_large(just_before, just_before, edit out, write)
      out.free_all(replace(edit @players[turn.player].held, []))
    }
    :allocate(length) => {
      @allocate_run(turn.player, Run { middle: turn.time, length }, edit out, write)
      @schedule(turn.player)
    }
  }

  true
}

fn Round.allocate_run<E>(
  edit self,
  index: Size,
  run: Run,
  edit out: Writer,
  write: fn([u8]) fails E,
) {
  proved require every id: Int { @holds(id) <= out.live(id) }
  claim if succeeds {
    every id: Int { @holds(id) <= out.live(id) }
  }

  claim if succeeds { out.flushed == old out.flushed + sent() }

  (earliest, latest) = @between_mass_deaths(run.middle)
  @play_large(earliest, latest, edit out, write)

  holder = @draw_holder(index, run, out.allocations)
  for _ in 0..run.length {
    invariant every id: Int { @holds(id) <= out.live(id) }

    @hold(out.allocate(@players[index].source.draw_size(edit @rng)), holder)
    @free_due(edit out)
    if @moves.is_due(out.allocations - @start) { @play_large(earliest, latest, edit out, write) }
    out.flush_if_full(write)
  }
}

// Neighbors in a run died together, so they share a lifetime. A family gathers its members into
// groups by itself, and other runs are due all at once.
inline fn Round.draw_holder(edit self, index: Size, run: Run, first_birth: Int) -> Holder {
  claim every id: Int { @holds(id) == (old self).holds(id) }

  edit player = @players[index]
  :expire(lifetimes) = edit player.source.fate else return :player(index)
  lifetime = @scale.shrink_lifetime(lifetimes.draw(run.middle, edit @rng))
  due = first_birth + run.length / 2 + lifetime
  match player.company {
    :alone => :loners(due)
    // A job's blocks can't die together until they've all been born.
    :job => :loners(max(due, first_birth + run.length))
    :family(at) => :family(at, lifetime)
  }
}

inline fn Round.hold(edit self, take block: LiveBlock, holder: Holder) {
  claim every id: Int { @holds(id) == (old self).holds(id) + Int(id == block.id) }

  match holder {
    :player(index) => @players[index].held.push(block)
    :loners(due) => @loners.add(Doomed { due, block })
    :family(at, lifetime) =>
      @families[at].add(Doomed { due: block.birth() + lifetime, block }, edit @rng)
  }
}

inline fn Round.free_due(edit self, edit out: Writer) {
  proved require every id: Int { @holds(id) <= out.live(id) }
  claim every id: Int { @holds(id) <= out.live(id) }

  @loners.free_due(out.allocations, edit out)
  free_due_groups(edit @families, edit @rng, edit out)
}

fn free_due_groups(edit families: [GroupQueue], edit rng: Rng, edit out: Writer) {
  proved require every id: Int { families_hold(families, id) <= out.live(id) }
  claim every id: Int {
    out.live(id) - families_hold(families, id)
      == (old out).live(id) - families_hold(old families, id)
  }

  claim out.skipped == old out.skipped and out.flushed == old out.flushed

  for edit family in families {
    if family.is_due(out.allocations) { family.free_group(edit rng, edit out) }
  }
}

// Returns the part of the round from the mass death before this birth to just before the next.
fn Round.between_mass_deaths(self, birth: Int) -> (Int, Int) {
  next = @mass_deaths.partition_point(death => death.moment <= birth)
  earliest = if next > 0 { @mass_deaths[next - 1].time_in_round } else { 0 }
  (earliest, (@mass_deaths.get(next)?.time_in_round else @scale.length) - 1)
}

// Makes the large blocks' moves that are due, taking the time to be within these limits. The two
// clocks differ a little, and a block that a mass death made room for mustn't come before it.
fn Round.play_large<E>(
  edit self,
  earliest: Int,
  latest: Int,
  edit out: Writer,
  write: fn([u8]) fails E,
) {
  proved require every id: Int { @holds(id) <= out.live(id) }
  claim if succeeds {
    every id: Int { @holds(id) <= out.live(id) }
  }

  claim if succeeds { out.flushed == old out.flushed + sent() }

  while @moves.is_due(min(max(out.allocations - @start, earliest), latest)) {
    invariant every id: Int { @holds(id) <= out.live(id) }

    @large.obey(@moves.pop(edit @rng), edit out)
    @free_due(edit out)
    out.flush_if_full(write)
  }
}

// Frees the blocks that were due after the end, and returns those that are never freed.
fn Round.finish<E>(take self, edit out: Writer, write: fn([u8]) fails E) -> List<LiveBlock> {
  proved require every id: Int { @holds(id) <= out.live(id) }
  claim if succeeds {
    every id: Int { count_id(result, id) <= out.live(id) }
  }

  claim if succeeds { out.flushed == old out.flushed + sent() }

  @play_large(Int.max_value(), Int.max_value(), edit out, write)
  @loners.free_due(Int.max_value(), edit out)
  for edit family in @families {
    invariant every id: Int { @holds(id) <= out.live(id) }

    while family.is_due(Int.max_value()) { family.free_group(edit @rng, edit out) }
  }

  var survivors = held_by(take @players)
  survivors.append((take @large).into_blocks())
  survivors
}

fn held_by(take players: List<Player>) -> List<LiveBlock> {
  claim every id: Int { count_id(result, id) == players_hold(players, id) }

  var blocks = List<LiveBlock>()
  for player in take players { blocks.append(take player.held) }

  blocks
}
