// The one pass over a trace. It gathers the frees into groups, and counts each group's blocks in
// cells. The largest groups are kept apart, since a heap's peak often depends on just when they
// die.
import ../trace { Block, Event }
import ./cells { Cell, CellTable, Spread, Windows, max_runs_per_job, size_tier }
import ./families { min_group_size }
import ./large { LargeFindings, LargeSurvey }
import ./tally { Tally }

const max_mass_deaths = 64

// A mass death frees at least this percentage of the peak.
const min_mass_death_percent = 1

// A spread reaches 16 times as far as the last. A run is long if it has that many blocks, and the
// spacing around a shorter one is averaged over that many.
const spread_bits = 4
const long_run = 1 << spread_bits

pub data MassDeath { moment: Int, bytes: Int, cells: List<Cell> }

// Each block of the trace is counted in exactly one of these cells.
pub data Findings {
  allocations: Int,
  peak_live_bytes: Int,
  windows: Windows,
  expired: List<Cell>,
  mass_deaths: List<MassDeath>,
  survivors: List<Cell>,  // These are counted as if they died at the end.
  large: LargeFindings,
} where mass_deaths.size <= max_mass_deaths

pub fn Findings.each_cell(self, visit: fn(Cell)) {
  for cell in @expired { visit(cell) }
  for death in @mass_deaths {
    for cell in death.cells { visit(cell) }
  }

  for cell in @survivors { visit(cell) }
}

// Leaves the cells that no routine describes.
pub fn Findings.drop_large_cells(edit self) {
  floor = @large.floor
  @expired.retain(cell => cell.sizes.high <= floor)
  for edit death in @mass_deaths { death.cells.retain(cell => cell.sizes.high <= floor) }
  @survivors.retain(cell => cell.sizes.high <= floor)
}

pub type Survey {
  now: Int = 0,
  dying: List<Block> = [],  // The blocks that were freed since the last allocation.
  ordinary: CellTable = CellTable(),
  largest_ordinary_bytes: Int = 0,
  candidates: Heap<MassDeath> = Heap(),  // The largest groups so far, with the smallest on top.
  large: LargeSurvey = LargeSurvey(),
}

pub fn Survey.new() -> Survey { Survey {} }

pub fn Survey.observe(edit self, event: Event) {
  @large.observe(event, @now)
  match event {
    :allocate(_) => {
      @close_group()
      @now += 1
    }
    :free(block) => @dying.push(block)
  }
}

pub fn Survey.finish(take self, take survivors: List<Block>, peak_live_bytes: Int) -> Findings {
  @close_group()

  // A group has to stand out from the ordinary ones. If some of many equal groups kept their own
  // moments, the rest would be spread over those moments too, and the two would add up.
  floor = max(2 * @largest_ordinary_bytes, peak_live_bytes * min_mass_death_percent / 100)
  while @candidates.peek() is some(smallest) and smallest.bytes < floor { @demote_smallest() }

  surviving = tabulate(edit survivors, @now, @large.floor)
  @ordinary.cover(@now)
  Findings {
    allocations: @now,
    peak_live_bytes,
    windows: @ordinary.windows,
    expired: (take @ordinary).into_cells(),
    mass_deaths: (take @candidates).into_list(),
    survivors: surviving,
    large: (take @large).finish(),
  }
}

fn Survey.close_group(edit self) {
  if @dying.is_empty() { return }

  bytes = @dying.sum(block => block.size)
  if bytes <= @largest_ordinary_bytes {
    count_group(edit @dying, @now, @large.floor, edit @ordinary, is_ordinary: true)
  } else {
    @candidates.push(
      MassDeath { moment: @now, bytes, cells: tabulate(edit @dying, @now, @large.floor) },
      is_smaller,
    )
    if @candidates.size > max_mass_deaths { @demote_smallest() }
  }

  @dying.clear()
}

fn Survey.demote_smallest(edit self) {
  smallest = @candidates.pop(is_smaller) else panic("the caller saw a candidate")
  @largest_ordinary_bytes = smallest.bytes
  for cell in smallest.cells { @ordinary.add(Cell { ..cell, spread: 0 }) }
}

fn is_smaller(a: MassDeath, b: MassDeath) -> Bool { (a.bytes, a.moment) < (b.bytes, b.moment) }

fn tabulate(edit group: [Block], death: Int, large_floor: Int) -> List<Cell> {
  var counts = CellTable()
  count_group(edit group, death, large_floor, edit counts, is_ordinary: false)
  counts.into_cells()
}

// Large blocks will be freed by their routines, so a family mustn't wait for them to fill a group.
fn count_group(
  edit group: [Block],
  death: Int,
  large_floor: Int,
  edit counts: CellTable,
  is_ordinary: Bool,
) {
  small = group.count(block => block.size <= large_floor)
  if small < group.size {
    group.sort_by_int(block => Int(block.size > large_floor))
    count_runs(edit group[small..], death, edit counts, is_ordinary)
  }

  count_runs(edit group[..small], death, edit counts, is_ordinary)
}

// Blocks that were born one after another, and die together, leave one large hole. So they're
// counted as a run, and all get the lifetime of the middle one.
fn count_runs(edit group: [Block], death: Int, edit counts: CellTable, is_ordinary: Bool) {
  group.sort_by_int(block => block.birth)
  group_sizes = Tally(group.size, 1.0 / F64(group.size))
  var start = 0
  for end in 1..=group.size {
    if end < group.size and group[end].birth == group[end - 1].birth + 1 { continue }

    run = group[start..end]
    lifetimes = Tally(death - run[run.size / 2].birth)
    is_job = group.size >= min_group_size and F64(group.size) <= max_runs_per_job * F64(run.size)
    spread: Spread = if is_ordinary { 0 } else { spread_of(group, start, run.size) }
    for at, block in run {
      starts_run = at == 0 or size_tier(block.size) != size_tier(run[at - 1].size)
      counts.add(Cell {
        births: Tally(block.birth),
        deaths: Tally(death),
        sizes: Tally(block.size),
        lifetimes,
        group_sizes,
        runs: Int(starts_run),
        is_job,
        spread,
      })
    }

    start = end
  }
}

// The first three spreads are for long runs, by their length. The others go by the spacing on a
// run's more crowded side, so that a load with other blocks among it still has sharp ends.
fn spread_of(group: [Block], run_start: Int, run_size: Int) -> Spread {
  if run_size >= long_run { return 3 - min(scale_of(run_size), 3) }

  reach = min(long_run, group.size - 1)
  (left, right) = (max(run_start - reach, 0), min(run_start, group.size - 1 - reach))
  span = min(
    group[left + reach].birth - group[left].birth,
    group[right + reach].birth - group[right].birth,
  )
  3 + min(scale_of(span / max(reach, 1)), 4)
}

fn scale_of(amount: Int) -> Int { max(amount.bit_width() - 1, 0) / spread_bits }
