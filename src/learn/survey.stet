// The one pass over a trace. It gathers the frees into groups, and counts each group's blocks in
// cells. The largest groups are kept apart, since a heap's peak often depends on just when they
// die.
import ../trace { Block, Event }
import ./cells { Cell, CellTable, SpreadCell, SpreadTable, Windows, size_tier }
import ./jobs
import ./large { LargeFindings, LargeSurvey }
import ./spread { spread_of }
import ./tally { Tally }

const max_mass_deaths = 64

// A mass death frees at least this percentage of the peak.
const min_mass_death_percent = 1

pub data MassDeath { moment: Int, bytes: Int, cells: List<SpreadCell> }

// Each block of the trace is counted in exactly one of these cells.
pub data Findings {
  allocations: Int,
  peak_live_bytes: Int,
  windows: Windows,
  expired: List<Cell>,
  mass_deaths: List<MassDeath>,
  survivors: List<SpreadCell>,  // These are counted as if they died at the end.
  large: LargeFindings,
} where mass_deaths.size <= max_mass_deaths

pub fn Findings.each_cell(self, visit: fn(Cell)) {
  for cell in @expired { visit(cell) }
  for death in @mass_deaths {
    for entry in death.cells { visit(entry.cell) }
  }

  for entry in @survivors { visit(entry.cell) }
}

// Leaves the cells that no routine describes.
pub fn Findings.drop_large_cells(edit self) {
  floor = @large.floor
  @expired.retain(cell => cell.sizes.high <= floor)
  for edit death in @mass_deaths { death.cells.retain(entry => entry.cell.sizes.high <= floor) }
  @survivors.retain(entry => entry.cell.sizes.high <= floor)
}

pub type Survey {
  now: Int = 0,
  dying: List<Block> = [],  // The blocks that were freed since the last allocation.
  ordinary: CellTable = CellTable(),
  largest_ordinary_bytes: Int = 0,
  candidates: Heap<MassDeath> = Heap(),  // The largest groups so far, with the smallest on top.
  large: LargeSurvey = LargeSurvey(),
}

pub fn Survey.new() -> Survey { Survey {} }

pub fn Survey.observe(edit self, event: Event) {
  @large.observe(event, @now)
  match event {
    :allocate(_) => {
      @close_group()
      @now += 1
    }
    :free(block) => @dying.push(block)
  }
}

pub fn Survey.finish(take self, take survivors: List<Block>, peak_live_bytes: Int) -> Findings {
  @close_group()

  // A group has to stand out from the ordinary ones. If some of many equal groups kept their own
  // moments, the rest would be spread over those moments too, and the two would add up.
  floor = max(2 * @largest_ordinary_bytes, peak_live_bytes * min_mass_death_percent / 100)
  while @candidates.peek() is some(smallest) and smallest.bytes < floor { @demote_smallest() }

  surviving = tabulate(edit survivors, @now, @large.floor)
  @ordinary.cover(@now)
  Findings {
    allocations: @now,
    peak_live_bytes,
    windows: @ordinary.windows,
    expired: (take @ordinary).into_cells(),
    mass_deaths: (take @candidates).into_list(),
    survivors: surviving,
    large: (take @large).finish(),
  }
}

fn Survey.close_group(edit self) {
  if @dying.is_empty() { return }

  bytes = @dying.sum(block => block.size)
  if bytes <= @largest_ordinary_bytes {
    each_run(edit @dying, @large.floor, run => run.each_cell(@now, cell => @ordinary.add(cell)))
  } else {
    @candidates.push(
      MassDeath { moment: @now, bytes, cells: tabulate(edit @dying, @now, @large.floor) },
      is_smaller,
    )
    if @candidates.size > max_mass_deaths { @demote_smallest() }
  }

  @dying.clear()
}

fn Survey.demote_smallest(edit self) {
  smallest = @candidates.pop(is_smaller) else panic("the caller saw a candidate")
  @largest_ordinary_bytes = smallest.bytes
  for entry in smallest.cells { @ordinary.add(entry.cell) }
}

fn is_smaller(a: MassDeath, b: MassDeath) -> Bool { (a.bytes, a.moment) < (b.bytes, b.moment) }

fn tabulate(edit group: [Block], death: Int, large_floor: Int) -> List<SpreadCell> {
  var counts = SpreadTable(death)
  each_run(edit group, large_floor, run => {
    spread = spread_of(run.group, run.start, run.end - run.start)
    run.each_cell(death, cell => counts.add(spread, cell))
  })

  counts.list()
}

// Those of a group's blocks that were born one after another. The group is in order of birth.
type GroupRun { group: [Block], start: Size, end: Size }

// Large blocks will be freed by their routines, so a family mustn't wait for them to fill a group.
// They count as a group of their own.
fn each_run(edit group: [Block], large_floor: Int, visit: fn(GroupRun)) {
  small = group.count(block => block.size <= large_floor)
  if small < group.size {
    group.sort_by_int(block => Int(block.size > large_floor))
    split_into_runs(edit group[small..], visit)
  }

  split_into_runs(edit group[..small], visit)
}

fn split_into_runs(edit group: [Block], visit: fn(GroupRun)) {
  group.sort_by_int(block => block.birth)
  var start: Size = 0
  for end in 1..=group.size {
    if end < group.size and group[end].birth == group[end - 1].birth + 1 { continue }
    visit(GroupRun { group, start, end })
    start = end
  }
}

// Makes a cell for each block. They leave one large hole, so all get the lifetime of the middle
// one.
fn GroupRun.each_cell(self, death: Int, visit: fn(Cell)) {
  run = @group[@start..@end]
  lifetimes = Tally(death - run[run.size / 2].birth)
  group_sizes = Tally(@group.size, 1.0 / F64(@group.size))
  is_job = jobs.is_job(run.size, @group.size)
  for at, block in run {
    starts_run = at == 0 or size_tier(block.size) != size_tier(run[at - 1].size)
    visit(Cell {
      births: Tally(block.birth),
      deaths: Tally(death),
      sizes: Tally(block.size),
      lifetimes,
      group_sizes,
      runs: Int(starts_run),
      is_job,
    })
  }
}
