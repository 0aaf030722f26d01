// Counts of blocks that are alike in birth, size, lifetime and the size of the group they died in.
//
// The trace's length isn't known until it ends, so time is cut into a fixed number of windows,
// which double in width whenever they run out. That bounds the number of cells.
import ./spread { Spread, spread_count }
import ./tally { Tally }

const max_windows = 128

// Deaths are kept in eras of four windows.
const era_bits = 2

pub data Cell {
  births: Tally,
  deaths: Tally,
  sizes: Tally,
  lifetimes: Tally,
  group_sizes: Tally,  // Each group has a weight of 1, which its blocks share.
  runs: Int,
  is_job: Bool,  // Their runs were most of their groups.
}

pub fn Cell.absorb(edit self, other: Cell) {
  @births = @births.plus(other.births)
  @deaths = @deaths.plus(other.deaths)
  @sizes = @sizes.plus(other.sizes)
  @lifetimes = @lifetimes.plus(other.lifetimes)
  @group_sizes = @group_sizes.plus(other.group_sizes)
  @runs += other.runs
}

pub fn Cell.blocks(self) -> F64 { @births.weight }

// There are four grades to each doubling. As with a heap's classes, a power of two ends its grade.
pub fn size_grade(size: Int) -> Int { grade(max(size - 1, 0), 2) }

pub fn Cell.size_grade(self) -> Int { size_grade(@sizes.low) }

// There are two grades to each doubling.
pub fn Cell.lifetime_grade(self) -> Int {
  claim 0 <= result <= 96

  grade(@lifetimes.low, 1)
}

pub fn Cell.group_grade(self) -> Int { @group_sizes.low.bit_width() }

// A logarithm that has 2^fraction_bits steps to each doubling, and is exact for small values.
fn grade(value: Int, fraction_bits: Int) -> Int {
  shift = max(value.bit_width() - fraction_bits - 1, 0)
  (shift << fraction_bits) + (value >> shift)
}

// Cells whose mean sizes are in different tiers are never in one cohort. The first tier has the
// sizes under 512 bytes, and each of the others reaches 8 times as far as the last.
pub fn size_tier(size: Int) -> Int { ((size >> 9).bit_width() + 2) / 3 }

pub type Windows { bits: Int = 0 }

// Returns the narrowest windows that reach this time.
fn Windows.reaching(time: Int) -> Windows {
  var windows = Windows {}
  while time > max_windows * windows.width() { windows.bits += 1 }
  windows
}

pub fn Windows.width(self) -> Int { 1 << @bits }

pub fn Windows.birth_window(self, cell: Cell) -> Int { cell.births.low >> @bits }

pub fn Windows.death_era(self, cell: Cell) -> Int { cell.deaths.low >> (@bits + era_bits) }

// Each part fits in a byte.
fn Windows.key(self, cell: Cell) -> Int {
  var key = 0
  for part in [
    @birth_window(cell),
    @death_era(cell),
    cell.size_grade(),
    cell.lifetime_grade(),
    cell.group_grade(),
    Int(cell.is_job),
  ] {
    key = (key << 8) | u8(part)
  }

  key
}

pub type CellTable {
  pub readonly windows: Windows = Windows {},
  cells: List<Cell> = [],
  positions: Map<Int, Size> = Map(),
}

pub fn CellTable.new() -> CellTable { CellTable {} }

pub fn CellTable.add(edit self, cell: Cell) {
  @cover(cell.deaths.high)
  @merge(cell)
}

// Makes the windows wide enough to reach this time.
pub fn CellTable.cover(edit self, now: Int) {
  if now > max_windows * @windows.width() { @widen(now) }
}

pub fn CellTable.into_cells(take self) -> List<Cell> { take @cells }

fn CellTable.merge(edit self, cell: Cell) {
  at = @positions.get_or_insert(@windows.key(cell), @cells.size)
  if at < @cells.size { @cells[at].absorb(cell) } else { @cells.push(cell) }
}

// The cells are merged in place, since they can be most of the program's memory.
fn CellTable.widen(edit self, now: Int) {
  @windows = Windows.reaching(now)
  @positions.clear()
  for old_position in 0..@cells.size {
    (cell, kept) = (@cells[old_position], @positions.size)
    at = @positions.get_or_insert(@windows.key(cell), kept)
    if at < kept { @cells[at].absorb(cell) } else { @cells[at] = cell }
  }

  @cells.truncate(@positions.size)
}

// Only survivors and the blocks of a mass death have a spread.
pub data SpreadCell { spread: Spread, cell: Cell }

// Counts blocks that all end at one moment, so its windows never have to widen.
pub type SpreadTable { windows: Windows, cells: Map<Int, SpreadCell> = Map() }

pub fn SpreadTable.new(moment: Int) -> SpreadTable {
  SpreadTable { windows: Windows.reaching(moment) }
}

pub fn SpreadTable.add(edit self, spread: Spread, cell: Cell) {
  key = @windows.key(cell) * spread_count + spread
  if edit @cells.get(key) is some(same) {
    same.cell.absorb(cell)
  } else {
    @cells[key] = SpreadCell { spread, cell }
  }
}

pub fn SpreadTable.list(self) -> List<SpreadCell> { @cells.values() }
