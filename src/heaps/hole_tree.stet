// The holes of a heap, in address order, as a B+ tree. Each inner entry has the lowest address and
// the largest size below it, so the first fit is found in logarithmic time, where a free list would
// be scanned from its start on every allocation.
//
// A node is removed when it's empty, and is never merged with a neighbor. So the height depends on
// how many holes there have been, and not on how many are left.

const max_entries = 32

pub data Hole { start: Int, size: Int }

pub fn Hole.end(self) -> Int { @start + @size }

// In a leaf, the entries are holes. Elsewhere, each is the summary of the child at its position.
pub type HoleTree { entries: List<Hole> = [], children: List<HoleTree> = [] }

pub fn HoleTree.new() -> HoleTree { HoleTree {} }

// Cuts `size` bytes from the front of the lowest hole that has them, and returns that hole as it
// was.
pub fn HoleTree.cut_first_fit(edit self, size: Int) -> Hole? {
  at = try @entries.find_where(entry => entry.size >= size)
  if @is_leaf() { return @cut(at, size) }

  hole = @children[at].cut_first_fit(size) else panic("a summary has its largest hole's size")
  @update_after_cut(at, hole)
  hole
}

pub fn HoleTree.remove_starting_at(edit self, start: Int) -> Hole? {
  at = try @last_entry_from(start)
  if @is_leaf() {
    return if @entries[at].start == start { @entries.remove(at) } else { none }
  }

  hole = try @children[at].remove_starting_at(start)
  @update_after_cut(at, hole)
  hole
}

// Adds free bytes, joining them to a hole that ends where they start. Returns the hole that has
// them.
pub fn HoleTree.add(edit self, bytes: Hole) -> Hole {
  hole = @add_below(bytes)
  if @entries.size > max_entries {
    root = replace(edit self, HoleTree())
    @entries.push(root.summary())
    @children.push(root)
    @split_child(0)
  }

  hole
}

// This may leave the node with one entry too many, for its parent to split.
fn HoleTree.add_below(edit self, bytes: Hole) -> Hole {
  before = @last_entry_from(bytes.start)
  if @is_leaf() {
    if before is some(at) and @entries[at].end() == bytes.start {
      @entries[at].size += bytes.size
      return @entries[at]
    }

    @entries.insert(if before is some(at) { at + 1 } else { 0 }, bytes)
    return bytes
  }

  at = before else 0
  hole = @children[at].add_below(bytes)
  edit summary = @entries[at]
  summary = Hole { start: min(summary.start, hole.start), size: max(summary.size, hole.size) }
  if @children[at].entries.size > max_entries { @split_child(at) }
  hole
}

fn HoleTree.is_leaf(self) -> Bool { @children.is_empty() }

// Returns the position of the last entry that starts at or below the address.
fn HoleTree.last_entry_from(self, address: Int) -> Size? {
  Size.of(@entries.partition_point(entry => entry.start <= address) - 1)
}

fn HoleTree.summary(self) -> Hole {
  var largest = 0
  for entry in @entries { largest = max(largest, entry.size) }
  Hole { start: @entries[0].start, size: largest }
}

fn HoleTree.cut(edit self, at: Int, size: Int) -> Hole {
  hole = @entries[at]
  if hole.size == size { return @entries.remove(at) }
  @entries[at] = Hole { start: hole.start + size, size: hole.size - size }
  hole
}

fn HoleTree.update_after_cut(edit self, at: Int, hole: Hole) {
  if @children[at].entries.is_empty() {
    _ = @children.remove(at)
    _ = @entries.remove(at)
  } else if hole.size == @entries[at].size {
    @entries[at] = @children[at].summary()
  } else {
    @entries[at].start = @children[at].entries[0].start
  }
}

fn HoleTree.split_child(edit self, at: Int) {
  edit lower = @children[at]
  var upper = HoleTree { entries: lower.entries.split_off(max_entries / 2) }
  if not lower.is_leaf() { upper.children = lower.children.split_off(max_entries / 2) }

  @entries[at] = lower.summary()
  @entries.insert(at + 1, upper.summary())
  @children.insert(at + 1, upper)
}
