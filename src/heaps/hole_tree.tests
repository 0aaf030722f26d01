import random

// Lists the holes, and checks every summary on the way.
fn HoleTree.holes(self) -> List<Hole> {
  if @is_leaf() { return @entries }
  expect @entries == @children.map(child => child.summary())
  @children.flat_map(child => child.holes())
}

fn HoleTree.height(self) -> Int {
  if @is_leaf() { 1 } else { 1 + @children[0].height() }
}

test "the lowest hole that fits is used, and not the best" {
  var tree = HoleTree()
  for (start, size) in [(50, 4), (0, 2), (10, 9)] { _ = tree.add(Hole { start, size }) }
  expect tree.cut_first_fit(10) is none
  expect tree.cut_first_fit(4) == Hole { start: 10, size: 9 }
  expect tree.add(Hole { start: 19, size: 1 }) == Hole { start: 14, size: 6 }
  expect tree.remove_starting_at(15) is none
}

test "a tall tree agrees with a sorted list as it grows and empties" {
  var rng = random.new(each(1, 2)), tree = HoleTree()
  var holes = List.filled_by(1500, i => Hole { start: i * 100, size: rng.between(2, 90) })
  for hole in rng.sample(holes, holes.size) { _ = tree.add(Hole { ..hole, size: hole.size - 1 }) }
  for hole in holes {
    expect tree.add(Hole { start: hole.end() - 1, size: 1 }) == hole
  }

  expect tree.height() == 3

  while not holes.is_empty() {
    if holes.size % 100 == 0 { expect tree.holes() == holes }
    removed = holes.remove(rng.below(holes.size))
    expect tree.remove_starting_at(removed.start) == removed

    size = rng.between(1, 90)
    expect tree.cut_first_fit(size) == holes.first_where(hole => hole.size >= size)
    at = holes.find_where(hole => hole.size >= size) else continue
    holes[at] = Hole { start: holes[at].start + size, size: holes[at].size - size }
    if holes[at].size == 0 { _ = holes.remove(at) }
  }

  expect tree == HoleTree()
}
