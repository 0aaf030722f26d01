// Sorts a phase's group deaths into families by their size. The borders are put in the valleys of
// the distribution, since the generator runs each family on its own: if one kind of group were cut
// in two, its halves would overlap in time where the original's never did.
import ./cells { Cell }

// Fewer frees than this come together by chance too often to mean anything.
pub const min_group_size = 4

// How many doublings a family reaches on each side of its commonest size.
const reach = 2

const grade_count = 64

// How many of one phase's blocks died in groups of each grade.
pub type GroupCounts { blocks: [F64; grade_count] = [0.0; grade_count] }

pub fn GroupCounts.new() -> GroupCounts { GroupCounts {} }

pub fn GroupCounts.add(edit self, cell: Cell) {
  if cell.group_sizes.low >= min_group_size { @blocks[cell.group_grade()] += cell.blocks() }
}

pub type Families {
  pub readonly count: Size = 0,
  by_grade: [Size?; grade_count] = [none; grade_count],
}
  claim @count <= grade_count
  claim every family in @by_grade {
    if family is some(at) { at < @count }
  }

pub fn Families.new(counts: GroupCounts) -> Families {
  var unclaimed = counts.blocks, families = Families {}
  while unclaimed.find_max_by(blocks => blocks) is some(summit) and unclaimed[summit] > 0.0 {
    invariant families.count + unclaimed.count(blocks => blocks > 0.0) <= grade_count

    for grade in descend(unclaimed, summit, -1)..=descend(unclaimed, summit, 1) {
      families.by_grade[grade] = families.count
      unclaimed[grade] = 0.0
    }

    families.count += 1
  }

  families
}

// Returns none if the cell's blocks die alone.
pub fn Families.find(self, cell: Cell) -> Size? { @by_grade[cell.group_grade()] }

// Returns the last grade on the way down from a summit.
fn descend(blocks: [F64], summit: Int, direction: Int) -> Int {
  var grade = summit
  for _ in 0..reach {
    if 0.0 < blocks[grade + direction] <= blocks[grade] { grade += direction }
  }

  grade
}
