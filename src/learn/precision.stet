// How finely the sizes of large blocks are told apart, from exactly to only by whole doublings.

// `bits` is how many of a size's leading bits count.
pub table Precision | bits: Int {
  exact             | 49
  sixteenths        | 5
  eighths           | 4
  quarters          | 3
  halves            | 2
  doublings         | 1
}

pub fn Precision.coarser(self) -> Precision? { Precision.all.get(Int(self) + 1) }

// Returns a block's nominal size. Blocks are alike if they have the same one.
pub fn Precision.round(self, size: Int) -> Int { size.round_up(@unit(size)) }

// How many sizes have the same nominal size as this one.
pub fn Precision.unit(self, size: Int) -> Int { 1 << max((size - 1).bit_width() - @bits, 0) }
