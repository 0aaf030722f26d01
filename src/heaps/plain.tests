// Slow, obvious versions of the two heaps. They follow README.md and NOTES.md, and use none of the
// program's code.

// There's a flag for each unit, which says whether it's in use.
pub type PlainFirstFit { unit: Int, used: List<Bool> = [], pub readonly peak_bytes: Int = 0 }

pub fn PlainFirstFit.new(unit: Int) -> PlainFirstFit { PlainFirstFit { unit } }

fn PlainFirstFit.units(self, size: Int) -> Int { max(1, size.ceil_div(@unit)) }

pub fn PlainFirstFit.allocate(edit self, size: Int) -> Int {
  var start = 0
  needed = @units(size)
  for at, is_used in @used {
    if at - start == needed { break }
    if is_used { start = at + 1 }
  }

  @used.grow_to(start + needed, false)
  @used[start..start + needed].fill(true)
  @peak_bytes = max(@peak_bytes, @used.size * @unit)
  start * @unit
}

pub fn PlainFirstFit.free(edit self, address: Int, size: Int) {
  (start, count) = (address / @unit, @units(size))
  @used[start..start + count].fill(false)
  while @used.last() == false { _ = @used.pop() }
}

pub fn PlainFirstFit.hole_sizes(self) -> List<Int> {
  @used.split_where(is_used => is_used).map(run => run.size * @unit).filter(size => size > 0)
}

pub const classes = [
  16, 32, 48, 64, 80, 96, 112, 128, 160, 192, 224, 256, 320, 384, 448, 512, 640, 768, 896, 1024,
  1280, 1536, 1792, 2048, 2560, 3072, 3584, 4096, 5120, 6144, 7168, 8192, 10_240, 12_288, 14_336,
]

type PlainSlab { class: Int, used: List<Bool> }

// A slab is known by its address.
pub type PlainSizeClass {
  pub readonly pages: PlainFirstFit = PlainFirstFit(4096),
  slabs: Map<Int, PlainSlab> = Map(),
  open: Map<Int, List<Int>> = Map(),  // For each class, the slabs that have a free slot.
}

pub fn PlainSizeClass.new() -> PlainSizeClass { PlainSizeClass {} }

pub fn PlainSizeClass.allocate(edit self, size: Int) -> Int {
  class = classes.first_where(class => class >= size) else return @pages.allocate(size)
  edit open = @open.get_or_insert(class, [])
  if open.is_empty() {
    var bytes = 4096
    while bytes % class != 0 { bytes += 4096 }
    open.push(@pages.allocate(bytes))
    @slabs[open[0]] = PlainSlab { class, used: List.filled(bytes / class, false) }
  }

  start = open[open.size - 1]
  edit slab = @slabs[start]
  slot = slab.used.find(false) else panic("it's open")
  slab.used[slot] = true
  if not slab.used.has(false) { _ = open.pop() }
  start + slot * class
}

pub fn PlainSizeClass.free(edit self, address: Int, size: Int) {
  start = @slab_at(address) else return @pages.free(address, size)
  var slab = @slabs.swap_remove(start) else panic("it was just found")
  edit open = @open[slab.class]
  open.push_unique(start)
  slab.used[(address - start) / slab.class] = false
  if slab.used.has(true) {
    @slabs[start] = slab
  } else {
    _ = open.swap_remove(open.find(start) else panic("it's open"))
    @pages.free(start, slab.used.size * slab.class)
  }
}

fn PlainSizeClass.slab_at(self, address: Int) -> Int? {
  for start, slab in @slabs {
    if start <= address < start + slab.used.size * slab.class { return start }
  }

  none
}

pub fn PlainSizeClass.hole_sizes(self) -> List<Int> {
  var sizes = @pages.hole_sizes()
  for _, slab in @slabs {
    sizes.grow_by(slab.used.count(is_used => not is_used), slab.class)
  }

  sizes
}
