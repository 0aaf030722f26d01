// A heap in the style of jemalloc. A small block takes a slot in a slab, which is a few pages of
// equal slots. Slabs and large blocks get their pages by first fit, and an empty slab is given
// back. Each free slot is a hole of its own, since it can't be joined to its neighbors.
import ./census { Census }
import ./first_fit { FirstFitHeap }

const page_size = 4096
const min_slot_size = 16
const max_slot_size = 14_336
const max_slots = page_size / min_slot_size

type SmallSize = Int where 0 <= it <= max_slot_size

// Where a block is.
pub type Place = pages(address: Int) | slot(slab: Size, index: u8)

type Slab {
  address: Int,
  slot_size: Int,
  slot_count: Int,
  position: Size = 0,  // Where it is among its class's open slabs, unless it's full.
  used_count: Int = 0,
  used: [u64; max_slots / 64] = [0; max_slots / 64],
}

pub type SizeClassHeap {
  pages: FirstFitHeap = FirstFitHeap(page_size),
  slabs: List<Slab> = [],
  spare_slabs: List<Size> = [],
  open_slabs: List<List<Size>>,  // For each class, the slabs that have a free slot.
}

pub fn SizeClassHeap.new() -> SizeClassHeap {
  SizeClassHeap { open_slabs: List.filled(class_of(max_slot_size) + 1, List<Size>()) }
}

pub fn SizeClassHeap.peak_bytes(self) -> Int { @pages.peak_bytes }

pub fn SizeClassHeap.allocate(edit self, size: Size, edit census: Census) -> Place {
  small = SmallSize.of(size) else return :pages(@pages.allocate(size, edit census))
  slot_size = slot_size_for(small)
  id = @open_slabs[class_of(slot_size)].last() else @add_slab(slot_size, edit census)
  index = @slabs[id].take_lowest_slot()
  census.close(slot_size)
  if @slabs[id].is_full() { @unlist(id) }
  :slot(id, index)
}

pub fn SizeClassHeap.free(edit self, place: Place, size: Size, edit census: Census) {
  match place {
    :pages(address) => @pages.free(address, size, edit census)
    :slot(id, index) => {
      if @slabs[id].is_full() { @list(id) }
      @slabs[id].release(index)
      census.open(@slabs[id].slot_size)
      if @slabs[id].used_count == 0 { @remove_slab(id, edit census) }
    }
  }
}

// A slab has the fewest pages that its slots fill exactly.
fn SizeClassHeap.add_slab(edit self, slot_size: Int, edit census: Census) -> Size {
  slot_count = page_size / slot_size.gcd(page_size)
  address = @pages.allocate(slot_size * slot_count, edit census)
  census.open(slot_size, slot_count)

  slab = Slab { address, slot_size, slot_count }
  id = @spare_slabs.pop() else @slabs.size
  if id == @slabs.size { @slabs.push(slab) } else { @slabs[id] = slab }
  @list(id)
  id
}

fn SizeClassHeap.remove_slab(edit self, id: Size, edit census: Census) {
  @unlist(id)
  @spare_slabs.push(id)
  slab = @slabs[id]
  census.close(slab.slot_size, slab.slot_count)
  @pages.free(slab.address, slab.slot_size * slab.slot_count, edit census)
}

fn SizeClassHeap.list(edit self, id: Size) {
  edit open = @open_slabs[class_of(@slabs[id].slot_size)]
  @slabs[id].position = open.size
  open.push(id)
}

fn SizeClassHeap.unlist(edit self, id: Size) {
  position = @slabs[id].position
  edit open = @open_slabs[class_of(@slabs[id].slot_size)]
  _ = open.swap_remove(position)
  if open.get(position) is some(moved) { @slabs[moved].position = position }
}

fn class_of(slot_size: Int) -> Int { slot_size / min_slot_size }

// The classes go up by 16 bytes to 128, and then by four steps to each doubling.
fn slot_size_for(size: SmallSize) -> Int {
  last_byte = max(size, 1) - 1
  step = 1 << max(last_byte.bit_width() - 3, 4)
  (last_byte | (step - 1)) + 1
}

fn Slab.is_full(self) -> Bool { @used_count == @slot_count }

fn Slab.take_lowest_slot(edit self) -> u8 {
  word = @used.find_where(bits => ~bits != 0) else panic("an open slab has a free slot")
  bit = (~@used[word]).trailing_zeros()
  @used[word] |= u64(1) << bit
  @used_count += 1
  u8(word * 64 + bit)
}

fn Slab.release(edit self, index: u8) {
  @used[index / 64] &= ~(u64(1) << (index % 64))
  @used_count -= 1
}
