import random
import ../fraction { Fraction }
import ./plain { PlainSizeClass, classes }

fn room_for(size: Int) -> Int {
  classes.first_where(class => class >= size) else size.round_up(4096)
}

fn SizeClassHeap.address(self, place: Place) -> Int {
  match place {
    :pages(address) => address
    :slot(id, index) => @slabs[id].address + Int(index) * @slabs[id].slot_size
  }
}

test "every small size gets the smallest class that holds it" {
  for size in 0..=max_slot_size { expect slot_size_for(size) == room_for(size) }
}

test "a slab fills, and a freed slot is used before a new slab is" {
  var heap = SizeClassHeap(), census = Census()
  places = List.filled_by(256, _ => heap.allocate(40, edit census))
  expect places.map(place => heap.address(place)) == List.filled_by(256, i => i * 48)
  heap.free(places[100], 40, edit census)
  expect heap.allocate(33, edit census) == places[100]
  expect heap.peak_bytes() == 3 * 4096
  _ = heap.allocate(48, edit census)
  expect heap.peak_bytes() == 6 * 4096
}

test "the slab that opened last is used first, and takes the place of one that's given back" {
  var heap = SizeClassHeap(), census = Census()
  places = List.filled_by(8, _ => heap.allocate(2048, edit census))  // These fill four slabs.
  for at in [2, 0, 6, 4, 3] { heap.free(places[at], 2048, edit census) }
  expect List.filled_by(3, _ => heap.allocate(2048, edit census))
    == [places[6], places[0], places[4]]
}

test "gives the plain version's addresses" {
  var rng = random.new(each(0..4)), heap = SizeClassHeap(), plain = PlainSizeClass()
  var census = Census(), live = List<(Place, Size)>()

  // Few sizes with few slots to a slab leave many slabs open in one class, and 16 and 48 use all of
  // a slab's bitmap.
  sizes = each([1024, 2048, 3000, 4096], [16, 48, 14_336, 14_337], [0, 0, 0, 640])
  for step in 0..2400 {
    if live.is_empty() or rng.chance(if step % 1600 < 1000 { 0.8 } else { 0.3 }) {
      size = sizes[rng.below(4)]
      place = heap.allocate(size, edit census)
      expect heap.address(place) == plain.allocate(size)
      live.push((place, size))
    } else {
      (place, size) = live.swap_remove(rng.below(live.size))
      plain.free(heap.address(place), size)
      heap.free(place, size, edit census)
    }
  }
}

test "live blocks never overlap, and every other byte is in a hole" {
  var rng = random.new(each(0..4)), heap = SizeClassHeap(), census = Census()
  var live = List<(Place, Size)>(), samples = 0, free_bytes = 0
  for step in 0..1200 {
    if live.is_empty() or rng.chance(if step % 400 < 200 { 0.8 } else { 0.2 }) {
      size = rng.below(rng.choice([20, 1100, 30_000]) else panic("there are three"))
      place = heap.allocate(size, edit census)
      start = heap.address(place)
      for (other, other_size) in live {
        other_start = heap.address(other)
        expect start + room_for(size) <= other_start or other_start + room_for(other_size) <= start
      }

      live.push((place, size))
      census.take_sample()
      samples += 1
      free_bytes += heap.pages.end - live.sum(block => room_for(block.1))
    } else {
      (place, size) = live.swap_remove(rng.below(live.size))
      heap.free(place, size, edit census)
    }
  }

  expect census.holes().mean_total_bytes == Fraction { total: free_bytes, count: samples }
  for (place, size) in live { heap.free(place, size, edit census) }
  expect heap.pages.end == 0
}
