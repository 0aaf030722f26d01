import random

const classes = [
  16, 32, 48, 64, 80, 96, 112, 128, 160, 192, 224, 256, 320, 384, 448, 512, 640, 768, 896, 1024,
  1280, 1536, 1792, 2048, 2560, 3072, 3584, 4096, 5120, 6144, 7168, 8192, 10_240, 12_288, 14_336,
]

fn room_for(size: Int) -> Int {
  classes.first_where(class => class >= size) else size.round_up(4096)
}

fn SizeClassHeap.address(self, place: Place) -> Int {
  match place {
    :pages(address) => address
    :slot(id, index) => @slabs[id].address + Int(index) * @slabs[id].slot_size
  }
}

test "every small size gets the smallest class that holds it" {
  for size in 0..=max_slot_size { expect slot_size_for(size) == room_for(size) }
}

test "a slab fills, and a freed slot is used before a new slab is" {
  var heap = SizeClassHeap(), census = Census()
  places = List.filled_by(256, _ => heap.allocate(40, edit census))
  expect places.map(place => heap.address(place)) == List.filled_by(256, i => i * 48)
  heap.free(places[100], 40, edit census)
  expect heap.allocate(33, edit census) == places[100]
  expect heap.peak_bytes() == 3 * 4096
  _ = heap.allocate(48, edit census)
  expect heap.peak_bytes() == 6 * 4096
}

test "live blocks never overlap, and every other byte is in a hole" {
  var rng = random.new(each(0..4)), heap = SizeClassHeap(), census = Census()
  var live = List<(Place, Size)>(), samples = 0, free_bytes = 0
  for step in 0..1200 {
    if live.is_empty() or rng.chance(if step % 400 < 200 { 0.8 } else { 0.2 }) {
      size = rng.below(rng.choice([20, 1100, 30_000]) else panic("there are three"))
      place = heap.allocate(size, edit census)
      start = heap.address(place)
      for (other, other_size) in live {
        other_start = heap.address(other)
        expect start + room_for(size) <= other_start or other_start + room_for(other_size) <= start
      }

      live.push((place, size))
      census.take_sample()
      samples += 1
      free_bytes += heap.pages.end - live.sum(block => room_for(block.1))
    } else {
      (place, size) = live.swap_remove(rng.below(live.size))
      heap.free(place, size, edit census)
    }
  }

  expect census.holes().mean_total_bytes == free_bytes.ceil_div(samples)
  for (place, size) in live { heap.free(place, size, edit census) }
  expect heap.pages.end == 0
}
