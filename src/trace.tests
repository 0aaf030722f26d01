fn Reader.read_all(edit self, text: Str) -> List<Event> {
  text.lines().filter_map(line => @read_line(line))
}

fn events(text: Str) -> List<Event> {
  var reader = Reader()
  reader.read_all(text)
}

test "a free is paired with its allocation, however the address is spelled" {
  first = Block { slot: 0, birth: 0, size: 24 }
  second = Block { slot: 1, birth: 1, size: 0 }
  third = Block { slot: 0, birth: 2, size: 8 }
  expect events("# start\na 0xFF 24 parse header\n\n\ta  7\t0\nf 255 done\na 0x00ff 8")
    == [:allocate(first), :allocate(second), :free(first), :allocate(third)]
}

test "unmatched frees are counted and skipped" {
  var reader = Reader()
  expect reader.read_all("f 1\na 1 10\na 2 5\nf 1\nf 1\na 3 1").size == 4
  expect reader.totals == Totals { allocations: 3, peak_live_bytes: 15, unmatched_frees: 2 }
}

test "every address reads back" (address: u64) {
  expect parse_address("{address}") == address
  expect parse_address("0x{address.hex(each(1, 16, 20))}") == address
}

test "a bad line says what's wrong" {
  expect events(each("x 1", "alloc 1 2")) fails :unknown_event
  expect events(each("f", "f 0x", "f -1", "f ff", "f 0x10000000000000000")) fails :bad_address
  expect events(each("a 1", "a 1 -1", "a 1 2k", "a 1 281474976710657")) fails :bad_size
  expect events("a 1 8\na 1 8") fails :address_in_use
}

test "the largest heap is accepted, and one byte more isn't" {
  var reader = Reader()
  for address in 0..256 { _ = reader.read_line("a {address} {max_block_size}") }
  expect reader.read_line("a 256 1") fails :heap_too_large
}
