// What a trace says once its addresses and labels are taken away. Only claims use this.
part of trace

spec type Request = skip | refuse(Problem) | allocate(address: u64, size: Int) | free(address: u64)

spec fn is_blank(byte: u8) -> Bool { byte == ' ' or byte == '\t' }

spec fn split_field(text: [u8]) -> ([u8], [u8]) {
  rest = text[text.find_where(byte => not is_blank(byte)) else text.size..]
  end = rest.find_where(byte => is_blank(byte)) else rest.size
  (rest[..end], rest[end..])
}

// Apart from a carriage return, nothing counts after the third field, or after a free's second.
spec fn request(line: [u8]) -> Request {
  opaque
  if line.size > Size.max_items() { return :skip }  // Only a proof's lists can be this long.
  if line.has('\r') { return :refuse(:carriage_return) }

  (kind, after_kind) = split_field(line)
  (address_field, after_address) = split_field(after_kind)
  if kind.is_empty() or kind[0] == '#' { return :skip }
  if kind != "a" and kind != "f" { return :refuse(:unknown_event) }

  address = parse_address(address_field) else return :refuse(:bad_address)
  if kind == "f" { return :free(address) }
  size = parse_size(split_field(after_address).0) else return :refuse(:bad_size)
  :allocate(address, size)
}

pub spec fn allocation_count(lines: [List<u8>]) -> Int {
  lines.count(line => request(line) is :allocate(_, _))
}

// Which allocation is live at this address after these lines, counting from 0.
pub spec fn block_at(lines: [List<u8>], address: u64) -> Int? {
  last = try lines.last()
  earlier = lines[..lines.size - 1]
  match request(last) {
    :allocate(named, _) if named == address => allocation_count(earlier)
    :free(named) if named == address => none
    else => block_at(earlier, address)
  }
}

// A line with no address or label. `block` is the allocation that was live at its address.
pub spec type Meaning =
  | skip
  | refuse(Problem)
  | allocate(block: Int?, size: Int)
  | free(block: Int?)

pub spec fn meaning(earlier: [List<u8>], line: [u8]) -> Meaning {
  match request(line) {
    :skip => :skip
    :refuse(problem) => :refuse(problem)
    :allocate(address, size) => :allocate(block_at(earlier, address), size)
    :free(address) => :free(block_at(earlier, address))
  }
}

pub spec fn Reader.block_at(self, address: u64) -> Int? {
  if @live.get(address) is some(block) { block.birth } else { none }
}

pub spec fn Reader.meaning(self, line: [u8]) -> Meaning {
  match request(line) {
    :skip => :skip
    :refuse(problem) => :refuse(problem)
    :allocate(address, size) => :allocate(@block_at(address), size)
    :free(address) => :free(@block_at(address))
  }
}

pub spec fn Reader.has_read(self, lines: [List<u8>]) -> Bool {
  @totals.allocations == allocation_count(lines)
    and every address: u64 { @block_at(address) == block_at(lines, address) }
}

// Two readers are the same, except for the addresses that their blocks are filed under.
pub spec fn Reader.is_like(self, other: Reader) -> Bool {
  (mine, theirs) = (@live.entry_list(), other.live.entry_list())
  mine.size == theirs.size
    and (every at in 0..mine.size { mine[at].value == theirs[at].value })
    and @spare_slots == other.spare_slots
    and @live_bytes == other.live_bytes
    and @totals == other.totals
}

// The reader has moved on from `before` by this line.
pub spec fn Reader.follows(self, before: Reader, line: [u8]) -> Bool {
  @totals.allocations == before.totals.allocations + Int(request(line) is :allocate(_, _))
    and every address: u64 {
      @block_at(address) == match request(line) {
        :allocate(named, _) if named == address => some(before.totals.allocations)
        :free(named) if named == address => none
        else => before.block_at(address)
      }
    }
}

// In readers that are alike, two addresses that name the same block are at the same position.
pub proof fn Reader.finds_alike(self, other: Reader, line: [u8], other_line: [u8]) {
  require @is_like(other), @meaning(line) == other.meaning(other_line)
  claim if request(line) is :free(address) and request(other_line) is :free(other_address) {
    map_index(@live.entry_list(), address) == map_index(other.live.entry_list(), other_address)
  }
}
