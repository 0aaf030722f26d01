// Reads an allocation trace, which has one event on each line:
//
//   a ADDRESS SIZE [LABEL]
//   f ADDRESS [LABEL]
//
// This is the only module that parses addresses and labels. Its events and failures carry neither,
// so they can't reach a model or a message. learn/privacy.stet has the proof.
must only panic explicitly

part trace_meaning

// No block is larger than a 48-bit address space, and no heap than a 56-bit one.
pub const max_block_size = 1 << 48
const max_live_bytes = 1 << 56

pub type BlockSize = Int where 0 <= it <= max_block_size
type LiveBytes = Int where 0 <= it <= max_live_bytes

pub data Block {
  slot: Size,   // A small index that no other live block has.
  birth: Size,  // How many allocations came before this one.
  size: BlockSize,
}

pub type Event = allocate(Block) | free(Block)

pub table Problem | message: LogLine {
  unknown_event   | "expected 'a ADDRESS SIZE' or 'f ADDRESS'"
  bad_address     | "the address has to be a 64-bit number, in decimal or in hex after 0x"
  bad_size        | "the size has to be a decimal number from 0 to 2^48"
  address_in_use  | "this address is allocated already, so a free is missing"
  heap_too_large  | "more than 2^56 bytes are live at once"
  carriage_return | "a carriage return has to be followed by a line feed"
}

pub data Totals { allocations: Size = 0, peak_live_bytes: Size = 0, unmatched_frees: Size = 0 }

// Pairs each free with its allocation. It remembers only the blocks that are live.
pub type Reader {
  live: Map<u64, Block> = Map(),
  spare_slots: List<Size> = [],
  live_bytes: LiveBytes = 0,
  pub readonly totals: Totals = Totals {},
}
  // No two live blocks have the same birth.
  claim every _, block in @live { block.birth < @totals.allocations }
  claim every address, block in @live {
    every other_address, other in @live { address == other_address or block.birth != other.birth }
  }

pub fn Reader.new() -> Reader { Reader {} }

// The line comes without its LF or CRLF. Returns none for a blank line, a comment or a free that
// matches no live block.
pub fn Reader.read_line(edit self, line: [u8]) -> Event? fails Problem {
  claim if succeeds { @follows(old self, line) }

  // No event can hide in a label or a comment, behind what its writer took for the end of a line.
  claim if line.has('\r') { fails }

  if line.has('\r') { fail :carriage_return }

  (kind, after_kind) = first_field(line)
  if kind.is_empty() or kind[0] == '#' { return none }
  if kind is not ['a'] | ['f'] { fail :unknown_event }

  (address_field, after_address) = first_field(after_kind)
  address = parse_address(address_field) else fail :bad_address
  if kind[0] == 'f' { return :free(try @free(address)) }

  (size_field, _label) = first_field(after_address)
  size = parse_size(size_field) else fail :bad_size
  :allocate(@allocate(address, size))
}

pub fn Reader.live_blocks(self) -> List<Block> { @live.values() }

fn Reader.allocate(edit self, address: u64, size: BlockSize) -> Block fails Problem {
  // All that a block tells of its line is the size, and its place among the allocations.
  claim if succeeds {
    result.size == size and result.birth == old @totals.allocations
  }

  claim if succeeds {
    result.slot == ((old @spare_slots).last() else old @live.size)
  }

  claim fails == ((old @live).has(address) or old @live_bytes + size > max_live_bytes)

  if @live.has(address) { fail :address_in_use }
  @live_bytes = LiveBytes.of(@live_bytes + size) else fail :heap_too_large

  block = Block { slot: @spare_slots.pop() else @live.size, birth: @totals.allocations, size }
  @live[address] = block
  @totals.allocations += 1
  @totals.peak_live_bytes = max(@totals.peak_live_bytes, @live_bytes)
  block
}

// A trace that starts partway through a run frees blocks that it never allocated, so an unmatched
// free is counted and not refused.
fn Reader.free(edit self, address: u64) -> Block? {
  claim result == (old @live).get(address) and not @live.has(address)

  block = @live.swap_remove(address) else {
    @totals.unmatched_frees += 1
    return none
  }

  @live_bytes = LiveBytes.of(@live_bytes - block.size) else panic("a live block was counted")
  @spare_slots.push(block.slot)
  block
}

const blank = ascii_set(" \t")

// Returns the first field of the text, and all that follows it.
fn first_field(text: [u8]) -> ([u8], [u8]) {
  claim result == split_field(text)

  rest = text[text.skip(0, blank)..]
  end = rest.find_in(blank) else rest.size
  (rest[..end], rest[end..])
}

fn parse_size(field: [u8]) -> BlockSize? { BlockSize.of(try field.parse_digits(10)) }

fn parse_address(field: [u8]) -> u64? {
  digits = field.strip_prefix("0x") else return field.to_u64()
  if digits.size < 16 { return u64(try digits.parse_digits(16)) }

  // A kernel's addresses are too large for an Int, so these are read in two halves.
  high = try u32.of(try digits[..digits.size - 8].parse_digits(16))
  low = try digits[digits.size - 8..].parse_digits(16)
  (u64(high) << 32) | u64(low)
}
