// Writes a generated trace, in a way that rules out a free with no live block.
//
// Only this module can add a line, and a free needs the block's LiveBlock. Only `allocate` makes
// one, it can't be copied, and `free` uses it up. So however the generator schedules its deaths, it
// can't free a block twice or before it's allocated, as long as it has just one Writer.

pub unique type LiveBlock { pub readonly id: Size }

pub type Writer { pub readonly allocations: Size = 0, pub readonly pending: List<u8> = [] }

pub fn Writer.new() -> Writer { Writer {} }

pub fn Writer.allocate(edit self, size: Size) -> LiveBlock {
  // Each block's id is higher than all before it.
  claim result.id == @allocations and @allocations == old @allocations + 1
  claim @pending
    == old @pending + ['a', ' '] + signed_decimal(result.id) + [' '] + signed_decimal(size) + ['\n']

  @allocations += 1
  @pending.extend(['a', ' '])
  @pending.extend_number(@allocations, 10)
  @pending.push(' ')
  @pending.extend_number(size, 10)
  @pending.push('\n')
  LiveBlock { id: @allocations }
}

pub fn Writer.free(edit self, take block: LiveBlock) {
  claim @allocations == old @allocations
  claim @pending == old @pending + ['f', ' '] + signed_decimal(old block.id) + ['\n']

  @pending.extend(['f', ' '])
  @pending.extend_number(block.id, 10)
  @pending.push('\n')
}

pub fn Writer.flush<E>(edit self, write: fn([u8]) fails E) {
  claim @allocations == old @allocations
  claim if succeeds { @pending.is_empty() }

  write(@pending)
  @pending.clear()
}
