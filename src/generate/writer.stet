// Writes a generated trace, in a way that rules out a free with no live block.
//
// Only this module can add a line, and a free needs the block's LiveBlock. Only `allocate` makes
// one, it can't be copied, and `free` uses it up. The prover doesn't know that, so whatever holds
// LiveBlocks also has a `holds` that counts them, and claims that it neither gains nor loses one.
import ./lines {
  Line, allocation_count, is_valid, text_of, times_allocated, times_freed, times_live,
}

const flush_bytes = 1 << 16

pub unique type LiveBlock { pub readonly id: Size }

pub fn LiveBlock.birth(self) -> Int { @id - 1 }

pub spec fn count_id(blocks: [LiveBlock], id: Int) -> Int { blocks.count(block => block.id == id) }

// The first `skipped` blocks are allocated and freed like any others, but neither line is written.
pub type Writer {
  pub readonly skipped: Size,
  pub readonly allocations: Size = 0,
  pub readonly pending: List<u8> = [],
  pub readonly lines: ProofOnly<List<Line>> = proof_only([]),
  pub readonly unwritten: ProofOnly<List<Line>> = proof_only([]),
  pub readonly flushed: ProofOnly<List<u8>> = proof_only([]),
}
  // All that has been written is a valid trace.
  claim @flushed + @pending == text_of(@lines) and is_valid(@lines, @skipped)
  claim allocation_count(@lines) == max(@allocations - @skipped, 0)
  claim every id: Int {
    times_freed(@lines, id) <= times_allocated(@lines, id) == Int(@skipped < id <= @allocations)
  }
  claim every id: Int { id <= @skipped or times_live(@unwritten, id) == 0 }

// This is 1 if the block is live, and 0 if it isn't.
pub spec fn Writer.live(self, id: Int) -> Int {
  opaque  // Other modules need only the claims on how it changes.

  times_live(@lines, id) + times_live(@unwritten, id)
}

// Numbering goes on from `allocations`, which counts skipped blocks that needn't be played at all.
pub fn Writer.new(allocations: Size, skipped: Size) -> Writer {
  require allocations <= skipped

  Writer { skipped, allocations }
}

pub fn Writer.allocate(edit self, size: Size) -> LiveBlock {
  // Each block's id is higher than all before it.
  claim result.id == @allocations and @allocations == old @allocations + 1
  claim @pending
    == if result.id <= @skipped {
      old @pending
    } else {
      old @pending + ['a', ' '] + signed_decimal(result.id) + [' '] + signed_decimal(size) + ['\n']
    }

  claim @flushed == old @flushed
  claim every id: Int { @live(id) == (old self).live(id) + Int(id == result.id) }

  @allocations += 1
  if @allocations <= @skipped {
    @unwritten = proof_only(@unwritten + [Line.allocate(@allocations, size)])
    return LiveBlock { id: @allocations }
  }

  @pending.extend(['a', ' '])
  @pending.extend_number(@allocations, 10)
  @pending.push(' ')
  @pending.extend_number(size, 10)
  @pending.push('\n')
  @lines = proof_only(@lines + [Line.allocate(@allocations, size)])
  LiveBlock { id: @allocations }
}

pub fn Writer.free(edit self, take block: LiveBlock) {
  proved require @live(block.id) >= 1
  claim @allocations == old @allocations
  claim @pending
    == if old block.id <= @skipped {
      old @pending
    } else {
      old @pending + ['f', ' '] + signed_decimal(old block.id) + ['\n']
    }

  claim @flushed == old @flushed
  claim every id: Int { @live(id) == (old self).live(id) - Int(id == block.id) }

  // Whoever reads the text never saw this block, so its free would match nothing.
  if block.id <= @skipped {
    @unwritten = proof_only(@unwritten + [Line.free(block.id)])
    return
  }

  @pending.extend(['f', ' '])
  @pending.extend_number(block.id, 10)
  @pending.push('\n')
  @lines = proof_only(@lines + [Line.free(block.id)])
}

pub fn Writer.free_all(edit self, take blocks: List<LiveBlock>) {
  proved require every id: Int { count_id(blocks, id) <= @live(id) }
  claim every id: Int { @live(id) == (old self).live(id) - count_id(blocks, id) }

  for block in take blocks { @free(block) }
}

// Call this in every loop that allocates, since any of them may play most of the workload.
pub fn Writer.flush_if_full<E>(edit self, write: fn([u8]) fails E) {
  claim @allocations == old @allocations and @lines == old @lines
  claim if succeeds { @flushed == old @flushed + sent() }

  if @pending.size >= flush_bytes { @flush(write) }
}

pub fn Writer.flush<E>(edit self, write: fn([u8]) fails E) {
  claim @allocations == old @allocations and @lines == old @lines
  claim if succeeds { @pending.is_empty() and @flushed == old @flushed + sent() }

  piece = send(@pending, write)
  @flushed = proof_only(@flushed + piece)
  @pending.clear()
}

// A claim can't see the calls of `write`, so they all go through here.
fn send<E>(piece: [u8], write: fn([u8]) fails E) -> ProofOnly<List<u8>> {
  write(piece)
  proof_only(piece)
}

// All the text that a call has passed on so far.
pub spec fn sent() -> [u8] { send.calls.flat_map(call => call.result else []) }
