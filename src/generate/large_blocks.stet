// Holds the live blocks that routines allocated.
import ./walk { Order }
import ./writer { LiveBlock, Writer, count_id }

type Held { nominal_size: Int, size: Size, block: LiveBlock }

pub type LargeBlocks { live: List<Held> = [] }  // The oldest is first.

pub spec fn LargeBlocks.holds(self, id: Int) -> Int {
  claim result >= 0

  @live.count(held => held.block.id == id)
}

pub fn LargeBlocks.new() -> LargeBlocks { LargeBlocks {} }

pub fn LargeBlocks.obey(edit self, order: Order, edit out: Writer) {
  proved require every id: Int { @holds(id) <= out.live(id) }
  claim every id: Int {
    out.live(id) - @holds(id) == (old out).live(id) - (old self).holds(id)
  }

  match order {
    // Room has to be made only if the model rounds its sizes, or if a walk was cut short.
    :allocate(nominal_size, size, max_live_bytes) => {
      @free_down_to(max(max_live_bytes - size, 0), edit out)
      @live.push(Held { nominal_size, size, block: out.allocate(size) })
    }
    // If there are too few, this block was never allocated, or was freed to make room.
    :free(nominal_size, among, position) => {
      if @find(nominal_size, among, position) is some(at) { out.free(@live.remove(at).block) }
    }
    :free_down_to(live_bytes) => @free_down_to(live_bytes, edit out)
  }
}

fn LargeBlocks.find(self, nominal_size: Int, among: Int, position: Int) -> Int? {
  var alike = 0, found: Int? = none
  for at, held in @live {
    if held.nominal_size != nominal_size { continue }
    if alike == position { found = at }
    alike += 1
  }

  if alike >= among { found } else { none }
}

// The newest go first, since the oldest may be meant to last.
fn LargeBlocks.free_down_to(edit self, live_bytes: Size, edit out: Writer) {
  proved require every id: Int { @holds(id) <= out.live(id) }
  claim every id: Int {
    out.live(id) - @holds(id) == (old out).live(id) - (old self).holds(id)
  }

  while @live.sum(held => i128(held.size)) > live_bytes {
    out.free(@live.remove(@live.size - 1).block)
  }
}

pub fn LargeBlocks.into_blocks(take self) -> List<LiveBlock> {
  claim every id: Int { count_id(result, id) == @holds(id) }

  var blocks = List<LiveBlock>()
  for held in take @live { blocks.push(take held.block) }

  blocks
}
