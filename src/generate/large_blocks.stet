// Holds the live blocks that routines allocated.
import ./walk { Mix, Order }
import ./writer { LiveBlock, Writer, count_id }

type Held { nominal_size: Int, size: Size, block: LiveBlock }

pub type LargeBlocks { live: List<Held> = [] }  // The oldest is first.

pub spec fn LargeBlocks.holds(self, id: Int) -> Int {
  claim result >= 0

  @live.count(held => held.block.id == id)
}

pub fn LargeBlocks.new() -> LargeBlocks { LargeBlocks {} }

pub fn LargeBlocks.obey(edit self, order: Order, edit out: Writer) {
  proved require every id: Int { @holds(id) <= out.live(id) }
  claim every id: Int {
    out.live(id) - @holds(id) == (old out).live(id) - (old self).holds(id)
  }

  match order {
    // Room has to be made only if the model rounds its sizes.
    :allocate(nominal_size, size, max_live_bytes) => {
      @make_room(max(max_live_bytes - size, 0), edit out)
      @live.push(Held { nominal_size, size, block: out.allocate(size) })
    }
    // If there are too few, this block was never allocated, or was freed to make room.
    :free(nominal_size, among, position) => {
      if @find(nominal_size, among, position) is some(at) { out.free(@live.remove(at).block) }
    }
    :free_down_to(mix) => @free_down_to(mix, edit out)
  }
}

fn LargeBlocks.find(self, nominal_size: Int, among: Int, position: Int) -> Int? {
  var alike = 0, found: Int? = none
  for at, held in @live {
    if held.nominal_size != nominal_size { continue }
    if alike == position { found = at }
    alike += 1
  }

  if alike >= among { found } else { none }
}

// The newest go first, since the oldest may be meant to last.
fn LargeBlocks.free_down_to(edit self, mix: Mix, edit out: Writer) {
  proved require every id: Int { @holds(id) <= out.live(id) }
  claim every id: Int {
    out.live(id) - @holds(id) == (old out).live(id) - (old self).holds(id)
  }

  for at in reverse 0..@live.size {
    nominal_size = @live[at].nominal_size
    alike = @live.count(held => held.nominal_size == nominal_size)
    if alike > (mix.get(nominal_size) else 0) { out.free(@live.remove(at).block) }
  }
}

fn LargeBlocks.make_room(edit self, live_bytes: Size, edit out: Writer) {
  proved require every id: Int { @holds(id) <= out.live(id) }
  claim every id: Int {
    out.live(id) - @holds(id) == (old out).live(id) - (old self).holds(id)
  }

  while @live.sum(held => i128(held.size)) > live_bytes {
    out.free(@live.remove(@live.size - 1).block)
  }
}

pub fn LargeBlocks.into_blocks(take self) -> List<LiveBlock> {
  claim every id: Int { count_id(result, id) == @holds(id) }

  var blocks = List<LiveBlock>()
  for held in take @live { blocks.push(take held.block) }

  blocks
}
