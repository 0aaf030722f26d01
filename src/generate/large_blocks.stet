// Holds the live blocks that routines allocated.
import ./mixes { Mix }
import ./walk { Allocation, Order }
import ./writer { LiveBlock, Writer, count_id }

type Held { nominal_size: Int, size: Size, is_survivor: Bool, block: LiveBlock }

pub type LargeBlocks { live: List<Held> = [] }  // The oldest is first.

pub spec fn LargeBlocks.holds(self, id: Int) -> Int {
  claim result >= 0

  @live.count(held => held.block.id == id)
}

spec fn LargeBlocks.holds_survivor(self, id: Int) -> Int {
  @live.count(held => held.is_survivor and held.block.id == id)
}

pub fn LargeBlocks.new() -> LargeBlocks { LargeBlocks {} }

pub fn LargeBlocks.obey(edit self, order: Order, edit out: Writer) {
  proved require every id: Int { @holds(id) <= out.live(id) }
  claim every id: Int {
    out.live(id) - @holds(id) == (old out).live(id) - (old self).holds(id)
  }

  // A survivor is held from when it's allocated, and no order frees one.
  spec adds_survivor = order is :allocate(allocation) and allocation.is_survivor
  claim every id: Int {
    @holds_survivor(id)
      == (old self).holds_survivor(id) + Int(adds_survivor and id == out.allocations)
  }

  match order {
    // Room has to be made only if the model rounds its sizes.
    :allocate(Allocation { nominal_size, size, max_live_bytes, is_survivor }) => {
      @make_room(max(max_live_bytes - size, 0), edit out)
      @live.push(Held { nominal_size, size, is_survivor, block: out.allocate(size) })
    }
    // If there are too few, this block was never allocated, or was freed to make room.
    :free(nominal_size, among, position) => {
      if @find(nominal_size, among, position) is some(at) { out.free(@live.remove(at).block) }
    }
    :free_down_to(mix) => @free_down_to(mix, edit out)
  }
}

// If a survivor has that position, this finds the next passing block, or else the last.
fn LargeBlocks.find(self, nominal_size: Int, among: Int, position: Int) -> Int? {
  claim if result is some(at) { 0 <= at < @live.size and not @live[at].is_survivor }

  var alike = 0, found: Int? = none, found_position = -1
  for at, held in @live {
    if held.nominal_size != nominal_size { continue }
    if not held.is_survivor and found_position < position {
      found = at
      found_position = alike
    }

    alike += 1
  }

  if alike >= among { found } else { none }
}

// The newest go first, since the oldest may be meant to last. The mix leaves out the survivors.
fn LargeBlocks.free_down_to(edit self, mix: Mix, edit out: Writer) {
  proved require every id: Int { @holds(id) <= out.live(id) }
  claim every id: Int {
    out.live(id) - @holds(id) == (old out).live(id) - (old self).holds(id)
  }

  claim every id: Int { @holds_survivor(id) == (old self).holds_survivor(id) }

  for at in reverse 0..@live.size {
    if @live[at].is_survivor { continue }
    nominal_size = @live[at].nominal_size
    alike = @live.count(held => held.nominal_size == nominal_size and not held.is_survivor)
    if alike > (mix.get(nominal_size) else 0) { out.free(@live.remove(at).block) }
  }
}

// Here too, the newest go first.
fn LargeBlocks.make_room(edit self, live_bytes: Size, edit out: Writer) {
  proved require every id: Int { @holds(id) <= out.live(id) }
  claim every id: Int {
    out.live(id) - @holds(id) == (old out).live(id) - (old self).holds(id)
  }

  claim every id: Int { @holds_survivor(id) == (old self).holds_survivor(id) }

  while @live.sum(held => i128(held.size)) > live_bytes {
    newest = @live.find_last_where(held => not held.is_survivor) else return
    out.free(@live.remove(newest).block)
  }
}

pub fn LargeBlocks.into_blocks(take self) -> List<LiveBlock> {
  claim every id: Int { count_id(result, id) == @holds(id) }

  var blocks = List<LiveBlock>()
  for held in take @live { blocks.push(take held.block) }

  blocks
}
