// Holds live blocks until it's time to free them.
import random { Rng }
import ../histogram { Histogram, Urn }
import ./writer { LiveBlock, Writer }

pub data Doomed { due: Int, block: LiveBlock }

fn Doomed.lifetime(self) -> Int { @due - @block.birth() }

// Ties go by id, so that neighbors end up in the same group.
fn is_sooner(a: Doomed, b: Doomed) -> Bool { (a.due, a.block.id) < (b.due, b.block.id) }

fn is_later(a: Doomed, b: Doomed) -> Bool { is_sooner(b, a) }

spec fn count_id(blocks: [Doomed], id: Int) -> Int { blocks.count(doomed => doomed.block.id == id) }

// Frees each block as soon as it's due.
pub type LoneQueue { waiting: Heap<Doomed> = Heap() }

pub spec fn LoneQueue.holds(self, id: Int) -> Int { count_id(@waiting.items(), id) }

pub fn LoneQueue.new() -> LoneQueue { LoneQueue {} }

pub fn LoneQueue.add(edit self, take doomed: Doomed) {
  claim every id: Int {
    @holds(id) == (old self).holds(id) + Int(id == doomed.block.id)
  }

  @waiting.push(doomed, is_sooner)
}

pub fn LoneQueue.free_due(edit self, now: Int, edit out: Writer) {
  proved require every id: Int { @holds(id) <= out.live(id) }
  claim every id: Int {
    out.live(id) - @holds(id) == (old out).live(id) - (old self).holds(id)
  }

  while @waiting.peek() is some(first) and first.due <= now {
    out.free(pop(edit @waiting, is_sooner).block)
  }
}

// Frees one family's blocks in groups. It draws a size, chooses that many of the blocks that are
// due first, and frees them when they're due on average. So grouping doesn't change the mean
// lifetime, and a block with long to live isn't taken just to fill a group.
pub type GroupQueue {
  group_sizes: Urn,
  unfreed: Int,  // This includes the members that aren't born yet.
  group_size: Int = 0,
  chosen: Heap<Doomed> = Heap(),  // The one that's due last is on top.
  chosen_due_total: i128 = 0,
  chosen_lifetime_total: i128 = 0,
  waiting: Heap<Doomed> = Heap(),
}

pub spec fn GroupQueue.holds(self, id: Int) -> Int {
  claim result >= 0

  count_id(@chosen.items(), id) + count_id(@waiting.items(), id)
}

pub fn GroupQueue.new(take group_sizes: Histogram) -> GroupQueue {
  GroupQueue { group_sizes: Urn(group_sizes), unfreed: 0 }
}

// Call this for all the members before adding any, so that the last group knows when it's whole.
pub fn GroupQueue.enroll(edit self, members: Int) { @unfreed += members }

pub fn GroupQueue.add(edit self, take doomed: Doomed, edit rng: Rng) {
  claim every id: Int {
    @holds(id) == (old self).holds(id) + Int(id == doomed.block.id)
  }

  if @chosen.peek() is some(last) and is_sooner(doomed, last) {
    @chosen_due_total += doomed.due - last.due
    @chosen_lifetime_total += doomed.lifetime() - last.lifetime()
    @waiting.push(@chosen.replace_first(doomed, is_later), is_sooner)
  } else {
    @waiting.push(doomed, is_sooner)
  }

  @choose(edit rng)
}

// The rest of a group may not be born for a long time, so one that isn't whole waits for only half
// of its blocks' mean lifetime, and then dies as it is.
pub fn GroupQueue.is_due(self, now: Int) -> Bool {
  patience = if @chosen.size < @group_size { @chosen_lifetime_total / 2 } else { 0 }
  @chosen.size > 0 and @chosen_due_total + patience <= i128(now) * @chosen.size
}

pub fn GroupQueue.free_group(edit self, edit rng: Rng, edit out: Writer) {
  proved require every id: Int { @holds(id) <= out.live(id) }
  claim every id: Int {
    out.live(id) - @holds(id) == (old out).live(id) - (old self).holds(id)
  }

  @unfreed -= @chosen.size
  free_all(replace(edit @chosen, Heap()).into_list(), edit out)
  @group_size = 0
  @chosen_due_total = 0
  @chosen_lifetime_total = 0
  @choose(edit rng)
}

fn free_all(take group: List<Doomed>, edit out: Writer) {
  proved require every id: Int { count_id(group, id) <= out.live(id) }
  claim every id: Int { out.live(id) == (old out).live(id) - count_id(group, id) }

  for at, doomed in take group {
    invariant every id: Int {
      out.live(id) == (old out).live(id) - count_id((old group)[..at], id)
    }

    out.free(doomed.block)
  }
}

fn GroupQueue.choose(edit self, edit rng: Rng) {
  claim every id: Int { @holds(id) == (old self).holds(id) }

  if @group_size == 0 { @group_size = min(@group_sizes.draw(edit rng), @unfreed) }
  while @chosen.size < @group_size {
    invariant every id: Int { @holds(id) == (old self).holds(id) }

    doomed = @waiting.pop(is_sooner) else return
    @chosen_due_total += doomed.due
    @chosen_lifetime_total += doomed.lifetime()
    @chosen.push(doomed, is_later)
  }
}

fn pop(edit heap: Heap<Doomed>, order: fn(Doomed, Doomed) -> Bool) -> Doomed {
  claim every id: Int {
    count_id(heap.items(), id) == count_id((old heap).items(), id) - Int(id == result.block.id)
  }

  heap.pop(order) else panic("the caller saw a block in this heap")
}
