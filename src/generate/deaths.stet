// Holds live blocks until it's time to free them.
import ./writer { LiveBlock, Writer }

pub data Doomed { due: Int, block: LiveBlock }

// Ties go by id, so that a seed's trace doesn't depend on how Heap breaks them.
fn is_sooner(a: Doomed, b: Doomed) -> Bool { (a.due, a.block.id) < (b.due, b.block.id) }

// Frees each block as soon as it's due.
pub type LoneQueue { waiting: Heap<Doomed> = Heap() }

pub fn LoneQueue.new() -> LoneQueue { LoneQueue {} }

pub fn LoneQueue.add(edit self, take doomed: Doomed) { @waiting.push(doomed, is_sooner) }

pub fn LoneQueue.free_due(edit self, now: Int, edit out: Writer) {
  while @waiting.peek() is some(first) and first.due <= now {
    out.free(pop(edit @waiting, is_sooner).block)
  }
}

fn pop(edit heap: Heap<Doomed>, order: fn(Doomed, Doomed) -> Bool) -> Doomed {
  heap.pop(order) else panic("the caller saw a block in this heap")
}
