// Replays a trace in both heaps at once, and measures them.
import ./heaps/census { Census, Holes }
import ./heaps/first_fit { FirstFitHeap }
import ./heaps/size_class { Place, SizeClassHeap }
import ./trace { Event }

const first_fit_alignment = 16

// Padding and holes can take a heap past the largest Size.
type HeapBytes = Int where it >= 0

pub data HeapUsage { peak_bytes: HeapBytes, holes: Holes }

pub data Usage {
  allocations: Size,
  peak_live_bytes: Size,
  first_fit: HeapUsage,
  size_class: HeapUsage,
}

type Placement { first_fit: Int, size_class: Place }

pub type Replay {
  first_fit: FirstFitHeap = FirstFitHeap(first_fit_alignment),
  first_fit_census: Census = Census(),
  size_class: SizeClassHeap = SizeClassHeap(),
  size_class_census: Census = Census(),
  placements: List<Placement> = [],  // By the block's slot.
}

pub fn Replay.new() -> Replay { Replay {} }

pub fn Replay.apply(edit self, event: Event) {
  match event {
    :allocate(block) => {
      placement = Placement {
        first_fit: @first_fit.allocate(block.size, edit @first_fit_census),
        size_class: @size_class.allocate(block.size, edit @size_class_census),
      }

      @placements.grow_to(block.slot + 1, placement)
      @placements[block.slot] = placement
      @first_fit_census.take_sample()
      @size_class_census.take_sample()
    }
    :free(block) => {
      placement = @placements[block.slot]
      @first_fit.free(placement.first_fit, block.size, edit @first_fit_census)
      @size_class.free(placement.size_class, block.size, edit @size_class_census)
    }
  }
}

pub fn Replay.usage(self, totals: trace.Totals) -> Usage {
  Usage {
    allocations: totals.allocations,
    peak_live_bytes: totals.peak_live_bytes,
    first_fit: HeapUsage { peak_bytes: @first_fit.peak_bytes, holes: @first_fit_census.holes() },
    size_class: HeapUsage {
      peak_bytes: @size_class.peak_bytes(),
      holes: @size_class_census.holes(),
    },
  }
}
