// The measures that a workload is judged by, and their names.

pub table HeapKind | title: Str {
  first_fit        | "first-fit"
  size_class       | "size-class"
}

pub table Aspect | title: Str {
  peak           | "peak use"
  hole_bytes     | "bytes in holes"
  hole_size      | "mean hole size"
  hole_shares    | "hole shares"
}

pub type MeasureKind = peak_live | of_heap(HeapKind, Aspect)

// Every table shows them in this order.
pub const measure_kinds: List<MeasureKind> = [
  :peak_live,
  :of_heap(:first_fit, :peak),
  :of_heap(:first_fit, :hole_bytes),
  :of_heap(:first_fit, :hole_size),
  :of_heap(:first_fit, :hole_shares),
  :of_heap(:size_class, :peak),
  :of_heap(:size_class, :hole_bytes),
  :of_heap(:size_class, :hole_size),
  :of_heap(:size_class, :hole_shares),
]

pub fn MeasureKind.title(self) -> Text {
  match self {
    :peak_live => "peak live bytes"
    :of_heap(heap, aspect) => "{heap.title} {aspect.title}"
  }
}
