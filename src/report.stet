// The tables that show a replay's measures.
import unicode
import ./replay { Usage }

// The measures that are a number of bytes.
table Amount            | title: Str {
  peak_live             | "peak live bytes"
  first_fit_peak        | "first-fit peak use"
  first_fit_hole_bytes  | "first-fit bytes in holes"
  first_fit_hole_size   | "first-fit mean hole size"
  size_class_peak       | "size-class peak use"
  size_class_hole_bytes | "size-class bytes in holes"
  size_class_hole_size  | "size-class mean hole size"
}

fn Amount.bytes(self, usage: Usage) -> Size {
  match self {
    :peak_live => usage.peak_live_bytes
    :first_fit_peak => usage.first_fit.peak_bytes
    :first_fit_hole_bytes => usage.first_fit.holes.mean_total_bytes
    :first_fit_hole_size => usage.first_fit.holes.mean_size
    :size_class_peak => usage.size_class.peak_bytes
    :size_class_hole_bytes => usage.size_class.holes.mean_total_bytes
    :size_class_hole_size => usage.size_class.holes.mean_size
  }
}

pub fn usage_table(usage: Usage) -> Text {
  rows = Amount.all.map(amount => amount_cells(amount, usage))
  unicode.format_table(rows, [:left, :right])
}

fn amount_cells(amount: Amount, usage: Usage) -> List<Text> {
  [amount.title, amount.bytes(usage).with_commas()]
}
