// The tables that show a replay's measures, and a comparison's.
import unicode
import ./comparison { Comparison, HeapComparison, Measure, Tolerance, Unit }
import ./fraction { Fraction }
import ./replay { HeapUsage, Usage }

type Row = List<Text>

pub fn usage_table(usage: Usage) -> Text {
  var rows: List<Row> = [["peak live bytes", usage.peak_live_bytes.with_commas()]]
  rows.append(usage_rows("first-fit", usage.first_fit))
  rows.append(usage_rows("size-class", usage.size_class))
  unicode.format_table(rows, [:left, :right])
}

fn usage_rows(heap: Str, usage: HeapUsage) -> List<Row> {
  [
    ["{heap} peak use", usage.peak_bytes.with_commas()],
    ["{heap} bytes in holes", usage.holes.mean_total_bytes.rounded_up().with_commas()],
    ["{heap} mean hole size", usage.holes.mean_size.rounded_up().with_commas()],
  ]
}

pub fn comparison_table(compared: Comparison, tolerance: Tolerance) -> Text {
  var rows: List<Row> = [["measure", "original", "imitation", "difference"]]
  rows.push(measure_row("peak live bytes", compared.peak_live))
  rows.append(comparison_rows("first-fit", compared.first_fit))
  rows.append(comparison_rows("size-class", compared.size_class))

  limit = "{tolerance.text().without_trailing_zeros()}%"
  verdict = match compared.mismatch_count() {
    0 => "match: every measure is within {limit}"
    count => "MISMATCH: {count.with_noun("measure")} outside {limit}"
  }

  "{unicode.format_table(rows, [:left, :right, :right, :right])}\n{verdict}\n"
}

fn comparison_rows(heap: Str, compared: HeapComparison) -> List<Row> {
  [
    measure_row("{heap} peak use", compared.peak),
    measure_row("{heap} bytes in holes", compared.hole_bytes),
    measure_row("{heap} mean hole size", compared.hole_size),
    measure_row("{heap} holes", compared.hole_shares),
  ]
}

fn measure_row(title: Str, measure: Measure) -> Row {
  Measure { unit, original, imitation, is_mismatch } = measure
  difference = comparison.difference(unit, original, imitation)
  [
    if unit is :share_below(band) { "{title} under {u64(1) << band} B" } else { title },
    amount_text(unit, original),
    amount_text(unit, imitation),
    if difference is some(hundredths) { percent_text(hundredths) } else { "infinite" },
    if is_mismatch { "MISMATCH" } else { "ok" },
  ]
}

fn amount_text(unit: Unit, amount: Fraction) -> Text {
  match unit {
    :bytes => amount.rounded_up().with_commas()
    :share_below(_) => percent_text((amount.total * 20_000 + amount.count) / (2 * amount.count))
  }
}

fn percent_text(hundredths: i128) -> Text {
  "{hundredths / 100}.{Int(hundredths % 100).zero_pad(2)}%"
}
